// Prints answers on standard output, and messages on standard error.
import io
import system
import ./marks { Mark }

pub fn complain(message: Str) { Log.line("stamp: {system.unquoted_line(message)}") }

pub fn print_marks(found: [Mark], is_bare: Bool) {
  io.write_stdout(
    found.map(mark => if is_bare { "{mark.delivery}\n" } else { "{mark}\n" }).join("")
  )
}

const batch_bytes = 64 * 1024

// This stands in for io.with_stdout, which ends the program if its pipe is closed.
pub fn print_in_batches(fill: fn(fn([u8]) fails io.Error) fails io.Error) {
  var batch = List<u8>()
  fill(bytes => {
    batch.extend(bytes)
    if batch.size >= batch_bytes {
      io.write_stdout(batch)
      batch.clear()
    }
  })

  io.write_stdout(batch)
}
