// Runs the real main on a simulated machine, for the tests in this folder.
import server/scenarios { CommandResult, write_file }
import ../main

const example_targets: [u8] = embed "../../examples/targets.txt"
pub const example_history: [u8] = embed "../../examples/history.txt"
pub const store_target = `store {major:8b}.{minor:8b}.{patch:16b}.0 prereleases=skip`
pub const t_target = `t {major:2d}{minor:2d}{patch:2d}`
pub const ios_target = `ios {major:2d}.{minor:2d}.{patch:2d}`

// Runs a scene on a machine that has just the files `targets` and `history`.
pub fn with_files(roster: [u8], past: [u8], scene: fn()) {
  scenarios.run(main.main, autostart: false, () => {
    write_file("targets", roster)
    write_file("history", past)
    scene()
  })
}

// The two files are those in examples/. `with_store` has the same targets, and then store_target.
pub fn with_examples(scene: fn()) {
  with_files(example_targets, example_history, () => {
    write_file("with_store", concat([example_targets, store_target]))
    scene()
  })
}

pub fn printed(lines: Str) -> CommandResult { CommandResult { stdout: "{lines}\n" } }

pub fn refused(messages: [Str]) -> CommandResult {
  CommandResult { exit_code: 1, stderr: messages.map(message => "stamp: {message}\n").join("") }
}

// An audit that found a fault.
pub fn faulted(report: Str) -> CommandResult {
  CommandResult { exit_code: 1, stdout: "{report}\n" }
}

pub fn unusable(message: Str) -> CommandResult {
  CommandResult { exit_code: 2, stderr: "stamp: {message}\n" }
}
