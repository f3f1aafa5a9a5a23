// Crashes, failing disks and runs at the same time, for the commands that write.
import server/scenarios { check_all_or_nothing, check_concurrent, read_file, run_command }
import ./machine { example_history, with_examples }

table Writer | command: Str {
  everywhere | "record 4.2.0 history -t with_store"
  one_target | "record 4.2.0+b history -t with_store --only android"
  later      | "record 4.3.0 history -t with_store"
  first      | "record 1.0.0 new -t with_store --first"
  freeze_all | "freeze history -t with_store"
  freeze_one | "freeze history -t with_store --only store"
  unshipped  | "freeze history -t with_store --only store --unshipped"
}

test "two commands at once act as if one ran after the other" (first: Writer, second: Writer)
    with scenarios {
  set_time_limit(120s)
  with_examples(() => check_concurrent(first.command, second.command))
}

test "a crash leaves the old history or the new" (writer: Writer) with scenarios {
  set_time_limit(120s)
  with_examples(() => check_all_or_nothing(writer.command))
}

test "a failure to save prints no stamps, and leaves the history as it was" with scenarios {
  writer = each(Writer.all)
  fault = each(scenarios.DiskFault.full, :error, :error_after(0))
  with_examples(() => {
    scenarios.set_disk_fault(fault)
    failed = run_command(writer.command)
    scenarios.set_disk_fault(:ok)
    expect (failed.exit_code, failed.stdout) == (2, "")
    expect read_file("history") == example_history.utf8() and read_file("new") is none
  })
}

test "a save that fails after the file has been replaced says so, and prints no stamps"
    with scenarios {
  writer = each(Writer.all)
  with_examples(() => {
    scenarios.set_disk_fault(:error_after(1))
    failed = run_command(writer.command)
    scenarios.set_disk_fault(:ok)
    expect (failed.exit_code, failed.stdout) == (2, "")
    expect failed.stderr.starts_with("stamp: the history has changed, but may not have reached")
    expect read_file("history") != example_history.utf8() or read_file("new") is not none
  })
}
