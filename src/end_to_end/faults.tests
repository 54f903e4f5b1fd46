// Helpers that disturb a command at each of its steps in turn.
import sim
import server/scenarios { CommandResult, HostProcess, main_host, run_command, start_command }

// Calls `attempt` with 0, 1, 2 and so on, until it returns that its command ended before that step.
fn try_each_step(attempt: fn(Int) -> Bool) {
  for step in 0..100 {
    if attempt(step) { continue }
    expect step > 0
    return
  }

  panic("no command takes that many steps")
}

// Runs a command once for each of its file operations, and pauses it there to call `meanwhile`. In
// the last run it isn't paused, and `check` is told which it was.
pub fn at_each_file_operation(
  command: Str,
  prepare: fn(),
  meanwhile: concurrent fn(HostProcess),
  check: fn(HostProcess, Bool),
) {
  try_each_step(step => {
    prepare()
    process = start_command(command)
    (exit_code, pause) = sim.pause_at_file_operation(
      step + 1,
      1m,
      () => process.wait_for_exit(1s),
      _ => meanwhile(process),
    )

    expect exit_code is not none
    check(process, pause is not none)
    pause is not none
  })
}

// Runs a command once for each of its calls on the disk, and makes that call fail. `later` has more
// failures, each as the number of calls that succeed after the one before.
pub fn at_each_failing_call(
  command: Str,
  later: List<Int>,
  prepare: fn(),
  check: fn(CommandResult),
) {
  try_each_step(call => {
    prepare()
    main_host().edit_disk(disk => { disk.failing_calls = [call] + later })
    run = run_command(command)
    unused = main_host().edit_disk(disk => replace(edit disk.failing_calls, []))
    check(run)
    unused.size <= later.size
  })
}
