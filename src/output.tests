import server/scenarios { CommandResult, check_all_or_nothing, read_file, run_command }

// Takes long enough that the draft is synced while it's still being written.
fn save_slowly() -> u8 {
  save_or_print(
    "out",
    none,
    (),
    fill: (take _, draft) => {
      Log.line("drafting")
      draft.write_at(3, "file")
      _ = tasks.sleep(sync_pause * 3 / 2)
      draft.write_at(0, "new")
      _ = tasks.sleep(sync_pause)
    },
    stream: (take _, write) => write("newfile"),
    sync_step: 1,
  ) catch error {
    return io.report(2, "{error}")
  }

  0
}

test "whatever fails, even an early sync, the output is the old file or the whole new one"
    with scenarios {
  scenarios.run(save_slowly, autostart: false, files: [("out", "old")], () => {
    check_all_or_nothing("")
    expect run_command("") == CommandResult { stderr: "drafting\n" }
    expect read_file("out") == "newfile"
  })
}
