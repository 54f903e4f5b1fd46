// Who may use a new output.
import file_details
import unix
import server/scenarios { CommandResult, main_host, remove_file, run_command, write_file }
import ./faults { at_each_failing_call, at_each_file_operation }
import ./machine { each_save, names_on_disk, pack_ramp, with_tool }

fn set_mode(name: Str, mode: Int) {
  main_host()
    .run_function(() => file_details.chmod("./{name}", mode) catch _ { panic("it exists") })
}

fn metadata(name: Str) -> unix.Metadata? {
  main_host().run_function(() => file_details.metadata("./{name}", false) catch _ { none })
}

fn mode_of(name: Str) -> Int? { metadata(name)?.mode }

test "a private file stays private if it's packed in parts" with scenarios {
  with_tool(() => {
    set_mode("in", 0o600)
    expect run_command("pack in p {each("-r none/1=auto -b 1", "-p -b 1")}").exit_code == 0
    expect run_command("unpack p out") == CommandResult {}
    expect mode_of("p") == 0o600 and mode_of("out") == 0o600
  })
}

test "a private file packs and unpacks to a private one" with scenarios {
  with_tool(() => {
    set_mode("in", 0o600)
    _ = pack_ramp()
    expect mode_of("p") == 0o600
    expect run_command("unpack p out") == CommandResult {}
    expect mode_of("out") == 0o600
    expect run_command("unpack p piece --from 5") == CommandResult {}
    expect mode_of("piece") == 0o600
  })
}

// Packs "in", and gives both files this mode. With "old" gone, "link" leads to a new file too.
fn prepare_new_output(mode: Int) {
  _ = pack_ramp()
  for name in ["in", "p"] { set_mode(name, mode) }
  remove_file("old")
}

test "a new output has the usual permissions, less those that the input denies to other people" (
  bits: u16,
  mask: u8,
) with scenarios {
  (command, mode, umask) = (each_save(), Int(bits % 0o1000) | 0o400, Int(mask % 0o100))
  with_tool(() => {
    main_host().edit_disk(disk => { disk.default_umask = umask })
    prepare_new_output(mode)
    expect run_command(command).exit_code == 0

    shared_bits = [0o040, 0o020, 0o004, 0o002].filter(bit => mode & bit != 0 and umask & bit == 0)
    expect mode_of("old") == 0o600 + shared_bits.sum()
  })
}

fn set_group(name: Str, group: Int) {
  main_host()
    .run_function(() => file_details.chown("./{name}", none, group) catch _ { panic("it exists") })
}

// What someone who doesn't own a file may do with it, if they're in these groups.
fn rights(file: unix.Metadata, groups: [Int]) -> Int {
  if groups.has(file.group) { (file.mode >> 3) & 7 } else { file.mode & 7 }
}

// Whether nobody gains a right by any file on the disk, hidden ones included.
fn admits_nobody_new(input: unix.Metadata) -> Bool {
  people: List<List<Int>> = [[], [0], [1], [0, 1]]
  names_on_disk().filter(name => not name.starts_with("\0")).filter_map(metadata).all(file => {
    people.all(groups => rights(file, groups) & ~rights(input, groups) == 0)
  })
}

// A new file is in my own group, which is 0, unless its folder is set-group-ID. The fake disk has
// no ACLs, so test/permissions.py tries those.
fn prepare_groups(mode: Int, input_group: Int, folder_group: Int?) -> unix.Metadata {
  prepare_new_output(mode)
  for name in ["in", "p"] { set_group(name, input_group) }
  if folder_group is not none {
    main_host().run_function(() => share_folder(folder_group) catch _ { panic("it exists") })
  }

  main_host().edit_disk(disk => { disk.default_umask = 0 })
  metadata("in") else panic("it exists")
}

fn share_folder(group: Int?) {
  file_details.chown(".", none, group)
  file_details.chmod(".", 0o2755)
}

test "whatever the mode and the groups, a new output gives nobody more, and takes no more away"
    with scenarios {
  (command, input_group, folder_group) = (each_save(), each(0, 1), each<Int?>(none, 1))
  with_tool(() => {
    for group_rights in [0, 2, 4, 7] {
      for other_rights in [0, 3, 4, 6] {
        mode = 0o600 + 8 * group_rights + other_rights
        input = prepare_groups(mode, input_group, folder_group)
        expect run_command(command).exit_code == 0 and admits_nobody_new(input)

        made = metadata("old") else panic("it was saved")
        expect made.group == (folder_group else 0)
        both = group_rights & other_rights & 6
        expect made.mode
          == if made.group == input_group { mode & 0o666 } else { 0o600 + 0o11 * both }
      }
    }
  })
}

test "at no point does anybody gain a right by an unfinished output in another group"
    with scenarios {
  (command, mode) = (each_save(), each(0o640, 0o604))
  (input_group, folder_group) = each<(Int, Int?)>((1, none), (0, 1))
  with_tool(() => {
    input = prepare_groups(mode, input_group, folder_group)
    at_each_file_operation(
      command,
      prepare: () => { _ = prepare_groups(mode, input_group, folder_group) },
      meanwhile: _ => { expect admits_nobody_new(input) },
      check: (saving, _) => { expect saving.exit_code() == 0 },
    )
  })
}

// Hidden files included. The fake disk also lists one that was removed while it was open, under a
// name that begins with NUL, but nobody can reach that.
fn is_all_private() -> Bool {
  names_on_disk().all(name => name.starts_with("\0") or mode_of(name) == 0o600)
}

test "at no point is a private file's output open to others, even unfinished" with scenarios {
  command = each_save()
  with_tool(
    () => at_each_file_operation(
      command,
      prepare: () => prepare_new_output(0o600),
      meanwhile: _ => { expect is_all_private() },
      check: (saving, _) => { expect saving.exit_code() == 0 and is_all_private() },
    )
  )
}

test "whichever call on the disk fails, no output of a private file is open to others"
    with scenarios {
  command = each_save()
  with_tool(
    () => at_each_failing_call(
      command,
      later: [],
      prepare: () => prepare_new_output(0o600),
      check: _ => { expect is_all_private() },
    )
  )
}

test "whenever the input or the old output is removed, a new output is still private"
    with scenarios {
  (command, removed) = (each_save(), each(["old"], ["in", "p"]))
  with_tool(
    () => at_each_file_operation(
      command,
      prepare: () => {
        prepare_new_output(0o600)
        if removed.has("old") {
          write_file("old", "old")
          set_mode("old", 0o600)
        }
      },
      meanwhile: _ => for name in removed { remove_file(name) },
      check: (_, _) => { expect is_all_private() },
    )
  )
}

test "a new output can go in a folder that can't be listed" with scenarios {
  command = each_save()
  with_tool(() => {
    prepare_new_output(0o600)
    main_host().run_function(() => file_details.chmod(".", 0o300) catch _ { panic("it exists") })
    expect run_command(command).exit_code == 0 and mode_of("old") == 0o600
  })
}
