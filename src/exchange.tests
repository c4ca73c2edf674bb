import sim
import server/scenarios { main_host, read_file, run_command, write_file }

fn replace_old() -> u8 {
  {
    folder = io.Folder.open_to_edit(".")
    folder.make_folders(own_folder)
    replace(folder, "ale", "old", "balanced")
  } catch e {
    return if e.reason is :busy { 1 } else { 2 }
  }

  0
}

fn with_old_file(scene: fn()) {
  scenarios.run(replace_old, autostart: false, files: [("ale", "old")], scene)
}

test "a file is replaced and keeps its mode, whether or not the disk can swap" with scenarios {
  with_old_file(() => {
    can_swap = each(true, false)
    main_host().edit_disk(disk => disk.supports_swaps = can_swap)
    main_host().run_function(() => file_details.chmod("ale", 0o640))
    expect run_command("").exit_code == 0
    expect read_file("ale") == "balanced" and read_file(draft) is none
    expect main_host().run_function(() => file_details.metadata("ale", false))?.mode == 0o640
  })
}

test "a read-only file is left alone" with scenarios {
  with_old_file(() => {
    main_host().run_function(() => file_details.chmod("ale", 0o444))
    expect run_command("").exit_code == 2 and read_file("ale") == "old"
  })
}

const most_operations = 70

fn save(by_rename: Bool, text: Str) {
  if by_rename {
    main_host().run_function(() => io.save("ale", text))
  } else {
    write_file("ale", text)
  }
}

test "a save at any moment is kept" with scenarios {
  with_old_file(() => {
    (operation, by_rename) = (each(1..=most_operations), each(true, false))
    (_, saved) =
      sim.pause_at_file_operation(operation, 1m, () => run_command(""), _ => save(by_rename, "his"))
    if operation == most_operations { expect saved is none }  // So no operation was left out.
    expect read_file("ale") == if saved is none { "balanced" } else { "his" }
    expect read_file(draft) is none
  })
}
