import sim
import system { FakeDisk }
import unix { FileControl }
import server/scenarios { main_host, read_file, run_command, write_file }

fn replace_old() -> u8 {
  {
    folder = io.Folder.open_to_edit(".")
    folder.make_folders(own_folder)
    replace(folder, "ale", "old", "balanced")
  } catch e {
    return if e.reason is :busy { 1 } else { 2 }
  }

  0
}

fn with_old_file(scene: fn()) {
  scenarios.run(replace_old, autostart: false, files: [("ale", "old")], scene)
}

test "a file is replaced and keeps its mode, whether or not the disk can swap" with scenarios {
  with_old_file(() => {
    can_swap = each(true, false)
    main_host().edit_disk(disk => disk.supports_swaps = can_swap)
    main_host().run_function(() => file_details.chmod("ale", 0o640))
    expect run_command("").exit_code == 0
    expect read_file("ale") == "balanced" and read_file(draft) is none
    expect main_host().run_function(() => file_details.metadata("ale", false))?.mode == 0o640
  })
}

test "a read-only file is left alone" with scenarios {
  with_old_file(() => {
    main_host().run_function(() => file_details.chmod("ale", 0o444))
    expect run_command("").exit_code == 2 and read_file("ale") == "old"
  })
}

const most_operations = 70

fn save(by_rename: Bool, text: Str) {
  if by_rename {
    main_host().run_function(() => io.save("ale", text))
  } else {
    write_file("ale", text)
  }
}

test "a save at any moment is kept" with scenarios {
  with_old_file(() => {
    (operation, by_rename) = (each(1..=most_operations), each(true, false))
    (_, saved) =
      sim.pause_at_file_operation(operation, 1m, () => run_command(""), _ => save(by_rename, "his"))
    if operation == most_operations { expect saved is none }  // So no operation was left out.
    expect read_file("ale") == if saved is none { "balanced" } else { "his" }
    expect read_file(draft) is none
  })
}

// An editor that saves at the worst moments, which are just before the watcher's swaps.
type Editor { folder: io.Folder, saves: Int, begun: Int = 0, finished: Int = 0 }

// `swap_in` can't wait for a write, so each save is written beforehand and only moved into place.
fn Editor.new(saves: Int) -> Editor {
  io.save("ale", "old")
  for count in 1..=saves { io.save("save {count}", "save {count}") }
  Editor { folder: io.Folder.open_to_edit("."), saves }
}

Editor is FileControl {
  fn swap_in(
    edit self,
    from_folder: system.OpenFile,
    from: [u8],
    to_folder: system.OpenFile,
    to: [u8],
  ) -> FileControl.swap_in {
    if @begun < @saves {
      @begun += 1
      is_saved = FileControl.swap_in(@folder.handle, "save {@begun}", @folder.handle, "ale")
          is :done
        and Disk.sync(@folder.handle, true) is :done
      if is_saved { @finished = @begun }
    }

    FileControl.swap_in(from_folder, from, to_folder, to)
  }

  forward reopen, check_write_access_in, open_append, append, set_crash_log, set_crash_file
  forward make_pipe_in, remove_in, remove_folder_in, rename_new_in, link_in, symlink_in, any_link_in
  forward chmod_in, chown_in, set_times_in, flock, sync_filesystem, send_to_drive, set_attribute
  forward clone_file
}

test "if he saves again each time that his save is swapped back, the last one stays"
    with Fs, Disk, FileInfo, FileControl = FakeDisk.new() {
  saves = each(1..=4)
  with FileControl = Editor(saves) { expect replace_old() == 1 }
  expect io.read_text("ale") == "save {saves}" and not io.exists(draft)
}

const most_changes = 30

test "if the power fails while his save is swapped out, it's in the file or else recovered"
    with Fs, Disk, FileInfo, FileControl = FakeDisk.new() {
  var editor = Editor(each(1, 2))
  changes = each(0..=most_changes)
  Disk.power_loss_after = changes
  exit_code = with FileControl = edit editor { replace_old() }
  if changes == most_changes { expect exit_code == 1 }  // So no change was left out.

  Disk.restart(each(0..10))
  folder = io.Folder.open_to_edit(".")
  var kept: List<List<u8>> = [folder.read("ale")]
  if keep_leftover(folder) is some(name) { kept.push(folder.read(name)) }

  // A save that the power cut interrupted may have gone through.
  expect [editor.finished, editor.begun].any(count => {
    kept.has(concat([if count == 0 { "old" } else { "save {count}" }]))
  })
}
