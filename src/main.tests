// These tests run the real main on a simulated machine.
import file_details
import sim
import server/scenarios {
  HostProcess, remove_file, start_command, wait, CommandResult, check_all_or_nothing,
  check_concurrent, main_host, read_file, run_command, write_file,
}

const ale = "brews/ale.recipe"
const start = "grain: 5.00 kg\nbatch: 20.0 L\nog: 1.050\nog = 1 + 0.2 * grain / batch\n"
const once = "--once brews"

fn with_ale(scene: fn()) {
  scenarios.run(main, autostart: false, files: [(ale, start)], scene)
}

fn ale_text() -> Text { read_file(ale) else panic("the recipe is there") }

fn retype(from: Str, to: Str) {
  expect ale_text().contains(from)
  write_file(ale, ale_text().replace(from, to))
}

// Leaves a new batch size in a recipe that the program has seen before.
fn with_edited_ale(scene: fn()) {
  with_ale(() => {
    expect run_command(once) == CommandResult { stdout: "ale.recipe: balanced\n" }
    expect ale_text() == start
    retype("20.0", "25.0")
    scene()
  })
}

test "each run knows what the earlier ones saw" with scenarios {
  with_edited_ale(() => {
    expect run_command(once) == CommandResult { stdout: "ale.recipe: og 1.050 -> 1.040\n" }
    retype("1.040", "1.050")
    expect run_command(once) == CommandResult { stdout: "ale.recipe: grain 5.00 -> 6.25\n" }
    expect ale_text().starts_with("grain: 6.25 kg\nbatch: 25.0 L\nog: 1.050\n")
  })
}

test "a conflict is noted in the file, and the exit code is 1" with scenarios {
  with_edited_ale(() => {
    retype("kg", "kg locked")
    retype("1.050", "1.090")
    typed = ale_text()
    note = "Conflict: the formula on line 4 can't hold with grain at 5.00 (locked), batch at 25.0 "
      + "(just typed) and og at 1.090 (just typed). Change one, or write ? for its number."
    for _ in 0..2 {
      expect run_command(once) == CommandResult {
        exit_code: 1,
        stdout: "ale.recipe: {note}\nale.recipe: No number was changed.\n",
      }

      expect ale_text() == "{typed}\n[balance] {note}\n[balance] No number was changed.\n"
    }
  })
}

test "a line that looks like a limit isn't called balanced" with scenarios {
  with_edited_ale(() => {
    retype("og =", "og < 1.040\nog =")
    result = run_command(once)
    expect result.exit_code == 1 and result.stdout.starts_with("ale.recipe: Line 4 looks like")
  })
}

test "a formula with a label isn't called balanced" with scenarios {
  with_edited_ale(() => {
    retype("og =", "Gravity: og =")
    result = run_command(once)
    expect result.exit_code == 1 and result.stdout.starts_with("ale.recipe: Line 4 has a label")
  })
}

test "a damaged history changes no number" with scenarios {
  with_edited_ale(() => {
    write_file("brews/.balance/ale.recipe", "\{")
    result = run_command(once)
    expect result.exit_code == 1 and result.stderr.contains("is damaged")
    expect ale_text().starts_with(start.replace("20.0", "25.0"))
  })
}

test "an empty file, which is half a save, doesn't make the next save look new" with scenarios {
  with_edited_ale(() => {
    edited = ale_text()
    write_file(ale, "")
    expect run_command(once).exit_code == 0 and ale_text() == ""
    write_file(ale, edited)
    expect run_command(once) == CommandResult { stdout: "ale.recipe: og 1.050 -> 1.040\n" }
  })
}

test "other files are ignored, and a bad recipe doesn't stop the rest" with scenarios {
  with_ale(() => {
    for name in ["notes.txt", "ale.recipe~", ".#ale.recipe"] { write_file("brews/{name}", "a = (") }
    write_file("brews/a.recipe", [0xff])
    main_host().run_function(() => file_details.make_symlink("notes.txt", "brews/b.recipe"))
    result = run_command(once)
    expect result.exit_code == 2 and result.stdout == "ale.recipe: balanced\n"
    expect result.stderr.lines().size == 2 and read_file("brews/notes.txt") == "a = ("
  })
}

test "a subfolder is ignored even if it's named like a recipe" with scenarios {
  with_ale(() => {
    main_host().run_function(() => io.make_folders("brews/old.recipe"))
    expect run_command(once) == CommandResult { stdout: "ale.recipe: balanced\n" }
  })
}

test "a missing folder is reported" with scenarios {
  with_ale(() => {
    expect run_command("nowhere")
      == CommandResult { exit_code: 2, stderr: "balance: \"nowhere\": no such file or folder\n" }
  })
}

test "two copies at once act as if one ran after the other" with scenarios {
  with_edited_ale(() => check_concurrent(once, once, busy: ["another copy"]))
}

test "after a kill, a power cut or a disk fault, the next run ends with the same recipe"
    with scenarios {
  with_edited_ale(() => {
    main_host().run_function(() => io.sync_tree("brews"))
    edited = ale_text()
    simulate(() => { _ = run_command(once) })
    balanced = edited.replace("1.050", "1.040")
    expect ale_text() == edited or ale_text().starts_with("{balanced}\n[balance] version ")
    expect run_command(once).exit_code == 0 and ale_text().starts_with(balanced)

    // The watcher's gravity wasn't taken for his, so it's still the first to give way.
    retype("25.0", "10.0")
    expect run_command(once).stdout == "ale.recipe: og 1.040 -> 1.100\n"
  })
}

fn with_watcher(scene: fn(HostProcess)) {
  with_ale(() => {
    process = start_command("brews")
    wait(1s)
    scene(process)
    process.signal(:term)
    expect process.wait_for_exit(1s) == 143
  })
}

test "the watcher balances each save, and then rests" with scenarios {
  with_watcher(process => {
    retype("20.0", "25.0")
    wait(1s)
    retype("1.040", "1.050")
    wait(1s)
    since = main_host().edit_disk(disk => disk.changes_tried)
    wait(1h)
    expect main_host().edit_disk(disk => disk.changes_tried) == since
    expect process.stdout() == "ale.recipe: og 1.050 -> 1.040\nale.recipe: grain 5.00 -> 6.25\n"
    expect run_command(once).stderr == "balance: another copy is using brews\n"
  })
}

test "recipes can come and go, and a subfolder isn't watched" with scenarios {
  with_watcher(process => {
    remove_file(ale)
    main_host().run_function(() => io.make_folders("brews/old"))
    for name in ["old/ale", "new"] { write_file("brews/{name}.recipe", "a: ?\na = 20\n") }
    wait(1s)
    expect process.stdout() == "new.recipe: a ? -> 20.0\n" and process.stderr().lines().size == 1
  })
}

test "a new recipe isn't taken for an edit of a deleted one that had its name" with scenarios {
  with_watcher(_ => {
    remove_file(ale)
    wait(1h)
    stout = start.replace("5.00", "9.00")
    write_file(ale, stout)
    wait(1s)
    expect ale_text().starts_with("{stout}\n[balance] Conflict")
  })
}

// Whether a removal is seen by a watcher that's running, by one that starts later, or by --once.
type Witness = running | started | one_run

test "whatever a deleted recipe had been through, the next of that name is new" with scenarios {
  with_ale(() => {
    stout = start.replace("5.00", "9.00")
    write_file("brews/fresh.recipe", stout)
    for text in [start, each(start, start.replace("20.0", "25.0"), start + "a = (")] {
      write_file(ale, text)
      _ = run_command(once)
    }

    witness = each(Witness.all)
    if witness is not :running { remove_file(ale) }
    process = start_command(if witness is :one_run { once } else { "brews" })
    wait(1s)
    if witness is :running { remove_file(ale) }
    wait(1m)
    if witness is not :one_run { process.signal(:term) }
    _ = process.wait_for_exit(1s)

    write_file(ale, stout)
    _ = run_command(once)
    expect ale_text() == read_file("brews/fresh.recipe")
  })
}

test "a recipe keeps its history through a slow save, or a long absence with its version line"
    with scenarios {
  with_watcher(process => {
    is_slow_save = each(true, false)
    if not is_slow_save { retype("20.0", "25.0") }
    wait(1s)
    text = ale_text()
    remove_file(ale)
    wait(if is_slow_save { 1s } else { 1h })
    write_file(ale, text.replace("5.00", "10.00"))
    wait(1s)
    expect process.stdout().ends_with(if is_slow_save { "-> 1.100\n" } else { "-> 1.080\n" })
  })
}

test "a second save at any moment of the watcher's work is kept, and balanced" with scenarios {
  with_watcher(_ => {
    first = start.replace("20.0", "25.0")
    second = first.replace("5.00", "7.50")
    operation = each(1..=200)
    write_file(ale, first)
    (_, saved) =
      sim.pause_at_file_operation(operation, 1m, () => wait(1s), _ => write_file(ale, second))
    if operation == 200 { expect saved is none }  // So no operation was left out.
    wait(1s)
    expected = if saved is none {
      first.replace("1.050", "1.040")
    } else {
      second.replace("1.050", "1.060")
    }

    expect ale_text().starts_with(expected)
  })
}
