// These tests run the real main on a simulated machine, against a fake store.
import file_details
import sim
import server/scenarios {
  CommandResult, Peers, read_file, run_command, start_command, wait, write_file,
}
import ./scenes/fake_store { FakeStore, alphabet }
import ./scenes/helpers {
  command, make_folder_read_only, old_image, paged_image, recorded, resuming, slow_options,
  stop_partway,
}

with scenarios, Peers = FakeStore {}

pub fn with_tool(scene: fn()) { scenarios.run(main, autostart: false, scene) }

test "it restores an image" {
  with_tool(() => {
    expect run_command(command())
      == CommandResult { stdout: "Restored. Range requests: 3 on demand, 0 speculative.\n" }
    expect read_file("out") == alphabet
    expect Peers.ranges == ["0-3", "4-15", "16-25"]
  })
}

test "whatever fails, success means that the target is the image" {
  with_tool(() => {
    if simulate(() => run_command(command())).exit_code != 0 {
      expect run_command(command("--overwrite")).exit_code == 0
    }

    scenarios.power_loss()
    expect read_file("out") == alphabet
  })
}

test "the same holds while several guesses are under way"
    with Peers = FakeStore { image: alphabet.repeat(4) } {
  with_tool(() => {
    expect not run_command(command("--rate 100")).stdout.contains(" 0 speculative")
    scenarios.remove_file("out")

    run = simulate(() => run_command(command("--rate 100")))
    if run.exit_code != 0 {
      expect run_command(command("--rate 100 --overwrite")).exit_code == 0
    }

    expect read_file("out") == alphabet.repeat(4)
  })
}

test "the same holds when it's the list that can't be read" {
  with_tool(() => {
    write_file("list", "6\n0-1\n")
    listed = command("--overwrite --blocks list --block-size 4")
    if simulate(() => run_command(listed)).exit_code != 0 {
      expect run_command(listed).exit_code == 0
    }

    expect read_file("out")?.replace("\0", ".") == "abcdefgh................yz"
  })
}

test "a full disk is reported as the target's failure" {
  with_tool(() => {
    scenarios.main_host().edit_disk(disk => disk.free_bytes = 10)
    run = run_command(command())
    expect run.exit_code == 3 and run.stdout == "" and run.stderr.contains("not finished")
  })
}

test "the help gives sizes as they're typed" {
  with_tool(() => {
    expect run_command("--help").stdout.contains("(128M by default)")
  })
}

test "a wrong command line is refused before any request" {
  with_tool(() => {
    wrong = each(
      "--rate 0",
      "--cluster-size 0",
      "--cluster-size 13",
      "--cache 3",
      "--cache lots",
      "--connections 0",
    )
    expect run_command(command(wrong)).exit_code == 2
    expect run_command("ftp://store/disk.img out --cluster-size 4 --rate 1").exit_code == 2
    expect read_file("out") is none
  })
}

test "a sync that fails during a pause ends the restore, and its bytes aren't counted"
    with Peers = FakeStore { throttles_after: 1 } {
  with_tool(() => {
    process = start_command(command("--block-size 4"))
    scenarios.wait_for(1m, () => read_file("out") == "abcd")
    scenarios.main_host().edit_disk(disk => disk.failing_syncs = 1)
    expect process.wait_for_exit(5s) == 3 and recorded() == ""
  })
}

// A failed sync loses whole pages of 4K, and writing one again doesn't save it.
const paged_options = "--cluster-size 4K --max-request 4K --rate 20 --resume"

test "a resumed restore doesn't build on what a failed sync has lost"
    with Peers = FakeStore { image: paged_image } {
  with_tool(() => {
    (synced, lost) = each((0, 1), (3, 1), (1, 0))
    process = start_command(command("{paged_options} --blocks -"))
    process.type_text("{synced}\n")
    wait(6s)
    scenarios.main_host().edit_disk(disk => disk.failing_syncs = 1)
    process.type_text("{lost}\n")
    expect process.wait_for_exit(1m) == 3
    expect recorded() == if synced < lost { "0-4096" } else { "" }
    expect process.stderr().contains("all from byte 0 on has to be restored again")
      == (synced > lost)

    rest = run_command(command("{paged_options} {each("", "--blocks -")}"), input: "0-3\n")
    expect rest.exit_code == 0
    scenarios.power_loss()
    expect read_file("out") == paged_image
  })
}

test "nor does one of the whole image, if the run whose sync failed was killed just then"
    with Peers = FakeStore { image: paged_image } {
  with_tool(() => {
    expect run_command(command("{paged_options} --blocks -"), input: "0\n").exit_code == 0
    scenarios.main_host().edit_disk(disk => disk.failing_syncs = 1)
    scenarios.main_host().run_function(() => {
      file = io.open_to_write("out", create: false)
      file.write_at(4096, paged_image[4096..8192])
      expect file.sync() fails io.Error { .. }
    })

    expect run_command(command(paged_options)).exit_code == 0
    scenarios.power_loss()
    expect read_file("out") == paged_image
  })
}

// Checks each byte that the record counts against the image that it names: the store's, or the one
// in capitals.
fn check_record_is_true() {
  found = scenarios.main_host().run_function(() => record.beside("out").load()) else return
  image = if found.version?.value == `"A"` { Peers.image.upper_ascii() } else { Peers.image }
  for range in found.restored.ranges {
    expect read_file("out")?.slice(range.start, range.end) == image[range.start..range.end]
  }
}

test "whatever fails as an old target is replaced, its record is true, and the rest can be resumed"
    with Peers = FakeStore { image: alphabet.upper_ascii() } {
  set_time_limit(120s)
  with_tool(() => {
    _ = stop_partway()
    Peers.image = alphabet
    run = simulate(() => run_command(command("{slow_options} --overwrite")))
    if each(true, false) { scenarios.power_loss() }
    check_record_is_true()

    // There's nothing to resume if it hadn't changed the target, had finished, or has no record.
    left = read_file("out")
    if left == alphabet[..16].upper_ascii() or (left == alphabet and recorded() is none) { return }
    if run.stderr.contains("the record can't be saved") and recorded() is none { return }

    expect run_command(command("--resume")).exit_code == 0
    scenarios.power_loss()
    expect read_file("out") == alphabet and recorded() is none
  })
}

test "whatever fails in a resumed run, its record is true, and it can be resumed again" {
  set_time_limit(120s)
  with_tool(() => {
    write_file("list", "6\n0\n4\n2\n")
    expect run_command(command("--resume --blocks - --block-size 4"), input: "1\n5\n").exit_code
      == 0
    listed = command("{slow_options} --resume --blocks list")
    run = simulate(() => run_command(listed))
    if each(true, false) { scenarios.power_loss() }

    // If a sync fails and then the record can't be removed, the target is cut to stop a resume.
    has_lost_blocks = run.stderr.contains("has to be restored again")
    is_cut = (read_file("out") else "").size < 24
    has_record_trouble = run.stderr.contains("the record can't be")
    is_stuck =
      has_lost_blocks and has_record_trouble and is_cut and recorded()?.contains("20-2") == true
    if not is_stuck { check_record_is_true() }

    // Any other fault just then may leave no record.
    if is_stuck or (has_lost_blocks and recorded() is none) {
      is_empty = read_file("out") == ""
      expect run_command(listed).exit_code == if is_empty { 0 } else { 3 }
      return
    }

    if run.exit_code != 0 { expect run_command(listed).exit_code == 0 }
    scenarios.power_loss()
    check_record_is_true()

    // A failed sync may cost the first run's blocks, if it says so. They're then there or not.
    (lost, ranges): (List<Int>, Str) = if run.stderr.contains("all from byte 0 on") {
      ([1, 5], "0-4 8-12 16-20 24-26")
    } else if run.stderr.contains("has to be restored again") {
      ([5], "0-12 16-20 24-26")
    } else {
      ([], "0-12 16-26")
    }

    left = read_file("out") else panic("the run has kept it")
    expect left.size == alphabet.size
    for at, byte in "abcdefghijkl\0\0\0\0qrstuvwxyz".bytes {
      expect left[at] == byte or (lost.has(at / 4) and left[at] == 0)
    }

    // If it's killed just after it has said so, or can't remove the record, they may still count.
    may_be_uncut = run.exit_code != 3 or has_record_trouble
    if run.exit_code != 0 or not has_record_trouble {
      expect recorded() == ranges or (may_be_uncut and recorded() == "0-12 16-26")
    }
  })
}

test "a record that a power cut brings back after two failed syncs is still true" {
  with_tool(() => {
    process = start_command(command("--resume --blocks - --block-size 4"))
    process.type_text("5\n")
    wait(6s)
    scenarios.main_host().edit_disk(disk => disk.failing_syncs = 2)
    process.type_text("0\n")
    expect process.wait_for_exit(1m) == 3 and recorded() is none
    scenarios.power_loss()
    expect recorded() == "20-24"
    check_record_is_true()
  })
}

test "one that's stuck after a failed sync can't be resumed" {
  with_tool(() => {
    process = start_command(command("--resume --blocks - --block-size 4"))
    process.type_text("5\n")
    wait(6s)
    make_folder_read_only()
    scenarios.main_host().edit_disk(disk => disk.failing_syncs = 1)
    process.type_text("0\n")
    expect process.wait_for_exit(1m) == 3 and not process.stderr().contains("--resume")

    // It's cut to nothing here, so the next run has to discard the record, and can't.
    expect read_file("out") == "" and run_command(command("--resume")).exit_code == 3
  })
}

test "whatever fails with a store that refuses HEAD, success means that the target is the image"
    with Peers = FakeStore { head_status: 403 } {
  with_tool(() => {
    if simulate(() => run_command(command())).exit_code != 0 {
      expect run_command(command("--overwrite")).exit_code == 0
    }

    scenarios.power_loss()
    expect read_file("out") == alphabet
  })
}

const other_file = "ANOTHER FILE OF EQUAL SIZE"
const moved_message = "restore: not finished: the target was moved or replaced\n"

// What another program may do to the target's name.
type Move = rename_over | aside | aside_and_replace | remove | link_to_other

// Returns what the name then leads to.
fn Move.make(self) -> Text? {
  write_file("other", other_file)
  scenarios.main_host().run_function(() => {
    if self is :aside | :aside_and_replace { io.rename("out", "aside") }
    if self is :remove | :link_to_other { io.remove("out") }
    if self is :rename_over | :aside_and_replace { io.rename("other", "out") }
    if self is :link_to_other { file_details.make_symlink("other", "out") }
    io.sync_parent("out")  // A power cut could otherwise undo the link.
  })

  if self is :aside | :remove { none } else { other_file }
}

test "a run whose target is replaced fails, and leaves nothing to resume" {
  with_tool(() => {
    process = start_command(command("--rate 1 --max-request 4 --block-size 4"))
    wait(4500ms)
    _ = each(Move.aside_and_replace, Move.rename_over).make()
    expect process.wait_for_exit(5s) == 3 and process.stderr() == moved_message
    expect read_file("out") == other_file and recorded() is none

    run = run_command(command("--resume"))
    expect run.exit_code == 3 and run.stderr.contains("isn't empty")
  })
}

test "nor does it put its record beside the target of a later restore" {
  with_tool(() => {
    first = start_command(command("--rate 1 --max-request 4 --block-size 4"))
    wait(1500ms)
    _ = Move.aside.make()
    scenarios.remove_file("out.resume")
    expect run_command(command("--resume --blocks - --block-size 4"), input: "6").exit_code == 0
    expect first.wait_for_exit(5s) == 3

    run = run_command(command("--resume"))
    expect if run.exit_code == 0 { read_file("out") == alphabet } else { run.exit_code == 3 }
  })
}

// Each way that a run can come by its target.
table Start   | options: Str {
  afresh      | ""
  overwriting | "--overwrite"
  resuming    | "--resume"
  listed      | "--resume --blocks list"
}

fn Start.prepare(self) {
  if self is not :afresh { _ = stop_partway() }
  write_file("list", "6\n4\n0\n5\n")
}

fn check_ends_as_moved(process: scenarios.HostProcess, new_contents: Text?) {
  expect process.wait_for_exit(5s) == 3 and process.stdout() == ""
  expect process.stderr().ends_with(moved_message) and not process.stderr().contains("--resume")
  scenarios.power_loss()
  found = scenarios.main_host()
    .run_function(() => if io.exists("out") { io.read_text("out") } else { none })
  expect found == new_contents and recorded() is none
}

test "whenever the target loses its name, the run says so, and leaves the name's new file alone" {
  set_time_limit(120s)
  (start, move, has_hole) = (each(Start.all), each(Move.all), each(false, true))
  with_tool(() => {
    start.prepare()
    if has_hole { Peers.hole = 20 }
    process = start_command(command("{slow_options} {start.options}"))
    scenarios.wait_for(1m, () => not Peers.ranges.is_empty())  // It has opened the target by now.

    operation = each(1..=50)
    (_, moved) =
      sim.pause_at_file_operation(operation, 1m, () => process.wait_for_exit(1m), _ => move.make())
    if operation == 50 { expect moved is none }  // So no operation was left out.
    if moved is some(new_contents) { check_ends_as_moved(process, new_contents) }
  })
}

type Stall = paused | waiting_for_list | waiting_for_head

test "whatever it's waiting for, it notices within five seconds" {
  (stall, move) = (each(Stall.all), each(Move.all))
  with_tool(() => {
    _ = stop_partway()
    mode = if stall is :waiting_for_head { "--resume" } else { each("--resume", "--overwrite") }
    match stall {
      :paused => Peers.throttles_after = each(0, 1)
      :waiting_for_list => {}
      :waiting_for_head => Peers.head_status = 503
    }

    process = start_command(command("{mode} --blocks - --block-size 4"))
    if stall is :paused { process.type_text("4\n6\n") }
    wait(each(1500ms, 20s))
    check_ends_as_moved(process, move.make())
  })
}

test "a target that's put aside before the first block has come keeps its old contents" {
  with_tool(() => {
    write_file("out", old_image)
    process = start_command(command("--overwrite --blocks - --block-size 4"))
    wait(1500ms)
    _ = Move.aside.make()
    process.type_text("0\n")
    check_ends_as_moved(process, none)
    expect read_file("aside") == old_image
  })
}

test "a target may be moved, so long as its name still leads to it" {
  with_tool(() => {
    process = start_command(command(slow_options))
    wait(1500ms)
    scenarios.main_host().run_function(() => {
      io.rename("out", "aside")
      file_details.make_symlink("aside", "out")
    })

    expect process.wait_for_exit(1m) == 0 and read_file("aside") == alphabet
  })
}

test "if a moved target's record can't be removed, the message says so" {
  with_tool(() => {
    process = start_command(command(slow_options))
    wait(1500ms)
    _ = Move.rename_over.make()
    make_folder_read_only()
    expect process.wait_for_exit(5s) == 3 and not process.stderr().contains("--resume")
    expect process.stderr().contains("moved or replaced, and its record has to be removed")
  })
}

test "a target that's replaced just before a checkpoint isn't reported as a failed sync" {
  with_tool(() => {
    listed = command("--resume --blocks - --block-size 4")
    expect run_command(listed, input: "5\n").exit_code == 0
    process = start_command(listed)
    process.type_text("0\n")
    wait(each(15..45) * 100ms)
    check_ends_as_moved(process, Move.rename_over.make())
    expect process.stderr() == resuming(4) + moved_message
  })
}
