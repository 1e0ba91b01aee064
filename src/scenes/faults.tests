// A failing disk or network, a kill and a power cut.
import io
import server/scenarios { Peers, read_file, run_command, start_command, wait, write_file }
import /src/main { with_tool }
import /src/record
import ./fake_store { FakeStore, alphabet }
import ./helpers {
  command, make_folder_read_only, paged_image, recorded, slow_options, stop_partway,
}

with scenarios, Peers = FakeStore {}

test "whatever fails, with HEAD or without, success means that the target is the image" {
  with_tool(() => {
    Peers.head_status = each(200, 403)
    if simulate(() => run_command(command())).exit_code != 0 {
      expect run_command(command("--overwrite")).exit_code == 0
    }

    scenarios.power_loss()
    expect read_file("out") == alphabet
  })
}

test "whatever fails while several guesses are under way, success means that the target is the image"
    with Peers = FakeStore { image: alphabet.repeat(4) } {
  with_tool(() => {
    expect not run_command(command("--rate 100")).stdout.contains(" 0 speculative")
    scenarios.remove_file("out")

    run = simulate(() => run_command(command("--rate 100")))
    if run.exit_code != 0 {
      expect run_command(command("--rate 100 --overwrite")).exit_code == 0
    }

    expect read_file("out") == alphabet.repeat(4)
  })
}

test "whatever fails in a run with a list file, success means that the target has its blocks" {
  with_tool(() => {
    write_file("list", "6\n0-1\n")
    listed = command("--overwrite --blocks list --block-size 4")
    if simulate(() => run_command(listed)).exit_code != 0 {
      expect run_command(listed).exit_code == 0
    }

    expect read_file("out")?.replace("\0", ".") == "abcdefgh................yz"
  })
}

test "a full disk is reported as the target's failure" {
  with_tool(() => {
    scenarios.main_host().edit_disk(disk => disk.free_bytes = 10)
    run = run_command(command())
    expect run.exit_code == 3 and run.stdout == "" and run.stderr.contains("not finished")
  })
}

// Checks each byte that the record counts against the image that it names: the store's, or the one
// in capitals.
fn check_record_is_true() {
  found = scenarios.main_host().run_function(() => record.beside("out").load()) else return
  image = if found.version?.value == `"A"` { Peers.image.upper_ascii() } else { Peers.image }
  for range in found.restored.ranges {
    expect read_file("out")?.slice(range.start, range.end) == image[range.start..range.end]
  }
}

test "whatever fails as an old target is replaced, its record is true, and the rest can be resumed"
    with Peers = FakeStore { image: alphabet.upper_ascii() } {
  set_time_limit(120s)
  with_tool(() => {
    stop_partway()
    Peers.image = alphabet
    run = simulate(() => run_command(command("{slow_options} --overwrite")))
    if each(true, false) { scenarios.power_loss() }
    check_record_is_true()

    // There's nothing to resume if it hadn't changed the target, had finished, or has no record.
    left = read_file("out")
    if left == alphabet[..16].upper_ascii() or (left == alphabet and recorded() is none) { return }
    if run.stderr.contains("the record can't be saved") and recorded() is none { return }

    expect run_command(command("--resume")).exit_code == 0
    scenarios.power_loss()
    expect read_file("out") == alphabet and recorded() is none
  })
}

test "whatever fails in a resumed run, its record is true, and it can be resumed again" {
  set_time_limit(120s)
  with_tool(() => {
    write_file("list", "6\n0\n4\n2\n")
    expect run_command(command("--resume --blocks - --block-size 4"), input: "1\n5\n").exit_code
      == 0
    listed = command("{slow_options} --resume --blocks list")
    run = simulate(() => run_command(listed))
    if each(true, false) { scenarios.power_loss() }

    // If a sync fails and then the record can't be removed, the target is cut to stop a resume.
    has_lost_blocks = run.stderr.contains("has to be restored again")
    is_cut = (read_file("out") else "").size < 24
    has_record_trouble = run.stderr.contains("the record can't be")
    is_stuck =
      has_lost_blocks and has_record_trouble and is_cut and recorded()?.contains("20-2") == true
    if not is_stuck { check_record_is_true() }

    // Any other fault just then may leave no record.
    if is_stuck or (has_lost_blocks and recorded() is none) {
      is_empty = read_file("out") == ""
      expect run_command(listed).exit_code == if is_empty { 0 } else { 3 }
      return
    }

    if run.exit_code != 0 { expect run_command(listed).exit_code == 0 }
    scenarios.power_loss()
    check_record_is_true()

    // A failed sync may cost the first run's blocks, if it says so. They're then there or not.
    (lost, ranges): (List<Int>, Str) = if run.stderr.contains("all from byte 0 on") {
      ([1, 5], "0-4 8-12 16-20 24-26")
    } else if run.stderr.contains("has to be restored again") {
      ([5], "0-12 16-20 24-26")
    } else {
      ([], "0-12 16-26")
    }

    left = read_file("out") else panic("the run has kept it")
    expect left.size == alphabet.size
    for at, byte in "abcdefghijkl\0\0\0\0qrstuvwxyz".bytes {
      expect left[at] == byte or (lost.has(at / 4) and left[at] == 0)
    }

    // If it's killed just after it has said so, or can't remove the record, they may still count.
    may_be_uncut = run.exit_code != 3 or has_record_trouble
    if run.exit_code != 0 or not has_record_trouble {
      expect recorded() == ranges or (may_be_uncut and recorded() == "0-12 16-26")
    }
  })
}

test "a sync that fails during a pause ends the restore, and its bytes aren't counted"
    with Peers = FakeStore { throttles_after: 1 } {
  with_tool(() => {
    process = start_command(command("--block-size 4"))
    scenarios.wait_for(1m, () => read_file("out") == "abcd")
    scenarios.main_host().edit_disk(disk => disk.failing_syncs = 1)
    expect process.wait_for_exit(5s) == 3 and recorded() == ""
  })
}

// A failed sync loses whole pages of 4K, and writing one again doesn't save it.
const paged_options = "--cluster-size 4K --max-request 4K --rate 20 --resume"

test "a resumed restore doesn't build on what a failed sync has lost"
    with Peers = FakeStore { image: paged_image } {
  with_tool(() => {
    (synced, lost) = each((0, 1), (3, 1), (1, 0))
    process = start_command(command("{paged_options} --blocks -"))
    process.type_text("{synced}\n")
    wait(6s)
    scenarios.main_host().edit_disk(disk => disk.failing_syncs = 1)
    process.type_text("{lost}\n")
    expect process.wait_for_exit(1m) == 3
    expect recorded() == if synced < lost { "0-4096" } else { "" }
    expect process.stderr().contains("all from byte 0 on has to be restored again")
      == (synced > lost)

    rest = run_command(command("{paged_options} {each("", "--blocks -")}"), input: "0-3\n")
    expect rest.exit_code == 0
    scenarios.power_loss()
    expect read_file("out") == paged_image
  })
}

test "a resume of the whole image doesn't build on a failed sync, even if a kill came just then"
    with Peers = FakeStore { image: paged_image } {
  with_tool(() => {
    expect run_command(command("{paged_options} --blocks -"), input: "0\n").exit_code == 0
    scenarios.main_host().edit_disk(disk => disk.failing_syncs = 1)
    scenarios.main_host().run_function(() => {
      file = io.open_to_write("out", create: false)
      file.write_at(4096, paged_image[4096..8192])
      expect file.sync() fails io.Error { .. }
    })

    expect run_command(command(paged_options)).exit_code == 0
    scenarios.power_loss()
    expect read_file("out") == paged_image
  })
}

test "a record that a power cut brings back after two failed syncs is still true" {
  with_tool(() => {
    process = start_command(command("--resume --blocks - --block-size 4"))
    process.type_text("5\n")
    wait(6s)
    scenarios.main_host().edit_disk(disk => disk.failing_syncs = 2)
    process.type_text("0\n")
    expect process.wait_for_exit(1m) == 3 and recorded() is none
    scenarios.power_loss()
    expect recorded() == "20-24"
    check_record_is_true()
  })
}

test "a record that can't be removed after a failed sync can't be resumed" {
  with_tool(() => {
    process = start_command(command("--resume --blocks - --block-size 4"))
    process.type_text("5\n")
    wait(6s)
    make_folder_read_only()
    scenarios.main_host().edit_disk(disk => disk.failing_syncs = 1)
    process.type_text("0\n")
    expect process.wait_for_exit(1m) == 3 and not process.stderr().contains("--resume")

    // It's cut to nothing here, so the next run has to discard the record, and can't.
    expect read_file("out") == "" and run_command(command("--resume")).exit_code == 3
  })
}
