// These tests run the real main on a simulated machine, against a fake store.
import file_details
import sim
import server/scenarios {
  CommandResult, Peers, read_file, run_command, start_command, wait, write_file,
}
import ./scenes/fake_store { FakeStore, alphabet, bounds_of }
import ./scenes/helpers {
  Offset, SmallSize, both_files, command, long_image, long_options, make_folder_read_only,
  old_image, paged_image, recorded, resuming, slow_options, stop_partway, with_url,
}

with scenarios, Peers = FakeStore {}

pub fn with_tool(scene: fn()) { scenarios.run(main, autostart: false, scene) }

test "it restores an image" {
  with_tool(() => {
    expect run_command(command())
      == CommandResult { stdout: "Restored. Range requests: 3 on demand, 0 speculative.\n" }
    expect read_file("out") == alphabet
    expect Peers.ranges == ["0-3", "4-15", "16-25"]
  })
}

test "whatever fails, success means that the target is the image" {
  with_tool(() => {
    if simulate(() => run_command(command())).exit_code != 0 {
      expect run_command(command("--overwrite")).exit_code == 0
    }

    scenarios.power_loss()
    expect read_file("out") == alphabet
  })
}

test "the same holds while several guesses are under way"
    with Peers = FakeStore { image: alphabet.repeat(4) } {
  with_tool(() => {
    expect not run_command(command("--rate 100")).stdout.contains(" 0 speculative")
    scenarios.remove_file("out")

    run = simulate(() => run_command(command("--rate 100")))
    if run.exit_code != 0 {
      expect run_command(command("--rate 100 --overwrite")).exit_code == 0
    }

    expect read_file("out") == alphabet.repeat(4)
  })
}

test "the same holds when it's the list that can't be read" {
  with_tool(() => {
    write_file("list", "6\n0-1\n")
    listed = command("--overwrite --blocks list --block-size 4")
    if simulate(() => run_command(listed)).exit_code != 0 {
      expect run_command(listed).exit_code == 0
    }

    expect read_file("out")?.replace("\0", ".") == "abcdefgh................yz"
  })
}

test "a full disk is reported as the target's failure" {
  with_tool(() => {
    scenarios.main_host().edit_disk(disk => disk.free_bytes = 10)
    run = run_command(command())
    expect run.exit_code == 3 and run.stdout == "" and run.stderr.contains("not finished")
  })
}

test "the help gives sizes as they're typed" {
  with_tool(() => {
    expect run_command("--help").stdout.contains("(128M by default)")
  })
}

test "a wrong command line is refused before any request" {
  with_tool(() => {
    wrong = each(
      "--rate 0",
      "--cluster-size 0",
      "--cluster-size 13",
      "--cache 3",
      "--cache lots",
      "--connections 0",
    )
    expect run_command(command(wrong)).exit_code == 2
    expect run_command("ftp://store/disk.img out --cluster-size 4 --rate 1").exit_code == 2
    expect read_file("out") is none
  })
}

test "whatever else has the record's name is left alone, and named before any request" {
  with_tool(() => {
    (name, contents, options) = each(
      ("out.resume", "my own notes\n", ""),
      ("out.resume", "my own notes\n", "--resume"),
      ("out.resume", "", "--overwrite"),
      ("out.resume/a.txt", "mine\n", "--overwrite"),
      ("out.resume", "0-5\n", "--blocks out.resume"),
      ("out.resume", "restore record\nmine", "--blocks missing"),
    )
    target: Text? = each(none, old_image)
    if target is some(text) { write_file("out", text) }
    write_file(name, contents)
    expect run_command(command(options)) == CommandResult {
      exit_code: 3,
      stderr: "restore: not finished: out.resume isn't a restore's record, or is damaged\n",
    }

    expect read_file("out") == target and read_file(name) == contents and Peers.arrivals.is_empty()
  })
}

test "a restore that fails has recorded what it wrote, and not the URL's query" {
  with_tool(() => {
    _ = stop_partway()
    scenarios.power_loss()
    expect read_file("out") == alphabet[..16] and recorded() == "0-16"
    expect scenarios.count_writes_containing("secret") == 0
  })
}

test "so has one that ends at a wrong line" {
  with_tool(() => {
    expect run_command(command("--blocks - --block-size 3"), input: "8\n1\n2\nx\n").exit_code == 2
    expect recorded() == "3-9 24-26"
  })
}

test "an earlier record goes with the old contents, and success leaves none" {
  with_tool(() => {
    _ = stop_partway()
    expect run_command(command("--overwrite --blocks - --block-size 4"), input: "5\nx").exit_code
      == 2
    expect recorded() == "20-24"
    expect run_command(command("--overwrite")).exit_code == 0 and recorded() is none
  })
}

test "a run that fails before it changes the target leaves the record as it was" {
  with_tool(() => {
    _ = stop_partway()
    before = both_files()
    Peers.max_range = 0
    expect run_command(command("--overwrite")).exit_code == 1 and both_files() == before

    // The record is removed, and that's synced, but the disk fails to cut the old contents.
    Peers.max_range = none
    process = start_command(command("--overwrite --blocks - --block-size 4"))
    wait(1s)
    scenarios.main_host().edit_disk(disk => disk.failing_changes = [2])
    process.type_text("0\n")
    expect process.wait_for_exit(1m) == 3 and both_files() == before
    expect process.stderr().starts_with(`restore: not finished: "out": `)

    // The disk has room for a record, but not for the image.
    Peers.image = long_image
    scenarios.main_host().edit_disk(disk => disk.max_file_size = 500)
    scenarios.remove_file("out")
    scenarios.remove_file("out.resume")
    expect run_command(command("--blocks - --block-size 4"), input: "200").exit_code == 3
    expect read_file("out") == "" and recorded() is none
  })
}

test "if no record can be saved, the restore says so once and goes on" {
  with_tool(() => {
    write_file("out", "")
    make_folder_read_only()
    run = run_command(command("--rate 1 --max-request 4"))
    expect run.exit_code == 0 and read_file("out") == alphabet
    expect run.stderr.lines().count(line => line.contains("the record can't be")) == 1
  })
}

test "but an earlier record that can't be discarded stops it, with the target unchanged" {
  with_tool(() => {
    _ = stop_partway()
    before = both_files()
    make_folder_read_only()
    run = run_command(command("--overwrite {each("", "--blocks -")}"), input: "0\n")
    expect run.exit_code == 3 and run.stderr.contains("out.resume") and both_files() == before
  })
}

test "a signal or a power cut loses only the last five seconds' blocks, even during a pause"
    with Peers = FakeStore { throttles_after: 2 } {
  with_tool(() => {
    process = start_command(command("--block-size 4"))
    scenarios.wait_for(1m, () => read_file("out") == alphabet[..16])
    wait(5s)
    if each(true, false) {
      scenarios.power_loss()
    } else {
      process.signal(each(:kill, :term, :int))
    }

    expect process.wait_for_exit(1s) != 0
    expect read_file("out") == alphabet[..16] and recorded() == "0-16"
  })
}

test "the record keeps up while the restore waits for its list" {
  with_tool(() => {
    process = start_command(command("--blocks - --block-size 4"))
    for (line, expected) in [("5\n", "20-24"), ("0\n", "0-4 20-24"), ("4\n", "0-4 16-24")] {
      process.type_text(line)
      wait(5s)
      expect recorded() == expected
    }

    process.close_input()
    expect process.wait_for_exit(1m) == 0 and recorded() is none
  })
}

test "a sync that fails during a pause ends the restore, and its bytes aren't counted"
    with Peers = FakeStore { throttles_after: 1 } {
  with_tool(() => {
    process = start_command(command("--block-size 4"))
    scenarios.wait_for(1m, () => read_file("out") == "abcd")
    scenarios.main_host().edit_disk(disk => disk.failing_syncs = 1)
    expect process.wait_for_exit(5s) == 3 and recorded() == ""
  })
}

test "--resume restores only the rest, even with a new query, other sizes or --overwrite" {
  with_tool(() => {
    _ = stop_partway()
    (options, first_range) =
      each(("", "16-19"), ("--overwrite", "16-19"), ("--cluster-size 6 --block-size 7", "12-17"))
    run = run_command(with_url("/disk.img?sig=new", "--resume {options}"))
    expect run.exit_code == 0 and run.stderr == resuming(16)
    expect Peers.ranges[0] == first_range and Peers.ranges.all(range => bounds_of(range)[1] >= 16)
    expect read_file("out") == alphabet and recorded() is none
  })
}

test "with no record, or a missing or empty target, it starts afresh" {
  with_tool(() => {
    _ = stop_partway()
    if each(true, false) { scenarios.remove_file("out") } else { write_file("out", "") }

    // The record is for another version, which no longer matters.
    Peers.image = alphabet.upper_ascii()
    run = run_command(command("--resume --blocks - --block-size 4"), input: "6")
    expect run.exit_code == 0 and run.stderr == "" and recorded() == "24-26"

    scenarios.remove_file("out.resume")
    expect run_command(command("--resume")).exit_code == 3
    expect run_command(command("--resume --overwrite")).exit_code == 0
    expect read_file("out") == alphabet.upper_ascii()
  })
}

test "urgent blocks can be restored first, and the rest later" {
  with_tool(() => {
    listed = command("--resume --blocks - --block-size 2")
    expect run_command(listed, input: "6-12\n1\n").exit_code == 0 and recorded() == "2-4 12-26"

    Peers.ranges.clear()
    expect run_command(listed, input: "10\n1\n").exit_code == 0 and Peers.ranges.is_empty()
    expect read_file("out")?.replace("\0", ".") == "..cd........mnopqrstuvwxyz"

    run = run_command(command("--resume"))
    expect run.exit_code == 0 and run.stderr == resuming(16)
    expect read_file("out") == alphabet and recorded() is none
  })
}

test "a resumed run changes nothing until it has the whole of a block" {
  with_tool(() => {
    expect run_command(command("--resume --blocks - --block-size 4"), input: "1\n").exit_code == 0
    before = both_files()
    Peers.hole = 8
    expect run_command(command("--resume --block-size 12")).exit_code == 1
    expect both_files() == before
    expect run_command(command("--resume --block-size 8")).exit_code == 1 and recorded() == "0-8"
  })
}

test "a refusal that needs no request is the first that applies, and changes nothing" {
  (is_other_url, is_cut, is_unversioned) = (each(true, false), each(true, false), each(true, false))
  if not (is_other_url or is_cut or is_unversioned) { return }

  headers: List<Text> = if is_unversioned { [] } else { ["etag"] }
  with Peers = FakeStore { head_headers: headers, range_headers: headers } {
    with_tool(() => {
      _ = stop_partway()
      if is_cut { write_file("out", alphabet[..15]) }
      before = both_files()
      ending = if is_other_url { "/other?sig=secret" } else { "/disk.img" }
      run = run_command(with_url(ending, "--resume {each("", "--overwrite")}"))
      (exit_code, why) = if is_other_url {
        (2, "URL")
      } else if is_cut {
        (3, "too short")
      } else {
        (1, "ETag")
      }

      expect run.exit_code == exit_code and run.stderr.contains(why)
      expect both_files() == before and Peers.arrivals.is_empty()
    })
  }
}

type Stop = refused | disk_full | nothing_written | changed | unversioned | unrecorded

test "a failure names --resume just when the run wrote blocks and can be resumed" {
  stop = each(Stop.all)
  with Peers = FakeStore { image: long_image, hole: 600 } {
    with_tool(() => {
      write_file("out", "")
      match stop {
        :refused => {}
        :disk_full => scenarios.main_host().edit_disk(disk => disk.max_file_size = 500)
        :nothing_written => Peers.hole = 0
        :changed => Peers.changes_after = 1
        :unversioned => {
          Peers.head_headers = []
          Peers.range_headers = []
        }
        :unrecorded => make_folder_read_only()
      }

      run = run_command(command(long_options))
      expect run.exit_code == if stop is :disk_full { 3 } else { 1 }
      expect run.stderr.contains("--resume") == (stop is :refused | :disk_full)
    })
  }
}

// A failed sync loses whole pages of 4K, and writing one again doesn't save it.
const paged_options = "--cluster-size 4K --max-request 4K --rate 20 --resume"

test "a resumed restore doesn't build on what a failed sync has lost"
    with Peers = FakeStore { image: paged_image } {
  with_tool(() => {
    (synced, lost) = each((0, 1), (3, 1), (1, 0))
    process = start_command(command("{paged_options} --blocks -"))
    process.type_text("{synced}\n")
    wait(6s)
    scenarios.main_host().edit_disk(disk => disk.failing_syncs = 1)
    process.type_text("{lost}\n")
    expect process.wait_for_exit(1m) == 3
    expect recorded() == if synced < lost { "0-4096" } else { "" }
    expect process.stderr().contains("all from byte 0 on has to be restored again")
      == (synced > lost)

    rest = run_command(command("{paged_options} {each("", "--blocks -")}"), input: "0-3\n")
    expect rest.exit_code == 0
    scenarios.power_loss()
    expect read_file("out") == paged_image
  })
}

test "nor does one of the whole image, if the run whose sync failed was killed just then"
    with Peers = FakeStore { image: paged_image } {
  with_tool(() => {
    expect run_command(command("{paged_options} --blocks -"), input: "0\n").exit_code == 0
    scenarios.main_host().edit_disk(disk => disk.failing_syncs = 1)
    scenarios.main_host().run_function(() => {
      file = io.open_to_write("out", create: false)
      file.write_at(4096, paged_image[4096..8192])
      expect file.sync() fails io.Error { .. }
    })

    expect run_command(command(paged_options)).exit_code == 0
    scenarios.power_loss()
    expect read_file("out") == paged_image
  })
}

// Checks each byte that the record counts against the image that it names: the store's, or the one
// in capitals.
fn check_record_is_true() {
  found = scenarios.main_host().run_function(() => record.beside("out").load()) else return
  image = if found.version?.value == `"A"` { Peers.image.upper_ascii() } else { Peers.image }
  for range in found.restored.ranges {
    expect read_file("out")?.slice(range.start, range.end) == image[range.start..range.end]
  }
}

test "whatever fails as an old target is replaced, its record is true, and the rest can be resumed"
    with Peers = FakeStore { image: alphabet.upper_ascii() } {
  set_time_limit(120s)
  with_tool(() => {
    _ = stop_partway()
    Peers.image = alphabet
    run = simulate(() => run_command(command("{slow_options} --overwrite")))
    if each(true, false) { scenarios.power_loss() }
    check_record_is_true()

    // There's nothing to resume if it hadn't changed the target, had finished, or has no record.
    left = read_file("out")
    if left == alphabet[..16].upper_ascii() or (left == alphabet and recorded() is none) { return }
    if run.stderr.contains("the record can't be saved") and recorded() is none { return }

    expect run_command(command("--resume")).exit_code == 0
    scenarios.power_loss()
    expect read_file("out") == alphabet and recorded() is none
  })
}

test "whatever fails in a resumed run, its record is true, and it can be resumed again" {
  set_time_limit(120s)
  with_tool(() => {
    write_file("list", "6\n0\n4\n2\n")
    expect run_command(command("--resume --blocks - --block-size 4"), input: "1\n5\n").exit_code
      == 0
    listed = command("{slow_options} --resume --blocks list")
    run = simulate(() => run_command(listed))
    if each(true, false) { scenarios.power_loss() }

    // If a sync fails and then the record can't be removed, the target is cut to stop a resume.
    has_lost_blocks = run.stderr.contains("has to be restored again")
    is_cut = (read_file("out") else "").size < 24
    has_record_trouble = run.stderr.contains("the record can't be")
    is_stuck =
      has_lost_blocks and has_record_trouble and is_cut and recorded()?.contains("20-2") == true
    if not is_stuck { check_record_is_true() }

    // Any other fault just then may leave no record.
    if is_stuck or (has_lost_blocks and recorded() is none) {
      is_empty = read_file("out") == ""
      expect run_command(listed).exit_code == if is_empty { 0 } else { 3 }
      return
    }

    if run.exit_code != 0 { expect run_command(listed).exit_code == 0 }
    scenarios.power_loss()
    check_record_is_true()

    // A failed sync may cost the first run's blocks, if it says so. They're then there or not.
    (lost, ranges): (List<Int>, Str) = if run.stderr.contains("all from byte 0 on") {
      ([1, 5], "0-4 8-12 16-20 24-26")
    } else if run.stderr.contains("has to be restored again") {
      ([5], "0-12 16-20 24-26")
    } else {
      ([], "0-12 16-26")
    }

    left = read_file("out") else panic("the run has kept it")
    expect left.size == alphabet.size
    for at, byte in "abcdefghijkl\0\0\0\0qrstuvwxyz".bytes {
      expect left[at] == byte or (lost.has(at / 4) and left[at] == 0)
    }

    // If it's killed just after it has said so, or can't remove the record, they may still count.
    may_be_uncut = run.exit_code != 3 or has_record_trouble
    if run.exit_code != 0 or not has_record_trouble {
      expect recorded() == ranges or (may_be_uncut and recorded() == "0-12 16-26")
    }
  })
}

test "a record that a power cut brings back after two failed syncs is still true" {
  with_tool(() => {
    process = start_command(command("--resume --blocks - --block-size 4"))
    process.type_text("5\n")
    wait(6s)
    scenarios.main_host().edit_disk(disk => disk.failing_syncs = 2)
    process.type_text("0\n")
    expect process.wait_for_exit(1m) == 3 and recorded() is none
    scenarios.power_loss()
    expect recorded() == "20-24"
    check_record_is_true()
  })
}

test "one that's stuck after a failed sync can't be resumed" {
  with_tool(() => {
    process = start_command(command("--resume --blocks - --block-size 4"))
    process.type_text("5\n")
    wait(6s)
    make_folder_read_only()
    scenarios.main_host().edit_disk(disk => disk.failing_syncs = 1)
    process.type_text("0\n")
    expect process.wait_for_exit(1m) == 3 and not process.stderr().contains("--resume")

    // It's cut to nothing here, so the next run has to discard the record, and can't.
    expect read_file("out") == "" and run_command(command("--resume")).exit_code == 3
  })
}

test "in a folder that has become read-only, a resumed run says so once and finishes" {
  with_tool(() => {
    _ = stop_partway()
    make_folder_read_only()
    run = run_command(command("--resume"))
    expect run.exit_code == 0 and read_file("out") == alphabet and recorded() == "0-16"
    expect run.stderr.lines().count(line => line.contains("the record can't be")) == 1
  })
}

// One run, with its own options. The store refuses the cluster that holds `hole`.
data Attempt { block_size: SmallSize, cluster_size: SmallSize, asks: Asks, hole: Offset? }
type Asks = List<(Offset, Offset)> where it.size <= 3
type Attempts = List<Attempt> where it.size <= 4

// A plain model of that run. It marks the bytes that it restores, and returns whether it ends well.
fn Attempt.model(self, edit is_restored: List<Bool>) -> Bool {
  var wanted = List<Int>()
  for (a, b) in @asks {
    for at in 0..alphabet.size {
      is_asked = min(a, b) / @block_size <= at / @block_size <= max(a, b) / @block_size
      if is_asked and not is_restored[at] { wanted.push(at) }
    }
  }

  stop = wanted.find_where(at => @hole is some(hole) and at / @cluster_size == hole / @cluster_size)
  if stop is some(index)
      and wanted[index] / @block_size == wanted[0] / @block_size
      and not wanted[..index].any(at => at / @block_size != wanted[0] / @block_size) {
    return false
  }

  for at in wanted[..stop else wanted.size] { is_restored[at] = true }
  stop is none
}

test "however many runs there are, each with its own options, they add up to the image" (
  attempts: Attempts,
) {
  with_tool(() => {
    var is_restored = List.filled(alphabet.size, false)
    for attempt in attempts {
      Attempt { block_size, cluster_size, asks, hole } = attempt
      Peers.hole = hole
      run = run_command(
        command("--resume --blocks - --block-size {block_size} --cluster-size {cluster_size}"),
        input: asks.map(((a, b)) => "{min(a, b) / block_size}-{max(a, b) / block_size}").join("\n"),
      )
      exit_code = if asks.is_empty() { 2 } else if attempt.model(edit is_restored) { 0 } else { 1 }
      expect run.exit_code == exit_code

      left = read_file("out") else panic("the run has created it")
      for at, is_there in is_restored {
        expect (left.get(at) else 0) == if is_there { alphabet[at] } else { 0 }
      }
    }

    Peers.hole = none
    is_afresh = recorded() is none
    run = run_command(command("--resume"))
    expect run.stderr
      == if is_afresh { "" } else { resuming(is_restored.count(is_there => is_there)) }
    expect run.exit_code == 0 and read_file("out") == alphabet
  })
}

test "a target whose name is too long to add to is restored without a record" {
  with_tool(() => {
    name = "n".repeat(250)
    run = run_command(command("--resume").replace(" out ", " {name} "))
    expect run.exit_code == 0 and read_file(name) == alphabet
    expect run.stderr.lines().count(line => line.contains("the record can't be")) == 1
  })
}

test "whatever fails with a store that refuses HEAD, success means that the target is the image"
    with Peers = FakeStore { head_status: 403 } {
  with_tool(() => {
    if simulate(() => run_command(command())).exit_code != 0 {
      expect run_command(command("--overwrite")).exit_code == 0
    }

    scenarios.power_loss()
    expect read_file("out") == alphabet
  })
}

const other_file = "ANOTHER FILE OF EQUAL SIZE"
const moved_message = "restore: not finished: the target was moved or replaced\n"

// What another program may do to the target's name.
type Move = rename_over | aside | aside_and_replace | remove | link_to_other

// Returns what the name then leads to.
fn Move.make(self) -> Text? {
  write_file("other", other_file)
  scenarios.main_host().run_function(() => {
    if self is :aside | :aside_and_replace { io.rename("out", "aside") }
    if self is :remove | :link_to_other { io.remove("out") }
    if self is :rename_over | :aside_and_replace { io.rename("other", "out") }
    if self is :link_to_other { file_details.make_symlink("other", "out") }
    io.sync_parent("out")  // A power cut could otherwise undo the link.
  })

  if self is :aside | :remove { none } else { other_file }
}

test "a run whose target is replaced fails, and leaves nothing to resume" {
  with_tool(() => {
    process = start_command(command("--rate 1 --max-request 4 --block-size 4"))
    wait(4500ms)
    _ = each(Move.aside_and_replace, Move.rename_over).make()
    expect process.wait_for_exit(5s) == 3 and process.stderr() == moved_message
    expect read_file("out") == other_file and recorded() is none

    run = run_command(command("--resume"))
    expect run.exit_code == 3 and run.stderr.contains("isn't empty")
  })
}

test "nor does it put its record beside the target of a later restore" {
  with_tool(() => {
    first = start_command(command("--rate 1 --max-request 4 --block-size 4"))
    wait(1500ms)
    _ = Move.aside.make()
    scenarios.remove_file("out.resume")
    expect run_command(command("--resume --blocks - --block-size 4"), input: "6").exit_code == 0
    expect first.wait_for_exit(5s) == 3

    run = run_command(command("--resume"))
    expect if run.exit_code == 0 { read_file("out") == alphabet } else { run.exit_code == 3 }
  })
}

// Each way that a run can come by its target.
table Start   | options: Str {
  afresh      | ""
  overwriting | "--overwrite"
  resuming    | "--resume"
  listed      | "--resume --blocks list"
}

fn Start.prepare(self) {
  if self is not :afresh { _ = stop_partway() }
  write_file("list", "6\n4\n0\n5\n")
}

fn check_ends_as_moved(process: scenarios.HostProcess, new_contents: Text?) {
  expect process.wait_for_exit(5s) == 3 and process.stdout() == ""
  expect process.stderr().ends_with(moved_message) and not process.stderr().contains("--resume")
  scenarios.power_loss()
  found = scenarios.main_host()
    .run_function(() => if io.exists("out") { io.read_text("out") } else { none })
  expect found == new_contents and recorded() is none
}

test "whenever the target loses its name, the run says so, and leaves the name's new file alone" {
  set_time_limit(120s)
  (start, move, has_hole) = (each(Start.all), each(Move.all), each(false, true))
  with_tool(() => {
    start.prepare()
    if has_hole { Peers.hole = 20 }
    process = start_command(command("{slow_options} {start.options}"))
    scenarios.wait_for(1m, () => not Peers.ranges.is_empty())  // It has opened the target by now.

    operation = each(1..=50)
    (_, moved) =
      sim.pause_at_file_operation(operation, 1m, () => process.wait_for_exit(1m), _ => move.make())
    if operation == 50 { expect moved is none }  // So no operation was left out.
    if moved is some(new_contents) { check_ends_as_moved(process, new_contents) }
  })
}

type Stall = paused | waiting_for_list | waiting_for_head

test "whatever it's waiting for, it notices within five seconds" {
  (stall, move) = (each(Stall.all), each(Move.all))
  with_tool(() => {
    _ = stop_partway()
    mode = if stall is :waiting_for_head { "--resume" } else { each("--resume", "--overwrite") }
    match stall {
      :paused => Peers.throttles_after = each(0, 1)
      :waiting_for_list => {}
      :waiting_for_head => Peers.head_status = 503
    }

    process = start_command(command("{mode} --blocks - --block-size 4"))
    if stall is :paused { process.type_text("4\n6\n") }
    wait(each(1500ms, 20s))
    check_ends_as_moved(process, move.make())
  })
}

test "a target that's put aside before the first block has come keeps its old contents" {
  with_tool(() => {
    write_file("out", old_image)
    process = start_command(command("--overwrite --blocks - --block-size 4"))
    wait(1500ms)
    _ = Move.aside.make()
    process.type_text("0\n")
    check_ends_as_moved(process, none)
    expect read_file("aside") == old_image
  })
}

test "a target may be moved, so long as its name still leads to it" {
  with_tool(() => {
    process = start_command(command(slow_options))
    wait(1500ms)
    scenarios.main_host().run_function(() => {
      io.rename("out", "aside")
      file_details.make_symlink("aside", "out")
    })

    expect process.wait_for_exit(1m) == 0 and read_file("aside") == alphabet
  })
}

test "if a moved target's record can't be removed, the message says so" {
  with_tool(() => {
    process = start_command(command(slow_options))
    wait(1500ms)
    _ = Move.rename_over.make()
    make_folder_read_only()
    expect process.wait_for_exit(5s) == 3 and not process.stderr().contains("--resume")
    expect process.stderr().contains("moved or replaced, and its record has to be removed")
  })
}

test "a target that's replaced just before a checkpoint isn't reported as a failed sync" {
  with_tool(() => {
    listed = command("--resume --blocks - --block-size 4")
    expect run_command(listed, input: "5\n").exit_code == 0
    process = start_command(listed)
    process.type_text("0\n")
    wait(each(15..45) * 100ms)
    check_ends_as_moved(process, Move.rename_over.make())
    expect process.stderr() == resuming(4) + moved_message
  })
}
