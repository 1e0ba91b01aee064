// What --resume restores, when it refuses, and when it's advised.
import server/scenarios { Peers, read_file, run_command, start_command, wait, write_file }
import /src/main { with_tool }
import ./fake_store { FakeStore, alphabet, bounds_of }
import ./helpers {
  Offset, SmallSize, both_files, command, long_image, long_options, make_folder_read_only, recorded,
  resuming, stop_partway, with_url,
}

with scenarios, Peers = FakeStore {}

test "--resume restores only the rest, even with a new query, other sizes or --overwrite" {
  with_tool(() => {
    stop_partway()
    (options, first_range) =
      each(("", "16-19"), ("--overwrite", "16-19"), ("--cluster-size 6 --block-size 7", "12-17"))
    run = run_command(with_url("/disk.img?sig=new", "--resume {options}"))
    expect run.exit_code == 0 and run.stderr == resuming(16)
    expect Peers.ranges[0] == first_range and Peers.ranges.all(range => bounds_of(range)[1] >= 16)
    expect read_file("out") == alphabet and recorded() is none
  })
}

test "with no record, or a missing or empty target, --resume starts afresh" {
  with_tool(() => {
    stop_partway()
    if each(true, false) { scenarios.remove_file("out") } else { write_file("out", "") }

    // The record is for another version, which no longer matters.
    Peers.image = alphabet.upper_ascii()
    run = run_command(command("--resume --blocks - --block-size 4"), input: "6")
    expect run.exit_code == 0 and run.stderr == "" and recorded() == "24-26"

    scenarios.remove_file("out.resume")
    expect run_command(command("--resume")).exit_code == 3
    expect run_command(command("--resume --overwrite")).exit_code == 0
    expect read_file("out") == alphabet.upper_ascii()
  })
}

test "urgent blocks can be restored first, and the rest later" {
  with_tool(() => {
    listed = command("--resume --blocks - --block-size 2")
    expect run_command(listed, input: "6-12\n1\n").exit_code == 0 and recorded() == "2-4 12-26"

    Peers.ranges.clear()
    expect run_command(listed, input: "10\n1\n").exit_code == 0 and Peers.ranges.is_empty()
    expect read_file("out")?.replace("\0", ".") == "..cd........mnopqrstuvwxyz"

    run = run_command(command("--resume"))
    expect run.exit_code == 0 and run.stderr == resuming(16)
    expect read_file("out") == alphabet and recorded() is none
  })
}

test "a resumed run changes nothing until it has the whole of a block" {
  with_tool(() => {
    expect run_command(command("--resume --blocks - --block-size 4"), input: "1\n").exit_code == 0
    before = both_files()
    Peers.hole = 8
    expect run_command(command("--resume --block-size 12")).exit_code == 1
    expect both_files() == before
    expect run_command(command("--resume --block-size 8")).exit_code == 1 and recorded() == "0-8"
  })
}

test "a refusal to resume that needs no request is the first that applies, and changes nothing" {
  (is_other_url, is_cut, is_unversioned) = (each(true, false), each(true, false), each(true, false))
  if not (is_other_url or is_cut or is_unversioned) { return }

  headers: List<Text> = if is_unversioned { [] } else { ["etag"] }
  with Peers = FakeStore { head_headers: headers, range_headers: headers } {
    with_tool(() => {
      stop_partway()
      if is_cut { write_file("out", alphabet[..15]) }
      before = both_files()
      ending = if is_other_url { "/other?sig=secret" } else { "/disk.img" }
      run = run_command(with_url(ending, "--resume {each("", "--overwrite")}"))
      (exit_code, why) = if is_other_url {
        (2, "URL")
      } else if is_cut {
        (3, "too short")
      } else {
        (1, "ETag")
      }

      expect run.exit_code == exit_code and run.stderr.contains(why)
      expect both_files() == before and Peers.arrivals.is_empty()
    })
  }
}

type Stop = refused | disk_full | nothing_written | changed | unversioned | unrecorded

test "a failure names --resume just when the run wrote blocks and can be resumed" {
  stop = each(Stop.all)
  with Peers = FakeStore { image: long_image, hole: 600 } {
    with_tool(() => {
      write_file("out", "")
      match stop {
        :refused => {}
        :disk_full => scenarios.main_host().edit_disk(disk => disk.max_file_size = 500)
        :nothing_written => Peers.hole = 0
        :changed => Peers.changes_after = 1
        :unversioned => {
          Peers.head_headers = []
          Peers.range_headers = []
        }
        :unrecorded => make_folder_read_only()
      }

      run = run_command(command(long_options))
      expect run.exit_code == if stop is :disk_full { 3 } else { 1 }
      expect run.stderr.contains("--resume") == (stop is :refused | :disk_full)
    })
  }
}

test "a resumed run that can't save its record names --resume, since the earlier record stays" {
  with_tool(() => {
    stop_partway()
    make_folder_read_only()
    Peers.hole = 20
    run = run_command(command("--resume --block-size 4"))
    expect run.exit_code == 1 and run.stderr.ends_with("use --resume\n") and recorded() == "0-16"
  })
}

test "a last sync that fails is reported, and names --resume unless the image has changed" {
  has_changed = each(true, false)
  with_tool(() => {
    process = start_command(command("--blocks - --block-size 4"))
    process.type_text("0\n")
    wait(1500ms)
    if has_changed { Peers.image = alphabet.upper_ascii() } else { Peers.hole = 24 }
    scenarios.main_host().edit_disk(disk => disk.failing_syncs = 1)
    process.type_text("6\n")
    expect process.wait_for_exit(1m) == 3
    expect process.stderr().starts_with(`restore: not finished: "out": `)
    expect process.stderr().contains("--resume") == not has_changed
  })
}

// One run, with its own options. The store refuses the cluster that holds `hole`.
data Attempt { block_size: SmallSize, cluster_size: SmallSize, asks: Asks, hole: Offset? }
type Asks = List<(Offset, Offset)> where it.size <= 3
type Attempts = List<Attempt> where it.size <= 4

// A plain model of that run. It marks the bytes that it restores, and returns whether it ends well.
fn Attempt.model(self, edit is_restored: List<Bool>) -> Bool {
  var wanted = List<Int>()
  for (a, b) in @asks {
    for at in 0..alphabet.size {
      is_asked = min(a, b) / @block_size <= at / @block_size <= max(a, b) / @block_size
      if is_asked and not is_restored[at] { wanted.push(at) }
    }
  }

  stop = wanted.find_where(at => @hole is some(hole) and at / @cluster_size == hole / @cluster_size)
  if stop is some(index)
      and wanted[index] / @block_size == wanted[0] / @block_size
      and not wanted[..index].any(at => at / @block_size != wanted[0] / @block_size) {
    return false
  }

  for at in wanted[..stop else wanted.size] { is_restored[at] = true }
  stop is none
}

test "however many runs there are, each with its own options, they add up to the image" (
  attempts: Attempts,
) {
  with_tool(() => {
    var is_restored = List.filled(alphabet.size, false)
    for attempt in attempts {
      Attempt { block_size, cluster_size, asks, hole } = attempt
      Peers.hole = hole
      run = run_command(
        command("--resume --blocks - --block-size {block_size} --cluster-size {cluster_size}"),
        input: asks.map(((a, b)) => "{min(a, b) / block_size}-{max(a, b) / block_size}").join("\n"),
      )
      exit_code = if asks.is_empty() { 2 } else if attempt.model(edit is_restored) { 0 } else { 1 }
      expect run.exit_code == exit_code

      left = read_file("out") else panic("the run has created it")
      for at, is_there in is_restored {
        expect (left.get(at) else 0) == if is_there { alphabet[at] } else { 0 }
      }
    }

    Peers.hole = none
    is_afresh = recorded() is none
    run = run_command(command("--resume"))
    expect run.stderr
      == if is_afresh { "" } else { resuming(is_restored.count(is_there => is_there)) }
    expect run.exit_code == 0 and read_file("out") == alphabet
  })
}
