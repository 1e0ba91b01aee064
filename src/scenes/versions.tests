// An image that changes, during a run or between runs.
import server/scenarios { Peers, read_file, run_command, start_command }
import /src/main { with_tool }
import ./fake_store { FakeStore, alphabet }
import ./helpers { both_files, command, recorded, resuming, stop_partway }

with scenarios, Peers = FakeStore {}

test "whichever headers show its version, a restore fails just when the image changes" {
  changes_after: Int? = each(none, each(1..=12))
  range_headers: List<Text> = each(["etag"], ["last-modified"], ["etag", "last-modified"])
  head_headers = range_headers.filter(_ => each(true, false))
  image = alphabet.repeat(4)
  with Peers = FakeStore { image, changes_after, head_headers, range_headers } {
    with_tool(() => {
      run = run_command(command("--rate 100 --block-size 4"))
      if Peers.image == image {
        expect run.exit_code == 0 and read_file("out") == image
      } else {
        expect run.exit_code == 1 and run.stderr.contains("the image has changed")
        expect read_file("out") is some(written) and image.starts_with(written)
      }

      // The first range has one cluster, which is kept.
      if changes_after == 1 { expect run.exit_code == 1 and read_file("out") == "abcd" }
    })
  }
}

test "a change to the image just after the probe is noticed" {
  range_headers: List<Text> = each(["etag"], ["last-modified"], [])
  with Peers = FakeStore { head_status: 403, range_headers } {
    with_tool(() => {
      process = start_command(command("--blocks - --block-size 4"))
      scenarios.wait_for(1m, () => Peers.ranges.size == 1)
      Peers.image = if range_headers.is_empty() { alphabet + "!" } else { alphabet.upper_ascii() }
      process.type_text("0-6\n")
      expect process.wait_for_exit(1m) == 1 and process.stderr().contains("the image has changed")
      expect read_file("out") == "abcd"
    })
  }
}

test "whichever headers show its version, a resume is refused just when the image has changed" {
  range_headers: List<Text> = each(["etag"], ["last-modified"], ["etag", "last-modified"])
  with Peers = FakeStore {
    head_headers: range_headers.filter(_ => each(true, false)),
    range_headers,
  } {
    with_tool(() => {
      stop_partway()
      before = both_files()
      Peers.head_headers = range_headers.filter(_ => each(true, false))
      Peers.image = each(alphabet, alphabet.upper_ascii(), alphabet + "!", alphabet[..25])
      run = run_command(command("--resume --overwrite --block-size 4"))
      if Peers.image == alphabet {
        expect run.exit_code == 0 and read_file("out") == alphabet
      } else {
        expect run.exit_code == 1 and run.stderr.contains("the image has changed")
        expect both_files() == before
      }
    })
  }
}

test "a HEAD that has gained an ETag is still held to the Last-Modified that's recorded"
    with Peers = FakeStore { head_headers: ["last-modified"], range_headers: ["last-modified"] } {
  with_tool(() => {
    stop_partway()
    Peers.head_headers = ["etag", "last-modified"]
    Peers.range_headers = ["etag", "last-modified"]
    Peers.image = each(alphabet, alphabet.upper_ascii())
    run = run_command(command("--resume --blocks - --block-size 4"), input: "0\n")
    expect run.exit_code == (if Peers.image == alphabet { 0 } else { 1 })
      and Peers.ranges.is_empty()
  })
}

test "whichever runs could use HEAD, a resume is refused just when the image has changed" {
  headers: List<Text> = each(["etag"], ["last-modified"], ["etag", "last-modified"])
  (earlier, later) = each((200, 403), (403, 200), (403, 403))
  with Peers = FakeStore { head_status: earlier, head_headers: headers, range_headers: headers } {
    with_tool(() => {
      stop_partway()
      before = both_files()
      Peers.head_status = later
      Peers.image = each(alphabet, alphabet.upper_ascii(), alphabet + "!", "")
      run = run_command(command("--resume --block-size 4"))
      if Peers.image == alphabet {
        expect run.exit_code == 0 and run.stderr == resuming(16)
        expect read_file("out") == alphabet and recorded() is none
      } else {
        expect run.exit_code == 1 and run.stderr.contains("the image has changed")
        expect both_files() == before
      }
    })
  }
}

test "a resumed run doesn't restore the cluster of a probe that leaves out the version" {
  with_tool(() => {
    expect run_command(command("--resume --blocks - --block-size 4"), input: "1-6").exit_code == 0
    before = both_files()
    Peers.head_status = 403
    Peers.range_headers = each([], ["last-modified"])
    Peers.image = alphabet.upper_ascii()
    expect run_command(command("--resume")).exit_code == 1 and both_files() == before
  })
}
