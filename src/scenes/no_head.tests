// A store that refuses HEAD, and the probe that takes its place.
import server/scenarios { CommandResult, Peers, read_file, run_command, write_file }
import /src/main { with_tool }
import ./fake_store { FakeStore, alphabet }
import ./helpers {
  Runs, SmallSize, both_files, command, old_image, past_end, stop_partway, with_url, wrong_line,
}

with scenarios, Peers = FakeStore {}

fn head_count() -> Int { Peers.arrivals.size - Peers.ranges.size }

test "a store that refuses HEAD is sent just one, and no more ranges than any other" {
  with Peers = FakeStore { head_status: each(403, 405, 501) } {
    with_tool(() => {
      expect run_command(command())
        == CommandResult { stdout: "Restored. Range requests: 3 on demand, 0 speculative.\n" }
      expect read_file("out") == alphabet
      expect head_count() == 1 and Peers.ranges == ["0-3", "4-15", "16-25"]
    })
  }
}

test "a status for HEAD other than 403, 405 or 501 ends the restore with no range" {
  (head_status, attempts) = each((400, 1), (401, 1), (404, 1), (500, 10))
  with Peers = FakeStore { head_status } {
    with_tool(() => {
      run = run_command(command())
      expect run.exit_code == 1 and run.stderr.ends_with("with status {head_status}\n")
      expect head_count() == attempts and Peers.ranges.is_empty() and read_file("out") is none
    })
  }
}

test "if HEAD and the probe are both refused, the target and its record aren't created or changed" {
  with_tool(() => {
    if each(true, false) { stop_partway() }
    before = both_files()
    Peers.head_status = each(403, 405)
    Peers.max_range = 0
    expect run_command(command("--overwrite")) == CommandResult {
      exit_code: 1,
      stderr: "restore: not finished: the store answered with status 403\n",
    }

    expect both_files() == before and Peers.arrivals.size == 2
  })
}

test "without HEAD, an image that's empty or fits in a cluster takes just the probe" {
  image = alphabet.first_bytes(each(0..5))
  with Peers = FakeStore { image, head_status: 403 } {
    with_tool(() => {
      if each(true, false) { write_file("out", old_image) }
      expect run_command(command("--overwrite"))
        == CommandResult { stdout: "Restored. Range requests: 1 on demand, 0 speculative.\n" }
      expect read_file("out") == image and Peers.ranges == ["0-3"]
    })
  }
}

test "a file's line past the image's end is reported after the probe, with no target"
    with Peers = FakeStore { head_status: 403 } {
  with_tool(() => {
    write_file("list", "0\n7\n")
    expect run_command(command("--blocks list --block-size 4")) == wrong_line(2, past_end)
    expect both_files() == (none, none) and Peers.ranges == ["0-3"]
  })
}

test "a probe has ten attempts of its own, and each counts as on demand" {
  errors = List.filled(9, 500) + [403] + List.filled(9, each(500, 503))
  with Peers = FakeStore { errors } {
    with_tool(() => {
      run = run_command(command())
      expect run.stdout == "Restored. Range requests: 12 on demand, 0 speculative.\n"
      expect run.stderr.lines().size == 18 and not run.stderr.contains("403")
      expect read_file("out") == alphabet and head_count() == 10 and Peers.ranges.size == 12
    })
  }
}

test "what's reported before any request is still reported first if HEAD would be refused"
    with Peers = FakeStore { head_status: 403 } {
  with_tool(() => {
    (options, name, contents, exit_code, why) = each(
      ("--blocks list.txt", "list.txt", "0-15\n\n7 8\n", 2, "line 3"),
      ("--cluster-size 64K --max-request 32K", "out", old_image, 2, "--max-request"),
      ("--resume", "out.resume", "restore record\n", 3, "out.resume"),
      ("--overwrite --blocks out", "out", "0-15\n", 2, "block list"),
    )
    if each(true, false) { write_file("out", old_image) }
    write_file(name, contents)
    before = both_files()
    run = run_command(with_url("/disk.img?sig=get-only", options))
    expect run.exit_code == exit_code and run.stdout == "" and run.stderr.contains(why)
    expect both_files() == before and read_file(name) == contents and Peers.arrivals.is_empty()
  })
}

type ImageSize = Int where 0 <= it <= 26

test "whatever the image and the list, the target is the same with HEAD and without" (
  image_size: ImageSize,
  cluster_size: SmallSize,
  cached_clusters: SmallSize,
  runs: Runs?,
) {
  list = (runs else []).map(((a, b)) => "{min(a, b)}-{max(a, b)}\n").join("")
  blocks = if runs is none { "" } else { "--blocks {each("-", "list")}" }
  options = "--cluster-size {cluster_size} --cache {cluster_size * cached_clusters} --block-size 2"
  with Peers = FakeStore { image: alphabet.first_bytes(image_size) } {
    with_tool(() => {
      write_file("list", list)
      outcomes = [200, 403].map(head_status => {
        Peers.head_status = head_status
        write_file("out", old_image)
        run = run_command(command("{options} --overwrite {blocks}"), input: list)
        (run.exit_code, copy run.stderr, both_files())
      })

      expect outcomes[0] == outcomes[1]
    })
  }
}
