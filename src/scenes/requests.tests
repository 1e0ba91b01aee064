// The limits on requests, a store that refuses large ranges, and one that has a bad cluster.
import server/scenarios { Peers, read_file, run_command, start_command, wait }
import /src/main { with_tool }
import ./fake_store { FakeStore, alphabet, bounds_of }
import ./helpers { command, long_image, long_options, paged_image, resuming }

with scenarios, Peers = FakeStore {}

test "--rate is the most that the store gets in a second" {
  with_tool(() => {
    rate = each(1, 2, 3)
    run = run_command(command("--rate {rate} --blocks - --block-size 4"), input: "6\n4\n2\n0\n")
    expect run.exit_code == 0
    arrivals = Peers.arrivals
    expect arrivals.map(from => arrivals.count(at => from <= at <= from + 1s)).max() == rate
  })
}

test "--cache is the most that's kept" {
  with_tool(() => {
    (cache, requests) = each((11, 4), (12, 3))
    run = run_command(command("--cache {cache} --blocks - --block-size 4"), input: "4\n2\n0\n4\n")
    expect run.exit_code == 0 and Peers.ranges.size == requests
  })
}

test "guesses only go by themselves if --connections leaves one for a miss"
    with Peers = FakeStore { image: alphabet.repeat(4) } {
  with_tool(() => {
    connections = each(1, 2)
    run = run_command(command("--rate 100 --connections {connections}"))
    expect run.exit_code == 0 and run.stdout.contains(" 0 speculative") == (connections == 1)
  })
}

test "a script that resumes at once keeps to the store's limit, even with nothing to resume" {
  with Peers = FakeStore { hole: each(0, 4) } {
    with_tool(() => {
      for _ in 0..3 {
        expect run_command(command("--resume --block-size 4")).exit_code == 1
      }

      arrivals = Peers.arrivals
      expect arrivals.all(from => arrivals.count(at => from <= at <= from + 1s) <= 2)
    })
  }
}

test "a store that's busy at first is waited for" {
  with_tool(() => {
    address = command()
    scenarios.set_peer("store", :status(503))
    process = start_command(address)
    wait(3s)
    scenarios.set_peer("store", :ok)
    expect process.wait_for_exit(1m) == 0 and read_file("out") == alphabet
    expect process.stderr().starts_with("restore: waiting 1s: the store answered with status 503\n")
  })
}

test "a store that refuses large ranges is sent smaller ones, and the user is told" {
  refusal = each(400, 413, 416)
  with Peers = FakeStore { image: long_image, max_range: 64, refusal } {
    with_tool(() => {
      run = run_command(command(long_options))
      expect run.exit_code == 0 and read_file("out") == long_image
      expect Peers.ranges.size <= 60
      expect run.stderr.contains("--max-request")
    })
  }
}

test "each lower size of request is reported once, with the status"
    with Peers = FakeStore { image: long_image, max_range: 4, refusal: 413 } {
  with_tool(() => {
    run = run_command(command("{long_options} --connections 1"))
    expect run.exit_code == 0 and read_file("out") == long_image

    // The ranges that are refused have five clusters, and then two.
    expect run.stderr.lines() == [
      "restore: lowering --max-request to 8: the store answered with status 413",
      "restore: waiting 250ms: the store answered with status 413",
      "restore: lowering --max-request to 4: the store answered with status 413",
      "restore: waiting 250ms: the store answered with status 413",
    ]
  })
}

test "a cluster that gets a 404 doesn't make the ranges smaller"
    with Peers = FakeStore { image: long_image, hole: 12, refusal: 404 } {
  with_tool(() => {
    run = run_command(command("{long_options} --blocks -"), input: "0-2\n64-255\n")
    expect run.exit_code == 0 and not run.stderr.contains("--max-request")
    expect read_file("out") == "{long_image[..12]}{"\0".repeat(244)}{long_image[256..]}"
    expect Peers.ranges.map(range => bounds_of(range)).any(bounds => bounds[1] - bounds[0] >= 128)
  })
}

// With `paged_image`, these stand for an image of 16M in clusters of 4K, with the default sizes of
// request and cache.
const fine_options = "--rate 20 --max-request 4K --cache 128K --block-size 4"

test "the clusters before an unreadable one take few requests"
    with Peers = FakeStore { image: paged_image, hole: 3840 * 4, refusal: 500 } {
  with_tool(() => {
    process = start_command(command("{fine_options} --blocks -"), piped_input: "0-3839\n")
    expect process.wait_for_exit(15s) == 0 and Peers.ranges.size <= 100
    expect read_file("out") == paged_image[..3840 * 4] + "\0".repeat(256 * 4)
  })
}

test "a restore that fails at an unreadable cluster takes few requests to reach it"
    with Peers = FakeStore { image: paged_image, hole: 3840 * 4, refusal: 404 } {
  with_tool(() => {
    expect start_command(command(fine_options)).wait_for_exit(15s) == 1 and Peers.ranges.size <= 100

    Peers.hole = none
    expect run_command(command("{fine_options} --resume")).stderr == resuming(3840 * 4)
  })
}

test "a single error doesn't slow the rest of the restore"
    with Peers = FakeStore { image: long_image, errors: [200, 200, 200, 500] } {
  with_tool(() => {
    expect run_command(command(long_options)).exit_code == 0 and read_file("out") == long_image
    expect Peers.ranges.size <= 20
  })
}
