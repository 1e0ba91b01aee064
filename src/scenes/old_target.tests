// What becomes of a target that already holds something, or that another restore is writing.
import server/scenarios {
  CommandResult, Peers, read_file, run_command, start_command, wait, write_file,
}
import /src/main { with_tool }
import ./fake_store { FakeStore, alphabet }
import ./helpers { Offset, both_files, command, old_image, recorded, stop_partway }

with scenarios, Peers = FakeStore {}

test "a target that holds something is only replaced on request" {
  with_tool(() => {
    precious = "precious".repeat(5)
    write_file("out", precious)
    refused = run_command(command())
    expect refused.exit_code == 3 and refused.stderr.contains("--overwrite")
    expect read_file("out") == precious and Peers.ranges.is_empty()

    expect run_command(command("--overwrite")).exit_code == 0
    expect read_file("out") == alphabet
  })
}

test "a target that isn't empty is refused with a word about --resume, if it has a record" {
  with_tool(() => {
    stop_partway()
    has_record = each(true, false)
    if not has_record { scenarios.remove_file("out.resume") }
    before = both_files()
    run = run_command(command())
    expect run.exit_code == 3 and run.stderr.contains("--resume") == has_record
    expect both_files() == before
  })
}

test "a store that refuses every range leaves the old target" {
  refusal = each(403, 416)
  with Peers = FakeStore { max_range: 0, refusal } {
    with_tool(() => {
      write_file("out", old_image)
      expect run_command(command("--overwrite")) == CommandResult {
        exit_code: 1,
        stderr: "restore: not finished: the store answered with status {refusal}\n",
      }

      expect read_file("out") == old_image
    })
  }
}

test "a restore that's stopped while it waits for its first block leaves the old target" {
  with_tool(() => {
    write_file("out", old_image)

    // The block takes three ranges, and the rate holds the last back for over a second.
    process = start_command(command("--overwrite --block-size 20"))
    wait(each(10ms, 500ms, 1s))
    process.signal(each(:kill, :term, :int))
    expect process.wait_for_exit(1m) is some(code) and code != 0
    expect read_file("out") == old_image
  })
}

type BlockSize = Int where 1 <= it <= 30

// A block may be part of a cluster, or cover several, or be cut short by the image's end.
test "the old target is kept just when the first block can't be had whole" (
  block_size: BlockSize,
  listed_offset: Offset?,
  hole: Offset,
) {
  block = (listed_offset else 0) / block_size
  (start, end) = (block * block_size, min((block + 1) * block_size, alphabet.size))
  list = if listed_offset is none { "" } else { "--blocks {each("-", "list")}" }
  lines = "{block}\n0-{(alphabet.size - 1) / block_size}\n"
  with Peers = FakeStore { hole } {
    with_tool(() => {
      write_file("out", old_image)
      write_file("list", lines)
      run = run_command(command("--overwrite --block-size {block_size} {list}"), input: lines)
      expect run.exit_code == 1
      if start / 4 <= hole / 4 <= (end - 1) / 4 {
        expect read_file("out") == old_image
      } else {
        expect read_file("out")?.slice(start, end) == alphabet[start..end]
      }
    })
  }
}

const no_ranges = CommandResult {
  exit_code: 1,
  stderr: "restore: not finished: the store doesn't serve byte ranges\n",
}

test "a login page, or a part that's sent as a 200, doesn't replace the target" {
  (image, cluster_size) = each(("<p>Please login</p>", 64), (alphabet, 4), ("", 4))
  head_status = if image.is_empty() { 403 } else { each(403, 200) }
  with Peers = FakeStore { image, head_status, ignores_ranges: true } {
    with_tool(() => {
      write_file("out", old_image)
      options = "--overwrite --cluster-size {cluster_size} --max-request 64"
      expect run_command(command(options)) == no_ranges
      expect read_file("out") == old_image and recorded() is none

      Peers.ignores_ranges = false
      expect run_command(command(options)).exit_code == 0 and read_file("out") == image
    })
  }
}

test "an empty image needs no ranges" with Peers = FakeStore { image: "" } {
  with_tool(() => {
    expect run_command(command()).exit_code == 0
    expect read_file("out") == "" and Peers.ranges.is_empty()

    write_file("out", old_image)
    expect run_command(command("--overwrite")).exit_code == 0
    expect read_file("out") == "" and Peers.ranges.is_empty()
  })
}

test "a missing image leaves no target" {
  with_tool(() => {
    expect run_command(command().replace("disk.img", "other.img")) == CommandResult {
      exit_code: 1,
      stderr: "restore: not finished: the store answered with status 404\n",
    }

    expect read_file("out") is none
  })
}

test "a second restore can't overwrite or resume a target that's being written" {
  (first_options, second_options) = each(("", "--overwrite"), ("--block-size 4", "--resume"))
  with_tool(() => {
    first = start_command(command(first_options))
    wait(500ms)
    second = run_command(command(second_options))
    expect second.exit_code == 3 and second.stderr.contains("busy")
    expect first.wait_for_exit(1m) == 0 and read_file("out") == alphabet
  })
}
