// What the record counts, when it's saved and removed, and what happens if it can't be.
import server/scenarios {
  CommandResult, Peers, read_file, run_command, start_command, wait, write_file,
}
import /src/main { with_tool }
import ./fake_store { FakeStore, alphabet }
import ./helpers {
  both_files, command, long_image, make_folder_read_only, old_image, recorded, stop_partway,
}

with scenarios, Peers = FakeStore {}

test "whatever else has the record's name is left alone, and named before any request" {
  with_tool(() => {
    (name, contents, options) = each(
      ("out.resume", "my own notes\n", ""),
      ("out.resume", "my own notes\n", "--resume"),
      ("out.resume", "", "--overwrite"),
      ("out.resume/a.txt", "mine\n", "--overwrite"),
      ("out.resume", "0-5\n", "--blocks out.resume"),
      ("out.resume", "restore record\nmine", "--blocks missing"),
    )
    target: Text? = each(none, old_image)
    if target is some(text) { write_file("out", text) }
    write_file(name, contents)
    expect run_command(command(options)) == CommandResult {
      exit_code: 3,
      stderr: "restore: not finished: out.resume isn't a restore's record, or is damaged\n",
    }

    expect read_file("out") == target and read_file(name) == contents and Peers.arrivals.is_empty()
  })
}

test "a restore that fails has recorded what it wrote, and not the URL's query" {
  with_tool(() => {
    stop_partway()
    scenarios.power_loss()
    expect read_file("out") == alphabet[..16] and recorded() == "0-16"
    expect scenarios.count_writes_containing("secret") == 0
  })
}

test "a restore that ends at a wrong line has recorded what it wrote" {
  with_tool(() => {
    expect run_command(command("--blocks - --block-size 3"), input: "8\n1\n2\nx\n").exit_code == 2
    expect recorded() == "3-9 24-26"
  })
}

test "an earlier record goes with the old contents, and success leaves none" {
  with_tool(() => {
    stop_partway()
    expect run_command(command("--overwrite --blocks - --block-size 4"), input: "5\nx").exit_code
      == 2
    expect recorded() == "20-24"
    expect run_command(command("--overwrite")).exit_code == 0 and recorded() is none
  })
}

test "a run that fails before it changes the target leaves the record as it was" {
  with_tool(() => {
    stop_partway()
    before = both_files()
    Peers.max_range = 0
    expect run_command(command("--overwrite")).exit_code == 1 and both_files() == before

    // The record is removed, and that's synced, but the disk fails to cut the old contents.
    Peers.max_range = none
    process = start_command(command("--overwrite --blocks - --block-size 4"))
    wait(1s)
    scenarios.main_host().edit_disk(disk => disk.failing_changes = [2])
    process.type_text("0\n")
    expect process.wait_for_exit(1m) == 3 and both_files() == before
    expect process.stderr().starts_with(`restore: not finished: "out": `)

    // The disk has room for a record, but not for the image.
    Peers.image = long_image
    scenarios.main_host().edit_disk(disk => disk.max_file_size = 500)
    scenarios.remove_file("out")
    scenarios.remove_file("out.resume")
    expect run_command(command("--blocks - --block-size 4"), input: "200").exit_code == 3
    expect read_file("out") == "" and recorded() is none
  })
}

test "a signal or a power cut loses only the last five seconds' blocks, even during a pause"
    with Peers = FakeStore { throttles_after: 2 } {
  with_tool(() => {
    process = start_command(command("--block-size 4"))
    scenarios.wait_for(1m, () => read_file("out") == alphabet[..16])
    wait(5s)
    if each(true, false) {
      scenarios.power_loss()
    } else {
      process.signal(each(:kill, :term, :int))
    }

    expect process.wait_for_exit(1s) != 0
    expect read_file("out") == alphabet[..16] and recorded() == "0-16"
  })
}

test "the record keeps up while the restore waits for its list" {
  with_tool(() => {
    process = start_command(command("--blocks - --block-size 4"))
    for (line, expected) in [("5\n", "20-24"), ("0\n", "0-4 20-24"), ("4\n", "0-4 16-24")] {
      process.type_text(line)
      wait(5s)
      expect recorded() == expected
    }

    process.close_input()
    expect process.wait_for_exit(1m) == 0 and recorded() is none
  })
}

test "if no record can be saved, the restore says so once and goes on" {
  with_tool(() => {
    write_file("out", "")
    make_folder_read_only()
    run = run_command(command("--rate 1 --max-request 4"))
    expect run.exit_code == 0 and read_file("out") == alphabet
    expect run.stderr.lines().count(line => line.contains("the record can't be")) == 1
  })
}

test "in a folder that has become read-only, a resumed run says so once and finishes" {
  with_tool(() => {
    stop_partway()
    make_folder_read_only()
    run = run_command(command("--resume"))
    expect run.exit_code == 0 and read_file("out") == alphabet and recorded() == "0-16"
    expect run.stderr.lines().count(line => line.contains("the record can't be")) == 1
  })
}

test "a target whose name is too long to add to is restored without a record" {
  with_tool(() => {
    name = "n".repeat(250)
    run = run_command(command("--resume").replace(" out ", " {name} "))
    expect run.exit_code == 0 and read_file(name) == alphabet
    expect run.stderr.lines().count(line => line.contains("the record can't be")) == 1
  })
}

test "an earlier record that can't be discarded stops the restore, with the target unchanged" {
  with_tool(() => {
    stop_partway()
    before = both_files()
    make_folder_read_only()
    run = run_command(command("--overwrite {each("", "--blocks -")}"), input: "0\n")
    expect run.exit_code == 3 and run.stderr.contains("out.resume") and both_files() == before
  })
}
