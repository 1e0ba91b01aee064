// These tests run the real main on a simulated machine, against a fake store. Those here are about
// the command line, and scenes/ has a file for each other subject.
import server/scenarios { CommandResult, Peers, peer_address, read_file, run_command, write_file }
import ./scenes/fake_store { FakeStore, alphabet }
import ./scenes/helpers { command }

with scenarios, Peers = FakeStore {}

pub fn with_tool(scene: fn()) { scenarios.run(main, autostart: false, scene) }

test "a whole image is restored" {
  with_tool(() => {
    expect run_command(command())
      == CommandResult { stdout: "Restored. Range requests: 3 on demand, 0 speculative.\n" }
    expect read_file("out") == alphabet
    expect Peers.ranges == ["0-3", "4-15", "16-25"]
  })
}

test "the help gives sizes as they're typed" {
  with_tool(() => {
    expect run_command("--help").stdout.contains("(128M by default)")
  })
}

test "a wrong command line is refused before any request" {
  with_tool(() => {
    wrong = each(
      "--rate 0",
      "--cluster-size 0",
      "--cluster-size 13",
      "--cache 3",
      "--cache lots",
      "--connections 0",
    )
    expect run_command(command(wrong)).exit_code == 2
    expect run_command("ftp://store/disk.img out --cluster-size 4 --rate 1").exit_code == 2
    expect read_file("out") is none
  })
}

test "a mistake in the options or the list is named, and every file is left as it was" {
  long_list = "\u{feff}0\n 007-7 \n99999999999999999999-5\n"
  (scheme, options, files, why): (Str, Str, List<(Str, Str)>, Str) = each(
    ("http", "--cache 32K --resume", [("disk.img.resume", "my own notes\n")], "--cache"),
    ("http", "--connections 1001", [], "--connections"),
    ("ftp", "--overwrite", [("disk.img", "old image")], "https"),
    ("http", "--overwrite --blocks gone.txt", [("disk.img", "old image")], "gone.txt"),
    ("http", "--blocks list.txt", [("list.txt", long_list)], "line 3"),
    ("http", "--overwrite --blocks ./disk.img", [("disk.img", "0-15\n")], "is the target"),
  )
  with_tool(() => {
    for (name, contents) in files { write_file(name, contents) }
    url = "{peer_address("store")}/image".replace("http:", "{scheme}:")
    run = run_command("{url} disk.img --cluster-size 64K --rate 20 {options}")
    expect run.exit_code == 2 and run.stdout == "" and run.stderr.contains(why)
    expect Peers.arrivals.is_empty()
    for name in ["disk.img", "disk.img.resume", "list.txt"] {
      expect read_file(name) == files.first_where(file => file.0 == name)?.1
    }
  })
}
