// These tests run the real main on a simulated machine, against a fake store. Those here are about
// the command line, and scenes/ has a file for each other subject.
import server/scenarios { CommandResult, Peers, read_file, run_command }
import ./scenes/fake_store { FakeStore, alphabet }
import ./scenes/helpers { command }

with scenarios, Peers = FakeStore {}

pub fn with_tool(scene: fn()) { scenarios.run(main, autostart: false, scene) }

test "a whole image is restored" {
  with_tool(() => {
    expect run_command(command())
      == CommandResult { stdout: "Restored. Range requests: 3 on demand, 0 speculative.\n" }
    expect read_file("out") == alphabet
    expect Peers.ranges == ["0-3", "4-15", "16-25"]
  })
}

test "the help gives sizes as they're typed" {
  with_tool(() => {
    expect run_command("--help").stdout.contains("(128M by default)")
  })
}

test "a wrong command line is refused before any request" {
  with_tool(() => {
    wrong = each(
      "--rate 0",
      "--cluster-size 0",
      "--cluster-size 13",
      "--cache 3",
      "--cache lots",
      "--connections 0",
    )
    expect run_command(command(wrong)).exit_code == 2
    expect run_command("ftp://store/disk.img out --cluster-size 4 --rate 1").exit_code == 2
    expect read_file("out") is none
  })
}
