// The images, commands, answers and steps that the scenes of several subjects use.
import file_details
import server/scenarios { CommandResult, Peers, peer_address, run_command }
import /src/record
import ./fake_store { FakeStore, alphabet }

with scenarios, Peers = FakeStore {}

pub const old_image = "the old image, which is longer than the new one"

// These stand for an image of 16M in clusters of 64K, with the default sizes of request and cache.
pub const long_image = alphabet.repeat(40).first_bytes(1024)
pub const long_options = "--rate 20 --max-request 256 --cache 8192 --block-size 4"

// This is four pages of 4K, or 4,096 clusters of four bytes.
pub const paged_image = alphabet.repeat(700).first_bytes(4 * 4096)

// With these options, a restore lasts long enough to make a checkpoint on the way.
pub const slow_options = "--rate 1 --cluster-size 8 --max-request 8 --block-size 4"

pub type Offset = Int where 0 <= it < 26
pub type SmallSize = Int where 1 <= it <= 9
pub type Block = Int where 0 <= it <= 8
pub type Runs = List<(Block, Block)> where it.size <= 6

pub fn command(options: Str = "") -> Text {
  "{peer_address("store")}/disk.img out --cluster-size 4 --max-request 12 --rate 2 {options}".trim()
}

pub fn with_url(ending: Str, options: Str = "") -> Text {
  command("--block-size 4 {options}").replace("/disk.img", ending)
}

pub const malformed = "expected a block number, or FIRST-LAST"
pub const backward = "the run ends before it begins"
pub const past_end = "the block is past the image's end"

pub fn wrong_line(number: Int, mistake: Str) -> CommandResult {
  CommandResult {
    exit_code: 2,
    stderr: "restore: not finished: line {number} of the block list: {mistake}\n",
  }
}

pub fn resuming(bytes: Int) -> Text { "restore: resuming, with {bytes} bytes already restored\n" }

// What the record counts, as in "0-12 20-24", or none if there's no record.
pub fn recorded() -> Text? {
  found = try scenarios.main_host().run_function(() => record.beside("out").load())
  found.restored.ranges.map(range => "{range.start}-{range.end}").join(" ")
}

pub fn both_files() -> (List<u8>?, List<u8>?) {
  (scenarios.read_file_bytes("out"), scenarios.read_file_bytes("out.resume"))
}

// Leaves the first 16 bytes in the target, and then lets the store serve the rest.
pub fn stop_partway() {
  Peers.hole = 16
  run = run_command(with_url("/disk.img?sig=secret"))
  expect run.exit_code == 1 and recorded() == "0-16"
  Peers.hole = none
  Peers.ranges.clear()
  Peers.arrivals.clear()
}

pub fn make_folder_read_only() {
  scenarios.main_host().run_function(() => file_details.chmod(".", 0o555))
}
