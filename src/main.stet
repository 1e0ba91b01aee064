// restore URL TARGET --cluster-size SIZE --rate N
//
// Reads the command line, and connects the store to the target.
import cli
import client
import io
import settings
import system
import tasks
import ./blocks { BlockList }
import ./byte_set { ByteSet }
import ./ending { explaining_failures, wind_up }
import ./layout { ByteCount, ByteRange, Shape, size_text }
import ./pacer
import ./progress { Progress, Tracker }
import ./record { Record }
import ./recorder { Recorder }
import ./restore { Source }
import ./scheduler { Limits, Totals }
import ./store { Store }
import ./target { Clash, Target }
import ./version { KnownVersion, VersionKeeper }
import ./watch

// Every request to the store goes through the code that takes a turn for it.
claim never uses network except [Store.describe_image, Store.probe, Store.fetch]
claim never uses Store.describe_image except [restore.open]
claim never uses Store.probe except [restore.open]
claim never uses Store.fetch except [restore.send]
claim never uses restore.send except [restore.send_requests]

// The target isn't changed until a cluster has come, or the restore has turned out to need none, or
// a sync has failed.
claim never uses files except [
  files.read,
  io.open_to_write,
  io.File.lock,
  io.File.resize,
  io.File.write_at,
  io.File.sync,
  io.save,
  io.remove,
  system.Disk.truncate_and_reopen,
]

claim before io.File.write_at(_, _, _) { restore.read_cluster returned _ }

claim before io.File.resize(_, _) {
  restore.read_cluster returned _ or restore.Source.restore returned _
}

claim before system.Disk.truncate_and_reopen(_, _) { io.File.sync failed _ }

// Success is only reported if the target's name led to it after it was finished.
claim before Console.print(_) {
  Target.finish returned _
    and after Target.finish(_, _) returned _ { watch.Watch.confirm_name returned _ }
}

// Only the record is saved or removed, and only the recorder says what's been written and synced.
claim never uses io.save except [record.RecordFile.save]
claim never uses io.remove except [record.RecordFile.remove]
claim never uses Progress.note_written except [Recorder.write]
claim never uses Progress.begin_sync except [Recorder.sync]
claim never uses Progress.end_sync except [Recorder.sync]

// Restores a disk image from a block store that serves byte ranges over HTTP.
data Options {
  url: cli.Setting,  // the image's address
  target: cli.File,  // the file to write
  cluster_size: SizeOption,  // the store's cluster size, such as 64K
  rate: pacer.Rate,  // the store's limit of requests per second
  max_request: SizeOption = SizeOption { bytes: 4 << 20 },  // the most to ask for in one request
  cache: SizeOption = SizeOption { bytes: 128 << 20 },  // the most to keep in the cache
  connections: Connections = 4,  // the most requests to have under way
  // restore just these blocks, in this order, with N or FIRST-LAST on each line
  blocks: cli.FileOrDash?,
  block_size: SizeOption = SizeOption { bytes: 4 << 10 },  // the size of a block in that list
  overwrite: Bool,  // discard what the target already holds
  resume: Bool,  // go on with a restore that stopped, by the record in TARGET.resume
}
  where cluster_size.bytes <= max_request.bytes, "--max-request is less than one cluster",
    cluster_size.bytes <= cache.bytes, "--cache is less than one cluster"

Options is cli.Cli {
  url as "URL",
  target as "TARGET",
  cluster_size as "--cluster-size SIZE",
  max_request as "--max-request SIZE",
  cache as "--cache SIZE",
  block_size as "--block-size SIZE"
}

// The URL without its query, which may be a secret, and may change from one run to the next.
fn Options.address(self) -> Text { Str(@url.setting()).cut('?').0 }

// Each one has a task, whether or not it's used.
type Connections = Int where 1 <= it <= 1000

data SizeOption { bytes: ByteCount }

SizeOption is Shown {
  fn text(self) -> Text { size_text(@bytes) }
}

SizeOption is FromText {
  misfit = "must be a size, such as 4096, 64K or 4M"

  fn read(text: Str) -> SizeOption? {
    SizeOption { bytes: try ByteCount.of(try settings.SizeBase.binary.parse_size(text)) }
  }
}

// The order in which the restore asks for the image's bytes.
unique type Order = whole_image | listed(BlockList) | done

fn Order.next_range(edit self, image_size: Size) -> ByteRange? {
  match edit self {
    :listed(list) => list.next_range(image_size)
    :whole_image if image_size > 0 => {
      self = :done
      ByteRange { start: 0, end: image_size }
    }
    :whole_image | :done => none
  }
}

fn Order.check_within(edit self, image_size: Size) {
  if edit self is :listed(list) { list.check_within(image_size) }
}

fn open_order(options: Options) -> Order {
  list = options.blocks else return :whole_image
  :listed(blocks.open(list.path(), options.block_size.bytes))
}

// A list in the target would be destroyed, and a message printed to it would spoil the image.
fn check_target_has_no_other_use(options: Options) {
  path = options.target.path()
  if options.blocks is some(list) and io.is_same_file(list.path() else "/dev/stdin", path) {
    fail Clash.list
  }

  if io.is_same_file("/dev/stdout", path) { fail Clash.output }
  if io.is_same_file("/dev/stderr", path) { fail Clash.errors }
}

// Writes the bytes that `order` asks for, except those that `start` has.
fn copy_blocks(
  options: Options,
  edit source: Source,
  start: Record,
  edit order: Order,
  edit target: Target,
) -> Totals {
  var at: Size = 0, end: Size = 0  // what's left of the range that was asked for last
  source.restore(
    Shape { cluster_size: options.cluster_size.bytes, max_request: options.max_request.bytes },
    Limits { cache_size: options.cache.bytes, connections: options.connections },
    () => loop {
      if start.restored.first_gap(at, end) is some(gap) {
        at = gap.end
        return gap
      }

      _ = tasks.yield_now()  // A long run of skipped lines would otherwise hold up a checkpoint.
      range = try order.next_range(start.image_size)
      (at, end) = (range.start, range.end)
    },
    (offset, bytes) => target.write(offset, bytes),
  )
}

fn open_source(options: Options, image_store: Store) -> Source {
  restore.open(image_store, options.rate, options.cluster_size.bytes, follows_a_run: options.resume)
}

fn run(options: Options, image_store: Store) -> Totals {
  name = options.target.setting()
  has_record = record.beside(name).load() is not none
  check_target_has_no_other_use(options)
  var order = open_order(options)

  held = if options.resume and has_record { Recorder.open_to_resume(name) } else { none }
  if held is some(recorder) and recorder.earlier is some(earlier) {
    resume(options, image_store, edit order, recorder, earlier)
  } else {
    start_afresh(options, image_store, edit order)
  }
}

// The target isn't created until the list is checked, and the store has shown that it has the
// image.
fn start_afresh(options: Options, image_store: Store, edit order: Order) -> Totals {
  var source = open_source(options, image_store)
  start = Record {
    address: options.address(),
    image_size: source.image.size,
    version: source.image.sighting.best(),
    restored: ByteSet.of([]),
  }

  order.check_within(start.image_size)
  recorder = Recorder.open(options.target.setting())
  var target = Target.start_afresh(recorder, start, options.block_size.bytes, options.overwrite)
  fill(options, edit source, edit order, edit target)
}

fn resume(
  options: Options,
  image_store: Store,
  edit order: Order,
  recorder: Recorder,
  earlier: Record,
) -> Totals {
  if earlier.refusal(options.address(), recorder.file.size()) is some(refusal) { fail refusal }
  Log.line("restore: resuming, with {earlier.restored.size()} bytes already restored")

  var source = recorder.watch.while_in_place(() => open_source(options, image_store))
  version = source.image.version_after(earlier.image_size, earlier.version)
  start = Record { ..earlier, version }

  order.check_within(start.image_size)
  is_whole_image = options.blocks is none
  var target = Target.resume(recorder, start, options.block_size.bytes, is_whole_image)
  fill(options, edit source, edit order, edit target)
}

// Copies the blocks and finishes the target, with checkpoints on the way.
fn fill(options: Options, edit source: Source, edit order: Order, edit target: Target) -> Totals {
  recorder = target.recorder
  start = target.start
  with KnownVersion = VersionKeeper { known: start.version }, Progress = Tracker.new(start) {
    recorder.watch.while_in_place(
      () => explaining_failures(() => {
        totals = tasks.cancel_when(
          () => copy_blocks(options, edit source, start, edit order, edit target),
          () => recorder.make_checkpoints(),
        )
        target.finish(keeps_record: options.resume and options.blocks is not none)
        totals
      }) catch failure {
        fail wind_up(target, failure)
      }
    )
  }
}

fn main() -> u8 {
  options = cli.read<Options>("restore") catch e { return cli.report(e) }
  url = settings.parse_url(options.url.setting())
    else return cli.report(cli.invalid("restore", "URL must be an http or https address"))
  image_store = store.at(url) catch e { return cli.report(cli.invalid("restore", "{e}")) }

  with Http = client.new_pool(quiet: true) {
    totals = explaining_failures(() => run(options, image_store)) catch e { return e.report() }
    Console.print(
      "Restored. Range requests: {totals.demand} on demand, {totals.speculative} speculative."
    )
  }

  0
}
