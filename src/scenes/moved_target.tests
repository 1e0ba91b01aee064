// A target that's moved or replaced during a run.
import file_details
import io
import sim
import server/scenarios { Peers, read_file, run_command, start_command, wait, write_file }
import /src/main { with_tool }
import ./fake_store { FakeStore, alphabet }
import ./helpers {
  command, make_folder_read_only, old_image, recorded, resuming, slow_options, stop_partway,
}

with scenarios, Peers = FakeStore {}

const other_file = "ANOTHER FILE OF EQUAL SIZE"
const moved_message = "restore: not finished: the target was moved or replaced\n"

// What another program may do to the target's name.
type Move = rename_over | aside | aside_and_replace | remove | link_to_other

// Returns what the name then leads to.
fn Move.make(self) -> Text? {
  write_file("other", other_file)
  scenarios.main_host().run_function(() => {
    if self is :aside | :aside_and_replace { io.rename("out", "aside") }
    if self is :remove | :link_to_other { io.remove("out") }
    if self is :rename_over | :aside_and_replace { io.rename("other", "out") }
    if self is :link_to_other { file_details.make_symlink("other", "out") }
    io.sync_parent("out")  // A power cut could otherwise undo the link.
  })

  if self is :aside | :remove { none } else { other_file }
}

fn check_ends_as_moved(process: scenarios.HostProcess, new_contents: Text?) {
  expect process.wait_for_exit(5s) == 3 and process.stdout() == ""
  expect process.stderr().ends_with(moved_message) and not process.stderr().contains("--resume")
  scenarios.power_loss()
  found = scenarios.main_host()
    .run_function(() => if io.exists("out") { io.read_text("out") } else { none })
  expect found == new_contents and recorded() is none
}

test "a run whose target is replaced fails, and leaves nothing to resume" {
  with_tool(() => {
    process = start_command(command("--rate 1 --max-request 4 --block-size 4"))
    wait(4500ms)
    _ = each(Move.aside_and_replace, Move.rename_over).make()
    expect process.wait_for_exit(5s) == 3 and process.stderr() == moved_message
    expect read_file("out") == other_file and recorded() is none

    run = run_command(command("--resume"))
    expect run.exit_code == 3 and run.stderr.contains("isn't empty")
  })
}

test "a run whose target is moved doesn't put its record beside the target of a later restore" {
  with_tool(() => {
    first = start_command(command("--rate 1 --max-request 4 --block-size 4"))
    wait(1500ms)
    _ = Move.aside.make()
    scenarios.remove_file("out.resume")
    expect run_command(command("--resume --blocks - --block-size 4"), input: "6").exit_code == 0
    expect first.wait_for_exit(5s) == 3

    run = run_command(command("--resume"))
    expect if run.exit_code == 0 { read_file("out") == alphabet } else { run.exit_code == 3 }
  })
}

// Each way that a run can come by its target.
table Start   | options: Str {
  afresh      | ""
  overwriting | "--overwrite"
  resuming    | "--resume"
  listed      | "--resume --blocks list"
}

fn Start.prepare(self) {
  if self is not :afresh { stop_partway() }
  write_file("list", "6\n4\n0\n5\n")
}

test "whenever the target loses its name, the run says so, and leaves the name's new file alone" {
  set_time_limit(120s)
  (start, move, has_hole) = (each(Start.all), each(Move.all), each(false, true))
  with_tool(() => {
    start.prepare()
    if has_hole { Peers.hole = 20 }
    process = start_command(command("{slow_options} {start.options}"))
    scenarios.wait_for(1m, () => not Peers.ranges.is_empty())  // It has opened the target by now.

    operation = each(1..=50)
    (_, moved) =
      sim.pause_at_file_operation(operation, 1m, () => process.wait_for_exit(1m), _ => move.make())
    if operation == 50 { expect moved is none }  // So no operation was left out.
    if moved is some(new_contents) { check_ends_as_moved(process, new_contents) }
  })
}

type Stall = paused | waiting_for_list | waiting_for_head

test "whatever a run is waiting for, it notices a moved target within five seconds" {
  (stall, move) = (each(Stall.all), each(Move.all))
  with_tool(() => {
    stop_partway()
    mode = if stall is :waiting_for_head { "--resume" } else { each("--resume", "--overwrite") }
    match stall {
      :paused => Peers.throttles_after = each(0, 1)
      :waiting_for_list => {}
      :waiting_for_head => Peers.head_status = 503
    }

    process = start_command(command("{mode} --blocks - --block-size 4"))
    if stall is :paused { process.type_text("4\n6\n") }
    wait(each(1500ms, 20s))
    check_ends_as_moved(process, move.make())
  })
}

test "a target that's replaced just before a checkpoint isn't reported as a failed sync" {
  with_tool(() => {
    listed = command("--resume --blocks - --block-size 4")
    expect run_command(listed, input: "5\n").exit_code == 0
    process = start_command(listed)
    process.type_text("0\n")
    wait(each(15..45) * 100ms)
    check_ends_as_moved(process, Move.rename_over.make())
    expect process.stderr() == resuming(4) + moved_message
  })
}

test "a target that's put aside before the first block has come keeps its old contents" {
  with_tool(() => {
    write_file("out", old_image)
    process = start_command(command("--overwrite --blocks - --block-size 4"))
    wait(1500ms)
    _ = Move.aside.make()
    process.type_text("0\n")
    check_ends_as_moved(process, none)
    expect read_file("aside") == old_image
  })
}

test "a target may be moved, so long as its name still leads to it" {
  with_tool(() => {
    process = start_command(command(slow_options))
    wait(1500ms)
    scenarios.main_host().run_function(() => {
      io.rename("out", "aside")
      file_details.make_symlink("aside", "out")
    })

    expect process.wait_for_exit(1m) == 0 and read_file("aside") == alphabet
  })
}

test "if a moved target's record can't be removed, the message says so" {
  with_tool(() => {
    process = start_command(command(slow_options))
    wait(1500ms)
    _ = Move.rename_over.make()
    make_folder_read_only()
    expect process.wait_for_exit(5s) == 3 and not process.stderr().contains("--resume")
    expect process.stderr().contains("moved or replaced, and its record has to be removed")
  })
}
