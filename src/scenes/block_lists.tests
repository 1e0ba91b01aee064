// What a block list restores, and how a wrong or empty one is reported.
import server/scenarios {
  CommandResult, Peers, read_file, run_command, start_command, wait, write_file,
}
import /src/main { with_tool }
import ./fake_store { FakeStore, alphabet }
import ./helpers {
  Runs, backward, both_files, command, malformed, old_image, past_end, recorded, resuming,
  stop_partway, wrong_line,
}

with scenarios, Peers = FakeStore {}

const empty_list = CommandResult {
  exit_code: 2,
  stderr: "restore: not finished: the block list is empty\n",
}

test "listed blocks go to their own offsets, and the rest of the target is zeros" {
  with_tool(() => {
    write_file("list", "8\n\n0-1\r\n4\n0")
    expect run_command(command("--blocks list --block-size 3")).exit_code == 0
    expect read_file("out")?.replace("\0", ".") == "abcdef......mno.........yz"
    expect Peers.ranges[..2] == ["24-25", "0-3"]
  })
}

test "whatever the list, an overwritten target holds its blocks and nothing else" (runs: Runs) {
  with_tool(() => {
    var list = "", expected = List.filled(alphabet.size, u8(0))
    for (a, b) in runs {
      (first, last) = (min(a, b), max(a, b))
      list.add("{first}-{last}\n")
      for at in 0..alphabet.size {
        if first <= at / 3 <= last { expected[at] = alphabet[at] }
      }
    }

    write_file("out", "precious".repeat(5))
    run = run_command(command("--overwrite --blocks - --block-size 3"), input: list)
    if runs.is_empty() {
      expect run == empty_list and read_file("out") == "precious".repeat(5)
    } else {
      expect run.exit_code == 0 and scenarios.read_file_bytes("out") == expected
    }
  })
}

test "blocks from a pipe are restored as they're asked for" {
  with_tool(() => {
    process = start_command(command("--blocks - --block-size 4"))
    process.type_text("0\n")
    wait(5s)
    expect read_file("out") == "abcd"
    process.type_text("1-6\n")
    process.close_input()
    expect process.wait_for_exit(1m) == 0 and read_file("out") == alphabet
  })
}

test "a mistake in the list is reported with its line" {
  with_tool(() => {
    expect run_command(command("--blocks - --block-size 4"), input: "0\n\n7\n") == CommandResult {
      exit_code: 2,
      stderr: "restore: not finished: line 3 of the block list: the block is past the image's end"
        + ". To go on from there, use --resume\n",
    }

    expect read_file("out") == "abcd"  // Standard input isn't checked ahead.
  })
}

test "a wrong first line on standard input leaves the old target" {
  with_tool(() => {
    write_file("out", old_image)
    input = each("7\n0\n", "block\n0\n")
    run = run_command(command("--overwrite --blocks - --block-size 4"), input)
    expect run.exit_code == 2 and run.stderr.contains("line 1 ")
    expect read_file("out") == old_image
  })
}

test "a file's malformed or backward line is reported before any request" {
  with_tool(() => {
    (list, expected) = each(
      ("1\n2\nx\n", wrong_line(3, malformed)),
      ("0-15\n\n\n9-4\nx\n", wrong_line(4, backward)),
      ("999999999\r\n1\r\n2\r\n3\r\n4-", wrong_line(5, malformed)),
    )
    write_file("out", old_image)
    write_file("list", list)
    expect run_command(command("--overwrite --blocks list --block-size 1")) == expected
    expect read_file("out") == old_image and Peers.arrivals.is_empty()
  })
}

test "a list that's a folder is reported before any request" {
  with_tool(() => {
    write_file("out", old_image)
    write_file("lists/a.txt", "0\n")
    run = run_command(command("--overwrite --blocks lists"))
    expect run.exit_code == 2 and run.stdout == "" and run.stderr.contains("folder")
    expect read_file("out") == old_image and Peers.arrivals.is_empty()
  })
}

test "a file's line past the image's end is reported before any range" {
  with_tool(() => {
    write_file("out", old_image)
    write_file("list", "0\n6\n7\n")
    expect run_command(command("--overwrite --blocks list --block-size 4"))
      == wrong_line(3, past_end)
    expect read_file("out") == old_image
    expect Peers.arrivals.size == 1 and Peers.ranges.is_empty()
  })
}

test "with --resume, a list file is checked before any request" {
  with_tool(() => {
    if each(true, false) { stop_partway() } else { write_file("out", old_image) }
    write_file("list", "0-15\n9-4\n")
    before = both_files()
    expect run_command(command("--resume --overwrite --blocks list")) == wrong_line(2, backward)
    expect both_files() == before and Peers.arrivals.is_empty()
  })
}

test "a list that's missing, or is the target, leaves the target alone" {
  with_tool(() => {
    write_file("out", "0\n")
    expect run_command(command("--overwrite --blocks {each("missing", "out")}")).exit_code == 2
    expect read_file("out") == "0\n"
  })
}

// The image has blocks 0 to 6.
table Line         | text: Str                | mistake: Str? {
  blank            | " "                      | none
  block            | "6"                      | none
  run              | "002-3"                  | none
  word             | "x"                      | malformed
  open_run         | "4-"                     | malformed
  huge_then_word   | "99999999999999999999-x" | malformed
  reversed         | "3-02"                   | backward
  reversed_outside | "10-9"                   | backward
  huge_then_small  | "99999999999999999999-5" | backward
  outside          | "7"                      | past_end
  partly_outside   | "0-7"                    | past_end
  huge             | "99999999999999999999"   | past_end
}

type Lines = List<Line> where it.size <= 5

test "whatever a list file holds, it's restored whole or the old target is kept" (
  lines: Lines,
  has_byte_order_mark: Bool,
) {
  with_tool(() => {
    write_file("out", old_image)
    mark = if has_byte_order_mark { "\u{feff}" } else { "" }
    write_file("list", mark + lines.map(line => line.text).join(each("\n", "\r\n")))
    run = run_command(command("--overwrite --blocks list --block-size 4"))

    early = lines.find_where(line => line.mistake == malformed or line.mistake == backward)
    if (early else lines.find_where(line => line.mistake == past_end)) is some(index) {
      expect run == wrong_line(index + 1, lines[index].mistake else panic("it's a wrong line"))
      expect read_file("out") == old_image and Peers.ranges.is_empty()
      expect Peers.arrivals.size == if early is none { 1 } else { 0 }
    } else if lines.all(line => line is :blank) {
      expect run == empty_list and read_file("out") == old_image and Peers.arrivals.is_empty()
    } else {
      middle = if lines.has(:run) { "ijklmnop" } else { "........" }
      end = if lines.has(:block) { "yz" } else { ".." }
      expect run.exit_code == 0
      expect read_file("out")?.replace("\0", ".") == "........{middle}........{end}"
    }
  })
}

test "an empty list on standard input doesn't erase the target" {
  with_tool(() => {
    write_file("out", old_image)
    expect run_command(command("--overwrite --blocks -")) == empty_list
    expect read_file("out") == old_image and recorded() is none
  })
}

test "a list whose blocks are all restored already isn't empty" {
  with_tool(() => {
    listed = command("--resume --blocks - --block-size 1")
    for _ in 0..2 { expect run_command(listed, input: "0-15\n").exit_code == 0 }

    before = both_files()
    expect run_command(listed)
      == CommandResult { ..empty_list, stderr: resuming(16) + empty_list.stderr }
    expect both_files() == before
  })
}

test "an empty list file is reported when a malformed line would be" {
  with_tool(() => {
    (options, list, target): (Str, Str, Text?) = each(
      ("--overwrite", "", old_image),
      ("", "\n\r\n\n", none),
      ("--resume --overwrite", "\n", old_image),
    )
    if target is some(text) { write_file("out", text) }
    write_file("list", list)
    expect run_command(command("{options} --blocks list")) == empty_list
    expect read_file("out") == target and recorded() is none and Peers.arrivals.is_empty()

    write_file("list", "\n\n7-\n")
    expect run_command(command("{options} --blocks list")) == wrong_line(3, malformed)

    write_file("list", list)
    write_file("out.resume", "my own notes\n")
    run = run_command(command("{options} --blocks list"))
    expect run.exit_code == 3 and run.stderr.contains("out.resume") and Peers.arrivals.is_empty()
  })
}

type Blank = nothing | space | tab | carriage_return
type BlankLines = List<Blank> where it.size <= 4

table blank_text(blank: Blank) -> Str {
  :nothing         => ""
  :space           => " "
  :tab             => "\t "
  :carriage_return => "\r"
}

test "whatever the options and the store, a list that names no block changes nothing" (
  lines: BlankLines,
  has_byte_order_mark: Bool,
  has_record: Bool,
  refuses_head: Bool,
  is_image_empty: Bool,
) {
  mark = if has_byte_order_mark { "\u{feff}" } else { "" }
  list = mark + lines.map(line => blank_text(line)).join("\n")
  mode = if has_record { each("--overwrite", "--resume") } else { "--overwrite" }
  with_tool(() => {
    if has_record { stop_partway() } else { write_file("out", old_image) }
    if refuses_head { Peers.head_status = 403 }
    if is_image_empty and mode != "--resume" { Peers.image = "" }
    write_file("list", list)
    before = both_files()
    run = run_command(command("{mode} --blocks {each("-", "list")}"), input: list)
    expect both_files() == before
    expect run.exit_code == 2 and run.stdout == "" and run.stderr.ends_with(empty_list.stderr)
  })
}
