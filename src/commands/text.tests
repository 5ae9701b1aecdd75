// Tests `rewind text`.
import server/scenarios { CommandResult, run_command }
import ../main { no_match, prints, with_events, with_session }
import ../recording { Event }
import ../samples { output, print, resize }
import ./sessions {
  byte_by_byte, flood, flooded, paging, progress, pulls, torn_warning, wraps_and_resizes,
  write_torn_secrets,
}

with scenarios

// What `less -X` prints in a window of 4 rows. Each letter of a page is one of its lines.
const pager_start = "$ git log\nA\nB\nC\n:"
const pager_quit = "\r\x1b[K$ echo hi\nhi\n$ "

fn page_on(page: Str) -> Text { "\r\x1b[K{page.chars.map(line => "{line}\n").join("")}:" }

fn page_back(page: Str) -> Text {
  "\r\x1b[K{page.chars.map(line => "\x1b[H\x1bM{line}\n").join("")}\x1b[4H\x1b[K:"
}

fn one_each_second(pieces: [Text]) -> List<Event> {
  List.filled_by(pieces.size, index => print((index + 1) * 1000, pieces[index]))
}

fn forward_and_back() -> List<Event> {
  one_each_second([pager_start, page_on("DEF"), page_back("CBA"), pager_quit])
}

test "text prints every line of a flood" {
  with_events(flooded(), () => {
    expect run_command("text f") == CommandResult { stdout: flood("Error: db refused") }
  })
}

test "text prints what clears and resets wiped, however the output is split" {
  printed = "\x1b[H\x1b[2J\x1b[3Jthree\r\n\x1bcfour\r\n\x1b[H\x1b[Jfive\r\n"
  pieces =
    printed.bytes.chunks(each(1, 100)).map(piece => Event { time: 2000, change: :output(piece) })
  with_events([print(1000, "one\ntwo\n")] + pieces, () => {
    expect run_command("text f") == prints(["one", "two", "three", "four", "five"])
  })
}

test "text leaves out hidden text, and says when a recording is cut off" {
  with_session(() => {
    write_torn_secrets()
    expect run_command("text f") == CommandResult { stdout: "a     b\n", stderr: torn_warning }
  })
}

test "text gives each line's time, and can start or end at a time" {
  with_events(progress(), () => {
    expect run_command("text f --times")
      == prints(["0:01.000  $ make", "0:04.000  done", "", "1:05.000  $"])
    expect run_command("text f --to 3") == prints(["$ make", "50%"])
    expect run_command("text f --from 2") == prints(["done", "", "$"])
    expect run_command("text f --from 3 --to 3") == prints(["50%"])
    expect run_command("text f --from 2:00") == prints([])
    expect run_command("text f --from 4 --to 3").exit_code == 2
  })
}

test "a line that wrapped is one line, and a resize doesn't change its time" {
  with_events(wraps_and_resizes(), columns: 10, rows: 3, scene: () => {
    expect run_command("text f --times") == prints([
      "0:01.000  abcdefghijKLMNOPQRSTuv",
      "0:01.000  0123456789",
      "0:01.000  end",
      "0:07.000  {"x".repeat(200_000)}",
    ])
  })
}

test "lines that finish out of order stay in their places" {
  with_events(pulls(), () => {
    expect run_command("text f --times") == prints(["0:03.000  a: pulled", "0:02.000  b: pulled"])
    expect run_command("text f --from 3") == prints(["a: pulled", "b: pulled"])
  })
}

test "text leaves out a full-screen program's own screen" {
  with_events(paging(), () => {
    expect run_command("text f") == prints(["$ less log", "$ echo disk", "disk"])
    expect run_command("text f --to 3") == prints(["$ less log"])
  })
}

test "in a transcript, what moves between margins is rewritten in place" {
  events = [print(1000, "A|1\nB|2\nC|2\nD|3"), output(2000, "\x1b[?69h\x1b[3;4s\x1b[S")]
  with_events(events, rows: 4, scene: () => {
    expect run_command("text f --times")
      == prints(["0:02.000  A|2", "0:01.000  B|2", "0:02.000  C|3", "0:02.000  D|"])
  })
}

test "the lines that a pager pushed off the bottom come before the next command" {
  with_events(each(forward_and_back(), byte_by_byte(forward_and_back())), rows: 4, scene: () => {
    expect run_command("text f --times") == prints([
      "0:01.000  $ git log",
      "0:01.000  A",
      "0:01.000  B",
      "0:01.000  C",
      "0:03.000  A",
      "0:03.000  B",
      "0:03.000  C",
      "0:02.000  E",
      "0:02.000  F",
      "0:04.000  $ echo hi",
      "0:04.000  hi",
      "0:04.000  $",
    ])
  })
}

test "--from, --to and find follow the order of a pager's lines, and don't have the row that it erased" {
  with_events(forward_and_back(), rows: 4, scene: () => {
    expect run_command("text f --from 4") == prints(["$ echo hi", "hi", "$"])
    expect run_command("text f --to 3")
      == prints(["$ git log", "A", "B", "C", "A", "B", "C", ":", "E", "F"])
    expect run_command("find f F") == prints(["0:02.000  F"])
    expect run_command("find f D") == no_match()
  })
}

test "a line that a pager prints again is there again" {
  pieces = [copy pager_start, page_on("DEF"), page_back("CBA"), page_on("DEF"), pager_quit]
  with_events(one_each_second(pieces), rows: 4, scene: () => {
    expect run_command("text f").stdout.lines().join("|")
      == "$ git log|A|B|C|A|B|C|E|F|D|E|F|$ echo hi|hi|$"
    expect run_command("find f F") == prints(["0:02.000  F", "0:04.000  F"])
    expect run_command("text f --times").stdout
      .contains("0:02.000  E\n0:02.000  F\n0:04.000  D\n0:04.000  E\n0:04.000  F\n")
  })
}

test "the lines of two pages back come before the next command" {
  pages = [page_on("DEF"), page_on("GHI"), page_back("FED"), page_back("CBA")]
  with_events(one_each_second([pager_start] + pages + [pager_quit]), rows: 4, scene: () => {
    text = run_command("text f").stdout
    expect text.lines().filter(line => line != "").join("|")
      == "$ git log|A|B|C|D|E|F|A|B|C|E|F|H|I|$ echo hi|hi|$"
    expect text.ends_with("$ echo hi\nhi\n$\n")
  })
}

test "a page that ends inside a wrapped line isn't joined to the next command" {
  page = "$ less -X\nERROR 1 2  \x08\x1b[7mlog\x1b[m\x1b[K"
  events = one_each_second([page, "\r\x1b[K$ ", "echo hi\n"]) + [resize(4000, 40, 4)]
  with_events(events, columns: 10, rows: 4, scene: () => {
    expect run_command("text f") == prints(["$ less -X", "ERROR 1 2", "$ echo hi"])
    expect run_command("show f") == prints(["$ less -X", "ERROR 1 2", "$ echo hi"])
    expect run_command("find f ERROR") == prints(["0:02.000  ERROR 1 2"])
  })
}

test "completions that a shrinking window loses come before the finished command" {
  events = [
    print(1000, "one\n$ cat f\nfoo\nfum\x1b[2;8H"),
    resize(2000, 80, 2),
    print(3000, "oo\nhi\n$ "),
  ]
  with_events(events, rows: 4, scene: () => {
    expect run_command("text f") == prints(["one", "foo", "fum", "$ cat foo", "hi", "$"])
  })
}

test "a line that's pushed off the bottom stays after a row that isn't rewritten" {
  events = one_each_second(["a\nb\nc\nd", "\x1b[2H\x1b[Lnew", "\x1b[HA"])
  with_events(events, rows: 4, scene: () => {
    expect run_command("text f") == prints(["A", "new", "b", "c", "d"])
  })
}

test "rows that leave by the top of a region stay after a heading that's rewritten" {
  events = one_each_second(["head 0\x1b[2;3r\x1b[2H1\n2\n3\n4", "\x1b[Hhead 9"])
  with_events(events, rows: 3, scene: () => {
    expect run_command("text f") == prints(["head 9", "1", "2", "3", "4"])
  })
}
