// Tests `rewind find`.
import server/scenarios { CommandResult, run_command }
import ../main { no_match, prints, with_events, with_session }
import ./sessions {
  flooded, paging, progress, pulls, torn_warning, wraps_and_resizes, write_torn_secrets,
}

with scenarios

test "find prints each line that has a text, in either case, and takes no pattern" {
  with_events(flooded(), () => {
    expect run_command("find f 'ERROR: DB'") == prints(["0:01.000  Error: db refused"])
    expect run_command("find f line.1") == no_match()
    expect run_command("find f ''").exit_code == 2
    expect run_command("find f -- -v") == no_match()
  })
}

test "find doesn't see what was rewritten in place" {
  with_events(progress(), () => { expect run_command("find f 50%") == no_match() })
}

test "find looks across a wrap, but not across a line break" {
  with_events(wraps_and_resizes(), columns: 10, rows: 3, scene: () => {
    expect run_command("find f jklm") == prints(["0:01.000  abcdefghijKLMNOPQRSTuv"])
    expect run_command("find f 9e") == no_match()
  })
}

test "find gives its matches in order of time" {
  with_events(pulls(), () => {
    expect run_command("find f pulled") == prints(["0:02.000  b: pulled", "0:03.000  a: pulled"])
  })
}

test "find looks at a full-screen program's own screen too" {
  with_events(paging(), () => {
    expect run_command("find f disk") == prints([
      "0:02.000  disk full",
      "0:03.000  Disk full again",
      "0:04.000  $ echo disk",
      "0:04.000  disk",
    ])
  })
}

test "find sees no hidden text and no torn event, and says when a recording is cut off" {
  with_session(() => {
    write_torn_secrets()
    expect run_command(each("find f token", "find f late"))
      == CommandResult { exit_code: 1, stderr: torn_warning }
  })
}
