test "a report is read as it was sent" {
  exits = List.filled_by(256, code => Report.exited(u8(code)))
  for report in [Report.started, :cannot_start("isn't a program")] + exits {
    expect Report.from_line(report.line()) == report
  }
}
