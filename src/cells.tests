// A row of 6 columns that has a, a wide character and b.
fn sample() -> Cells {
  var cells = Cells {}
  cells.put(0, Cell { char: 'a' })
  cells.put(1, Cell { char: '日', part: :left })
  cells.put(3, Cell { char: 'b', marks: "\u{301}" })
  cells
}

fn after(change: fn(edit Cells)) -> Text {
  var cells = sample()
  change(edit cells)
  cells.text()
}

test "a character replaces what was in its cells" {
  expect after(cells => cells.put(5, Cell { char: 'x' })) == "a日b\u{301} x"
  expect after(cells => cells.put(3, Cell { char: 'x' })) == "a日x"
  expect after(cells => cells.put(0, Cell { char: '本', part: :left })) == "本 b\u{301}"
}

test "no half of a wide character is left behind" {
  expect after(cells => cells.put(2, Cell { char: 'x' })) == "a xb\u{301}"
  expect after(cells => cells.erase(2, 6, false)) == "a"
  expect after(cells => cells.erase(0, 2, true)) == "   b\u{301}"
  expect after(cells => cells.delete(0, 2, 6, false)) == " b\u{301}"
  expect after(cells => cells.insert(2, 1, 6, false)) == "a   b\u{301}"
  expect after(cells => cells.insert(0, 4, 6, false)) == "    a"
}
