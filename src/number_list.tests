import ./printed { read_spans }

fn of_marks(marks: Str) -> Text { describe(marks.bytes.map(mark => mark == 'x')) }

test "short lists are written out, and long series are shortened" {
  expect of_marks("") == "none"
  expect of_marks("...") == "none"
  expect of_marks("xx.x") == "1,2,4"
  expect of_marks(".xxxx.x") == "2-5,7"
  expect of_marks("x.x.x.x") == "1,3,5,7"
  expect of_marks("x.x.x.x.xx.x.x.x.x.x") == "1,3,..,9,10,12,..,20"
}

test "every pattern of 14 spans reads back as it was" {
  for pattern in 0..(1 << 14) {
    loaded = List.filled_by(14, index => ((pattern >> index) & 1) == 1)
    expected = List.filled_by(14, index => index + 1).filter(span => loaded[span - 1])
    expect read_spans(describe(loaded)) == expected
  }
}
