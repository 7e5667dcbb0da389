fn of_marks(marks: Str) -> Text { describe(marks.bytes.map(mark => mark == 'x')) }

test "short lists are written out, and long series are shortened" {
  expect of_marks("") == "none"
  expect of_marks("...") == "none"
  expect of_marks("xx.x") == "1,2,4"
  expect of_marks(".xxxx.x") == "2-5,7"
  expect of_marks("x.x.x.x") == "1,3,5,7"
  expect of_marks("x.x.x.x.xx.x.x.x.x.x") == "1,3,..,9,10,12,..,20"
}

// Reads a list as README.md tells a person to.
fn read_back(text: Str) -> List<Int> {
  var numbers = List<Int>()
  if text == "none" { return numbers }
  for piece in text.replace(",..,", ":").split(',') {
    if piece.cut('-') is (first, some(last)) {
      for span in number(first)..=number(last) { numbers.push(span) }
    } else if piece.cut(':') is (first, some(last)) {
      for span in number(first)..=number(last) by 2 { numbers.push(span) }
    } else {
      numbers.push(number(piece))
    }
  }

  numbers
}

fn number(text: Str) -> Int { text.to_int() else panic("not a number") }

test "every pattern of 14 spans reads back as it was" {
  for pattern in 0..(1 << 14) {
    loaded = List.filled_by(14, index => ((pattern >> index) & 1) == 1)
    expected = List.filled_by(14, index => index + 1).filter(span => loaded[span - 1])
    expect read_back(describe(loaded)) == expected
  }
}
