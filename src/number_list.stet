// Lists some spans or supports briefly enough for a table's cell, even on a very long beam.

// Numbers the marked ones from 1, as in "1,3", "2-5" for neighbors, or "1,3,..,99" for every other.
pub fn describe(marks: [Bool]) -> Text {
  var numbers = List<Int>()
  for index, is_marked in marks {
    if is_marked { numbers.push(index + 1) }
  }

  if numbers.is_empty() { return "none" }

  var pieces = List<Text>(), at = 0
  while at < numbers.size {
    rest = numbers[at..]
    neighbors = series_size(rest, 1)
    alternates = series_size(rest, 2)
    if neighbors >= 3 {
      pieces.push("{rest[0]}-{rest[neighbors - 1]}")
      at += neighbors
    } else if alternates >= 5 {
      pieces.push("{rest[0]},{rest[1]},..,{rest[alternates - 1]}")
      at += alternates
    } else {
      pieces.push("{rest[0]}")
      at += 1
    }
  }

  pieces.join(",")
}

// Counts how many of the first numbers rise by `step` each time.
fn series_size(numbers: [Int], step: Int) -> Int {
  var size = 1
  while size < numbers.size and numbers[size] == numbers[size - 1] + step { size += 1 }
  size
}
