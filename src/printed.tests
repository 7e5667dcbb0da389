// Reads a printed report as README.md tells a person to. It shares no code with the program.

// A table's rows, split into cells, without its title and its headings. Under its last row may be
// `warnings`, which are kept without their first word, or an uplift line, which names supports.
pub data Table { title: Text, rows: List<List<Text>>, warnings: List<Text>, uplift: List<Int> }

const uplift_line = "Uplift: these results apply only if these supports can pull down: "

pub fn read_tables(report: Str) -> List<Table> {
  report.split_text("\n\n").map(block => {
    lines = block.lines()
    uplift = lines[lines.size - 1].strip_prefix(uplift_line)
    var end = lines.size - if uplift is none { 0 } else { 1 }, warnings = List<Text>()
    while lines[end - 1].strip_prefix("Warning: ") is some(warning) {
      warnings.insert(0, warning)
      end -= 1
    }

    Table {
      title: lines[0],
      rows: lines[2..end].map(line => line.words().map(word => "{word}")),
      warnings,
      uplift: read_spans(uplift else "none"),
    }
  })
}

// Returns the numbers of the spans that a cell such as "2-5,7" names.
pub fn read_spans(text: Str) -> List<Int> {
  var numbers = List<Int>()
  if text == "none" { return numbers }
  for piece in text.replace(",..,", ":").split(',') {
    if piece.cut('-') is (first, some(last)) {
      for span in whole(first)..=whole(last) { numbers.push(span) }
    } else if piece.cut(':') is (first, some(last)) {
      for span in whole(first)..=whole(last) by 2 { numbers.push(span) }
    } else {
      numbers.push(whole(piece))
    }
  }

  numbers
}

fn whole(text: Str) -> Int { text.to_int() else panic("not a whole number") }

pub fn read_number(text: Str) -> F64 { text.to_float() else panic("not a number") }
