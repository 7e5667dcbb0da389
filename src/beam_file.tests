import ./model

const sample = """
  # A span and an overhang.
  support fixed
  span 6 EI 4.2e4   # the main span
    dead uniform 12
    live point 20 at 2.5
  support roller
  span 1.5 ei 900
    live uniform -3 from 0.5 to 1.5
  support free

  combination ULS dead 1.35 live 1.5
  combination backward live 1 dead 0.9
  combination 1.4D dead 1.4
  combination L live 1
  service SLS dead 1 live 0.7
  limit SLS span/2.5e2
  limit SLS 12.50   mm
  """

test "every kind of line is read" {
  problem = parse(each(sample, "\u{feff}" + sample.replace("\n", "\r\n")))
  expect problem.beam.supports == [:fixed, :roller, :free]
  expect problem.beam.spans == [
    Span {
      length: Ratio(6),
      stiffness: Ratio(42_000),
      dead: [:uniform(Ratio(12), Ratio(0), Ratio(6))],
      live: [:point(Ratio(20), Ratio(5, 2))],
    },
    Span {
      length: Ratio(3, 2),
      stiffness: Ratio(900),
      live: [:uniform(Ratio(-3), Ratio(1, 2), Ratio(3, 2))],
    },
  ]
  expect problem.combinations.all == [
    Combination { name: "ULS", dead: Ratio(27, 20), live: Ratio(3, 2) },
    Combination { name: "backward", dead: Ratio(9, 10), live: Ratio(1) },
    Combination { name: "1.4D", dead: Ratio(7, 5), live: Ratio(0) },
    Combination { name: "L", dead: Ratio(0), live: Ratio(1) },
    Combination { name: "SLS", dead: Ratio(1), live: Ratio(7, 10), use: :service },
  ]

  combination = problem.combinations.all[4]
  expect problem.limits == [
    Limit { combination, allowance: :span_over(Ratio(250)), text: "span/2.5e2" },
    Limit { combination, allowance: :millimeters(Ratio(25, 2)), text: "12.50 mm" },
  ]
}

// Makes one change to the sample, and expects it to be refused.
fn expect_mistake(correct: Str, wrong: Str, line: Int?, message_part: Str) {
  _ = parse(sample.replace(correct, wrong)) catch Mistake(found) {
    expect found.line == line
    expect found.message.contains(message_part)
    return
  }

  panic("the file was accepted")
}

test "a mistake is reported with its line" {
  expect_mistake("dead uniform", "snow uniform", 4, "but found `snow`")
  expect_mistake("roller", "spring", 6, "pin, roller, fixed or free")
  expect_mistake("span 6 EI 4.2e4", "span 6", 3, "span LENGTH EI STIFFNESS")
  expect_mistake("span 6", "span 0", 3, "length must be more than 0")
  expect_mistake("4.2e4", "-1", 3, "EI must be more than 0")
  expect_mistake("uniform 12", "uniform 12kN", 4, "but found `12kN`")
  expect_mistake("uniform 12", "uniform 12 14", 4, "expected a load")
  expect_mistake("at 2.5", "at 6.001", 5, "outside the span")
  expect_mistake("from 0.5", "from -0.5", 8, "outside the span")
  expect_mistake("from 0.5", "from 1.5", 8, "must be less than")
  expect_mistake("live 1.5", "dead 1.5", 11, "expected `combination NAME")
  expect_mistake("backward", "ULS", 12, "already a combination named `ULS`")
}

test "a distance past the span's end, a backward range and a name that's used again are mistakes" {
  expect_mistake("to 1.5", "to 1.6", 8, "outside the span")
  expect_mistake("from 0.5 to 1.5", "from 1.5 to 0.5", 8, "must be less than")
  expect_mistake("combination L", "combination ULS", 14, "already a combination named `ULS`")
}

test "a name that differs from another only by a mark that isn't printed is a mistake" {
  expect_mistake("backward", "ULS\u{200e}", 12, "already a combination named")
}

test "a service combination can't share a name with one of either kind" {
  expect_mistake("SLS", "ULS", 15, "already a combination named `ULS`")
  expect_mistake("combination backward", "service L", 14, "already a combination named `L`")
  expect_mistake("combination backward", "service SLS", 15, "already a combination named `SLS`")
}

test "a service line has the forms of a combination line" {
  form = each("dead 2 live 3", "live 3 dead 2", "dead 2", "live 3")
  combinations = parse("service A {form}\ncombination B {form}\n{sample}").combinations.all
  expect combinations[0] == Combination { ..combinations[1], name: "A", use: :service }
  expect_mistake("live 0.7", "dead 0.7", 15, "expected `service NAME")
}

test "a limit is span/N or D mm, with a number above zero" {
  for wrong in ["span/0", "span/-250"] { expect_mistake("span/2.5e2", wrong, 16, "more than 0") }
  for wrong in ["0", "-3", "-0.0"] { expect_mistake("12.50", wrong, 17, "more than 0") }
  for wrong in ["span/", "span/L", "span/2/3", "span/250 mm"] {
    expect_mistake("span/2.5e2", wrong, 16, "expected a number")
  }

  for wrong in ["", "250", "L/250", "Span/250", "span / 250", "span/ 250", "3mm", "3 cm", "3 MM"] {
    expect_mistake("span/2.5e2", wrong, 16, "expected `limit NAME")
  }
}

test "a limit names a service combination from an earlier line" {
  expect_mistake("limit SLS span", "limit ULS span", 16, "`ULS` is for strength")
  expect_mistake("limit SLS span", "limit sls span", 16, "no service combination named `sls`")
  expect_mistake("service SLS", "limit SLS 1 mm\nservice SLS", 15, "on an earlier line")
}

test "a limit finds its combination despite invisible marks, however an accent was typed" {
  lines = "\nservice \u{e9}t\u{e9} live 1\nlimit e\u{301}t\u{200e}e\u{301} 1 mm"
  expect parse(sample + lines).limits[2].combination.name == "\u{e9}t\u{e9}"
}

test "a service line and its limit can stand anywhere, even among a span's loads" {
  lines = sample.lines()
  at = each(0..lines.size)
  problem = parse((lines[..at] + ["service A live 1", "limit A 1 mm"] + lines[at..]).join("\n"))
  expect problem.beam == parse(sample).beam and problem.limits.size == 3
}

fn accepts_names(names: [Str]) -> Bool {
  lines = names.map(name => "\ncombination {name} dead 1")
  _ = parse(sample + lines.join("")) catch _ { return false }
  true
}

test "nothing invisible makes a name, or makes two names differ" {
  for code in 0..0xe1000 {
    char = Char.of(u32(code)) else continue
    if not unicode.is_default_ignorable(char) or unicode.category(char) == :unassigned { continue }
    expect not accepts_names(["{char}"])
    expect not accepts_names(["A1", "A{char}1"]) and not accepts_names(["{char}A1", "A1"])
    expect accepts_names(["A{char}1", "A{char}2"])
  }
}

test "accents and case make names differ, but the way that an accent was typed doesn't" {
  expect accepts_names(["ete", "\u{e9}t\u{e9}", "Ete"])
  expect not accepts_names(["\u{e9}t\u{e9}", "e\u{301}te\u{301}"])
}

// Returns the line of the mistake that's found when one line of the sample has these words.
fn line_of_mistake(index: Int, words: [Str]) -> Int? {
  var lines = sample.lines().map(line => "{line}")
  lines[index] = words.join(" ")
  _ = parse(lines.join("\n")) catch Mistake(found) { return found.line }
  none
}

test "no word is skipped or guessed at, whether it's extra, misspelled or missing" {
  for index, line in sample.lines() {
    words = line.cut('#').0.words().list()
    for at in 0..=words.size {
      expect line_of_mistake(index, words[..at] + ["oops"] + words[at..]) == index + 1
      if at == words.size { continue }

      expect line_of_mistake(index, words[..at] + words[at + 1..]) == index + 1
      is_name = words[0] is "combination" | "service" and at == 1
      if not is_name {
        expect line_of_mistake(index, words[..at] + ["oops"] + words[at + 1..]) == index + 1
      }
    }
  }
}

test "supports and spans have to take turns" {
  expect_mistake("support fixed", "", 3, "needs a support before it")
  expect_mistake("support roller", "", 7, "needs a support before it")
  expect_mistake("support roller", "support roller\nsupport pin", 7, "a span between them")
  expect_mistake("support roller", "support roller\ndead uniform 1", 7, "after its span's line")
  expect_mistake("support fixed", "dead uniform 1", 2, "after its span's line")
  expect_mistake("support free", "", none, "needs a support after it")
}

test "a comment doesn't hide the next line, however lines end" {
  ending = each("\n", "\r\n", "\r")
  expect parse(sample.replace("span\n", "span{ending}")).beam.spans[0].dead.size == 1
  expect parse(sample.replace("uniform 12", "oops").replace("\n", ending)) fails Mistake {
    line: some(4),
    ..,
  }
}

test "a comment doesn't hide a load after a line separator, which a word processor may leave" {
  expect_mistake("main span\n", "main span\u{2028}", 3, "U+2028")
}

// All of Unicode's mandatory breaks, and the three separators that some programs also break at.
const line_breaks: List<Text> = [
  "\n",
  "\r",
  "\r\n",
  "\u{b}",
  "\u{c}",
  "\u{85}",
  "\u{2028}",
  "\u{2029}",
  "\u{1c}",
  "\u{1d}",
  "\u{1e}",
]

test "whatever an editor shows as a new line is either read as one or refused" {
  line_end = each("", " # a note") + each(line_breaks)
  lines = sample.lines()
  for at in 1..lines.size {
    problem = parse(
      lines[..at].join("\n") + line_end + lines[at..].join("\n")
    ) catch Mistake(found) {
      expect found.line == at
      continue
    }

    expect problem == parse(sample)
  }
}

test "a comment's text changes nothing, in any script" (text: Text) {
  comment = text.char_list().filter(char => not char.is_unsafe_to_print()).map(char => "{char}")
  expect parse(sample.replace("main", "\t\u{200f}{comment.join("")}")) == parse(sample)
}

test "a no-break space, or any other, parts two words as a plain one does" {
  space = each("\t", "\u{a0}", "\u{2009}", "\u{202f}", "\u{3000}")
  expect parse(sample.replace("ULS dead 1.35", "ULS{space}dead{space}1.35")) == parse(sample)
  expect parse(sample.replace(" ", space)) == parse(sample)
  expect_mistake("4.2e4", "42{space}000", 3, "span LENGTH EI STIFFNESS")
}

test "a byte that isn't UTF-8 is reported with its line, even in a comment" {
  expect parse(sample.bytes.replace("main", [0xe9])) fails Mistake {
    line: some(3),
    message: "this isn't UTF-8 text",
  }
}

test "a file needs a span and a combination" {
  expect_mistake(sample, "", none, "no spans")
  expect_mistake("combination", "#", none, "no combinations for strength")
  expect_mistake(sample.cut_text("\n\n").1 else panic("it has a gap"), "", none, "no combinations.")
}

test "an unstable beam isn't read" {
  expect parse(sample.replace("fixed", "free")) fails :pivots(1)
}

test "a beam is refused just when the model can't solve it" (sketch: model.ShortSketch) {
  file = sketch.file() + "combination all dead 1 live 1"
  if sketch.solve(1.0, 1.0, 0) is none {
    expect parse(file) fails :drops | :pivots(_)
  } else {
    expect parse(file).beam.spans.size == sketch.spans.size
  }
}
