// Reads the file that describes a beam, from its left end to its right. README.md gives the layout.
import unicode
import ./beam { Beam, Combination, CombinationSet, Load, LoadKind, Positive, Span, Use }
import ./limits { Allowance, Limit }
import ./ratio { Ratio }
import ./supports { Support }

pub data Problem { beam: Beam, combinations: CombinationSet, limits: List<Limit> }

// `line` is none if the mistake is something that the whole file lacks.
pub data Mistake { line: Int?, message: Text }

// Fails with a Mistake, or with an Instability if the file is sound but the beam isn't.
pub fn parse(file: [u8]) -> Problem {
  // Editors break a line at a lone CR too. If this didn't, a comment would hide the line after one.
  lines = (file.strip_prefix("\u{feff}") else file).replace("\r\n", "\n").replace("\r", "\n")
  var draft = Draft {}
  for index, bytes in lines.split('\n').list() {
    draft.add_line(words_of(bytes)) catch e { fail Mistake { line: index + 1, message: e.message } }
  }

  Draft { spans, supports, combinations, limits, .. } = take draft
  if spans.is_empty() { fail mistake("there are no spans") }
  if supports.size != spans.size + 1 {
    fail mistake("the last span needs a support after it, which is `support free` for an overhang")
  }

  set = CombinationSet.of(combinations) else {
    found = if combinations.is_empty() { "no combinations" } else { "no combinations for strength" }
    fail mistake("there are {found}. Add one, such as `combination ULS dead 1.35 live 1.5`")
  }

  Problem { beam: Beam(spans, supports), combinations: set, limits }
}

fn mistake(message: Str) -> Mistake { Mistake { line: none, message } }

// Returns the words before any comment.
fn words_of(bytes: [u8]) -> List<Str> {
  line = bytes.utf8() else fail mistake("this isn't UTF-8 text")
  if line.char_list().first_where(char => is_ambiguous(char)) is some(char) {
    code = Int(char).hex(4).upper_ascii()
    fail mistake("U+{code} is a control character. Replace it with a space or a plain line break")
  }

  (content, _comment) = line.cut('#')
  unicode.words(content)
}

// Editors differ on whether these end a line, so what follows one may or may not be a comment.
fn is_ambiguous(char: Char) -> Bool {
  char != '\t' and unicode.category(char) is :control | :line_separator | :paragraph_separator
}

type Draft {
  spans: List<Span> = [],
  supports: List<Support> = [],
  combinations: List<Combination> = [],
  by_visible_name: Map<Text, Size> = Map(),
  limits: List<Limit> = [],
}

fn Draft.add_line(edit self, words: [Str]) {
  keyword = words.first() else return
  match keyword {
    "support" => @add_support(words[1..])
    "span" => @add_span(words[1..])
    "dead" => @add_load(:dead, words[1..])
    "live" => @add_load(:live, words[1..])
    "combination" => @add_combination(:strength, words[1..])
    "service" => @add_combination(:service, words[1..])
    "limit" => @add_limit(words[1..])
    else => fail mistake(
      "expected support, span, dead, live, combination, service or limit, but found `{keyword}`"
    )
  }
}

// True between a span's line and that of the support at its right end.
fn Draft.is_in_span(self) -> Bool { @spans.size > 0 and @spans.size == @supports.size }

fn Draft.add_support(edit self, words: [Str]) {
  usage = "expected `support` and then pin, roller, fixed or free"
  [name] = words else fail mistake(usage)
  support = Support.from_name(name) else fail mistake(usage)
  if @supports.size > @spans.size { fail mistake("two supports need a span between them") }
  @supports.push(support)
}

fn Draft.add_span(edit self, words: [Str]) {
  [length, "EI" | "ei", stiffness] = words else fail mistake("expected `span LENGTH EI STIFFNESS`")
  if @supports.size == @spans.size {
    fail mistake("a span needs a support before it, which is `support free` if nothing holds it")
  }

  @spans.push(Span {
    length: positive("a span's length", length),
    stiffness: positive("a span's EI", stiffness),
  })
}

fn Draft.add_load(edit self, kind: LoadKind, words: [Str]) {
  if not @is_in_span() {
    fail mistake("a load goes after its span's line, before the next support")
  }

  edit span = @spans[@spans.size - 1]
  load = parse_load(words, span.length)
  span.loads(kind).push(load)
}

fn parse_load(words: [Str], length: Ratio) -> Load {
  match words {
    ["point", force, "at", at] => :point(number(force), distance(at, length))
    ["uniform", intensity] => :uniform(number(intensity), Ratio(0), length)
    ["uniform", intensity, "from", start, "to", end] => {
      from = distance(start, length)
      to = distance(end, length)
      if not from.is_below(to) { fail mistake("`from` must be less than `to`") }
      :uniform(number(intensity), from, to)
    }
    else => fail mistake(
      "expected a load: `uniform LOAD`, `uniform LOAD from X to X` or `point LOAD at X`"
    )
  }
}

table keyword_for(use: Use) -> Str {
  :strength => "combination"
  :service  => "service"
}

fn Draft.add_combination(edit self, use: Use, words: [Str]) {
  combination = match words {
    [name, "dead", dead, "live", live] | [name, "live", live, "dead", dead] => Combination {
      name,
      dead: number(dead),
      live: number(live),
    }
    [name, "dead", dead] => Combination { name, dead: number(dead), live: Ratio(0) }
    [name, "live", live] => Combination { name, dead: Ratio(0), live: number(live) }
    else => fail mistake("expected `{keyword_for(use)} NAME dead MULTIPLIER live MULTIPLIER`")
  }

  name = visible_form(combination.name)
  if name.is_empty() { fail mistake("a combination's name can't be invisible") }
  if @by_visible_name.has(name) {
    fail mistake("there's already a combination named `{combination.name}`")
  }

  @by_visible_name[name] = @combinations.size
  @combinations.push(Combination { ..combination, use })
}

fn Draft.add_limit(edit self, words: [Str]) {
  allowance = match words {
    [_, size, "mm"] => Allowance.millimeters(positive("a limit", size))
    [_, share] if share.strip_prefix("span/") is some(divisor) =>
      Allowance.span_over(positive("the N of span/N", divisor))
    else => fail mistake("expected `limit NAME span/N` or `limit NAME D mm`")
  }

  name = words[0]
  index = @by_visible_name.get(visible_form(name))
    else fail mistake("there's no service combination named `{name}` on an earlier line")
  combination = @combinations[index]
  if combination.use != :service {
    fail mistake("`{name}` is for strength. A limit needs a combination from a `service` line")
  }

  @limits.push(Limit { combination, allowance, text: words[1..].join(" ") })
}

// What a reader of the report sees of a name.
fn visible_form(name: Str) -> Text {
  var visible = ""
  for char in name.chars {
    if not unicode.is_default_ignorable(char) { visible.push_char(char) }
  }

  unicode.nfc(visible)
}

fn number(word: Str) -> Ratio {
  Ratio.parse(word) else fail mistake("expected a number such as 4.5 or 2.1e5, but found `{word}`")
}

fn positive(what: Str, word: Str) -> Positive {
  Positive.of(number(word)) else fail mistake("{what} must be more than 0")
}

fn distance(word: Str, length: Ratio) -> Ratio {
  at = number(word)
  if at.sign() < 0 or length.is_below(at) {
    fail mistake("{word} is outside the span. Distances are from the span's own left end")
  }

  at
}
