// Lays an analysis out as text. Spans and supports are numbered from 1.
import big { Integer }
import unicode { Align, format_table }
import ./analysis { Analysis }
import ./beam { Combination, CombinationSet }
import ./envelope { Envelope, Extreme }
import ./limits { Check, needed_factor }
import ./number_list
import ./ratio { Ratio, max_exponent }
import ./rows { PointResult }
import ./warnings { warnings_about }

pub type Decimals = Int where 0 <= it <= max_exponent

// `scale` converts from the analysis's units.
table Measure | title: Str   | unit: Str | scale: Int | sign_rule: Str {
  shear       | "Shear"      | "kN"      | 1          | "the forces to the left push up"
  moment      | "Moment"     | "kNm"     | 1          | "the beam sags"
  deflection  | "Deflection" | "mm"      | 1000       | "the beam moves down"
}

fn Measure.of(self, result: PointResult) -> read Envelope {
  match self {
    :shear => result.shear
    :moment => result.moment
    :deflection => result.deflection
  }
}

fn Measure.counted(self, combinations: CombinationSet) -> [Combination] {
  match self {
    :shear | :moment => combinations.for_forces
    :deflection => combinations.for_deflection
  }
}

pub data Report { analysis: read Analysis, decimals: Decimals }

pub fn Report.text(self) -> Text {
  var blocks = @opening_tables(peaks_title: "Peaks among the points listed below")
  blocks.push(@support_forces())
  if @analysis.supports.any(support => support.moment is not none) {
    blocks.push(@support_moments())
  }

  blocks.push(@balance())
  for measure in Measure.all { blocks.push(@along_beam(measure)) }
  blocks.join("\n")
}

// The short report. It keeps any uplift line, since that says when its values don't apply.
pub fn Report.summary(self) -> Text {
  var blocks = @opening_tables(peaks_title: "Peaks")
  uplift = @uplift_line()
  if not uplift.is_empty() { blocks.push(uplift) }
  blocks.join("\n")
}

fn Report.opening_tables(self, peaks_title: Str) -> List<Text> {
  var blocks: List<Text> = [@multipliers() + @warnings(), @peaks(peaks_title)]
  if not @analysis.checks.is_empty() { blocks.push(@limits()) }
  blocks
}

// Shows what the file's combinations were taken to mean, as a multiplier that's left out is 0.
fn Report.multipliers(self) -> Text {
  combinations = @analysis.combinations.all
  var rows: List<List<Text>> = [["name", "dead", "live"]]
  for combination in combinations {
    rows.push([combination.name, @label(combination.dead), @label(combination.live)])
  }

  if combinations.any(combination => combination.use == :service) {
    rows[0].push("use")
    for index, combination in combinations { rows[index + 1].push(combination.use.name) }
  }

  titled("Combinations", rows, [:left, :right, :right])
}

fn Report.warnings(self) -> Text {
  warnings_about(@analysis).map(warning => "Warning: {warning}\n").join("")
}

// Of points that tie, the leftmost is named.
fn Report.peaks(self, title: Str) -> Text {
  var rows: List<List<Text>> = [["", "", "value", "span", "x (m)", "combination", "loaded spans"]]
  for measure in Measure.all {
    rows.push(@peak(measure, is_highest: true))
    rows.push(@peak(measure, is_highest: false))
  }

  titled(title, rows, [:left, :left, :right, :right, :right])
}

fn Report.peak(self, measure: Measure, is_highest: Bool) -> List<Text> {
  var peak_span = 0, peak_point = 0
  for span, results in @analysis.spans {
    for point, result in results {
      best = measure.of(@analysis.spans[peak_span][peak_point])
      here = measure.of(result)
      is_further = if is_highest {
        best.highest.value.is_below(here.highest.value)
      } else {
        here.lowest.value.is_below(best.lowest.value)
      }

      if is_further { (peak_span, peak_point) = (span, point) }
    }
  }

  result = @analysis.spans[peak_span][peak_point]
  extreme = if is_highest { measure.of(result).highest } else { measure.of(result).lowest }
  [
    "{measure.title} ({measure.unit})",
    if is_highest { "highest" } else { "lowest" },
    @number(extreme.value, measure.scale),
    "{peak_span + 1}",
    @position(result),
  ] + cause(extreme, measure.counted(@analysis.combinations))
}

const limit_headings: List<Text> = [
  "spans", "combination", "limit", "allowed", "worst", "x (m)", "loaded spans", "used", "result",
]

fn Report.limits(self) -> Text {
  rows = [limit_headings] + @analysis.checks.map(check => @limit_row(check))
  alignments: List<Align> = [:left, :left, :left, :right, :right, :right, :left, :right]
  titled("Deflection limits (mm)", rows, alignments) + match needed_factor(@analysis.checks) {
    some(factor) => "To meet all limits, multiply every EI by {factor.to_fixed(3)}.\n"
    none => "All limits are met.\n"
  }
}

fn Report.limit_row(self, check: Check) -> List<Text> {
  [
    number_list.describe(List.filled_by(check.bay.right, span => span >= check.bay.left)),
    check.limit.combination.name,
    check.limit.text,
    @number(check.allowed(), Measure.deflection.scale),
    @number(check.worst.value, Measure.deflection.scale),
    @label(check.worst.position),
    number_list.describe(check.worst.loaded),
    check.used().to_fixed(3),
    if check.is_met() { "ok" } else { "FAILS" },
  ]
}

const envelope_headings: List<Text> = [
  "highest", "combination", "loaded spans", "lowest", "combination", "loaded spans",
]

const envelope_alignments: List<Align> = [:right, :left, :left, :right, :left, :left]

fn Report.support_forces(self) -> Text {
  var rows: List<List<Text>> = [["support", "type"] + envelope_headings]
  for support in @analysis.supports {
    rows.push(@support_name(support.index) + @reaction(support.force))
  }

  titled("Support forces (kN), positive upward", rows, [:right, :left] + envelope_alignments)
    + @uplift_line()
}

fn Report.uplift_line(self) -> Text {
  uplift = @analysis.uplift(:strength)
  if not uplift.has(true) { return "" }
  supports = number_list.describe(uplift)
  "Uplift: these results apply only if these supports can pull down: {supports}\n"
}

fn Report.support_moments(self) -> Text {
  var rows: List<List<Text>> = [["support", "type"] + envelope_headings]
  for support in @analysis.supports {
    if support.moment is some(moment) {
      rows.push(@support_name(support.index) + @reaction(moment))
    }
  }

  title = "Support moments (kNm), positive counterclockwise"
  titled(title, rows, [:right, :left] + envelope_alignments)
}

// The envelopes' forces come from different arrangements, so they don't add up to any load. This
// table gives two sets of forces that do.
fn Report.balance(self) -> Text {
  var rows: List<List<Text>> = [["", "dead", "live on every span"]]
  for support in @analysis.supports {
    force = support.unfactored
    rows.push(["support {support.index + 1}", @number(force.dead), @number(force.live)])
  }

  load = @analysis.total_load
  rows.push(["total load", @number(load.dead), @number(load.live)])
  titled("Balance of the unfactored support forces (kN)", rows, [:left, :right, :right])
    + "Before rounding, forces and moments balance exactly under every arrangement of live load.\n"
}

fn Report.along_beam(self, measure: Measure) -> Text {
  var rows: List<List<Text>> = [["span", "x (m)"] + envelope_headings]
  combinations = measure.counted(@analysis.combinations)
  for span, results in @analysis.spans {
    for result in results {
      cells = @envelope(measure.of(result), combinations, measure.scale)
      rows.push(["{span + 1}", @position(result)] + cells)
    }
  }

  title = "{measure.title} ({measure.unit}), positive where {measure.sign_rule}"
  titled(title, rows, [:right, :right] + envelope_alignments)
}

fn titled(title: Str, rows: [List<Text>], alignments: [Align]) -> Text {
  "{title}\n{format_table(rows, alignments)}"
}

fn Report.reaction(self, envelope: Envelope) -> List<Text> {
  @envelope(envelope, @analysis.combinations.for_forces)
}

// `combinations` are those that the envelope was taken over.
fn Report.envelope(
  self,
  envelope: Envelope,
  combinations: [Combination],
  scale: Int = 1,
) -> List<Text> {
  [envelope.highest, envelope.lowest].flat_map(
    extreme => [@number(extreme.value, scale)] + cause(extreme, combinations)
  )
}

fn cause(extreme: Extreme, combinations: [Combination]) -> List<Text> {
  [combinations[extreme.combination].name, number_list.describe(extreme.loaded)]
}

fn Report.support_name(self, index: Size) -> List<Text> {
  ["{index + 1}", @analysis.beam.supports[index].name]
}

// The space after an unmarked position keeps the column's digits in line.
fn Report.position(self, result: PointResult) -> Text {
  mark = if not result.point.is_at_jump {
    " "
  } else if result.point.side == :left {
    "L"
  } else {
    "R"
  }

  "{@label(result.position)}{mark}"
}

fn Report.number(self, value: Ratio, scale: Int = 1) -> Text {
  value.scaled(Integer.from_int(scale)).to_fixed(@decimals)
}

// For multipliers and positions. They say which case a value is for, so they keep three decimals
// even when the values have fewer.
fn Report.label(self, number: Ratio) -> Text { number.to_fixed(max(@decimals, 3)) }
