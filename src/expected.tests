// Checks every cell of a printed report against the stiffness model.
import ./drawn { Multipliers, tenths }
import ./model { Cut, Sketch, Solution, Spot, is_close }
import ./printed { Table, read_number, read_spans, read_tables }

// A sketch's loads are at the quarters of its spans, and so are the ends of these divisions.
pub table Mesh | divisions: Int {
  ends         | 1
  halves       | 2
  quarters     | 4
}

type Named { name: Text, pair: Multipliers, is_service: Bool }

// Each service combination has a limit of span/`divisor`, and one of `millimeters`.
pub data Limits { divisor: LimitNumber, millimeters: LimitNumber }
pub type LimitNumber = Int where 1 <= it <= 500

// The model's solutions for the dead load alone, and for each span's live load alone. It adds them
// up, and doesn't try each pattern, so that it can follow a long beam.
pub type Expected {
  sketch: Sketch,
  combinations: List<Named>,
  mesh: Mesh,
  dead: Solution,
  live: List<Solution>,
  limits: Limits? = none,
}

// Returns none for an unstable beam. The combinations are named c0, c1 and so on.
pub fn Expected.of(sketch: Sketch, pairs: [Multipliers], mesh: Mesh) -> Expected? {
  dead = try sketch.solve(1.0, 0.0, 0)
  live = List.filled_by(sketch.spans.size, span => {
    sketch.solve(0.0, 1.0, 1 << span) else panic("it's stable")
  })

  combinations = List.filled_by(pairs.size, index => {
    Named { name: "c{index}", pair: pairs[index], is_service: false }
  })

  Expected { sketch, combinations, mesh, dead, live }
}

// These are named s0, s1 and so on, and each goes before one of the others in the file.
pub fn Expected.with_service(take self, pairs: [Multipliers]) -> Expected {
  var expected = self
  for index, pair in pairs {
    expected.combinations.insert(2 * index, Named { name: "s{index}", pair, is_service: true })
  }

  expected
}

pub fn Expected.with_limits(take self, limits: Limits) -> Expected { Expected { ..self, limits } }

fn Expected.has_service(self) -> Bool { @combinations.any(named => named.is_service) }

// The same beam, under some of its combinations.
fn Expected.under(self, counts: fn(Named) -> Bool) -> Expected {
  Expected { ..self, combinations: @combinations.filter(counts) }
}

pub fn Expected.arguments(self) -> Text { "- --divisions {@mesh.divisions} --decimals 9" }

pub fn Expected.file(self) -> Text {
  var file = @sketch.file()
  for Named { name, pair, is_service } in @combinations {
    file.add(pair.line(name, is_service))
    if is_service and @limits is some(limits) {
      file.add("limit {name} span/{limits.divisor}\nlimit {name} {limits.millimeters} mm\n")
    }
  }

  file
}

pub fn Expected.check(self, report: Str) {
  var tables = read_tables(report)
  strength = @under(named => not named.is_service)
  service = @under(named => named.is_service or not @has_service())
  if @limits is some(limits) { service.check_limits(tables.remove(2), limits) }
  if @sketch.supports().has(:fixed) { strength.check_support_moments(tables.remove(3)) }
  [combinations, peaks, forces, balance, shear, moment, deflection] =
    tables else panic("a table is missing, or there's one too many")

  expect combinations.rows.size == @combinations.size
  for index, Named { name, pair, is_service } in @combinations {
    var cells: List<Text> = [name, tenths(pair.dead).to_fixed(9), tenths(pair.live).to_fixed(9)]
    if @has_service() {
      cells.push(if is_service { "service" } else { "strength" })
    }

    expect combinations.rows[index] == cells
  }

  @check_warnings(combinations.warnings, strength, service, forces.uplift)
  strength.check_support_forces(forces)
  @check_balance(balance)
  rows = @with_peaks(@usual_rows(), shear)
  strength.check_along_beam(shear, rows, cut => cut.shear)
  strength.check_along_beam(moment, rows, cut => cut.moment)
  service.check_along_beam(deflection, rows, cut => cut.deflection, scale: 1000.0)

  expect peaks.rows.size == 6
  for index, along in [shear, moment, deflection] {
    check_peak(peaks.rows[2 * index], along, "highest")
    check_peak(peaks.rows[2 * index + 1], along, "lowest")
  }
}

// `uplift` has the supports that the uplift line names.
fn Expected.check_warnings(
  self,
  printed: [Text],
  strength: Expected,
  service: Expected,
  uplift: [Int],
) {
  left_out = strength.left_out("shear, moment and support forces") + service.left_out("deflections")
  expect printed.first_items(left_out.size) == left_out

  var rest = copy printed[left_out.size..]
  expect take_list(edit rest, "upward and downward live loads only act together on these spans: ")
    == @opposed_spans()
  warned = take_list(edit rest, "deflections apply only if these supports can pull down: ")
  @under(named => named.is_service and named.pair.dead != 0).check_service_uplift(warned, uplift)
  expect rest.is_empty()
}

fn Expected.check_service_uplift(self, warned: [Int], uplift: [Int]) {
  expect warned.all(number => @real_supports().has(number - 1) and not uplift.has(number))
  for support in @real_supports().filter(each => not uplift.has(each + 1)) {
    // Floats can't tell a tiny force from none, so end_to_end/warnings.tests has exact cases.
    pull = @furthest(solution => solution.forces[support], -1.0)
    if not is_close(pull, 0.0) { expect warned.has(support + 1) == (pull > 0.0) }
  }
}

// If the first warning starts with these words, removes it and returns the numbers that it lists.
fn take_list(edit warnings: List<Text>, words: Str) -> List<Int> {
  numbers = read_spans(warnings.first()?.strip_prefix(words) else return [])
  expect not numbers.is_empty()
  _ = warnings.remove(0)
  numbers
}

fn Expected.left_out(self, results: Str) -> List<Text> {
  loads = @sketch.spans.flat_map(span => span.loads.filter(load => load.amount != 0))
  var warnings = List<Text>()
  if loads.any(load => not load.is_live) and @combinations.all(named => named.pair.dead == 0) {
    warnings.push("{results} leave out the dead load.")
  }

  if loads.any(load => load.is_live) and @combinations.all(named => named.pair.live == 0) {
    warnings.push("{results} leave out the live load.")
  }

  warnings
}

fn Expected.opposed_spans(self) -> List<Int> {
  var numbers = List<Int>()
  for index, span in @sketch.spans {
    live = span.loads.filter(load => load.is_live)
    if live.any(load => load.amount > 0) and live.any(load => load.amount < 0) {
      numbers.push(index + 1)
    }
  }

  numbers
}

// The highest that a measure can be once it's multiplied by `direction`, which is 1 or -1.
fn Expected.furthest(self, measure: fn(Solution) -> F64, direction: F64) -> F64 {
  dead = measure(@dead)
  live = @live.map(solution => measure(solution))
  var worst = -F64.infinity()
  for Named { pair, .. } in @combinations {
    var furthest = direction * tenths(pair.dead) * dead
    for part in live { furthest += max(direction * tenths(pair.live) * part, 0.0) }
    worst = max(worst, furthest)
  }

  worst
}

// The cells are a value, a combination and the loaded spans, for the highest and then the lowest.
fn Expected.check_envelope(self, cells: [Text], measure: fn(Solution) -> F64, scale: F64 = 1.0) {
  expect cells.size == 6
  for (at, direction) in [(0, 1.0), (3, -1.0)] {
    value = read_number(cells[at]) / scale
    var named = F64.infinity()
    for Named { name, pair, .. } in @combinations {
      if cells[at + 1] == name {
        named = tenths(pair.dead) * measure(@dead)
        for span in read_spans(cells[at + 2]) {
          named += tenths(pair.live) * measure(@live[span - 1])
        }
      }
    }

    expect is_close(direction * @furthest(measure, direction), value)
    expect is_close(named, value)
  }
}

fn Expected.real_supports(self) -> List<Int> {
  kinds = @sketch.supports()
  List.filled_by(kinds.size, index => index).filter(index => kinds[index] != :free)
}

fn Expected.check_support_forces(self, forces: Table) {
  expect forces.rows.size == @real_supports().size
  expect forces.uplift.all(number => @real_supports().has(number - 1))
  for row, support in @real_supports() {
    expect forces.rows[row][..2] == ["{support + 1}", "{@sketch.supports()[support].name}"]
    @check_envelope(forces.rows[row][2..], solution => solution.forces[support])

    // Floats can't tell a tiny force from none, so end_to_end/uplift.tests has exact cases.
    lowest = read_number(forces.rows[row][5])
    if lowest != 0.0 { expect forces.uplift.has(support + 1) == (lowest < 0.0) }
  }
}

fn Expected.check_support_moments(self, moments: Table) {
  fixed = @real_supports().filter(support => @sketch.supports()[support] == :fixed)
  expect moments.rows.size == fixed.size
  for row, support in fixed {
    expect moments.rows[row][..2] == ["{support + 1}", "fixed"]
    @check_envelope(moments.rows[row][2..], solution => solution.moments[support])
  }
}

// After the supports come the total load and a closing sentence.
fn Expected.check_balance(self, balance: Table) {
  supports = @real_supports()
  expect balance.rows.size == supports.size + 2
  for row, support in supports {
    var live = 0.0
    for solution in @live { live += solution.forces[support] }
    check_unfactored(balance.rows[row], "support {support + 1}", @dead.forces[support], live)
  }

  var dead_load = 0.0, live_load = 0.0
  for span in @sketch.spans {
    for load in span.loads {
      quarters = (load.one_end - load.other_end).abs()
      weight = F64(load.amount)
        * if quarters == 0 { 1.0 } else { F64(quarters * span.length) / 4.0 }
      if load.is_live { live_load += weight } else { dead_load += weight }
    }
  }

  check_unfactored(balance.rows[supports.size], "total load", dead_load, live_load)
}

fn check_unfactored(cells: [Text], label: Str, dead: F64, live: F64) {
  expect cells.size == 4 and cells[..2].join(" ") == label
  expect is_close(read_number(cells[2]), dead) and is_close(read_number(cells[3]), live)
}

// `x` is as it's printed.
type Row { spot: Spot, x: Text }

fn Expected.left_end(self, span: Int) -> F64 {
  F64(@sketch.spans[..span].sum(each => Int(each.length)))
}

fn Expected.usual_rows(self) -> List<Row> {
  var rows = List<Row>()
  for span, sketched in @sketch.spans {
    for quarter in 0..=4 {
      loads = sketched.loads.filter(load => load.one_end == quarter or load.other_end == quarter)
      if loads.is_empty() and quarter * @mesh.divisions % 4 != 0 { continue }

      offset = F64(quarter * sketched.length) / 4.0
      x = (@left_end(span) + offset).to_fixed(9)
      before = Row { spot: Spot { span, offset, is_right: false }, x }
      after = Row { spot: Spot { span, offset, is_right: true }, x }
      if 0 < quarter < 4 and loads.any(load => load.one_end == load.other_end) {
        rows.extend([Row { ..before, x: "{x}L" }, Row { ..after, x: "{x}R" }])
      } else {
        rows.push(if quarter == 0 { after } else { before })
      }
    }
  }

  rows
}

// Adds the table's other rows: at most four a span, in order and at whole millimeters. Floats can't
// tell which millimeter is the very worst, so rows.tests checks that.
fn Expected.with_peaks(self, usual: [Row], along: Table) -> List<Row> {
  var rows = List<Row>(), next = 0, added = List.filled(@sketch.spans.size, 0)
  for cells in along.rows {
    if cells[1] == usual[next].x {
      rows.push(usual[next])
      next += 1
      continue
    }

    span = usual[next].spot.span
    offset = read_number(cells[1]) - @left_end(span)
    expect cells[1].ends_with("000000")
    expect rows[rows.size - 1].spot.offset < offset < usual[next].spot.offset
    rows.push(Row { spot: Spot { span, offset, is_right: false }, x: cells[1] })
    added[span] += 1
  }

  expect next == usual.size and added.all(count => count <= 4)
  rows
}

fn Expected.check_along_beam(
  self,
  along: Table,
  rows: [Row],
  measure: fn(Cut) -> F64,
  scale: F64 = 1.0,
) {
  expect along.rows.size == rows.size
  for index, row in rows {
    expect along.rows[index][..2] == ["{row.spot.span + 1}", row.x]
    @check_envelope(
      along.rows[index][2..],
      solution => measure(@sketch.cut(solution, row.spot)),
      scale,
    )
  }

  // Nothing between the rows is worse than the worst of them.
  for span, sketched in @sketch.spans {
    own = along.rows.filter(cells => cells[0] == "{span + 1}")
    for (at, direction) in [(2, 1.0), (5, -1.0)] {
      var printed = -F64.infinity(), worst = -F64.infinity()
      for cells in own {
        printed = max(printed, direction * read_number(cells[at]) / scale)
      }

      for centimeters in 1..100 * sketched.length {
        spot = Spot { span, offset: F64(centimeters) / 100.0, is_right: false }
        worst = max(worst, @furthest(solution => measure(@sketch.cut(solution, spot)), direction))
      }

      expect worst <= printed or is_close(worst, printed)
    }
  }
}

// A peak repeats a row of its table, and no row there goes further.
fn check_peak(cells: [Text], along: Table, which: Str) {
  (at, direction) = if which == "highest" { (2, 1.0) } else { (5, -1.0) }
  expect along.title.starts_with(cells[..2].join(" ")) and cells[2] == which
  expect along.rows.any(
    row => [row[at], row[0], row[1], row[at + 1], row[at + 2]][..] == cells[3..]
  )
  peak = read_number(cells[3])
  expect along.rows.all(row => direction * read_number(row[at]) <= direction * peak)
}

// Each bay's spans, numbered from 1.
fn Expected.bays(self) -> List<List<Int>> {
  var bays: List<List<Int>> = [[]]
  for index, span in @sketch.spans {
    bays[bays.size - 1].push(index + 1)
    if span.end != :free { bays.push([]) }
  }

  bays.filter(spans => not spans.is_empty())
}

// After the rows comes a closing sentence.
fn Expected.check_limits(self, printed: Table, limits: Limits) {
  var row = 0, factor = 0.0
  for bay in @bays() {
    (left, right) = (bay[0] - 1, bay[bay.size - 1])
    is_overhang = @sketch.supports()[left] == :free or @sketch.supports()[right] == :free
    length = (@left_end(right) - @left_end(left)) * if is_overhang { 2000.0 } else { 1000.0 }
    for named in @combinations {
      alone = @under(each => each.name == named.name)
      size = 1000.0 * alone.largest_deflection(left, right)
      for (words, allowed) in [
        ("span/{limits.divisor}", length / F64(limits.divisor)),
        ("{limits.millimeters} mm", F64(limits.millimeters)),
      ] {
        cells = printed.rows[row]
        expect read_spans(cells[0]) == bay and cells[1] == named.name
        expect cells[2..cells.size - 6].join(" ") == words
        alone.check_limit(cells.last_items(6), left, right, allowed, size)
        factor = max(factor, read_number(cells[cells.size - 2]))
        row += 1
      }
    }
  }

  expect printed.rows.size == row + 1
  expect printed.rows[row].join(" ")
    == if factor > 1.0 {
      "To meet all limits, multiply every EI by {factor.to_fixed(3)}."
    } else {
      "All limits are met."
    }
}

// At every millimeter from support `left` to support `right`.
fn Expected.largest_deflection(self, left: Int, right: Int) -> F64 {
  var largest = 0.0
  for span in left..right {
    for millimeters in 0..=1000 * @sketch.spans[span].length {
      spot = Spot { span, offset: F64(millimeters) / 1000.0, is_right: millimeters == 0 }
      for direction in [1.0, -1.0] {
        largest =
          max(largest, @furthest(solution => @sketch.cut(solution, spot).deflection, direction))
      }
    }
  }

  largest
}

// The cells are those from `allowed` on. `allowed` and `size` are in mm.
fn Expected.check_limit(self, cells: [Text], left: Int, right: Int, allowed: F64, size: F64) {
  [printed_allowed, worst, x, used] =
    [0, 1, 2, 4].map(at => read_number(cells[at])) else panic("there are four")
  expect is_close(printed_allowed, allowed) and is_close(worst.abs() / 1000.0, size / 1000.0)

  // The named spans give that deflection at that x.
  expect @left_end(left) <= x <= @left_end(right)
  var span = left
  while x > @left_end(span + 1) { span += 1 }
  spot = Spot { span, offset: x - @left_end(span), is_right: x == @left_end(span) }
  pair = @combinations[0].pair
  var named = tenths(pair.dead) * @sketch.cut(@dead, spot).deflection
  for loaded in read_spans(cells[3]) {
    named += tenths(pair.live) * @sketch.cut(@live[loaded - 1], spot).deflection
  }

  expect is_close(named, worst / 1000.0)

  // Floats can't tell which way an exact thousandth rounds, so limits.tests has cases of those.
  share = worst.abs() / allowed
  expect used - 0.001 - 1e-6 < share < used + 1e-6
  expect cells[5] == if used <= 1.0 { "ok" } else { "FAILS" }
}
