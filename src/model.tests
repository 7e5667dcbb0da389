// A slow, plain model to test the program against, which shares no code with it. It's the direct
// stiffness method in floats, on four elements a span, and it solves one arrangement at a time.
import random

pub type Kind = pin | free | roller | fixed
pub type Quarter = Int where 0 <= it <= 4
pub type Amount = Int where -9 <= it <= 20
pub type Dimension = Int where 1 <= it <= 9

// A point load if its two ends are the same, and otherwise a uniform one between them.
pub data SketchLoad { is_live: Bool, amount: Amount, one_end: Quarter, other_end: Quarter }
pub data SketchSpan { length: Dimension, stiffness: Dimension, loads: List<SketchLoad>, end: Kind }
pub data Sketch { start: Kind, spans: List<SketchSpan> }

// Short enough to try every pattern of.
pub type ShortSketch = Sketch where 1 <= it.spans.size <= 5

// A stable beam with two loads on each span. Free supports are never next to each other, since the
// model's floats would lose their digits on so flexible a beam.
pub fn long_sketch(span_count: Size, seed: u64) -> Sketch {
  var rng = random.new(seed), spans = List<SketchSpan>()
  kinds: List<Kind> = [:free, :free, :fixed, :pin, :pin, :roller, :roller, :roller]
  start = kinds[rng.below(kinds.size)]
  for _ in 0..span_count {
    previous = spans.last()?.end else start
    end = kinds[rng.between(if previous == :free { 2 } else { 0 }, kinds.size - 1)]
    loads = List.filled_by(2, index => SketchLoad {
      is_live: index == 1,
      amount: rng.between(-9, 20),
      one_end: rng.below(5),
      other_end: rng.below(5),
    })

    spans.push(SketchSpan { length: rng.between(1, 9), stiffness: rng.between(1, 9), loads, end })
  }

  Sketch { start, spans }
}

pub fn Sketch.supports(self) -> List<Kind> { [@start] + @spans.map(span => span.end) }

// The beam's file, without its combinations.
pub fn Sketch.file(self) -> Text {
  var text = "support {@start.name}\n"
  for span in @spans {
    text.add("span {span.length} EI {span.stiffness}00\n")
    for load in span.loads {
      kind = if load.is_live { "live" } else { "dead" }
      from = F64(span.length * min(load.one_end, load.other_end)) / 4.0
      to = F64(span.length * max(load.one_end, load.other_end)) / 4.0
      text.add(
        if from == to {
          "{kind} point {load.amount} at {from}\n"
        } else {
          "{kind} uniform {load.amount} from {from} to {to}\n"
        }
      )
    }

    text.add("support {span.end.name}\n")
  }

  text
}

// Just inside one end of an element, in the program's signs. Deflection is in m.
pub data Cut { shear: F64, moment: F64, deflection: F64 }

// Span i has elements 4i to 4i + 3. The forces and moments are those of each support.
pub data Solution { starts: List<Cut>, ends: List<Cut>, forces: List<F64>, moments: List<F64> }

// Each node has two freedoms: upward movement and counterclockwise rotation.
type Element { stiffness: [[F64; 4]; 4], loads: [F64; 4] }

fn element(length: F64, ei: F64, downward_load: F64) -> Element {
  (a, b) = (12.0 * ei / length.powi(3), 6.0 * ei / length.powi(2))
  c = 2.0 * ei / length
  force = -downward_load * length / 2.0
  Element {
    stiffness: [[a, b, -a, b], [b, 2.0 * c, -b, c], [-a, -b, a, -b], [b, c, -b, 2.0 * c]],
    loads: [force, force * length / 6.0, force, -force * length / 6.0],
  }
}

// Bit i of `pattern` says whether span i has its live load. Returns none for an unstable beam.
pub fn Sketch.solve(self, dead: F64, live: F64, pattern: Int) -> Solution? {
  size = 2 * (4 * @spans.size + 1)
  var elements = List<Element>(), point_loads = List.filled(size, 0.0)
  for index, span in @spans {
    var intensities = [0.0; 4]
    for load in span.loads {
      multiplier = if load.is_live { live * F64((pattern >> index) & 1) } else { dead }
      (from, to) = (min(load.one_end, load.other_end), max(load.one_end, load.other_end))
      if from == to {
        point_loads[2 * (4 * index + from)] -= multiplier * F64(load.amount)
      }

      for quarter in from..to { intensities[quarter] += multiplier * F64(load.amount) }
    }

    for intensity in intensities {
      elements.push(element(F64(span.length) / 4.0, F64(span.stiffness) * 100.0, intensity))
    }
  }

  var matrix = List.filled(size, List.filled(size, 0.0)), loads = copy point_loads
  for index, each_element in elements {
    for row in 0..4 {
      loads[2 * index + row] += each_element.loads[row]
      for column in 0..4 {
        matrix[2 * index + row][2 * index + column] += each_element.stiffness[row][column]
      }
    }
  }

  var held = List<Int>()
  for index, kind in @supports() {
    if kind != :free { held.push(8 * index) }
    if kind == :fixed { held.push(8 * index + 1) }
  }

  movements = try solve_equations(matrix, loads, held)
  residuals = List.filled_by(size, row => dot(matrix[row], movements) - loads[row])
  var solution = Solution {
    starts: [],
    ends: [],
    forces: List.filled_by(@spans.size + 1, support => residuals[8 * support]),
    moments: List.filled_by(@spans.size + 1, support => residuals[8 * support + 1]),
  }

  for index, each_element in elements {
    moved = movements[2 * index..2 * index + 4]
    forces = List.filled_by(4, i => dot(each_element.stiffness[i], moved) - each_element.loads[i])
    solution.starts.push(Cut { shear: forces[0], moment: -forces[1], deflection: -moved[0] })
    solution.ends.push(Cut { shear: -forces[2], moment: forces[3], deflection: -moved[2] })
  }

  solution
}

// A place on a span. At a node, `is_right` says which of the two elements it's in.
pub data Spot { span: Int, offset: F64, is_right: Bool }

// Between its nodes, an element is a simple span with a uniform load and a moment at each end.
pub fn Sketch.cut(self, solution: Solution, spot: Spot) -> Cut {
  span = @spans[spot.span]
  (h, ei) = (F64(span.length) / 4.0, F64(span.stiffness) * 100.0)
  nodes = spot.offset / h
  quarter = (if spot.is_right { nodes.floor() } else { nodes.ceil() - 1.0 }).to_int(0, 3)
    else panic("it's on the span")
  (start, end) = (solution.starts[4 * spot.span + quarter], solution.ends[4 * spot.span + quarter])

  u = nodes - F64(quarter)
  v = 1.0 - u
  load_moment = (start.shear - end.shear) * h
  bending =
    (start.moment * (1.0 + v) + end.moment * (1.0 + u)) / 6.0 + load_moment * (1.0 + u * v) / 24.0
  Cut {
    shear: v * start.shear + u * end.shear,
    moment: v * start.moment + u * end.moment + u * v * load_moment / 2.0,
    deflection: v * start.deflection + u * end.deflection + u * v * bending * h * h / ei,
  }
}

fn dot(a: [F64], b: [F64]) -> F64 {
  var sum = 0.0
  for i, x in a { sum += x * b[i] }
  sum
}

// Gaussian elimination, with the held freedoms kept at zero. Returns none if there's no one answer.
fn solve_equations(matrix: [List<F64>], loads: [F64], held: [Int]) -> List<F64>? {
  size = loads.size
  var rows = List.filled_by(size, row => if held.has(row) {
    List.filled_by(size + 1, column => if column == row { 1.0 } else { 0.0 })
  } else {
    matrix[row] + [loads[row]]
  })

  for pivot in 0..size {
    if rows[pivot][pivot].abs() < 1e-5 { return none }
    for row in pivot + 1..size {
      factor = rows[row][pivot] / rows[pivot][pivot]
      if factor == 0.0 { continue }
      for column in pivot..=size { rows[row][column] -= factor * rows[pivot][column] }
    }
  }

  var answer = List.filled(size, 0.0)
  for row in reverse 0..size {
    answer[row] = (rows[row][size] - dot(answer, rows[row])) / rows[row][row]
  }

  answer
}

// The model's floats are good to about seven digits on its most flexible beams.
pub fn is_close(a: F64, b: F64) -> Bool { (a - b).abs() <= 1e-5 + 1e-6 * b.abs() }

test "the model gives the textbook's answers for a propped cantilever" {
  load = SketchLoad { is_live: true, amount: 3, one_end: 0, other_end: 4 }
  span = SketchSpan { length: 8, stiffness: 1, loads: [load], end: :roller }
  sketch = Sketch { start: :fixed, spans: [span] }
  solution = sketch.solve(1.0, 1.0, 1) else panic("it's stable")
  expect is_close(solution.forces[1], 9.0)    // 3wL / 8
  expect is_close(solution.moments[0], 24.0)  // wL² / 8
  expect is_close(solution.starts[0].moment, -24.0)
  expect is_close(solution.starts[2].deflection, 0.64)  // wL⁴ / 192EI

  peak = sketch.cut(solution, Spot { span: 0, offset: 5.0, is_right: false })
  expect is_close(peak.shear, 0.0)
  expect is_close(peak.moment, 13.5)         // 9wL² / 128
  expect is_close(peak.deflection, 0.65625)  // wx²(L - x)(3L - 2x) / 48EI
}
