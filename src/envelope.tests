type Part = Int where -6 <= it <= 6
type Parts = List<Part> where it.size <= 6
type WideTenths = Int where -15 <= it <= 20
type WideMultipliers { dead: WideTenths, live: WideTenths }

fn in_sevenths(dead: Int, live: [Int]) -> Effect {
  Effect {
    dead: Integer.from_int(dead),
    live: live.map(part => Integer.from_int(part)),
    denominator: Integer.from_int(7),
  }
}

fn combination(dead_tenths: Int, live_tenths: Int) -> Combination {
  Combination { name: "any", dead: Ratio(dead_tenths, 10), live: Ratio(live_tenths, 10) }
}

test "the envelope is what trying every pattern gives" (
  dead: Part,
  live: Parts,
  first: WideMultipliers,
  others: List<WideMultipliers>,
) {
  multipliers = [first] + others
  var values = List<Int>()
  for pair in multipliers {
    for pattern in 0..(1 << live.size) {
      var value = pair.dead * dead
      for span, part in live { value += pair.live * part * ((pattern >> span) & 1) }
      values.push(value)
    }
  }

  envelope = Envelope.of(
    in_sevenths(dead, live.map(part => Int(part))),
    multipliers.map(pair => combination(pair.dead, pair.live)),
  )
  values.sort()
  expect envelope.lowest.value.equals(Ratio(values[0], 70))
  expect envelope.highest.value.equals(Ratio(values[values.size - 1], 70))
}

test "a tie names the first combination, and a span with no effect isn't loaded" {
  envelope = Envelope.of(in_sevenths(0, [2, 0, -1]), [combination(10, 15), combination(14, 15)])
  expect envelope.highest is Extreme { combination: 0, loaded: [true, false, false], .. }
  expect envelope.lowest is Extreme { combination: 0, loaded: [false, false, true], .. }
}

test "a combination without live load names no spans" {
  envelope = Envelope.of(in_sevenths(100, [1, -1]), [combination(12, 16), combination(14, 0)])
  expect envelope.highest is Extreme { combination: 1, loaded: [], .. }
}

test "a negative live multiplier turns the arrangement around" {
  envelope = Envelope.of(in_sevenths(0, [1, -1]), [combination(10, -10)])
  expect envelope.highest.loaded == [false, true]
}
