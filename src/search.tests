type Small = Int where -3 <= it <= 3
type Root = Int where -2 <= it <= 42
type Step = Int where 0 <= it <= 40

// offset + factor × (2t - root) × (2t - root) …, which turns and changes sign among the steps. An
// odd root lies halfway between two steps, which makes ties.
type Curve { offset: Small, factor: Small, roots: List<Root> } where roots.size <= 4
type Curves = List<Curve> where it.size <= 4
type SmallWeights { dead: Small, live: Small }

fn Curve.at(self, t: Int) -> Int {
  var product = Int(@factor)
  for root in @roots { product *= 2 * t - root }
  @offset + product
}

fn Curve.quartic(self) -> Quartic {
  var terms: [Int; 5] = [@factor, 0, 0, 0, 0]
  for root in @roots {
    for n in reverse 0..5 { terms[n] = (terms.get(n - 1) else 0) * 2 - root * terms[n] }
  }

  terms[0] += @offset
  var curve = Quartic.zero()
  for n, term in terms { curve.terms[n] = Integer.from_int(term) }
  curve
}

fn weights(dead: Int, live: Int) -> Weights {
  Weights { dead: Integer.from_int(dead), live: Integer.from_int(live) }
}

test "the summit is what trying every step and every pattern gives" (
  dead: Curve,
  live: Curves,
  multipliers: [SmallWeights; 2],
  last: Step,
) {
  var step = 0, height = Int.min_value()
  for t in 0..=last {
    for pair in multipliers {
      for pattern in 0..(1 << live.size) {
        var value = pair.dead * dead.at(t)
        for index, part in live { value += pair.live * part.at(t) * ((pattern >> index) & 1) }
        if value > height { (step, height) = (t, value) }
      }
    }
  }

  stretch = Stretch(dead.quartic(), live.map(part => part.quartic()), Integer.from_int(last))
  weightings = multipliers.map(pair => weights(pair.dead, pair.live))
  summit = Summit { step: Integer.from_int(step), height: Integer.from_int(height) }
  expect stretch.summit(weightings, summit.height.sub_int(1_000_000_000)) == summit
  expect stretch.summit(weightings, summit.height) == summit
  expect stretch.summit(weightings, summit.height.add_int(1)) is none
}

// The step of the summit, among 10^60 of them.
fn far_summit(dead: Quartic, live: [Quartic]) -> Integer? {
  stretch = Stretch(dead, live, Integer.from_int(10).pow(60))
  stretch.summit([weights(1, 1)], Integer.from_int(-1))?.step
}

test "a flat summit, a tie and a level envelope are found without walking there" {
  far = Integer.from_int(7).pow(70)
  flat = Curve { offset: 0, factor: -1, roots: [0, 0, 0, 0] }.quartic().starting_at(far.neg())
  expect far_summit(flat, []) == far

  tied = Curve { offset: 3, factor: -1, roots: [1, 1] }.quartic().starting_at(far.neg())
  expect far_summit(tied, []) == far

  // Leaving this load off gives zero everywhere.
  expect far_summit(Quartic.zero(), [flat]) == Integer.from_int(0)

  // Here the envelope is level because the parts cancel.
  rising = Curve { offset: 0, factor: 1, roots: [0, 0, 0, 0] }.quartic().starting_at(far.neg())
  expect far_summit(flat, [rising]) == Integer.from_int(0)
}
