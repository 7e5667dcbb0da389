type Term = Int where -50 <= it <= 50
type Step = Int where 0 <= it <= 20

fn quartic(terms: [Term; 5]) -> Quartic {
  var curve = Quartic.zero()
  for n, term in terms { curve.terms[n] = Integer.from_int(term) }
  curve
}

fn small(number: Integer) -> Int { number.to_int() else panic("too large") }

fn Quartic.value(self, t: Int) -> Int {
  var sum = 0
  for n, term in @terms { sum += small(term) * t.pow(n) }
  sum
}

test "a sum and a new origin keep the values" (a: [Term; 5], b: [Term; 5], origin: Step, t: Step) {
  expect quartic(a).plus(quartic(b)).value(t) == quartic(a).value(t) + quartic(b).value(t)
  expect quartic(a).starting_at(Integer.from_int(origin)).value(t) == quartic(a).value(origin + t)
}

test "each value is the Bézier mean of the control values" (terms: [Term; 5], t: Step, u: Step) {
  last = t + u
  controls = quartic(terms).controls(Integer.from_int(last))
  var sum = 0
  for n, ways in [1, 4, 6, 4, 1] { sum += ways * t.pow(n) * u.pow(4 - n) * small(controls[n]) }
  expect sum == control_scale * last.pow(4) * quartic(terms).value(t)
  expect small(controls[0]) == control_scale * quartic(terms).value(0)
  expect small(controls[4]) == control_scale * quartic(terms).value(last)
}
