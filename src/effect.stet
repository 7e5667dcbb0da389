// One quantity at one place, such as the moment over a support, split up by the load that causes
// it.
//
// The beam is linear, so under any arrangement the quantity is the sum of the parts whose loads are
// present. That's why the beam is solved just once, with Effects in place of numbers.
import big { Integer }
import ./ratio { Ratio, exact_quotient, gcd }

// `live[i]` is the part that's due to span i's live load, and is zero if the list is shorter. The
// parts share a denominator, because on a long beam it has thousands of digits, and reducing each
// part by itself would take far longer than the rest of the work.
pub data Effect { dead: Integer, live: List<Integer>, denominator: Integer }
  where denominator.sign() > 0

pub fn Effect.zero() -> Effect { Effect.of_dead(Ratio(0)) }

pub fn Effect.of_dead(part: Ratio) -> Effect {
  Effect { dead: part.numerator, live: [], denominator: part.denominator }
}

pub fn Effect.of_live(span: Size, part: Ratio) -> Effect {
  if part.sign() == 0 { return Effect.zero() }
  var live = List.filled(span, Integer.from_int(0))
  live.push(part.numerator)
  Effect { dead: Integer.from_int(0), live, denominator: part.denominator }
}

pub fn Effect.dead_part(self) -> Ratio { Ratio { numerator: @dead, denominator: @denominator } }

// The sum of the live parts, as when every span is loaded.
pub fn Effect.full_live_part(self) -> Ratio {
  var numerator = Integer.from_int(0)
  for part in @live { numerator = numerator.add(part) }
  Ratio { numerator, denominator: @denominator }
}

// True if the quantity is zero whichever loads are present.
pub fn Effect.is_zero(self) -> Bool {
  claim result == (@dead.value() == 0 and every part in @live { part.value() == 0 })

  @dead.is_zero() and @live.all(part => part.is_zero())
}

pub fn Effect.times(self, factor: Ratio) -> Effect { Effect.zero().plus(self, factor) }

pub fn Effect.minus(self, other: Effect) -> Effect { @plus(other, Ratio(-1)) }

// Returns self + other × factor.
pub fn Effect.plus(take self, other: Effect, factor: Ratio = Ratio(1)) -> Effect {
  if factor.sign() == 0 or other.is_zero() { return self }

  other_denominator = other.denominator.mul(factor.denominator)
  common = gcd(@denominator, other_denominator)
  own_scale = exact_quotient(other_denominator, common)
  other_scale = exact_quotient(@denominator, common).mul(factor.numerator)

  Effect { dead, live: own_live, denominator } = take self
  var live = own_live
  if own_scale != Integer.from_int(1) {
    for edit part in live { part = part.mul(own_scale) }
  }

  live.grow_to(other.live.size, Integer.from_int(0))
  for span, part in other.live {
    if not part.is_zero() { live[span] = live[span].add(part.mul(other_scale)) }
  }

  Effect {
    dead: dead.mul(own_scale).add(other.dead.mul(other_scale)),
    live,
    denominator: denominator.mul(own_scale),
  }
}

// The same Effect, with the smallest possible denominator.
pub fn Effect.reduced(self) -> Effect {
  var common = gcd(@denominator, @dead)
  for part in @live { common = gcd(common, part) }
  Effect {
    dead: exact_quotient(@dead, common),
    live: @live.map(part => exact_quotient(part, common)),
    denominator: exact_quotient(@denominator, common),
  }
}
