// One quantity at one place, such as the moment over a support, split up by the load that causes
// it.
//
// The beam is linear, so under any arrangement the quantity is the sum of the parts whose loads are
// present. That's why the beam is solved just once, with Effects in place of numbers.
part proofs/effect

import big { Integer }
import ./loading { Loading, all_live_alone, dead_alone }
import ./ratio { Ratio, exact_quotient, gcd }
import ./rational { Rational, fraction, whole }

// `live[i]` is the part that's due to span i's live load, and is zero if the list is shorter. The
// parts share a denominator, because on a long beam it has thousands of digits, and reducing each
// part by itself would take far longer than the rest of the work.
pub data Effect { dead: Integer, live: List<Integer>, denominator: Integer }
  where denominator.sign() > 0

pub spec fn loaded_sum(parts: [Integer], loaded: [Bool]) -> Int {
  range_list(0, parts.size)
    .sum(i => if i < loaded.size and loaded[i] { parts[i].value() } else { 0 })
}

// What an Effect means: the quantity's value under one loading.
pub spec fn Effect.under(self, loading: Loading) -> Rational {
  opaque
  dead = fraction(@dead.value(), @denominator.value())
  live = fraction(loaded_sum(@live, loading.loaded), @denominator.value())
  dead.times(loading.dead).plus(live.times(loading.live))
}

pub fn Effect.zero() -> Effect {
  claim every loading: Loading { result.under(loading) == whole(0) }

  Effect.of_dead(Ratio(0))
}

pub fn Effect.of_dead(part: Ratio) -> Effect {
  claim every loading: Loading { result.under(loading) == part.value().times(loading.dead) } by {
    zero_term(part.denominator.value(), loading.live)
    rational.zero_and_one(part.value().times(loading.dead))
  }

  Effect { dead: part.numerator, live: [], denominator: part.denominator }
}

pub fn Effect.of_live(span: Size, part: Ratio) -> Effect {
  claim every loading: Loading {
    result.under(loading) == part.value().times(loading.live_on(span))
  } by {
    rational.zero_and_one(loading.live_on(span))
  }

  if part.sign() == 0 { return Effect.zero() }
  var live = List.filled(span, Integer.from_int(0))
  live.push(part.numerator)
  effect = Effect { dead: Integer.from_int(0), live, denominator: part.denominator }
  prove every loading: Loading {
    effect.under(loading) == part.value().times(loading.live_on(span))
  } by {
    sum_of_last(effect.live, loading.loaded)
    zero_term(part.denominator.value(), loading.dead)
    zero_term(part.denominator.value(), loading.live)
    rational.zero_and_one(part.value())
    rational.zero_and_one(part.value().times(loading.live_on(span)))
  }

  effect
}

pub fn Effect.dead_part(self) -> Ratio {
  claim result.value() == @under(dead_alone()) by {
    rational.zero_and_one(result.value())
    zero_term(@denominator.value(), whole(0))
  }

  Ratio { numerator: @dead, denominator: @denominator }
}

// The sum of the live parts, as when every span is loaded.
pub fn Effect.full_live_part(self) -> Ratio {
  claim result.value() == @under(all_live_alone()) by {
    sum_of_enough(@live, all_live_alone().loaded, @live.size)
    rational.zero_and_one(fraction(@dead.value(), @denominator.value()))
    rational.zero_and_one(result.value())
  }

  var numerator = Integer.from_int(0)
  for span, part in @live {
    invariant numerator.value() == sum_of_first(@live, all_live_alone().loaded, span)

    numerator = numerator.add(part)
  }

  Ratio { numerator, denominator: @denominator }
}

pub spec fn Effect.has_no_parts(self) -> Bool {
  @dead.value() == 0 and every part in @live { part.value() == 0 }
}

// True if the quantity is zero whichever loads are present.
pub fn Effect.is_zero(self) -> Bool {
  claim result == @has_no_parts()
  claim if result {
    every loading: Loading { @under(loading) == whole(0) }
  } by {
    prove every loading: Loading { @under(loading) == whole(0) } by {
      sum_of_zeros(@live, loading.loaded)
      zero_term(@denominator.value(), loading.dead)
      zero_term(@denominator.value(), loading.live)
      rational.zero_and_one(whole(0))
    }
  }

  @dead.is_zero() and @live.all(part => part.is_zero())
}

pub fn Effect.times(self, factor: Ratio) -> Effect {
  claim every loading: Loading {
    result.under(loading) == @under(loading).times(factor.value())
  } by {
    rational.zero_and_one(@under(loading).times(factor.value()))
  }

  Effect.zero().plus(self, factor)
}

pub fn Effect.minus(self, other: Effect) -> Effect {
  claim every loading: Loading {
    result.under(loading) == @under(loading).minus(other.under(loading))
  }

  @plus(other, Ratio(-1))
}

// Returns self + other × factor.
pub fn Effect.plus(take self, other: Effect, factor: Ratio = Ratio(1)) -> Effect {
  claim every loading: Loading {
    result.under(loading)
      == (old self).under(loading).plus(other.under(loading).times(factor.value()))
  } by {
    rational.zero_and_one((old self).under(loading))
    rational.zero_and_one(other.under(loading))
    rational.zero_and_one(factor.value())
  }

  if factor.sign() == 0 or other.is_zero() { return self }

  other_denominator = other.denominator.mul(factor.denominator)
  common = gcd(@denominator, other_denominator)
  own_scale = exact_quotient(other_denominator, common)
  other_scale = exact_quotient(@denominator, common).mul(factor.numerator)

  spec own = self
  Effect { dead, live: own_live, denominator } = take self
  sum = Effect {
    dead: dead.mul(own_scale).add(other.dead.mul(other_scale)),
    live: blend(own_live, own_scale, other.live, other_scale),
    denominator: denominator.mul(own_scale),
  }

  prove every loading: Loading {
    sum.under(loading) == own.under(loading).plus(other.under(loading).times(factor.value()))
  } by {
    effects_blend(sum, own, own_scale.value(), other, other_scale.value(), factor, loading)
  }

  sum
}

// Returns own × own_scale + other × other_scale, part by part.
fn blend(
  take own: List<Integer>,
  own_scale: Integer,
  other: [Integer],
  other_scale: Integer,
) -> List<Integer> {
  claim result.size == max((old own).size, other.size)
  claim is_blend(result, old own, own_scale.value(), other, other_scale.value(), result.size)

  var parts = own
  if own_scale != Integer.from_int(1) {
    for edit part in parts { part = part.mul(own_scale) }
  }

  parts.grow_to(other.size, Integer.from_int(0))
  for span, part in other {
    if not part.is_zero() { parts[span] = parts[span].add(part.mul(other_scale)) }
  }

  parts
}

// The same Effect, with the smallest possible denominator.
pub fn Effect.reduced(self) -> Effect {
  claim every loading: Loading { result.under(loading) == @under(loading) }

  var common = gcd(@denominator, @dead)
  for part in @live { common = gcd(common, part) }
  reduced = Effect {
    dead: exact_quotient(@dead, common),
    live: @live.map(part => exact_quotient(part, common)),
    denominator: exact_quotient(@denominator, common),
  }

  prove every loading: Loading { reduced.under(loading) == @under(loading) } by {
    common_factor_cancels(reduced, self, common.value(), loading)
  }

  reduced
}
