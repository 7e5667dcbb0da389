// The highest and lowest that a quantity can be, over every combination and every arrangement of
// live load. No search is needed: each span adds its own part whatever the others carry, so the
// worst arrangement loads just those spans whose parts push the quantity the wanted way.
part proofs/envelope

import big { Integer }
import ./beam { Combination, Combinations }
import ./effect { Effect, loaded_sum }
import ./loading { loading_of }
import ./ratio { Ratio }
import ./rational { Rational, fraction }

// `combination` is an index. `loaded[i]` says whether span i carries its live load, and spans past
// the end of the list don't.
pub data Extreme { value: Ratio, combination: Size, loaded: List<Bool> }

pub data Envelope { highest: Extreme, lowest: Extreme }

// The named combinations and spans give exactly the envelope's two values, and trying every
// combination and every arrangement would find nothing worse.
pub spec fn Envelope.is_of(self, effect: Effect, combinations: [Combination]) -> Bool {
  opaque
  is_value_under(effect, combinations, @highest)
    and is_value_under(effect, combinations, @lowest)
    and every combination in combinations {
      every loaded: [Bool] { @contains(effect.under(loading_of(combination, loaded))) }
    }
}

pub spec fn Envelope.contains(self, value: Rational) -> Bool {
  not @highest.value.value().is_below(value) and not value.is_below(@lowest.value.value())
}

pub spec fn is_value_under(effect: Effect, combinations: [Combination], extreme: Extreme) -> Bool {
  combinations.get(extreme.combination) is some(combination)
    and extreme.value.value() == effect.under(loading_of(combination, extreme.loaded))
}

// Of combinations that tie, the first is named. A span whose load changes nothing is left unloaded.
pub fn Envelope.of(effect: Effect, combinations: Combinations) -> Envelope {
  claim result.is_of(effect, combinations) by {
    excesses_make_envelope(result, effect, combinations)
  }

  furthest = Furthest { raising: arrange(effect.live, 1), lowering: arrange(effect.live, -1) }
  Envelope {
    highest: extreme(effect, combinations, furthest, 1),
    lowest: extreme(effect, combinations, furthest, -1),
  }
}

// The claims from here on are steps in the proof of that one.

type Direction = Int where it == 1 or it == -1
type Arrangement { loaded: List<Bool>, sum: Integer }

// The arrangements whose live parts have the highest sum and the lowest.
type Furthest { raising: Arrangement, lowering: Arrangement }

// Loads the spans whose parts have this sign.
fn arrange(parts: [Integer], direction: Direction) -> Arrangement {
  claim is_furthest(parts, direction, result)

  var loaded = List<Bool>(), sum = Integer.from_int(0)
  for span, part in parts {
    invariant loaded.size == span
      and every i in 0..span { loaded[i] == (parts[i].value() * direction > 0) }
    invariant sum.value() == signed_sum(parts, direction, span)

    is_loaded = part.sign() == direction
    loaded.push(is_loaded)
    if is_loaded { sum = sum.add(part) }
  }

  proof signed_sum_is_reached(parts, direction, loaded, parts.size)
  prove every other: [Bool] {
    direction * loaded_sum(parts, other) <= direction * sum.value()
  } by {
    signed_sum_is_furthest(parts, direction, other, parts.size)
  }

  Arrangement { loaded, sum }
}

fn extreme(
  effect: Effect,
  combinations: Combinations,
  furthest: Furthest,
  direction: Direction,
) -> Extreme {
  proved require are_furthest(effect.live, furthest)
  claim is_reached(effect, combinations, result)
  claim every combination in combinations {
    every loaded: [Bool] {
      direction * excess(effect, combination, loaded, result.value) <= 0
    }
  }

  var worst = candidate(effect, combinations, 0, furthest, direction)
  for index in 1..combinations.size {
    invariant is_candidate(effect, combinations, worst)
    invariant every i in 0..index { bounds(effect, combinations[i], direction, worst.value) }

    next = candidate(effect, combinations, index, furthest, direction)
    is_worse = if direction > 0 {
      worst.value.is_below(next.value)
    } else {
      next.value.is_below(worst.value)
    }

    if is_worse {
      // What bounded the earlier combinations is replaced by something further out.
      prove every i in 0..index { bounds(effect, combinations[i], direction, next.value) } by {
        further_value_bounds(effect, combinations[i], direction, worst.value, next.value)
      }

      worst = next
    } else {
      proof further_value_bounds(effect, combinations[index], direction, next.value, worst.value)
    }
  }

  spec undivided = worst.value
  denominator = worst.value.denominator.mul(effect.denominator)
  value = Ratio { numerator: worst.value.numerator, denominator }
  prove every combination in combinations {
    every loaded: [Bool] { direction * excess(effect, combination, loaded, value) <= 0 }
  } by {
    divided_value_bounds(effect, combination, direction, undivided, value)
  }

  Extreme { ..worst, value }
}

// One combination's worst. Its value isn't yet divided by the effect's denominator, which is huge
// and would only slow the comparisons.
fn candidate(
  effect: Effect,
  combinations: [Combination],
  index: Size,
  furthest: Furthest,
  direction: Direction,
) -> Extreme {
  proved require index < combinations.size, are_furthest(effect.live, furthest)
  claim is_candidate(effect, combinations, result)
  claim bounds(effect, combinations[index], direction, result.value)

  Combination { dead, live, .. } = combinations[index]

  // A negative live multiplier turns the arrangement around.
  arrangement = match direction * live.sign() {
    1 => furthest.raising
    -1 => furthest.lowering
    else => Arrangement { loaded: [], sum: Integer.from_int(0) }
  }

  dead_term = dead.numerator.mul(live.denominator).mul(effect.dead)
  live_term = live.numerator.mul(dead.denominator).mul(arrangement.sum)
  denominator = dead.denominator.mul(live.denominator)
  value = Ratio { numerator: dead_term.add(live_term), denominator }
  prove every loaded: [Bool] {
    bounds_one(effect, combinations[index], loaded, direction, value)
  } by {
    furthest_sum_bounds(effect, combinations[index], loaded, arrangement.loaded, direction, value)
  }

  Extreme { value, combination: index, loaded: arrangement.loaded }
}
