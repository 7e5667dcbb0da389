// The highest and lowest that a quantity can be, over every combination and every arrangement of
// live load. No search is needed: each span adds its own part whatever the others carry, so the
// worst arrangement loads just those spans whose parts push the quantity the wanted way.
import big { Integer }
import ./beam { Combination, Combinations }
import ./effect { Effect }
import ./ratio { Ratio }

// `combination` is an index. `loaded[i]` says whether span i carries its live load, and spans past
// the end of the list don't.
pub data Extreme { value: Ratio, combination: Size, loaded: List<Bool> }

pub data Envelope { highest: Extreme, lowest: Extreme }

pub spec fn loaded_sum(parts: [Integer], loaded: [Bool]) -> Int {
  range_list(0, parts.size)
    .sum(i => if i < loaded.size and loaded[i] { parts[i].value() } else { 0 })
}

// The quantity under one combination and arrangement is
// (dead multiplier × dead part + live multiplier × the loaded spans' parts) / effect.denominator.
// These two give the part in parentheses, as a fraction.
pub spec fn combined_numerator(effect: Effect, combination: Combination, loaded: [Bool]) -> Int {
  combination.dead.numerator.value() * combination.live.denominator.value() * effect.dead.value()
    + combination.live.numerator.value() * combination.dead.denominator.value()
      * loaded_sum(effect.live, loaded)
}

pub spec fn combined_denominator(combination: Combination) -> Int {
  combination.dead.denominator.value() * combination.live.denominator.value()
}

// Has the sign of the quantity under this combination and arrangement, minus `value`.
pub spec fn excess(effect: Effect, combination: Combination, loaded: [Bool], value: Ratio) -> Int {
  combined_numerator(effect, combination, loaded) * value.denominator.value()
    - value.numerator.value() * combined_denominator(combination) * effect.denominator.value()
}

pub spec fn is_reached(effect: Effect, combinations: [Combination], extreme: Extreme) -> Bool {
  extreme.combination < combinations.size
    and excess(effect, combinations[extreme.combination], extreme.loaded, extreme.value) == 0
}

// Of combinations that tie, the first is named. A span whose load changes nothing is left unloaded.
pub fn Envelope.of(effect: Effect, combinations: Combinations) -> Envelope {
  // The named combination and spans give exactly the reported value.
  claim is_reached(effect, combinations, result.highest)
  claim is_reached(effect, combinations, result.lowest)

  // Trying every combination and every arrangement would find nothing worse.
  claim every combination in combinations {
    every loaded: [Bool] {
      excess(effect, combination, loaded, result.highest.value) <= 0
        and excess(effect, combination, loaded, result.lowest.value) >= 0
    }
  }

  raising = arrange(effect.live, 1)
  lowering = arrange(effect.live, -1)
  Envelope {
    highest: extreme(effect, combinations, 1, raising, lowering),
    lowest: extreme(effect, combinations, -1, lowering, raising),
  }
}

type Direction = Int where it == 1 or it == -1
type Arrangement { loaded: List<Bool>, sum: Integer }

// Loads the spans whose parts have this sign.
fn arrange(parts: [Integer], direction: Direction) -> Arrangement {
  var loaded = List<Bool>(), sum = Integer.from_int(0)
  for part in parts {
    is_loaded = part.sign() == direction
    loaded.push(is_loaded)
    if is_loaded { sum = sum.add(part) }
  }

  Arrangement { loaded, sum }
}

// `along` is the arrangement that goes furthest in this direction, and `against` the opposite one,
// which a negative live multiplier turns around.
fn extreme(
  effect: Effect,
  combinations: Combinations,
  direction: Direction,
  along: Arrangement,
  against: Arrangement,
) -> Extreme {
  var worst = candidate(effect, combinations, 0, along, against)
  for index in 1..combinations.size {
    next = candidate(effect, combinations, index, along, against)
    is_worse = if direction > 0 {
      worst.value.is_below(next.value)
    } else {
      next.value.is_below(worst.value)
    }

    if is_worse { worst = next }
  }

  denominator = worst.value.denominator.mul(effect.denominator)
  Extreme { ..worst, value: Ratio { numerator: worst.value.numerator, denominator } }
}

// One combination's worst. Its value isn't yet divided by the effect's denominator, which is huge
// and would only slow the comparisons.
fn candidate(
  effect: Effect,
  combinations: [Combination],
  index: Size,
  along: Arrangement,
  against: Arrangement,
) -> Extreme {
  Combination { dead, live, .. } = combinations[index]
  unloaded = Arrangement { loaded: [], sum: Integer.from_int(0) }
  arrangement = if live.sign() > 0 { along } else if live.sign() < 0 { against } else { unloaded }
  numerator = dead.numerator
    .mul(live.denominator)
    .mul(effect.dead)
    .add(live.numerator.mul(dead.denominator).mul(arrangement.sum))
  Extreme {
    value: Ratio { numerator, denominator: dead.denominator.mul(live.denominator) },
    combination: index,
    loaded: arrangement.loaded,
  }
}
