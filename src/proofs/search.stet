// Why the ceilings of a stretch bound its envelope.
part of search

// The number if it has this sign, and otherwise zero.
spec fn with_sign(number: Int, sign: Int) -> Int {
  if sign > 0 { max(number, 0) } else { min(number, 0) }
}

// The sum of the parts that have this sign at a step.
pub spec fn live_sum(parts: [Quartic], sign: Int, t: Int) -> Int {
  part = parts.last() else return 0
  live_sum(parts[..parts.size - 1], sign, t) + with_sign(part.at(t), sign)
}

// The same for one of their control values.
spec fn control_sum(parts: [Quartic], sign: Int, last: Int, n: Int) -> Int {
  part = parts.last() else return 0
  control_sum(parts[..parts.size - 1], sign, last, n) + with_sign(part.control(last, n), sign)
}

spec fn Weights.weigh(self, dead: Int, raising: Int, lowering: Int) -> Int {
  @dead.value() * dead + @live.value() * if @live.value() < 0 { lowering } else { raising }
}

pub spec fn highest_of(weightings: [Weights], dead: Int, raising: Int, lowering: Int) -> Int {
  weights = weightings.last() else return 0
  own = weights.weigh(dead, raising, lowering)
  if weightings.size == 1 { return own }
  max(highest_of(weightings[..weightings.size - 1], dead, raising, lowering), own)
}

proof fn highest_is_highest(weightings: [Weights], dead: Int, raising: Int, lowering: Int) {
  claim every weights in weightings {
    weights.weigh(dead, raising, lowering) <= highest_of(weightings, dead, raising, lowering)
  }
}

// The sum of the parts that are present.
pub spec fn loaded_sum(parts: [Quartic], loaded: [Bool], t: Int) -> Int {
  part = parts.last() else return 0
  is_loaded = loaded.get(parts.size - 1) else false
  loaded_sum(parts[..parts.size - 1], loaded, t) + if is_loaded { part.at(t) } else { 0 }
}

proof fn loaded_sum_is_between(parts: [Quartic], loaded: [Bool], t: Int) {
  claim live_sum(parts, -1, t) <= loaded_sum(parts, loaded, t) <= live_sum(parts, 1, t)
}

spec fn Stretch.ceiling(self, weightings: [Weights], n: Int) -> Int {
  opaque
  last = @last.value()
  highest_of(
    weightings,
    @dead.control(last, n),
    control_sum(@live, 1, last, n),
    control_sum(@live, -1, last, n),
  )
}

spec fn is_merged(
  parts: [Quartic],
  crossing: [Quartic],
  raising: Quartic,
  lowering: Quartic,
  t: Int,
) -> Bool {
  raising.at(t) >= 0
    and lowering.at(t) <= 0
    and live_sum(parts, 1, t) == live_sum(crossing, 1, t) + raising.at(t)
    and live_sum(parts, -1, t) == live_sum(crossing, -1, t) + lowering.at(t)
}

// The mean of a sum's five control values, at a step.
spec fn mean_of_sums(parts: [Quartic], sign: Int, last: Int, mean: Mean) -> Int {
  mean.of_five(
    control_sum(parts, sign, last, 0),
    control_sum(parts, sign, last, 1),
    control_sum(parts, sign, last, 2),
    control_sum(parts, sign, last, 3),
    control_sum(parts, sign, last, 4),
  )
}

proof fn signed_means(mean: Mean, value: Int, a: Int, b: Int, c: Int, d: Int, e: Int) {
  require mean.total() * (control_scale * value) == mean.of_five(a, b, c, d, e)
  claim mean.total() * (control_scale * max(value, 0))
    <= mean.of_five(max(a, 0), max(b, 0), max(c, 0), max(d, 0), max(e, 0))
  claim mean.total() * (control_scale * min(value, 0))
    >= mean.of_five(min(a, 0), min(b, 0), min(c, 0), min(d, 0), min(e, 0))
}

proof fn sums_are_bounded(parts: [Quartic], last: Int, t: Int) {
  spec mean = quartic.mean_at(t, last - t)

  require 0 <= t <= last
  decreases parts.size

  claim mean.total() * (control_scale * live_sum(parts, 1, t)) <= mean_of_sums(parts, 1, last, mean)
  claim mean.total() * (control_scale * live_sum(parts, -1, t))
    >= mean_of_sums(parts, -1, last, mean)

  if parts.last() is some(part) {
    sums_are_bounded(parts[..parts.size - 1], last, t)
    quartic.is_mean_of_controls(part, last, t)
    signed_means(
      mean,
      part.at(t),
      part.control(last, 0),
      part.control(last, 1),
      part.control(last, 2),
      part.control(last, 3),
      part.control(last, 4),
    )
  }
}

spec fn Stretch.mean_of_ceilings(self, weightings: [Weights], mean: Mean) -> Int {
  mean.of_five(
    @ceiling(weightings, 0),
    @ceiling(weightings, 1),
    @ceiling(weightings, 2),
    @ceiling(weightings, 3),
    @ceiling(weightings, 4),
  )
}

proof fn one_height_is_bounded(stretch: Stretch, weights: Weights, t: Int) {
  spec last = stretch.last.value()
  spec mean = quartic.mean_at(t, last - t)

  require 0 <= t <= last

  claim mean.total() * (control_scale * stretch.height([weights], t))
    <= stretch.mean_of_ceilings([weights], mean)

  sign = if weights.live.value() < 0 { -1 } else { 1 }
  (dead, live) = (weights.dead.value(), weights.live.value())
  quartic.is_mean_of_controls(stretch.dead, last, t)
  sums_are_bounded(stretch.live, last, t)
  prove every n in 0..5 {
    stretch.ceiling([weights], n)
      == dead * stretch.dead.control(last, n) + live * control_sum(stretch.live, sign, last, n)
  }

  prove stretch.height([weights], t)
    == dead * stretch.dead.at(t) + live * live_sum(stretch.live, sign, t)
  prove live * (mean.total() * (control_scale * live_sum(stretch.live, sign, t)))
    <= live * mean_of_sums(stretch.live, sign, last, mean)
  prove stretch.mean_of_ceilings([weights], mean)
    == dead * (mean.total() * (control_scale * stretch.dead.at(t)))
      + live * mean_of_sums(stretch.live, sign, last, mean)
}

proof fn height_is_bounded(stretch: Stretch, weightings: [Weights], t: Int) {
  spec mean = quartic.mean_at(t, stretch.last.value() - t)

  require 0 <= t <= stretch.last.value(), weightings.size > 0
  decreases weightings.size

  claim mean.total() * (control_scale * stretch.height(weightings, t))
    <= stretch.mean_of_ceilings(weightings, mean)

  (others, weights) = (weightings[..weightings.size - 1], weightings[weightings.size - 1])
  one_height_is_bounded(stretch, weights, t)
  if others.size > 0 {
    height_is_bounded(stretch, others, t)
    prove stretch.height(weightings, t)
      == max(stretch.height(others, t), stretch.height([weights], t))
    prove every n in 0..5 {
      stretch.ceiling(weightings, n)
        == max(stretch.ceiling(others, n), stretch.ceiling([weights], n))
    }

    prove stretch.mean_of_ceilings([weights], mean) <= stretch.mean_of_ceilings(weightings, mean)
  }
}

proof fn sums_at_ends(parts: [Quartic], sign: Int, last: Int) {
  decreases parts.size
  claim control_sum(parts, sign, last, 0) == control_scale * live_sum(parts, sign, 0)
  claim control_sum(parts, sign, last, 4) == control_scale * live_sum(parts, sign, last)

  if parts.last() is some(part) { sums_at_ends(parts[..parts.size - 1], sign, last) }
}

proof fn highest_scales(weightings: [Weights], dead: Int, raising: Int, lowering: Int) {
  decreases weightings.size
  claim highest_of(
    weightings,
    control_scale * dead,
    control_scale * raising,
    control_scale * lowering,
  ) == control_scale * highest_of(weightings, dead, raising, lowering)

  if weightings.size > 1 {
    highest_scales(weightings[..weightings.size - 1], dead, raising, lowering)
  }
}

proof fn ends_meet_ceilings(stretch: Stretch, weightings: [Weights]) {
  spec last = stretch.last.value()
  claim stretch.ceiling(weightings, 0) == control_scale * stretch.height(weightings, 0)
  claim stretch.ceiling(weightings, 4) == control_scale * stretch.height(weightings, last)

  (dead, live) = (stretch.dead, stretch.live)
  sums_at_ends(live, 1, last)
  sums_at_ends(live, -1, last)

  // The same reason holds at each end.
  highest_scales(weightings, dead.at(0), live_sum(live, 1, 0), live_sum(live, -1, 0))
  highest_scales(weightings, dead.at(last), live_sum(live, 1, last), live_sum(live, -1, last))
}

proof fn mean_is_at_most(
  mean: Mean,
  value: Int,
  limit: Int,
  a: Int,
  b: Int,
  c: Int,
  d: Int,
  e: Int,
) {
  require mean.total() * value <= mean.of_five(a, b, c, d, e)
  claim if a <= limit and b <= limit and c <= limit and d <= limit and e <= limit {
    value <= limit and if a < limit and mean.a > 0 { value < limit }
  }
}

// No step is above a limit that no ceiling is above. If the first ceiling is below that limit, only
// the last step can reach it.
proof fn stays_under(stretch: Stretch, weightings: [Weights], limit: Int) {
  require weightings.size > 0
  claim every t in 0..=stretch.last.value() {
    if every n in 0..5 { stretch.ceiling(weightings, n) <= limit } {
      height = control_scale * stretch.height(weightings, t)
      height <= limit
        and if stretch.ceiling(weightings, 0) < limit and t < stretch.last.value() {
          height < limit
        }
    }
  } by {
    height_is_bounded(stretch, weightings, t)
    mean_is_at_most(
      quartic.mean_at(t, stretch.last.value() - t),
      control_scale * stretch.height(weightings, t),
      limit,
      stretch.ceiling(weightings, 0),
      stretch.ceiling(weightings, 1),
      stretch.ceiling(weightings, 2),
      stretch.ceiling(weightings, 3),
      stretch.ceiling(weightings, 4),
    )
  }
}
