# Notes

## Open questions
- **Should the peaks be the beam's true peaks?** The spec asks for envelopes "at points along the
  beam", so the peaks are the worst among those points, and can be too low. On a 10 m simple span
  with 100 kN/m from 4 to 5 m, the peak moment is given as 225.0 kNm, and is really 235.1. The
  alternatives are more divisions by default, or a search between the points.
- **Should a span that changes EI take its live load as a whole?** It's written as two spans with a
  `free` support between them, and they take live load independently. That can only widen an
  envelope: 10 kN/m on 8 m gives no shear at midspan as one span, and ±10 kN as two. The alternative
  is to pattern by the lengths between real supports.
- **Should the report warn of uplift?** Supports can pull down, and only a minus sign shows it. If
  the real one can't, the results don't apply.
- **Which combinations should govern deflection?** Codes check deflection under service loads
  only, but the spec doesn't tell one kind of combination from another. So every combination in the
  file counts for every quantity. For service deflections, run a file with just those combinations.
  examples/floor.beam sags 17.5 mm under its ULS combination, and 12.2 mm under unfactored loads.
- **Is dead load ever patterned?** The spec calls it permanent, so a combination's dead multiplier
  applies to all spans at once. Some codes vary it from span to span, and this program doesn't.
  That can hide uplift. With 10 kN/m on a 4 m span and a 3.8 m overhang, the far support carries at
  least 1.8 kN under multipliers of 0.9 and 1.1. With 0.9 on the span and 1.1 on the overhang, it
  has to pull down with 1.9 kN.
- **Is there more than one kind of live load?** The spec names just dead and live. All the live
  loads on one span come and go together, under one multiplier.

## Rules that must always hold
1. No combination and no arrangement of live load gives a value outside the envelope, at any
   reported point, however many spans there are.
2. The combination and the loaded spans that are named beside a value really produce that value.
3. A beam that can drop or pivot freely gets an explanation and no results, and no other beam is
   called unstable.
4. The support forces balance the loads, in force and in moment, under every arrangement.
5. Shear, moment and deflection are those of linear elastic beam theory.
6. A mistake in the file is never guessed at or skipped. I'm told where it is, and get no results.

## Other rules
- When combinations tie, the first in the file is named. When points tie for a peak, the leftmost is.
- A span is listed as loaded if its live load makes the value worse at all, even by less than the
  printed digits show. A span whose load changes nothing isn't listed.
- A pin and a roller act alike. No load acts along the beam, so one that's on rollers alone is stable.
- A beam that can pivot is rejected even if its loads happen to be even about the pivot.
- Supports are rigid and can pull down, so a negative support force means uplift.
- A `free` support between two spans is a rigid joint, not a hinge. It's the way to change EI between
  real supports. The spans on its two sides take live load independently, and it counts when
  supports are numbered.
- A point load at the very end of a span comes and goes with that span. The shear in a span's first
  and last rows is taken just inside it, so it leaves out a load that goes straight into the support.
- Loads and multipliers may be negative or zero. The beam's own weight isn't added.
- A file needs at least one combination. Each has a different name, which is one word. Case
  and accents make two names differ, but invisible characters don't.
- Only the first mistake in a file is reported.
- A file is UTF-8, comments included. A line ends at LF, CR LF or a lone CR. Any other control
  character but a tab is a mistake, and so are Unicode's line and paragraph separators.
- Any kind of space parts two words, even a no-break one.
- A number has at most 5,000 digits, and an exponent from -999 to 999.
- Printed values are rounded to the nearest, with ties away from zero, so the printed support forces
  may not add up to the total in the last digit.
