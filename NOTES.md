# Notes

## Rules that must always hold
In rules 1, 2 and 7, a combination is one that counts for that quantity, as README.md describes.

1. No combination and no arrangement of live load gives a value outside the envelope at any reported
   point, or beyond the worst of a span's rows at any whole millimeter inside that span. That holds
   however many spans there are.
2. The combination and the loaded spans that are named beside a value really produce that value, in
   a limit's row too.
3. A beam that can drop or pivot freely gets an explanation and no results, and no other beam is
   called unstable.
4. The support forces balance the loads, in force and in moment, under every arrangement.
5. Shear, moment and deflection are those of linear elastic beam theory.
6. A mistake in the file is never guessed at or skipped. I'm told where it is, and get no results.
7. A support is named in the uplift line exactly when some combination and arrangement needs it to
   pull down. Any other support is named in the warning exactly when it has to pull down under a
   service combination with dead load.
8. A limit's row says `ok` only if no arrangement of its combination takes any whole millimeter of
   the bay beyond the limit. With every EI multiplied by the printed factor, all limits are met.
9. I'm warned exactly when a result leaves out a type of load that the beam has, or a span's live
   loads oppose each other.
10. A summary has the same values, combinations, lists of spans, warnings, uplift line and exit code
    as the full report for that file and those options.

## Other rules

### The file
- Only the first mistake in a file is reported.
- A file is UTF-8, comments included. A line ends at LF, CR LF or a lone CR. Any other control
  character but a tab is a mistake, and so are Unicode's line and paragraph separators.
- Any kind of space parts two words, even a no-break one.
- A number has at most 5,000 digits, and an exponent from -999 to 999.
- Each combination, service or not, has a different name, which is one word. Case and accents make
  two names differ, but invisible characters don't. A limit finds its combination by the same rule.

### Supports and loads
- Supports are rigid and can pull down.
- A pin and a roller act alike. No load acts along the beam, so one on rollers alone is stable.
- A beam that can pivot is rejected even if its loads happen to be even about the pivot.
- A `free` support between two spans is a rigid joint, not a hinge, and it counts when supports are
  numbered. It's the way to change EI between real supports. The two spans take live load
  independently, which can only widen an envelope: 10 kN/m on 8 m gives no shear at midspan as one
  span, and ±10 kN as two.
- Loads and multipliers may be negative or zero. The beam's own weight isn't added.
- A point load at the very end of a span comes and goes with that span. The shear in a span's first
  and last rows is taken just inside it, so it leaves out a load that goes straight into the
  support.

### The report
- When combinations tie, the first in the file is named. When points tie in the Peaks table, the
  leftmost is.
- Printed values are rounded to the nearest, with ties away from zero, so the printed support forces
  may not add up to the total in the last digit.
- Every choice goes by the exact values, before that rounding:
  - A peak can get a row that's printed with the same values as its neighbor, or even the same x if
    that neighbor isn't at a whole millimeter.
  - A span is listed as loaded if its live load makes the value worse at all, even by less than the
    printed digits show. A span whose load changes nothing isn't listed.
  - The uplift line can name a support whose lowest force is printed as 0.000.
  - A limit's row can fail with `worst` and `allowed` printed alike. Its `used` is then still above
    1.000.
- The warnings about loads go by each load as it's written. One that isn't zero counts even if
  another cancels it, or it goes straight into a support.
- A service combination counts for the warning about supports whenever its dead multiplier isn't 0,
  even if that's negative or the beam has no dead load.
- A bay's worst deflection is measured from the unloaded beam, so an overhang's includes the tilt
  that the spans behind it give it.
- A span's points count for a limit even where they aren't at whole millimeters, so `--divisions`
  can change a worst deflection very slightly.
- A limit that's given twice gets two rows.
