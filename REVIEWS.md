# Reviews

## 2027-01-06, at 6a4e1c8: no bug found

### What I tried
- 2,000 generated beams of 1 to 13 spans, against a stiffness model in exact fractions that I wrote
  for this review. It tries every whole millimeter, and on up to five spans every arrangement. Most
  spans were under 4 cm to keep that quick, and one beam in 25 had spans of 1 to 4 m. They had all
  kinds of support, equal spans that tie, ends off the millimeter, loads at a span's ends, negative
  and zero loads and multipliers, service combinations and limits. Both found the same 230 unstable.
  On the rest, the points, the values to 14 decimals, the named combinations and spans, the peaks,
  uplift, the limits, the factor for EI, the summary and the exit code all agreed.
- 40 ways to write a number, odd names, other line ends and encodings, an empty file, one that's cut
  short, the same file twice, a link, a folder, a report piped back in, a full or closed output, and
  the edges of each option. Each was read as written, or refused with a message.
- Size. 100 unequal spans took 0.8 s, 600 combinations with 300 limits on 20 spans 0.8 s, 100,000
  divisions 2 s, and 1,000 loads on one span 6 s. The slowest was a tapered bay in 200 parts, each
  with an EI of 17 digits, at 20 s.

### For the owner to decide
README.md or NOTES.md gives each of these rules, so they aren't bugs. But each can make a beam look
safer than it is, and the report gives no warning. EI is 42000 in all of them.

1. **A service combination never counts for uplift.** Take a 4 m span with `dead uniform 10`, and a
   2 m overhang with `live point 38 at 2`. With `combination U dead 1.5 live 1.5`,
   `service S dead 0.9 live 1` and `limit S span/180`, it says "All limits are met." and has no uplift
   line. But under S, support 1 has to pull down with 1 kN, so those deflections don't apply to a
   beam that only rests on it. Should the uplift line count service combinations too?
2. **Dead load is never patterned.** With `dead uniform 10` on a 4 m span and a 3.8 m overhang, and
   multipliers of 0.9 and 1.1, support 1's lowest force is 1.755 kN. With 0.9 on the span and 1.1 on
   the overhang, it's -1.855 kN. Should a combination be able to vary it by span?
3. **A span's live loads come and go together.** `live uniform 10` and `live uniform -10` on a simple
   6 m span, as for people and wind, give no moment at all, where the first alone gives 45 kNm. And
   `live uniform 10` on 8 m gives no shear at midspan, where loading half the span gives 10 kN.
   Should live loads that oppose each other on one span get a warning?
4. **One service line takes every other combination out of deflection.** A simple 6 m span with
   `dead uniform 12`, `live uniform 5` and `combination U dead 1 live 1` sags 6.830 mm. Add
   `service G dead 1`, and the peak is 4.821 mm. Should there be a warning if the beam has live load
   that no service combination includes?

On NOTES.md's open question, I'd keep the uplift line in a summary. Without it, a summary of any
beam that lifts off would be like the first case above.

## 2027-01-06, at 66ec072: no bug found in a second review

### What I tried
The first review's beams were mostly tiny, so these were at full size.
- 400 generated beams of 1 to 30 spans, against a new stiffness model in exact fractions. Spans were
  up to 12 m, some in inches or with 17 digits, and some were 0.4 mm long or had an EI of 1e15.
  Every envelope agreed to 40 decimals, with its combination and loaded spans, and so did uplift.
  Each span's peaks and each limit agreed with a walk over every millimeter, in floating point.
- The same beam written in another way. Mirroring those 400 mirrored the support forces and the peak
  shear, and giving each load as two halves changed nothing. On 300 more, splitting each span at a
  `free` support never lessened a peak or a bay's worst. Of those 300, 127 failed a limit. Each passed
  with the printed factor for EI, and failed with a thousandth less.
- 8,000 copies of one file, each with one or two editing slips: words or lines dropped, added,
  moved, joined or split. A separate reader agreed on which 6,839 to refuse, and at which line.
- Input a byte at a time and from a terminal, non-blocking pipes, a slow reader, output that fails
  partway, odd file names, repeated options, and `--summary` with a value. All were handled rightly.
- Time, with two limits. A haunched girder of 10 bays in 20 parts each took 11 s, 100 spans with 40
  point loads each 9 s, and 10 spans with triangular loads in 100 steps 16 s. 1,000 equal spans took
  66 s, which is in line with README.md.

### For the owner to decide
The four questions above are still open. These three aren't bugs either, but each gives too safe an
answer with no warning. All are on a simple 6 m span, with an EI of 42000 unless another is given.

5. **Live load can be left out of every strength result.** This is question 4's twin, for shear and
   moment. Take `dead uniform 12`, `live uniform 8`, `combination U dead 1.35`,
   `service S dead 1 live 1` and `limit S span/250`. The peak moment is 72.9 kNm, where it's 126.9
   with `live 1.5` in U. The Combinations table shows the 0.000, but the deflections do count the
   live load, and all limits are met. Should live load that no `combination` includes get a warning?
6. **A live point load never moves along its span.** SPEC.md speaks of "movable load", but it's only
   present or absent at the given place. `live point 100 at 3` gives a peak shear of 50 kN, and the
   same load at 0.1 m gives 98.333 kN. Listing both places doesn't help, as they then act together.
   Should README.md say that a wheel or a hoist needs a run for each place?
7. **A file that's cut short can still be read as a sound one.** Take the loads and `service` line of
   question 5, `combination U dead 1.35 live 1.5`, and an EI of 4200. With `limit S span/250` last, it
   fails at 3.349 and exits with 4. Cut off at `span/25`, it says "All limits are met." and exits
   with 0, though the row does show the limit as read. Should a last line with no line break get a
   warning? That wouldn't catch a cut between lines.
