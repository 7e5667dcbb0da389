# Reviews

## 2027-01-06, at 6a4e1c8: no bug found

### What I tried
- 2,000 generated beams of 1 to 13 spans, against a stiffness model in exact fractions that I wrote
  for this review. It tries every whole millimeter, and on up to five spans every arrangement. Most
  spans were under 4 cm to keep that quick, and one beam in 25 had spans of 1 to 4 m. They had all
  kinds of support, equal spans that tie, ends off the millimeter, loads at a span's ends, negative
  and zero loads and multipliers, service combinations and limits. Both found the same 230 unstable.
  On the rest, the points, the values to 14 decimals, the named combinations and spans, the peaks,
  uplift, the limits, the factor for EI, the summary and the exit code all agreed.
- 40 ways to write a number, odd names, other line ends and encodings, an empty file, one that's cut
  short, the same file twice, a link, a folder, a report piped back in, a full or closed output, and
  the edges of each option. Each was read as written, or refused with a message.
- Size. 100 unequal spans took 0.8 s, 600 combinations with 300 limits on 20 spans 0.8 s, 100,000
  divisions 2 s, and 1,000 loads on one span 6 s. The slowest was a tapered bay in 200 parts, each
  with an EI of 17 digits, at 20 s.

### For the owner to decide
README.md or NOTES.md gives each of these rules, so they aren't bugs. But each can make a beam look
safer than it is, and the report gives no warning. EI is 42000 in all of them.

1. **A service combination never counts for uplift.** Take a 4 m span with `dead uniform 10`, and a
   2 m overhang with `live point 38 at 2`. With `combination U dead 1.5 live 1.5`,
   `service S dead 0.9 live 1` and `limit S span/180`, it says "All limits are met." and has no uplift
   line. But under S, support 1 has to pull down with 1 kN, so those deflections don't apply to a
   beam that only rests on it. Should the uplift line count service combinations too?
2. **Dead load is never patterned.** With `dead uniform 10` on a 4 m span and a 3.8 m overhang, and
   multipliers of 0.9 and 1.1, support 1's lowest force is 1.755 kN. With 0.9 on the span and 1.1 on
   the overhang, it's -1.855 kN. Should a combination be able to vary it by span?
3. **A span's live loads come and go together.** `live uniform 10` and `live uniform -10` on a simple
   6 m span, as for people and wind, give no moment at all, where the first alone gives 45 kNm. And
   `live uniform 10` on 8 m gives no shear at midspan, where loading half the span gives 10 kN.
   Should live loads that oppose each other on one span get a warning?
4. **One service line takes every other combination out of deflection.** A simple 6 m span with
   `dead uniform 12`, `live uniform 5` and `combination U dead 1 live 1` sags 6.830 mm. Add
   `service G dead 1`, and the peak is 4.821 mm. Should there be a warning if the beam has live load
   that no service combination includes?

On NOTES.md's open question, I'd keep the uplift line in a summary. Without it, a summary of any
beam that lifts off would be like the first case above.
