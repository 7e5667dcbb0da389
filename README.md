# envelope

A command that finds the highest and lowest shear, moment and deflection along a continuous beam,
over every load combination and every arrangement of live load. Beside each value it names the
combination and the loaded spans that cause it. It uses linear elastic (Euler-Bernoulli) beam theory
in exact fractions, so nothing is rounded until it's printed.

    stet build                      # writes tmp/main
    tmp/main examples/floor.beam
    tmp/main examples/floor.beam --divisions 40 --decimals 1
    tmp/main examples/floor.beam --summary

It exits with 1 for a mistake in the file or an unstable beam, 2 for a wrong option or a file that
can't be read, 3 if the output was lost, and otherwise 4 if a deflection limit isn't met. Give `-`
as the file to read standard input.

## The file
Describe the beam from left to right, with a support at each end of every span. Units are kN and m,
and EI is in kN·m². Loads are positive downward. Indentation is optional, `#` starts a
comment, and the last line needs no line break.

    support fixed                       # pin, roller, fixed or free
    span 6 EI 42000
      dead uniform 12                   # kN/m, on the whole span
      live point 20 at 2.5              # kN, at 2.5 m from this span's left end
    support roller
    span 2 EI 3e4
      live uniform 10 from 0.5 to 2     # kN/m, on part of the span
    support free                        # so that span is an overhang

    combination ULS dead 1.35 live 1.5
    combination bare dead 1             # a multiplier that's left out is 0
    service SLS dead 1 live 1           # optional, for deflection
    limit SLS span/250                  # optional, or as in `limit SLS 20 mm`

A span can have any number of loads of either type. Its live loads are all present or all absent.
The beam needs one fixed support, or two that are pins or rollers.

A file needs a `combination` line. If it has `service` lines too, they alone count for deflection,
and the others alone for shear, moment, the supports and the uplift line. The Combinations table
then says which are which. A limit names a service combination from an earlier line, which can have
any number of them.

Dead load is permanent, and is never patterned: its multiplier applies to all spans at once. **That
can hide uplift behind an overhang,** under a code that varies it from span to span. With 10 kN/m on
a 4 m span and a 3.8 m overhang, the far support carries at least 1.8 kN under multipliers of 0.9
and 1.1. With 0.9 on the span and 1.1 on the overhang, it would have to pull down with 1.9 kN.

**A live point load stays where it's given,** so a wheel or a hoist needs a run for each place. On a
simple 6 m span, 100 kN at the middle gives 50 kN of shear, and at 0.1 m it gives 98.333 kN.

## The report
It has the peaks, the support forces and their balance, and a table each for shear, moment and
deflection. Each table's title gives its unit and sign. Spans and supports are numbered from 1, and
x is from the beam's left end.

    Moment (kNm), positive where the beam sags
    span    x (m)  highest  combination  loaded spans    lowest  combination  loaded spans
       1   0.000    15.693  relief       2              -83.633  ULS          1,3

- The points are the ends of 10 equal divisions of each span, and wherever a load acts, starts or
  stops. `--divisions` sets their number, from 1 to 10000. Anything else is a wrong option.
- Each span also has a point at its highest and its lowest moment, and the same for deflection.
  These are the worst among the points above and every whole millimeter from the beam's left end, or
  the leftmost in a tie. The worst shear is always at one of the points above. So whatever
  `--divisions` is, no whole millimeter of a span is worse than the worst of its rows.
- A point load inside a span has two rows, marked L and R, for just left and just right of it.
- `--decimals` rounds the values. Each x and multiplier keeps at least three decimals.
- If a support's lowest force is below zero, a line under the support forces names it. A beam that
  only rests on that support would lift off, and then the results don't apply.
- `2-5` means spans 2 to 5, and `1,3,..,99` means every other span from 1 to 99.

Results can be right for the file and still look too safe. Each of these lines that applies is
printed under the Combinations table, in this order. They change no value and no exit code.

    Warning: shear, moment and support forces leave out the dead load.
    Warning: shear, moment and support forces leave out the live load.
    Warning: deflections leave out the dead load.
    Warning: deflections leave out the live load.
    Warning: upward and downward live loads only act together on these spans: 2-4
    Warning: deflections apply only if these supports can pull down: 1,5

- A type of load is left out if the beam has one that isn't zero, and every combination that counts
  for those results multiplies it by 0.
- The fifth line lists each span with a live load above zero and one below, whatever their places
  and the multipliers. Either may be worse by itself, as people are without wind, so run each alone.
- The last lists each support that some service combination and arrangement needs to pull down,
  unless the uplift line names it. It goes by the force before rounding, and exactly zero isn't
  pulling. A service combination whose dead multiplier is 0 is skipped, as it's only part of a real
  loading.

If there are limits, their table follows the peaks.

    Deflection limits (mm)
    spans  combination  limit     allowed  worst  x (m)  loaded spans   used  result
    1      SLS          span/250   24.000  8.036  3.000  1             0.335  ok
    1      Q            3 mm        3.000  3.214  3.000  1             1.072  FAILS
    To meet all limits, multiply every EI by 1.072.

- Each limit is checked on every *bay*: the spans from one support that isn't free to the next, or
  an overhang. `span/N` allows the bay's length over N, or twice that for an overhang.
- `worst` is the largest deflection, up or down, under that combination and every arrangement, at
  the bay's points and its whole millimeters. In a tie it's the leftmost, and then the downward one.
  It adds no rows to the other tables.
- `used` is its size over what's allowed, rounded up to three decimals. A row is `ok` if that's at
  most 1.

`--summary` prints a short report, for trying out sections. It has just the opening tables:
Combinations, Peaks, and Deflection limits if the file has any. Their values, the warnings and the
exit code are the same as for the full report with those options. The peaks are chosen among the
same points, though those aren't listed, so it takes about as long. If the full report has an uplift
line, the summary ends with it, since its results don't apply to a beam that lifts off.

There's no limit on spans, but time grows with the cube of their number. With no two spans alike,
100 take under a second, 400 take 25 seconds, and 550 take 70 seconds and 250 MB. Lengths and
stiffnesses of 17 digits, as a script may write them, take about five times as long. Time also grows
with the square of the loads on one span: 1,000 take 5 seconds, and 3,000 take 30. A span's length
counts only by its digits, so even one of 1e999 m takes under two seconds. Limits on three
combinations make a run take 1.3 to 2.5 times as long, so 100 spans take just over a second.

Time and memory grow with the divisions too. With 10000, one span takes 0.3 seconds, 10 take 4
seconds and 230 MB, and 50 take 46 seconds and 2.3 GB. So hundreds could still fill the memory.

## How far to trust it
**Proved,** for any number of spans, of the exact results before they're rounded and printed
- Under any combination and any arrangement of live load, the results come from a solution of beam
  theory that obeys the supports, and there's no other such solution. It has no deflection at a pin,
  a roller or a fixed support, no slope at a fixed one, no jump in slope or deflection at a joint,
  and no force or moment where a support can't supply one.
- Shear, moment, the supports and the uplift line go by the `combination` lines. Deflection goes by
  the `service` lines, or by the `combination` lines if the file has no `service` line. The next two
  rules count just those combinations.
- No combination and no arrangement goes outside an envelope, and the named ones give exactly its
  values. That covers shear, moment and deflection at each reported point, and the force at every
  support that isn't free, with its moment if it's fixed.
- A support is picked for the uplift line exactly when some combination and arrangement needs it to
  pull down.
- A support is picked for the last warning exactly when it isn't picked for the uplift line, and
  some arrangement needs it to pull down under a service combination whose dead multiplier isn't 0.
- In a limit's row, the named spans give exactly `worst` at that x, under the limit's combination,
  and no arrangement gives a larger deflection at that x.
- Each bay runs between the right supports, and is allowed what its limit says. A row passes exactly
  when the size of `worst` is at most that. `used` is that size over what's allowed, rounded up to
  three decimals.
- If a row fails, there's a factor for EI. Every row's `worst`, divided by that factor, is within
  what's allowed.
- Each point's x, the unfactored support forces and the total loads are right.
- Supports that are accepted leave the beam no way to drop or pivot, and supports that are rejected
  really allow the movement that's named. No beam is analyzed unless its supports were accepted.

**Finding the worst x is only tested.** The proofs say that the values are right at each x that the
program picks. They don't say that those include the worst place in a span or a bay, which the peaks
and a limit's `ok` depend on. Reading the file, printing the report and the exit code are only
tested too.

The claims are in src/analysis.stet, src/beam.stet, src/limits.stet, src/supports.stet and
src/warnings.stet. "Beam theory" means the formulas of Macaulay's method in src/theory.stet, which
are stated there and not derived. The proofs rely on Stet's library of big integers, and say nothing
about a run that stops without results.

**Checked on every run**
- The support forces and moments balance the loads exactly, under every combination and arrangement.
  If they didn't, the program would stop without printing results. It's proved that the results have
  passed this check, with every load and every support counted (src/statics.stet).
- The solver stops too if it can't find an unknown.

**Only tested**
- That the formulas are the right ones, and that a stable beam never stops at those two checks. On
  generated beams of up to five spans, every envelope is compared with a separate stiffness model
  that solves each pattern by itself. Beams of 61 and 401 spans are compared with the known results
  for an endless beam.
- That no whole millimeter of a span is worse than its rows, and that each peak is the leftmost. On
  generated beams that are small enough, every millimeter is tried exactly. At full size, every
  centimeter is tried with the stiffness model. One part is proved: the search finds the leftmost
  highest step of the polynomials that it's given (src/search.stet). Making those from the beam, and
  choosing between the search's answers and the other points, are only tested.
- That a bay's worst deflection is the worst at any of its points and whole millimeters, and the
  right one in a tie, and that each bay has a row for each limit. It uses the same search. On small
  generated beams, each span's worst is compared exactly with every arrangement at every millimeter.
  At full size, each row is compared with the stiffness model at every millimeter.
- That multiplying every EI by the printed factor meets all limits, and that a factor a thousandth
  less doesn't. Generated beams are run again with each.
- Choosing the other points and the Peaks table's rows, rounding and printing. Every row of the
  printed report is compared with that model, on generated beams of up to five spans and on ones of
  24 unequal spans.
- The first five warnings, and printing all six. Generated reports' warnings are compared with the
  model's. On generated cantilevers, a type of load is warned of exactly when it has no effect. On
  generated simple spans with no warning, no live load gives a worse peak moment by itself.
- That a summary has the full report's opening tables, warnings, uplift line, messages and exit
  code. The two are compared on generated beams of up to five spans, and on one of 100.
- Which combination or point is named in a tie, and that a span with no effect isn't listed.
- Reading the file and the options, the exit codes, and the messages for mistakes and unstable beams.
