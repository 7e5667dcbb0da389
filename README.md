# envelope

This command is for a structural engineer who is checking a beam that continues over several
supports. It finds the highest and lowest shear, moment and deflection along the beam, over every
load combination and every arrangement of live load. Beside each value it names the combination and
the loaded spans that cause it, and it can check the deflections against your limits.

It uses linear elastic (Euler-Bernoulli) beam theory in exact fractions, so nothing is rounded until
it's printed.

## Checking a beam
You describe the beam in a text file. This one is examples/floor.beam.

    # A floor beam that's built into a wall, runs over two columns and ends in a balcony.
    support fixed
    span 6 EI 42000
      dead uniform 12
      live uniform 8
    support roller
    span 7.5 EI 42000
      dead uniform 12
      live uniform 8
      live point 20 at 2.5
    support roller
    span 2 EI 30000
      dead uniform 9
      live uniform 10 from 0.5 to 2
    support free

    combination ULS dead 1.35 live 1.5
    combination relief dead 1.0 live 1.5
    service SLS dead 1 live 1
    service Q live 1
    limit SLS span/250
    limit Q span/360

Build the program, which writes tmp/main, and then run it on the file.

    stet build
    tmp/main examples/floor.beam --summary

It prints this summary.

    Combinations
    name     dead   live  use
    ULS     1.350  1.500  strength
    relief  1.000  1.500  strength
    SLS     1.000  1.000  service
    Q       0.000  1.000  service

    Peaks
                                 value  span    x (m)  combination  loaded spans
    Shear (kN)       highest   145.723     2   6.000   ULS          1,2
    Shear (kN)       lowest   -106.975     1   6.000   ULS          1,2
    Moment (kNm)     highest   144.516     2  10.040   ULS          2
    Moment (kNm)     lowest   -174.099     1   6.000   ULS          1,2
    Deflection (mm)  highest    12.260     2   9.959   SLS          2
    Deflection (mm)  lowest     -9.910     3  15.500   SLS          2

    Deflection limits (mm)
    spans  combination  limit     allowed   worst   x (m)  loaded spans   used  result
    1      SLS          span/250   24.000  -1.782   4.467  2             0.075  ok
    1      Q            span/360   16.667  -1.667   4.000  2             0.101  ok
    2      SLS          span/250   30.000  12.260   9.959  2             0.409  ok
    2      Q            span/360   20.833   7.030   9.891  2             0.338  ok
    3      SLS          span/250   16.000  -9.910  15.500  2             0.620  ok
    3      Q            span/360   11.111  -6.216  15.500  2             0.560  ok
    All limits are met.

The worst moment is -174.099 kNm over the first column, under ULS with spans 1 and 2 loaded. The
balcony comes closest to a limit, as its tip rises by 9.910 mm when only span 2 has live load.

Leave out `--summary` to get the full report, which adds the support forces and the values all along
the beam. Give `-` as the file to read standard input, and use `--help` to list the options.

| Exit code | Meaning |
|-|-|
| 0 | The report was printed, and any limits are met. |
| 1 | The file has a mistake, or the beam is unstable. There are no results. |
| 2 | An option is wrong, or the file can't be read. |
| 3 | The output was lost, whether or not the limits are met. |
| 4 | The report was printed, and a deflection limit isn't met. |

## The file
Describe the beam from left to right, with a support at each end of every span. Units are kN and m,
and EI is in kN·m². Loads are positive downward. Indentation is optional, `#` starts a comment, and
the last line needs no line break. These are all the kinds of line.

    support fixed                       # pin, roller, fixed or free
    span 6 EI 42000
      dead uniform 12                   # kN/m, on the whole span
      live point 20 at 2.5              # kN, at 2.5 m from this span's left end
    support roller
    span 2 EI 3e4
      live uniform 10 from 0.5 to 2     # kN/m, on part of the span
    support free                        # so that span is an overhang

    combination ULS dead 1.35 live 1.5
    combination bare dead 1             # a multiplier that's left out is 0
    service SLS dead 1 live 1           # optional, for deflection
    limit SLS span/250                  # optional, or as in `limit SLS 20 mm`

A span can have any number of loads of either type. Its live loads are all present or all absent.
The beam needs one fixed support, or two that are pins or rollers.

A file needs a `combination` line. If it has `service` lines too, they alone count for deflection,
and the others alone for shear, moment, the supports and the uplift line. The Combinations table
then says which are which. A limit names a service combination from an earlier line, which can have
any number of them.

Dead load is permanent, and is never patterned: its multiplier applies to all spans at once. **That
can hide uplift behind an overhang,** under a code that varies it from span to span. With 10 kN/m on
a 4 m span and a 3.8 m overhang, the far support carries at least 1.8 kN under multipliers of 0.9
and 1.1. With 0.9 on the span and 1.1 on the overhang, it would have to pull down with 1.9 kN.

**A live point load stays where it's given,** so a wheel or a hoist needs a run for each place. On a
simple 6 m span, 100 kN at the middle gives 50 kN of shear, and at 0.1 m it gives 98.333 kN.

## The report
The full report has the combinations, the peaks, any limits, the support forces and their balance,
and a table each for shear, moment and deflection. Each table's title gives its unit and sign. Spans
and supports are numbered from 1, and x is from the beam's left end.

- The points are the ends of 10 equal divisions of each span, and wherever a load acts, starts or
  stops. `--divisions` sets their number, from 1 to 10000. Anything else is a wrong option.
- Each span also has a point at its highest and its lowest moment, and the same for deflection.
  These are the worst among the points above and every whole millimeter from the beam's left end, or
  the leftmost in a tie. The worst shear is always at one of the points above. So whatever
  `--divisions` is, no whole millimeter of a span is worse than the worst of its rows.
- A point load inside a span has two rows, marked L and R, for just left and just right of it.
- `--decimals` rounds the values, to three places by default. Each x and multiplier keeps at least
  three decimals.
- If a support's lowest force is below zero, the *uplift line* under the support forces names it. A
  beam that only rests on that support would lift off, and then the results don't apply.
- `2-5` means spans 2 to 5, and `1,3,..,99` means every other span from 1 to 99.

### Warnings
Results can be right for the file and still look too safe. Each of these lines that applies is
printed under the Combinations table, in this order. They change no value and no exit code.

    Warning: shear, moment and support forces leave out the dead load.
    Warning: shear, moment and support forces leave out the live load.
    Warning: deflections leave out the dead load.
    Warning: deflections leave out the live load.
    Warning: upward and downward live loads only act together on these spans: 2-4
    Warning: deflections apply only if these supports can pull down: 1,5

- A type of load is left out if the beam has one that isn't zero, and every combination that counts
  for those results multiplies it by 0.
- The warning about upward and downward live loads lists each span that has one of each, whatever
  their places and the multipliers. Either may be worse by itself, as people are without wind, so
  run each alone.
- The warning about pulling down lists each support that some service combination and arrangement
  needs to pull down, unless the uplift line names it. It goes by the force before rounding, and
  exactly zero isn't pulling. A service combination whose dead multiplier is 0 is skipped, as it's
  only part of a real loading.

### Deflection limits
If there are limits, their table follows the peaks. If any row fails, it ends with a factor for EI.

    Deflection limits (mm)
    spans  combination  limit     allowed  worst  x (m)  loaded spans   used  result
    1      SLS          span/250   24.000  8.036  3.000  1             0.335  ok
    1      Q            3 mm        3.000  3.214  3.000  1             1.072  FAILS
    To meet all limits, multiply every EI by 1.072.

- Each limit is checked on every *bay*: the spans from one support that isn't free to the next, or
  an overhang. `span/N` allows the bay's length over N, or twice that for an overhang.
- `worst` is the largest deflection, up or down, under that combination and every arrangement, at
  the bay's points and its whole millimeters. In a tie it's the leftmost, and then the downward one.
  It adds no rows to the other tables.
- `used` is its size over what's allowed, rounded up to three decimals. A row is `ok` if that's at
  most 1.

### The summary
`--summary` prints a short report, for trying out sections. It has just the opening tables:
Combinations, Peaks, and Deflection limits if the file has any. Their values, the warnings and the
exit code are the same as for the full report with those options. The peaks are chosen among the
same points, though those aren't listed, so it takes about as long. If the full report has an uplift
line, the summary ends with it, since its results don't apply to a beam that lifts off.

## How long it takes
There's no limit on spans, but the time grows with the cube of their number. With no two spans
alike, 100 take under a second and 400 take about 25 seconds. Limits on three combinations make a
run take 1.3 to 2.5 times as long.

Time and memory also grow with the divisions. With 10000 of them, one span takes under a second, but
50 spans take 46 seconds and 2.3 GB, so hundreds could fill the memory.

## What is proved and what is only tested
**The values are proved right at each x that the program picks, but finding the worst x is only
tested.** The peaks and a limit's `ok` depend on both.

### Proved
These hold for any number of spans. They're about the exact results, before those are rounded and
printed.

- The results come from the one solution of beam theory that the supports allow.
- At each reported point and support, no combination that counts and no arrangement of live load
  goes outside the envelope. The named combination and spans give exactly its values.
- The right combinations count for each result, as "The file" describes.
- Each x, the unfactored support forces and the total loads are right.
- A support is picked for the uplift line exactly when it has to pull down under some `combination`
  line and arrangement. Any other support is picked for the warning about pulling down exactly when
  it has to do so under a service combination whose dead multiplier isn't 0.
- In a limit's row, the bay runs between the right supports. The named spans give exactly `worst` at
  that x, and no arrangement gives a larger deflection there.
- A row's `allowed`, `used` and result follow from its limit and its `worst`. If a row fails,
  there's a factor for EI, and dividing each `worst` by it brings every row within its limit.
- A beam is analyzed only if it can't drop or pivot, and one that's rejected really can move in the
  way that's named.

"Beam theory" means the formulas in src/theory.stet, which are stated there and not derived. The
proofs rely on Stet's library of big integers, and say nothing about a run that stops without
results. To read the claims, start at `Analysis` in src/analysis.stet.

### Checked on every run
The program checks that the support forces and moments balance the loads exactly, under every
combination and arrangement. If they didn't, or if the solver couldn't find an unknown, it would
stop without printing results. It's proved that this check counts every load and every support.

### Only tested
- The formulas are tested against a separate stiffness model, on generated beams of up to 24 spans,
  and against known results for 61 and 401 equal spans. Those tests also check that a stable beam
  gets results.
- Finding the worst x in a span or a bay is tested by trying every millimeter of small beams
  exactly, and against the model at full size. The search inside it is proved, but not the curves
  that it's given or the choice among its answers.
- That each bay has a row for each limit is tested, and so is the factor for EI, by running the beam
  again with it.
- The warnings about loads that are left out or that oppose each other are tested against the model.
- A summary is tested against the full report.
- Reading the file and the options, choosing the points and the Peaks table's rows, settling ties,
  leaving out spans with no effect, rounding, printing, the messages and the exit codes are only
  tested too.
