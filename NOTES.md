# Notes

## Open questions
- **Which combinations should govern deflection?** Codes check deflection under service loads
  only, but the spec doesn't tell one kind of combination from another. So every combination in the
  file counts for every quantity. For service deflections, run a file with just those combinations.
- **Is dead load ever patterned?** The spec calls it permanent, so a combination's dead multiplier
  applies to all spans at once. Some codes vary it from span to span, and this program doesn't.
- **Is there more than one kind of live load?** The spec names just dead and live. All the live
  loads on one span come and go together, under one multiplier.

## Rules that must always hold
1. No combination and no arrangement of live load gives a value outside the envelope, at any
   reported point, however many spans there are.
2. The combination and the loaded spans that are named beside a value really produce that value.
3. A beam that can drop or pivot freely gets an explanation and no results, and no other beam is
   called unstable.
4. The support forces balance the loads, in force and in moment, under every arrangement.
5. Shear, moment and deflection are those of linear elastic beam theory.
6. A mistake in the file is never guessed at or skipped. I'm told where it is, and get no results.
