# Notes

## Open questions about the spec
- **Is "the requested amount" counted before the ink limit, or after?** Before: it's all that the artwork asks for. What the limit removes is part of the remainder, and is also reported by itself.
- **Does the limit apply to each spot's real drops, or to an area's average?** To each spot's real drops, at the nozzles' measured strengths. So an area that's at the limit prints somewhat under it, unless its drops happen to add up to the limit exactly.
- **What is "bare"?** A tone of 0, for each ink by itself. A spot gets none of an ink that it didn't ask for, even if it has other inks, and even if that leaves a stripe.
- **What is "dead"?** A strength of 0. Any other nozzle is used, so the caller should give 0 for one that's crooked or unreliable.

## Rules that must always hold
1. A dead nozzle is never told to fire.
2. No spot receives more than the total ink limit.
3. Areas meant to stay bare get no drops, and nothing is fired beside the tile.
4. For each ink, the requested amount equals what is placed plus the reported signed remainder, exactly.
5. A weak or dead nozzle either leaves no stripe, or its stripe is listed.
6. A call that's refused changes nothing.
