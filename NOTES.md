# Notes

## Open questions
- **Should equal tallies be "within" a tolerance of 0?** Their range is 0 to 0, which includes that tolerance, so the answer is undecided, as SPEC.md says. To test for equality, see whether the estimate is 0.
- **What makes a key group?** SPEC.md doesn't say. Here it's the part of a key before its first slash, so each key is in just one group, and the groups' true gaps add up to the whole gap.
- **What is "most central"?** Here it's the least total distance to the others.
- **What does "rescaled" allow?** Here a tally is multiplied by a whole number, which is exact. For a fraction, both sides are multiplied.
- **Should there be a limit on rows?** Here there's none, since one would make larger saved sketches unreadable. Only a received grouped sketch with no groups is limited, to 2^20 rows. So the first version's message for an empty one with more rows is refused.

## Rules that must always hold
1. Equal tallies are at a distance of exactly zero, whatever order their updates came in.
2. The distance is the same in both directions, and so is a split.
3. A comparison is undecided whenever the confidence range includes the tolerance.
4. The range holds the true gap as often as its confidence says, for one differing key or for millions.
5. The same settings give the same sketch on every machine and in every release, and sketches with different settings are never compared.
6. No update is lost, rounded or wrapped. One that doesn't fit is refused, and changes nothing.
7. A received sketch is refused if it breaks a limit that every real one keeps. The memory that it takes to use one is in proportion to its message, apart from a few empty sketches of at most 2^20 rows.

## Other rules
- Estimates and ranges are whole numbers, rounded to the nearest. With an even number of rows, the median is the higher of the middle two.
- Updates that cancel each other still count toward the limit of 10^22. A grouped sketch has that limit for each group, and for the whole when `whole` is called.
- A key with no slash is in the group "". Groups with the same estimate are listed by name.
- A grouped sketch with more than 2^20 rows starts with an empty group "", so that it can be sent before it has any updates.
- `most_central` first lowers each estimate to the shortest way round through the other sketches. So a tally that more than half of them share is always chosen. A tie goes to the first, and no sketches give none.
- A confidence that isn't strictly between 0 and 1, or fewer than 64 rows, is the caller's mistake, and panics.
