# Notes

## Open questions
- **Must it stand up to people who choose the keys?** Here it doesn't, if they know the seed, and the default seed is 0. With that seed, a million of "kflabnndjmjkfelo" and a million of "aeianlclngobkcka" are at a distance of exactly 0. A wider fingerprint would stop such pairs, but would change every sketch. Requiring a seed would break callers that use the default.
- **Should a message have a checksum?** Here it has none, so that's left to whatever carries it. Most single flipped bits are accepted. One in a counter puts equal tallies at a distance of 1, and one in a group's name makes a split list that whole group twice. Adding one would change what's sent.
- **Should the limit of 10^22 be on the updates, or on the tally?** Here it's on the updates, so that their order never decides whether they fit. But a sketch that keeps catching up with another by merging in their difference doubles its count each time, and is refused after about 60 rounds, however small the tally. Copying the other sketch has no such limit.
- **Should equal tallies be "within" a tolerance of 0?** Their range is 0 to 0, which includes that tolerance, so the answer is undecided, as SPEC.md says. To test for equality, see whether the estimate is 0.
- **What makes a key group?** SPEC.md doesn't say. Here it's the part of a key before its first slash, so each key is in just one group, and the groups' true gaps add up to the whole gap. There's no limit on their number, so a million keys such as "user7/balance" would take 16 GB.
- **What is "most central"?** Here it's the least total distance to the others.
- **What does "rescaled" allow?** Here a tally is multiplied by a whole number, which is exact. For a fraction, both sides are multiplied.
- **Should there be a limit on rows?** Here there's none, since one would make larger saved sketches unreadable. Only a received grouped sketch with no groups is limited, to 2^20 rows. So the first version's message for an empty one with more rows is refused.

## Rules that must always hold
1. Equal tallies are at a distance of exactly zero, whatever order their updates came in.
2. The distance is the same in both directions, and so is a split.
3. A comparison is undecided whenever the confidence range includes the tolerance.
4. The range holds the true gap as often as its confidence says, for one differing key or for millions.
5. The same settings give the same sketch on every machine and in every release, and sketches with different settings are never compared.
6. No update is lost, rounded or wrapped. One that doesn't fit is refused, and changes nothing.
7. A received sketch is refused if it breaks a limit that every real one keeps. The memory that it takes to use one is in proportion to its message, apart from a few empty sketches of at most 2^20 rows.
8. The work of an update or a merge doesn't grow with the tally that takes it.

## Other rules
- A message that leaves out the rows or the seed is read as having the default.
- Estimates and ranges are whole numbers, rounded to the nearest. With an even number of rows, the median is the higher of the middle two.
- Updates that cancel each other still count toward the limit of 10^22. A grouped sketch has that limit for each group, and for the whole when `whole` is called.
- A key with no slash is in the group "". Groups with the same estimate are listed by name.
- A grouped sketch with more than 2^20 rows starts with an empty group "", so that it can be sent before it has any updates.
- `most_central` first lowers each estimate to the shortest way round through the other sketches. So a tally that more than half of them share is always chosen. A tie goes to the first, and no sketches give none.
- A confidence that isn't strictly between 0 and 1, or fewer than 64 rows, is the caller's mistake, and panics.
