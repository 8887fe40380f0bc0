# Notes

## Open questions
1. Lists of sketches from before there was room are read by this package's `try_decode`, and `bytes.try_decode` still refuses them. Stet only lets that read a list's old form for a type that also writes it, and releases since b41db64 can't read that form. So mending `bytes.try_decode` would break the last sentence of rule 12. Is the package's own call enough? If those releases may lose lists, a sketch could be written as a plain record again, but its room would need a reader written by hand, and its bytes would no longer be proved to read back.

## Rules that must always hold
1. Equal tallies are at a distance of exactly zero, and give an empty list of differing keys, whatever order their updates came in.
2. The distance is the same in both directions, and so is a split. Swapping the sketches changes only a list's signs.
3. A comparison is undecided whenever the confidence range includes the tolerance.
4. The range holds the true gap as often as its confidence says, for one differing key or for millions.
5. The same settings give the same sketch on every machine and in every release, and sketches with different settings are never compared.
6. No update is lost, rounded or wrapped. One that doesn't fit is refused, and changes nothing.
7. A received sketch is refused if it breaks a limit that every real one keeps. None makes a call panic or run on. The memory that it takes to use one is in proportion to its message, apart from a few empty sketches of at most 2^20 rows.
8. The work of an update or a merge doesn't grow with the tally that takes it, and an update's doesn't grow with the room.
9. A list accounts for the whole difference. Adding its amounts to the second sketch, where they fit, leaves that at a distance of exactly zero from the first.
10. If no more keys differ than the room, and none is too long, there's a list for at least 999 seeds in 1,000. The answer depends only on the settings and the two tallies.
11. The room and the longest key change no distance, verdict, split or most central choice, nor which updates fit.
12. Sketches that any release saved, alone or inside other data, read back the same, apart from the empty grouped one that's refused below. Those from before there was room have none, and a longest key of 64. Every earlier release reads the sketches that are written today, in any data, if it has their settings. That promise doesn't cover bare settings in a user's own record.
13. Making a copy, or being refused one, never changes the original.
14. A copy has the counters that a sketch started with its settings would have, and has used as much of its 10^22, in each group if it's grouped. So it gives the same distances, splits and lists. A copy with a sketch's own settings is equal to it.
15. A copy needs the same seed and no more rows. With no room, it may have any longest key. With room, it needs the same longest key, no more room, and a `room / 3 + 16` (rounded down) that divides the original's. Any other settings are a mismatch, which gives the sketch's settings and then the wanted ones.
16. A sketch's JSON comes through a tool that reads numbers as 64-bit floats as the same sketch, whatever its seed.
17. A tally that at least half of the sketches share is always chosen as most central. If two each have half, the first sketch is.
18. No failure's text depends on what a seed is, only on whether two seeds differ.

## Other rules
- There's no defense against people who choose keys. With the default seed, a million of "kflabnndjmjkfelo" and a million of "aeianlclngobkcka" are at a distance of exactly 0.
- A message has no checksum, so noticing damage is left to whatever carries it.
- A message that leaves out the rows or the seed is read as having the default.
- In JSON, a seed is read from digits, bare or in quotes. One under 2^53 may also have a point or an exponent. A larger bare seed that a tool rounded to other digits can't be told from a true one.
- A message has only the first version's fields, since earlier releases refuse bytes with any other. Its room and longest key are the last two numbers in each sketch's `counters`, and are left out if they're both the defaults.
- Estimates and ranges are whole numbers, rounded to the nearest. With an even number of rows, the median is the higher of the middle two.
- Equal tallies are undecided against a tolerance of 0, since their range includes it. To test for equality, see whether the estimate is 0.
- The limit of 10^22 is on the updates, so those that cancel each other still count toward it. A grouped sketch has that limit for each group, and for the whole when `whole` is called.
- A tally is rescaled by a whole number. For a fraction, both sides are multiplied.
- A key's group is the part of it before its first slash, and a key with no slash is in the group "". There's no limit on the number of groups. A split lists those with the same estimate by name.
- There's no limit on rows, except that a received grouped sketch with no groups may have at most 2^20. So the first version's message for an empty one with more rows is refused.
- A grouped sketch with more than 2^20 rows, with room, or with a longest key other than 64 starts with an empty group "", so that it can be sent before it has any updates.
- A grouped copy has all of its original's groups, even an empty "" that its own settings wouldn't have started with.
- A copy never streams a tally again from its list, however small the tally is.
- A copy with less room adds cells together. If a forged or damaged sketch's cells add up to more than a real one's could, that copy is a mismatch too.
- The most central sketch is the one with the least total distance to the others, once each estimate is lowered to the shortest way round through other sketches. A tie goes to the one that the most sketches are at a distance of zero from, and then to the first. No sketches give none.
- A confidence that isn't strictly between 0 and 1, fewer than 64 rows, a negative room or longest key, or settings that need over 2^56 counters is the caller's mistake, and panics.
