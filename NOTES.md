# Notes

## Rules that must always hold
1. Equal tallies are at a distance of exactly zero, and give an empty list of differing keys, whatever order their updates came in.
2. The distance is the same in both directions, and so is a split. Swapping the sketches changes only a list's signs.
3. The range holds the true gap as often as its confidence says, for one differing key or for millions. A comparison is undecided whenever that range includes the tolerance.
4. The same settings give the same sketch on every machine and in every release, and sketches with different settings are never compared.
5. No update is lost, rounded or wrapped. One that doesn't fit is refused, and changes nothing.
6. A received sketch is refused if it breaks a limit that every real one keeps. None makes a call panic or run on. The memory that it takes to use one is in proportion to its message, apart from a few empty sketches of at most 2^20 rows.
7. The work of an update or a merge doesn't grow with the tally that takes it, and an update's doesn't grow with the room.
8. A list accounts for the whole difference: adding its amounts to the second sketch, where they fit, leaves that at a distance of exactly zero from the first. If no more keys differ than the room, and none is too long, there's a list for at least 999 seeds in 1,000. The answer depends only on the settings and the two tallies.
9. The room and the longest key change no distance, verdict, split or most central choice, nor which updates fit.
10. Sketches that any release saved, alone or inside other data, read back the same: from bytes by this package's `try_decode` or `try_decode_at`, and from JSON by `json.try_decode`. Those from before there was room have none, and a longest key of 64. The one exception is the first version's empty grouped sketch with more than 2^20 rows, which rule 6 refuses.
11. Every earlier release reads the sketches that are written today, in any data, if it has their settings. That doesn't cover bare settings in a user's own record.
12. A sketch's JSON comes through a tool that reads numbers as 64-bit floats as the same sketch, whatever its seed.
13. A copy has the counters that a sketch started with its settings would have, and has used as much of its 10^22, in each group if it's grouped. So it gives the same distances, splits and lists, and a copy with a sketch's own settings is equal to it. Making a copy, or being refused one, never changes the original.
14. A copy needs the same seed and no more rows. With no room, it may have any longest key. With room, it needs the same longest key, no more room, and a `room / 3 + 16` (rounded down) that divides the original's. Any other settings are a mismatch, however small the tally is, which gives the sketch's settings and then the wanted ones.
15. A tally that at least half of the sketches share is always chosen as most central. If two each have half, the first sketch is.
16. No failure's text depends on what a seed is, only on whether two seeds differ.

## Other rules
- A message has only the first version's fields, and one that leaves out the rows or the seed is read as having the default. Its room and longest key are the last two numbers in each sketch's `counters`, and are left out if they're both the defaults.
- In JSON, a seed is read from digits, bare or in quotes. One under 2^53 may also have a point or an exponent. A larger bare seed that a tool rounded to other digits can't be told from a true one.
- Equal tallies are undecided against a tolerance of 0, since their range includes it. To test for equality, see whether the estimate is 0.
- There's no limit on the number of groups, and a sketch may be started with any number of rows that can be counted.
- A grouped sketch with more than 2^20 rows, with room, or with a longest key other than 64 starts with an empty group "", so that it can be sent before it has any updates. A grouped copy has all of its original's groups, even such a "" that its own settings wouldn't have started with.
