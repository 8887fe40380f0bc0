# Reviews

## 2027-01-09, of c73a68f
**No bug found.**

### What I tried
All of it was through the public calls, from programs that aren't committed.
- 6,000 random grouped histories against an exact tally, with copies of copies, merges into themselves, rescaling, sending, and odd keys such as "", "//", zero bytes and quotes. Every list was the true one, none that was due was missing, and copies split and listed as fresh sketches did.
- Known gaps of 1 to 30 keys, with 64 to 262,144 rows. A 99% range held the gap for at least 9,899 seeds in 10,000, or 295 in 300 with the most rows. It also did for 991 in 1,000 with 10,000 keys, and 3 in 3 with ten million.
- `most_central` on lines and stars of up to 201 replicas. The chosen total was within 1.5% of the least.
- 400,000 damaged messages, two messages cut at every byte, a plain message read as grouped and the reverse, and JSON nested two million deep. None panicked, and no cut or crossed one was accepted.
- Large inputs. A million keys were sent and then listed in 13 s, 150,000 groups were split in 0.4 s, and the most central of 1,000 sketches took 21 s. Keys of a megabyte were listed too.
- The release from before there was room read plain and grouped copies with the default settings. README.md's three samples print what they say, from another project.

### For the owner to decide
None of these breaks a written rule, but each could hurt a user.
1. **A round room can't be copied to a smaller table.** Room for 100,000 is refused every lesser room but 0 and 99,999, which is no smaller. The same goes for 100 and 1,000. With room, a shorter longest key is refused too. So the ticket's own site can send a daily check, but can't list keys against a site that has less room. This is NOTES.md's first open question.
2. **A grouped copy with no room still names every group.** After `add("bob@example.com/orders", 5)` and then -5, the message of `shrunk(Settings {})` has "bob@example.com" in plain text, though nothing of his is left in the tally. It also gives each group's total size of updates. The ticket wants copies so as not to reveal keys, and README.md warns only of room and of guesses.
3. **A mismatch prints the seed,** as in "a sketch with 1024 rows and seed 18364758544493064720 doesn't match…". README.md says to keep the seed secret if others choose the keys. A program that shows this failure to a sender, or logs it, gives the seed away.
4. **Chosen keys hide any gap, and a small copy loses the one sign of it.** Take a million of "kflabnndjmjkfelo" against a million of "aeianlclngobkcka", with the default seed. The distance is 0, and it's below a tolerance of 1. With room for 10, both keys are still listed. Their copies with no room give an empty list.
5. **A message whose seed was changed is accepted.** JSON has the seed as a bare number, though the counters are strings, so a tool that reads numbers as floats would round a random seed. I changed 18364758544493064720 to 18364758544493064000 in a sketch of bolts +700, read it, and added bolts -700. It was then at 1,400 from an empty sketch with its settings, and not at 0. Against a sketch with the right seed it's a mismatch. This comes of having no checksum.
6. **Updates that cancel use up the limit.** A key that goes up and down by 10^18 fills a sketch in 10,000 updates, with a tally of 0. A copy doesn't free any of it, so the tally has to be streamed again.

### What's called proved
README.md said that no call panics, whatever a received sketch holds. That's proved once a sketch has been read, but not of reading it. In a scratch copy, I made the reader panic on a counter that's out of range, and all 160 claims were still proved. README.md now calls that part tested. It also says that a distance of zero or an empty list isn't proved to mean equal tallies (see 4).

## 2027-01-09, of 3a9ad54
**One bug found.** This review looked where the one above didn't.

### Bug: a list of sketches that an older release wrote as bytes can't be read
**Input.** Build this against f1a99b2, the last release before there was room, or ce8e8f4, the first:

```stet
var a = Sketch()
a.add("bolts", 700)
days: List<Sketch> = [a, a]
io.save("days", bytes.encode(days))
```

Then, against today's release, call `bytes.try_decode<List<Sketch>>(io.read("days"))`.

**The right answer** is the two sketches, each with no room and a longest key of 64. NOTES.md's rule 12 says that old messages open that way, and the old release reads this file. A list is also what `most_central` takes, and the plain way to save a sketch for each day or shard.

**What it did.** It returned none, as it does for a damaged file. So a site that upgrades can't read the lists that it saved, or those sent by sites that haven't upgraded. A past day's sketch can't be made again once the tally has moved on.
- It's the same for a list of one, a `List<GroupedSketch>`, an array, a `Deque`, and a record or a map that holds such a list. The whole record is lost with it.
- These are read correctly: a lone sketch, one in a record's field, a tuple or a map's value, a list of optional sketches or of records that hold one, and a list as JSON. The old release also reads today's lists.
- It has been so since b41db64.
- A project that has run `stet accept` is warned, since it no longer builds (`old-bytes`). For a list, the compiler only offers to keep the old field or to give the data up, and it refuses `:same`. Any other project builds, and finds out when it reads.

### What I tried
All of it was through the public calls, from other projects that aren't committed.
- Messages in each direction between today's release and three earlier ones, and upgrading a project that saves sketches.
- Sketches inside a user's own records, as bytes and as reformatted or reordered JSON, with group names such as "\_\_proto\_\_" and look-alike Unicode. They read back. A message given twice, a repeated field and impossible settings were refused.
- Six confidences from 0.000001 to 0.9999, with 64, 65, 67 and 1,024 rows, over 20,000 to 100,000 seeds each. The tallies had keys of only zero bytes, keys a bit apart, long shared prefixes, and amounts from 1 to -2^63. Ranges held the gap as often as they said, within sampling error, and neighboring seeds' errors were unrelated.
- `most_central` on clouds, trees, rings, clusters and many ties, with up to 120 replicas. The chosen total was at worst 8% above the least with 1,024 rows, and 31% with 64.
- Eight shards filled in tasks and merged in reverse gave the same bytes as one stream.
- 100,000 groups, room for a million, and a longest key of a million bytes. No read, copy, split or listing took over 1.5 s, and room for a million made a plain update under twice as slow as room for 10.
- All 147 tests pass as JavaScript and as Wasm, including the golden files.

### For the owner to decide
1. **An upgrade from before there was room stops a user's build, even where the data is fine.** A project with an accepted `data One is Bytes { sketch: Sketch }` gets three `old-bytes` errors. It builds again once its author vouches for the package's private `Header` and `Message` types, by the commands that the errors give. README.md doesn't mention this.
2. **Default settings in a user's own message can't be read by those releases.** They refuse today's bytes of `data Hello is Bytes { settings: Settings }`, even with no room and a longest key of 64. Rule 12 may be meant only for sketches.
3. **One far-off replica can get a stray one chosen as most central.** Two replicas hold a billion bolts, a third also has 1,000 nuts, and a fourth was wiped. With the third listed first, it's chosen over the two that agree for 268 seeds in 1,000, and still for 247 with 16,384 rows. With just one good replica, it's chosen for half. The totals are very close, so no rule is broken, but a user who restores from the choice would copy the mistake.
4. **Merging one bad message can fill a sketch for good.** I changed an empty sketch's `volume` to 10^22 - 700 in its JSON. It was accepted, was at 0 from an empty sketch, and merged into one of bolts +700. That sketch then refused nuts +1 as too large. A merge can't be undone, and README.md doesn't say to look at a received `volume` first.
