# Reviews

## 2027-01-09, of c73a68f
**No bug found.**

### What I tried
All of it was through the public calls, from programs that aren't committed.
- 6,000 random grouped histories against an exact tally, with copies of copies, merges into themselves, rescaling, sending, and odd keys such as "", "//", zero bytes and quotes. Every list was the true one, none that was due was missing, and copies split and listed as fresh sketches did.
- Known gaps of 1 to 30 keys, with 64 to 262,144 rows. A 99% range held the gap for at least 9,899 seeds in 10,000, or 295 in 300 with the most rows. It also did for 991 in 1,000 with 10,000 keys, and 3 in 3 with ten million.
- `most_central` on lines and stars of up to 201 replicas. The chosen total was within 1.5% of the least.
- 400,000 damaged messages, two messages cut at every byte, a plain message read as grouped and the reverse, and JSON nested two million deep. None panicked, and no cut or crossed one was accepted.
- Large inputs. A million keys were sent and then listed in 13 s, 150,000 groups were split in 0.4 s, and the most central of 1,000 sketches took 21 s. Keys of a megabyte were listed too.
- The release from before there was room read plain and grouped copies with the default settings. README.md's three samples print what they say, from another project.

### For the owner to decide
None of these breaks a written rule, but each could hurt a user.
1. **A round room can't be copied to a smaller table.** Room for 100,000 is refused every lesser room but 0 and 99,999, which is no smaller. The same goes for 100 and 1,000. With room, a shorter longest key is refused too. So the ticket's own site can send a daily check, but can't list keys against a site that has less room. This is NOTES.md's first open question.
2. **A grouped copy with no room still names every group.** After `add("bob@example.com/orders", 5)` and then -5, the message of `shrunk(Settings {})` has "bob@example.com" in plain text, though nothing of his is left in the tally. It also gives each group's total size of updates. The ticket wants copies so as not to reveal keys, and README.md warns only of room and of guesses.
3. **A mismatch prints the seed,** as in "a sketch with 1024 rows and seed 18364758544493064720 doesn't match…". README.md says to keep the seed secret if others choose the keys. A program that shows this failure to a sender, or logs it, gives the seed away.
4. **Chosen keys hide any gap, and a small copy loses the one sign of it.** Take a million of "kflabnndjmjkfelo" against a million of "aeianlclngobkcka", with the default seed. The distance is 0, and it's below a tolerance of 1. With room for 10, both keys are still listed. Their copies with no room give an empty list.
5. **A message whose seed was changed is accepted.** JSON has the seed as a bare number, though the counters are strings, so a tool that reads numbers as floats would round a random seed. I changed 18364758544493064720 to 18364758544493064000 in a sketch of bolts +700, read it, and added bolts -700. It was then at 1,400 from an empty sketch with its settings, and not at 0. Against a sketch with the right seed it's a mismatch. This comes of having no checksum.
6. **Updates that cancel use up the limit.** A key that goes up and down by 10^18 fills a sketch in 10,000 updates, with a tally of 0. A copy doesn't free any of it, so the tally has to be streamed again.

### What's called proved
README.md said that no call panics, whatever a received sketch holds. That's proved once a sketch has been read, but not of reading it. In a scratch copy, I made the reader panic on a counter that's out of range, and all 160 claims were still proved. README.md now calls that part tested. It also says that a distance of zero or an empty list isn't proved to mean equal tallies (see 4).
