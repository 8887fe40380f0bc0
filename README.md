# tallygap
This Stet package tells how far apart two huge tallies are, without their being exchanged. A *tally* is a quantity for each of many keys, such as a warehouse's stock of each item. The *gap* between two tallies is the sum, over all keys, of the absolute difference between their quantities.

Each side streams its increases and decreases into a *sketch*, which takes about 8 KB to send, even for millions of keys. Two sketches give an estimate of the gap, and say whether it's clearly above a tolerance. Larger sketches can also name the keys that differ, if those are few.

If you already use the package, see "Upgrading from an earlier release" at the end.

## Comparing two tallies
Add the package to your project with `stet add PATH_TO_THIS_FOLDER local/tallygap`. Then put this in src/main.stet, and run it with `stet run src/main.stet`.

```stet
import bytes
import local/tallygap { Sketch }

fn main() {
  var here = Sketch(), there = Sketch()
  here.add("bolts", 900)
  here.add("bolts", -200)
  there.add("bolts", 100)
  there.add("nuts", 400)

  message = bytes.encode(there)  // Only this has to travel. JSON works too.
  received = tallygap.try_decode<Sketch>(message) else fail NotASketch {}

  gap = here.distance(received)  // The true gap is 600 + 400.
  Console.print("{gap.estimate}, and 99% surely from {gap.low} to {gap.high}")
  Console.print(here.compare(received, 500).name)
}

data NotASketch {}
```

It prints:

```text
949, and 99% surely from 844 to 1116
above
```

The first line estimates the gap, and gives a range that holds the true one 99 times in 100. The second says that this whole range is above the tolerance of 500.

demo/main.stet shows groups, rescaling and the most central sketch too. In this package's folder, build it with `stet build demo/main.stet -o tmp/demo`.

## The calls
A sketch has four settings, and two sketches can only be compared if they have the same ones. More `rows` make an estimate more accurate. The `seed` chooses the sketch's random numbers. The `room` is how many differing keys it should be able to name, and `longest_key` is the longest that it can name.

| Call | What it does |
|-|-|
| `Sketch(Settings { rows, seed, room, longest_key })` | Starts an empty tally. The defaults are 1,024 rows, seed 0, no room and a longest key of 64 bytes. The fewest rows is 64. |
| `a.add(key, change)` | Increases or decreases a key's quantity. A key is any text or bytes. |
| `a.distance(b, confidence)` | Returns the gap's `estimate`, and a range from `low` to `high`. The confidence is between 0 and 1, and is 0.99 by default. |
| `a.compare(b, tolerance, confidence)` | Answers `:above` or `:below` if the whole range is, and otherwise `:undecided`. For a distance that you already have, call `distance.against(tolerance)`. |
| `a.differing_keys(b)` | Lists each `key` that differs with its exact `amount`, or returns none if it can't list them all. See "Naming the keys that differ". |
| `a.merge(b)` | Adds one tally to another, so that shards or cores can each keep a sketch. |
| `a.scaled(factor)` | Multiplies every quantity by a whole number. For 1.5 times `a` against `b`, compare `a.scaled(3)` with `b.scaled(2)`, which gives twice that gap. |
| `a.shrunk(settings)` | Returns a copy with smaller settings, and leaves `a` as it is. See "Sending a smaller copy". |
| `most_central(sketches)` | Returns the position of the one with the least total distance to the others, by its estimates. A tie goes to the one that the most sketches are at zero from, and then to the first. It returns none if there are no sketches. Its time grows with the cube of their number. |
| `try_decode<T>(saved)` | Reads a sketch, or any value that holds some, from bytes, and returns none if they aren't one. `try_decode_at` reads one value among several. See "Saving and sending". |
| `GroupedSketch(settings)` | Keeps a sketch for each group, where "tools/saw" is in the group "tools", and a key with no slash is in the group "". Its keys are text. It has `add`, `merge`, `scaled`, `shrunk` and `differing_keys`, and `whole()` gives the plain sketch of all its keys. Each group costs as much as a whole sketch, which is 16 KB of memory by default, so keep them few. |
| `a.split(b, confidence)` | Lists the groups that differ, each with its distance, largest first. Each is estimated by itself, so they only roughly add up to the whole estimate, and the confidence is that of each range alone. |

## Limits and warnings
Sketches with different settings fail with `Mismatch`, and no call shrinks one unasked. Its `ours` and `theirs` are the two settings, seeds and all, but its text only says whether the seeds differ.

A call fails with `TooLarge`, and changes nothing, if the sizes of a sketch's updates would add up to more than 10^22. A sketch's `volume` is that sum so far. A grouped sketch has the limit for each group, and for all of them together when you call `whole()`.

**Updates that cancel still use up the 10^22.** A key that goes up by 10^18 and down again, 5,000 times over, fills a sketch whose tally is empty. A copy frees none of it, so the tally then has to be streamed into a new sketch.

**Look at a received sketch's `volume` before you merge it.** A merge adds that to your own, a sender can forge it, and a merge can't be undone. A forged sketch can be at a distance of zero from an empty one, and still leave yours too full for any more updates. For a grouped sketch, look at `whole().volume`, and treat a `TooLarge` from that call as too much.

**A grouped sketch reveals its groups.** Every grouped message, with room or without, has the name of every group that ever had an update, in plain text, and the total size of that group's updates. That's so even if they've canceled out. So keep anything private, such as an e-mail address, out of the part of a key before its first slash.

**Chosen keys can hide a gap.** Someone who knows the seed can find, in seconds, two keys that a sketch can't tell apart, and then move any quantity between them at a distance of zero. So if others choose your keys, use a random seed, and keep it and the sketches from them.

## Accuracy and cost
The error is a share of the gap, however large the tallies are.

| Rows | A 99% range is about | Bytes sent | Time for an update |
|-|-|-|-|
| 256 | ±26% | 2 KB | 0.5 µs |
| 1,024 | ±13% | 8 KB | 2 µs |
| 4,096 | ±6% | 33 KB | 8 µs |

The times are for one core of a server, and the sizes for three million keys. The confidence is over the choice of seed. So comparing the same tallies again repeats the same error, and a second opinion needs another seed.

A tally that at least half of the sketches share is always the most central, and if two each have half, the first sketch is. With fewer that agree, **one far-off tally can hide small differences among the others**, since the error in the distances to it is larger than they are. So with one good replica, one stray and one that was wiped, either of the first two may be chosen. Before you restore from the choice, look at the distances.

## Naming the keys that differ
Give both sketches `room` for the number of keys that may differ.

```stet
import local/tallygap { Settings, Sketch }

fn main() {
  settings = Settings { room: 10 }
  var here = Sketch(settings), there = Sketch(settings)
  here.add("bolts", 700)
  there.add("bolts", 100)
  there.add("nuts", 400)

  keys = here.differing_keys(there) else {
    Console.print("can't list, so the tallies have to be exchanged")
    return
  }

  for gap in keys {
    Console.print("{gap.key.utf8_lossy()}: {gap.amount}")
    there.add(gap.key, Int.of(gap.amount) else panic("this has to be added in pieces"))
  }

  Console.print("{here.distance(there).estimate}")
}
```

It prints:

```text
bolts: 600
nuts: -400
0
```

- An amount is the first's quantity less the second's. It's an i128, so one that's too large for an Int has to be added in pieces. The largest comes first, ignoring its sign, and ties go by the keys' bytes.
- A list is never partial. Equal tallies give an empty one, even with no room.
- If no more keys differ than the room, and none of those is longer than `longest_key` bytes, there's a list for at least 999 seeds in 1,000. A longer key is still accepted and counts in distances, but there's no list while it differs.
- Grouped sketches give each `group` that differs, in order of name, with its own `keys` or none. Each group has the full room. Its keys are text, and are given whole, so the group's name counts toward their length.

**A sketch with room reveals keys.** Anyone who has it can list a small tally in full, by comparing it with an empty sketch, since the message has the seed. With two sketches they can list what changed between them. Even part of a key that's too long is in there. So guard it as you would the tally.

**Choose the room** for the most keys that you expect to differ at once, whatever the size of the tallies. It can't be raised later without streaming the tally again. Each differing key differs by at least 1, so their number is very likely no more than a distance's `high`, and often far less. Keep `longest_key` as low as your keys allow, since each 6 bytes of it add a counter to every cell.

| Room | Bytes sent | Memory | Time for an update | Time to list that many keys |
|-|-|-|-|-|
| 0 | 8 KB | 16 KB | 2 µs | |
| 10 | 25 KB | 38 KB | 2.5 µs | 0.1 ms |
| 100 | 52 KB | 71 KB | 2.5 µs | 0.5 ms |
| 1,000 | 293 KB | 407 KB | 2.5 µs | 5 ms |
| 100,000 | 27 MB | 37 MB | 3 µs | 0.7 s |

These are for 1,024 rows and three million keys of 64 bytes, with quantities of up to a million. Larger quantities take more bytes, but room for 100 never takes 90 KB. The time to list grows with the number of keys listed times the rows. A grouped sketch costs this much for each group, and one with room always has the group "".

## Saving and sending
Write a sketch, alone or inside your own data, with `bytes.encode` or `json.encode`. Read bytes with this package's `try_decode`, and JSON with `json.try_decode`. A message has no checksum, so noticing damage is left to whatever carries it.

In JSON, a seed of 2^53 or more is in quotes, as the counters are, so a tool that reads numbers as floating point leaves a sketch as it is. A bare `Settings` in a record of yours has no quotes around its seed, so keep that JSON away from such tools.

## Sending a smaller copy
A site with large settings can send a small copy for its daily check, or to a site that hasn't moved to those settings yet. It needs no tally.

```stet
import bytes
import local/tallygap { Settings, Sketch }

fn main() {
  var site = Sketch(Settings { rows: 4096, room: 100_000 }), head_office = Sketch()
  site.add("bolts", 700)
  head_office.add("bolts", 100)
  head_office.add("nuts", 400)

  // For millions of keys, this is about 8 KB in place of 27 MB. It has no table of keys.
  message = bytes.encode(site.shrunk(Settings {}))
  received = tallygap.try_decode<Sketch>(message) else fail NotASketch {}

  Console.print(head_office.compare(received, 2000).name)
}

data NotASketch {}
```

It prints:

```text
below
```

A copy is an ordinary sketch, with the counters that one started with its settings would have, and it has used as much of its 10^22 as the original. It needs the same seed and no more rows, and one of these:

| The copy's room | Its longest key |
|-|-|
| None | Any |
| The same | The same |
| Less, if its `room / 3 + 16` divides the original's, with each rounded down | The same |

Any other settings fail with a `Mismatch`, whose `ours` is the sketch's settings and whose `theirs` is the wanted ones.

**Most lesser rooms can't be reached, and nor can a shorter longest key with room.** The table doesn't hold what such a copy would need to list keys. So to be able to come down to a room, start from one that's 48 less than a multiple of 3 × (`room / 3 + 16`). For room for 100 that's a multiple of 147, so 246, 981 or 99,912 will do, but 1,000 and 100,000 won't.

A plain copy with the default settings takes under a millisecond, whatever the original's room. One with room takes about 40 ms for each 100,000 of the original's. A copy with no room can't list keys, but anyone who has it can still test a guess at the tally.

**A grouped copy still reveals its groups.** Like every grouped message, it has the name of every group that ever had an update, and the total size of that group's updates. After "bob@example.com/orders" goes up by 5 and down by 5, a copy with no room still shows "bob@example.com" and 10. To send no names, send a copy of `whole()` with no room.

## How it works
Each of a sketch's rows is the sum of every key's quantity times a whole number that's drawn, by hashing, from a Cauchy distribution. The difference between two sketches' rows is then the gap times one Cauchy number, whose median size is 1. So the median difference estimates the gap, and the differences on either side of it bound the range. This is Indyk's sketch for the L1 distance.

A sketch with room also has a table of cells, and adds each update, times its key's bytes, to five of them. Subtracting two tables cancels the keys that are equal. A cell that's left with one key gives it up by division, and taking that key out of its other cells frees more. This is an invertible Bloom lookup table.

A copy keeps the first rows. For less room it adds cells together, since a key's cell is the remainder of its hash by the number of cells.

## What's proved
A sketch's *counters* are its rows and its table of keys. A *real* sketch is one that was made by `add`, `merge`, `scaled`, `shrunk` and `whole`, in any order, and perhaps sent on the way. A forged or damaged one isn't real. A rule holds for those too, unless it speaks of tallies or of real sketches.

**The proofs don't say how near an estimate is to the true gap, or that sketches which differ get a list.** Nor do they say that a distance of zero or an empty list means equal tallies, and with chosen keys it may not. They take as given each key's weights and how many rows a range leaves out, and assume that memory doesn't run out.

Updates and messages:
- `add`, `merge`, `scaled` and `whole` are exact, for plain and grouped sketches. They're refused only for other settings or past the limit of 10^22, and then change nothing.
- An update goes to its key's group and no other.
- Every sketch, plain or grouped, reads back unchanged from its own bytes.
- It reads back from its JSON too, but for one part that's only tested: the few lines that put the seed's digits in the text, bare or in quotes, and pick them out again. The prover can't follow a message that uses those, so the proof is about a model of it, with the same fields and a seed that Stet's own JSON library spells. It covers turning a sketch into a message and back, every other field, and reading the seed from its digits. Every rule here about a real sketch that was sent as JSON rests on that test.
- `distance`, `compare`, `differing_keys`, `merge`, `split` and `most_central` refuse sketches with different settings.
- A mismatch's text doesn't depend on what the seeds are, only on whether they differ.
- With valid settings and a valid confidence, no call on a sketch panics or overflows, and `differing_keys` always ends. That reading a bad message never panics is only tested.

Distances:
- Equal tallies give an estimate and a range of exactly zero, and `split` lists no group in which they're equal.
- `distance` and `split` are the same in both directions.
- The estimate is the median of the rows' differences, or the higher of the middle two, rounded to a whole number. The range holds the estimate, and leaves out as many rows at one end as at the other. If any row differs, both are at least 1.
- A comparison is undecided exactly when the range includes the tolerance, and is above exactly when the whole range is.
- `split` lists just the groups whose rows differ, once each, largest first and then by name. Each has the distance between its own rows.
- `most_central` returns a sketch with the least total distance to the others. Of those, it's one whose rows the most sketches have, and then the first. The distance that it uses is the estimate, or the shortest way round through other sketches if that's less.
- If at least half of the sketches have the same rows, `most_central` returns one of those, unless the other half also agree. Then it returns the first sketch.
- For the same tallies, the room and the longest key change no distance between plain sketches, nor which updates fit.

Lists of keys:
- Equal tallies give an empty list. Grouped sketches give just the groups whose counters differ, in order of name, and so never one in which the tallies are equal.
- Adding a list's amounts to the second sketch leaves it at a distance of exactly zero from the first, with an empty list. They can be added in any order, and in any pieces that fit.
- A group's list has only that group's keys, and accounts for all of the difference in its counters.
- A list has no key twice, none that's too long and no amount of zero. The largest amount comes first, ignoring its sign, and ties go by the keys' bytes.
- For plain sketches, the list, or the lack of one, depends only on the settings and the two tallies.

Copies:
- A copy of a real sketch has the same counters as one that was started with the copy's settings and given the same updates, and has used as much of its limit. That holds in each group if it's grouped. So it gives the same distances and splits.
- A real sketch is refused a copy for just the settings that "Sending a smaller copy" rules out.
- A sketch's own settings give an equal copy.
- `shrunk` can't change the original, since the compiler only lets it read that.

The laws that span several calls are in laws/, by subject, and the other claims are on the functions that they describe.

## What's only tested
- That the weights follow a Cauchy distribution, depend on all of a key and a seed, and never change.
- How many rows a range leaves out for a confidence, and that it holds the true gap as often as it says.
- That there's a list when the keys fit, and that it's the tallies' true difference. In slow/seeds.stet, which fills rooms of 1 to 10,001, the worst had no list for 13 seeds in 200,000.
- That a key which is too long and differs leaves no list, and that swapping the sketches changes only the signs.
- That room changes no split or most central choice, and that a group's list doesn't depend on how the tallies were put together.
- That grouped copies list the same keys as sketches started with their settings, and the size of a copy's message.
- That an update touches as many counters whatever the room, and the size of a message with room for 100.
- That the most central sketch by its estimates is close to the most central tally.
- That `add` and `merge` stay quick however many groups a sketch already has.
- That a forged, damaged or cut message is read or refused without a panic.
- The default settings and confidence, and what a failure says.
- That a sketch's real JSON, with its seed's own spelling, is the proved model's byte for byte, and reads back as that does.
- That a sketch's JSON reads back after a tool has read its numbers as floating point.
- That messages stay the same from release to release, apart from a seed's quotes. See "Upgrading from an earlier release".

## What's checked as it runs
- Each list is checked against every row and cell of both sketches before it's returned, and a group's keys are checked to be text and its own. If that fails, there's no list. The proof that a list accounts for the whole difference rests on this check.
- A received sketch is refused if its size, its counters or its groups' settings are outside their limits, or if a group's name is repeated or has a slash. A grouped sketch with no groups is refused if it asks for more than 2^20 rows, and can't ask for room, so a short message can't make `whole` or `split` use up the memory. There's no checksum, so damage within those limits isn't noticed.
- A copy with less room is refused with `Mismatch` if cells add up to more than a real sketch's could. Only a forged or damaged sketch's can.
- A confidence that isn't between 0 and 1, fewer than 64 rows, a negative room or longest key, or settings that need over 2^56 counters, panics.

## Upgrading from an earlier release
You only need this section if you have data that an earlier release saved, or exchange sketches with a site that runs one. The earliest releases had only `rows` and `seed` as settings, and couldn't name keys. They're called the releases *from before there was room*. Their sketches are read today as having no room and a longest key of 64.

**Read bytes with this package's `try_decode`, in place of `bytes.try_decode`.** That one returns none for a list, an array or a queue of sketches that was saved before there was room, and for anything that holds one. This one reads them as they were saved. It can't help with a store's rows, which the store reads by itself. The one old message that's refused is the first version's empty grouped sketch with more than 2^20 rows.

**An upgrade may stop your build.** If your project has run `stet accept` on a type that holds a sketch, you may get `old-bytes` until you run a command that the error gives. Choose `TYPE:same` where it's offered, since sketches are read as they were. For a type that holds a list from before there was room, it only offers `TYPE:lost`. That deletes nothing, and `try_decode` still reads the old bytes.

**Releases from before there was room can't read everything.** They read a sketch if it has no room and a longest key of 64, and refuse any other, so send them a copy with those settings. They don't read a bare `Settings` that's in a record of yours, as bytes.

**Earlier releases' JSON can be rounded.** They read a seed that's in quotes, but they write every seed bare, so keep their JSON away from tools that read numbers as floating point.

That old messages are read, and that earlier releases read today's, is only tested. The tests use files that those releases wrote, which are in golden/, and copies of the first version's types. They cover a sketch alone, with room, and inside lists and other data.
