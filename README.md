# tallygap
A Stet package that tells how far apart two huge keyed tallies are, without their being exchanged. Each side streams its increases and decreases into a sketch of about 8 KB. Two sketches give an estimate of the *gap*, which is the sum over all keys of the absolute difference between their quantities.

Add it to a project with `stet add PATH_TO_THIS_FOLDER local/tallygap`.

```stet
import bytes
import local/tallygap { Sketch }

fn main() {
  var here = Sketch(), there = Sketch()
  here.add("bolts", 900)
  here.add("bolts", -200)
  there.add("bolts", 100)
  there.add("nuts", 400)

  message = bytes.encode(there)  // Only this has to travel. JSON works too.
  received = bytes.try_decode<Sketch>(message) else fail NotASketch {}

  gap = here.distance(received)  // The true gap is 600 + 400.
  Console.print("{gap.estimate}, and 99% surely from {gap.low} to {gap.high}")
  Console.print(here.compare(received, 500).name)  // above
}

data NotASketch {}
```

demo/main.stet shows groups, rescaling and the most central sketch too. Build it with `stet build demo/main.stet -o tmp/demo`.

| Call | What it does |
|-|-|
| `Sketch(Settings { rows, seed })` | Starts an empty tally. The defaults are 1,024 rows and seed 0, and the fewest rows is 64. |
| `a.add(key, change)` | Increases or decreases a key's quantity. A key is any text or bytes. |
| `a.distance(b, confidence)` | Returns the gap's `estimate`, and a range from `low` to `high`. The confidence is between 0 and 1, and is 0.99 by default. |
| `a.compare(b, tolerance, confidence)` | Answers `:above` or `:below` if the whole range is, and otherwise `:undecided`. For a distance that you already have, call `distance.against(tolerance)`. |
| `a.merge(b)` | Adds one tally to another, so that shards or cores can each keep a sketch. |
| `a.scaled(factor)` | Multiplies every quantity by a whole number. For 1.5 times `a` against `b`, compare `a.scaled(3)` with `b.scaled(2)`, which gives twice that gap. |
| `most_central(sketches)` | Returns the position of the one with the least total distance to the others, by its estimates. Its time grows with the cube of their number. |
| `GroupedSketch(settings)` | Keeps a sketch for each group, where "tools/saw" is in the group "tools". Its keys are text. It has `add`, `merge` and `scaled`, and `whole()` gives the plain sketch of all its keys. Each group costs as much as a whole sketch, which is 16 KB of memory by default, so keep them few. |
| `a.split(b, confidence)` | Lists the groups that differ, each with its distance, largest first. Each is estimated by itself, so they only roughly add up to the whole estimate, and the confidence is that of each range alone. |

Sketches with different settings fail with `Mismatch`. A sketch fails with `TooLarge` if the sizes of its updates would add up to more than 10^22.

## Accuracy and cost
The error is a share of the gap, however large the tallies are.

| Rows | A 99% range is about | Bytes sent | Time for an update |
|-|-|-|-|
| 256 | ±26% | 2 KB | 0.5 µs |
| 1,024 | ±13% | 8 KB | 2 µs |
| 4,096 | ±6% | 33 KB | 8 µs |

The times are for one core of a server, and the sizes for three million keys. The confidence is over the choice of seed. So comparing the same tallies again repeats the same error, and a second opinion needs another seed.

Someone who knows the seed can find, in seconds, two keys that a sketch can't tell apart, and then move any quantity between them at a distance of zero. So if others choose your keys, use a random seed, and keep it and the sketches from them.

## How it works
Each of a sketch's rows is the sum of every key's quantity times a whole number that's drawn, by hashing, from a Cauchy distribution. The difference between two sketches' rows is then the gap times one Cauchy number, whose median size is 1. So the median difference estimates the gap, and the differences on either side of it bound the range. This is Indyk's sketch for the L1 distance.

## What's proved
The laws that span several calls are in proved.stet, and the other claims are on the functions that they describe.

- Equal tallies give an estimate and a range of exactly zero, however their sketches were made by `add`, `merge`, `scaled` and `whole`, and sent on the way. In the same way, `split` lists no group in which the tallies are equal.
- Every sketch, plain or grouped, reads back unchanged from its own bytes or JSON.
- `distance` and `split` are the same in both directions.
- The estimate is the median of the rows' differences, or the higher of the middle two, rounded to a whole number. The range holds its own estimate, leaves out as many rows at one end as at the other, and starts at 1 or more if the sketches differ in any row.
- A comparison is undecided exactly when the range includes the tolerance, and is above exactly when the whole range is.
- `add`, `merge` and `scaled` are exact, on plain and on grouped sketches, and so is `whole`. They're refused only for other settings or past the limit of 10^22, and then change nothing. An update goes to its key's group and no other.
- `split` lists just the groups whose rows differ, once each, largest first and then by name. Each has the distance that the rule above gives for its rows.
- `most_central` returns the first sketch with the least total, once each estimate is lowered to the shortest way round through the others. If more than half of the sketches have the same rows, it's one of those.
- `distance`, `compare`, `merge`, `split` and `most_central` refuse sketches with different settings.
- No index is out of range, no sum overflows, and no call with a valid confidence and settings panics, whatever a received sketch holds.

The proofs take each key's weights as given, and how many rows a range leaves out. So they say nothing about how near an estimate is to the true gap. They also assume that memory doesn't run out.

## What's only tested
- That the weights follow a Cauchy distribution, depend on all of a key and a seed, and never change.
- How many rows a range leaves out for a confidence, and that it holds the true gap as often as it says.
- That the most central sketch by its estimates is close to the most central tally.
- That `add` and `merge` stay quick however many groups a sketch already has.
- The default settings and confidence, and what a failure says.
- That a sketch is written and read as it was in the first version (golden/).

## What's checked as it runs
- A received sketch is refused if its size, its counters or its groups' settings are outside their limits, or if a group's name is repeated or has a slash. A grouped sketch with no groups is refused if it asks for more than 2^20 rows, so a short message can't make `whole` or `split` use up the memory. There's no checksum, so damage within those limits isn't noticed.
- A confidence that isn't between 0 and 1, or fewer than 64 rows, panics.
