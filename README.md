# tallygap
A Stet package that tells how far apart two huge keyed tallies are, without their being exchanged. Each side streams its increases and decreases into a sketch of about 8 KB. Two sketches give an estimate of the *gap*, which is the sum over all keys of the absolute difference between their quantities.

Add it to a project with `stet add PATH_TO_THIS_FOLDER local/tallygap`.

```stet
import bytes
import local/tallygap { Sketch }

fn main() {
  var here = Sketch(), there = Sketch()
  here.add("bolts", 900)
  here.add("bolts", -200)
  there.add("bolts", 100)
  there.add("nuts", 400)

  message = bytes.encode(there)  // Only this has to travel. JSON works too.
  received = bytes.try_decode<Sketch>(message) else fail NotASketch {}

  gap = here.distance(received)  // The true gap is 600 + 400.
  Console.print("{gap.estimate}, and 99% surely from {gap.low} to {gap.high}")
  Console.print(here.compare(received, 500).name)  // above
}

type NotASketch {}
```

demo/main.stet shows groups, rescaling and the most central sketch too. Build it with `stet build demo/main.stet -o tmp/demo`.

| Call | What it does |
|-|-|
| `Sketch(Settings { rows, seed })` | Starts an empty tally. The defaults are 1,024 rows and seed 0, and the fewest rows is 64. |
| `a.add(key, change)` | Increases or decreases a key's quantity. A key is any text or bytes. |
| `a.distance(b, confidence)` | Returns the gap's `estimate`, and a range from `low` to `high`. The confidence is between 0 and 1, and is 0.99 by default. |
| `a.compare(b, tolerance, confidence)` | Answers `:above` or `:below` if the whole range is, and otherwise `:undecided`. For a distance that you already have, call `distance.against(tolerance)`. |
| `a.merge(b)` | Adds one tally to another, so that shards or cores can each keep a sketch. |
| `a.scaled(factor)` | Multiplies every quantity by a whole number. For 1.5 times `a` against `b`, compare `a.scaled(3)` with `b.scaled(2)`, which gives twice that gap. |
| `most_central(sketches)` | Returns the position of the one with the least total distance to the others. Its time grows with the cube of their number. |
| `GroupedSketch(settings)` | Keeps a sketch for each group, where "tools/saw" is in the group "tools". It has `add`, `merge` and `scaled`, and `whole()` gives the plain sketch of all its keys. |
| `a.split(b, confidence)` | Lists the groups that differ, each with its distance, largest first. Each is estimated by itself, so they only roughly add up to the whole estimate. |

Sketches with different settings fail with `Mismatch`. A sketch fails with `TooLarge` if the sizes of its updates would add up to more than 10^22.

## Accuracy and cost
The error is a share of the gap, however large the tallies are.

| Rows | A 99% range is about | Bytes sent | Time for an update |
|-|-|-|-|
| 256 | ±26% | 2 KB | 0.5 µs |
| 1,024 | ±13% | 8 KB | 2 µs |
| 4,096 | ±6% | 33 KB | 8 µs |

The times are for one core of a server, and the sizes for three million keys. The confidence is over the choice of seed. So comparing the same tallies again repeats the same error, and a second opinion needs another seed. Someone who knows the seed can craft differences that are misjudged.

## How it works
Each of a sketch's rows is the sum of every key's quantity times a whole number that's drawn, by hashing, from a Cauchy distribution. The difference between two sketches' rows is then the gap times one Cauchy number, whose median size is 1. So the median difference estimates the gap, and the differences on either side of it bound the range. This is Indyk's sketch for the L1 distance.

## What's proved
- Streaming equal tallies into two plain sketches gives an estimate and a range of exactly zero, however the updates were ordered or divided (proved.stet).
- The distance between two plain sketches is the same in both directions.
- A range holds its own estimate, and starts at 1 or more if the sketches differ in any row.
- A comparison is undecided exactly when the range includes the tolerance, and is above exactly when the whole range is.
- A plain sketch's `add`, `merge` and `scaled` are exact. They're refused only for other settings or past the limit of 10^22, and then change nothing.
- `distance`, `compare`, `merge`, `split` and `most_central` refuse sketches with different settings. A refused merge of grouped sketches changes nothing.
- No index is out of range, and no row of a sketch overflows.

## What's only tested
- That the weights follow a Cauchy distribution and never change, that the estimate is the median, and that a range holds the true gap as often as it says.
- Which sketch is the most central, and all else that a grouped sketch does.
- That a sketch arrives as it was sent.

A received sketch's size and limits are checked as it's read. It has no checksum, so damage within those limits isn't noticed. `most_central` checks its sums as it runs, and would panic on more than ten thousand sketches with forged, extreme counters.
