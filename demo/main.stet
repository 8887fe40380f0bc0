// Warehouses that should hold the same stock find out how far apart they've drifted.

import bytes
import tallygap { GroupedSketch, Sketch, most_central }

const aisles: List<Text> = ["paint", "timber", "tools"]
const items_per_aisle = 10_000

// Streams a warehouse's stock into a sketch. `drift` says how far off it is for each item.
fn take_stock(drift: fn(Str, Int) -> Int) -> GroupedSketch {
  var sketch = GroupedSketch()
  for aisle in aisles {
    for item in 0..items_per_aisle {
      sketch.add("{aisle}/{item}", 500 + item % 97 + drift(aisle, item))
    }
  }

  sketch
}

// The north has miscounted all of its paint by 3, half up and half down, and lost 4,000 of a tool.
fn north_drift(aisle: Str, item: Int) -> Int {
  match aisle {
    "paint" => if item % 2 == 0 { 3 } else { -3 }
    "tools" if item < 10 => -400
    else => 0
  }
}

fn main() {
  head_office = take_stock((_, _) => 0)

  // Only these bytes travel between the warehouses.
  message = bytes.encode(take_stock(north_drift))
  north = tallygap.try_decode<GroupedSketch>(message) else panic("it was just encoded")
  Console.print("The north sent {message.size} bytes. The true gap is 34000.")

  gap = head_office.whole().distance(north.whole())
  Console.print("Estimated gap: {gap.estimate} ({gap.low} to {gap.high})")
  for tolerance in [20_000, 34_000, 50_000] {
    Console.print("  against a tolerance of {tolerance}: {gap.against(tolerance).name}")
  }

  for part in head_office.split(north) {
    range = part.distance
    Console.print("  in {part.group}: {range.estimate} ({range.low} to {range.high})")
  }

  south = take_stock((aisle, _) => Int(aisle == "timber"))
  names = ["the north", "head office", "the south"]
  if most_central([north.whole(), head_office.whole(), south.whole()]) is some(position) {
    Console.print("Most central: {names[position]}")
  }

  var dozens = Sketch(), singles = Sketch()
  dozens.add("eggs", 50)
  singles.add("eggs", 600)
  Console.print("50 dozen against 600: {dozens.scaled(12).distance(singles).estimate} apart")
}
