// Counts the seeds for which a full sketch can't be listed, for rooms from 1 to 10,000. It fails if
// that's more than 1 in 1,000, or if a list is wrong. Build it to run it:
//   stet build slow/seeds.stet -o tmp/seeds && tmp/seeds

import tallygap { Settings, Sketch }

fn main() -> u8 {
  var is_right = true
  for room in [1, 2, 5, 11, 20, 29, 50, 101, 200, 500, 1001, 3002, 10_001] {
    seeds = (20_000_000 / room).clamp(4000, 200_000)
    keys = List.filled_by(room, number => "k{number}")
    var misses = 0
    for seed in 0..seeds {
      settings = Settings { rows: 64, seed: u64(seed), room, longest_key: 6 }
      var sketch = Sketch(settings)
      for key in keys { sketch.add(key, 1) }
      match sketch.differing_keys(Sketch(settings)) {
        some(listed) => if listed.size != room { is_right = false }
        none => misses += 1
      }
    }

    Console.print("room for {room}: no list for {misses} of {seeds} seeds")
    if misses * 1000 > seeds { is_right = false }
  }

  if is_right { 0 } else { 1 }
}
