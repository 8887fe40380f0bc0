// How a seed is spelled in JSON, so that a tool which reads numbers as floats doesn't round it.
//
// Users' projects record this code, so see the warning at the top of messages.stet.

part of tallygap

import format

// Every format but JSON writes this as a u64.
type Seed = distinct u64

// A tool that reads numbers as floats keeps those under this, and may round the rest.
const first_inexact = 1 << 53

// A seed is in quotes only if a tool could round it, since earlier releases refuse a smaller one
// that is.
pub Seed is Json {
  fn put_to(self, edit out: json.Out, _: format.Levels) {
    if self < first_inexact { out.put_uint(u64(self)) } else { out.put_text("{self}") }
  }

  fn get_from<I: format.Reader of json.In>(edit input: I, _: format.Levels) -> Seed? {
    seed = parse_seed(try input.digits())
    Seed(try input.read_or_unfit(seed, "must be a whole number from 0 to 2^64 - 1"))
  }
}

// A tool may print a bare seed as a float, such as 1.2e7. A large one like that has been rounded.
fn parse_seed(number: Str) -> u64? {
  if number.to_u64() is some(seed) { return seed }
  float = try number.to_float()
  whole = try float.to_int(0, first_inexact - 1)
  if F64(whole) == float { u64(whole) } else { none }
}
