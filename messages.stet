// How sketches are written as bytes or JSON, and which messages are refused.
//
// Releases from before there was room refuse bytes that have a field they don't know, so a message
// still has just their fields. Unless the room and the longest key are the defaults, they follow a
// sketch's counters. Those releases refuse such a sketch for its size, and so never misread one.

part of tallygap

import bytes { Bytes }
import format
import json { Json }
import ./old_lists

// Reads a sketch, or any value that holds some, from bytes that any release wrote. Use this in
// place of `bytes.try_decode`, which refuses a list of sketches from before there was room.
pub fn try_decode<T: Bytes<bytes.Anywhere> + Owned>(saved: [u8]) -> T? {
  if bytes.try_decode<T>(saved) is some(value) { return value }

  var end = 0
  as_lists = try old_lists.without_tables(saved, edit end)
  if end == saved.size { bytes.try_decode<T>(as_lists) } else { none }
}

// The same for one value among several. If it's read, this moves `at` past it.
pub fn try_decode_at<T: Bytes<bytes.Anywhere> + Owned>(saved: [u8], edit at: Int) -> T? {
  var end = at
  value = bytes.try_decode_at<T>(saved, edit end) else {
    end = at
    try bytes.try_decode<T>(try old_lists.without_tables(saved, edit end))
  }

  at = end
  value
}

data Header { rows: Rows = 1024, seed: Seed = 0 }
data Message { settings: Header, volume: i128, counters: List<i128> }
data GroupedMessage { settings: Header, groups: Map<Text, Sketch> }

fn header_of(settings: Settings) -> Header {
  Header { rows: settings.rows, seed: Seed(settings.seed) }
}

fn Header.settings(self) -> Settings { Settings { rows: @rows, seed: u64(@seed) } }

fn fits_header(settings: Settings) -> Bool { header_of(settings).settings() == settings }

// Every format but JSON writes this as a u64.
type Seed = distinct u64

// A tool that reads numbers as floats keeps those under this, and may round the rest.
const first_inexact = 1 << 53

// A seed is in quotes only if a tool could round it, since earlier releases refuse a smaller one
// that is.
pub Seed is Json {
  fn put_to(self, edit out: json.Out, _: format.Levels) {
    if self < first_inexact { out.put_uint(u64(self)) } else { out.put_text("{self}") }
  }

  fn get_from<I: format.Reader of json.In>(edit input: I, _: format.Levels) -> Seed? {
    seed = parse_seed(try input.digits())
    Seed(try input.read_or_unfit(seed, "must be a whole number from 0 to 2^64 - 1"))
  }
}

// A tool may print a bare seed as a float, such as 1.2e7. A large one like that has been rounded.
fn parse_seed(number: Str) -> u64? {
  if number.to_u64() is some(seed) { return seed }
  float = try number.to_float()
  whole = try float.to_int(0, first_inexact - 1)
  if F64(whole) == float { u64(whole) } else { none }
}

pub Sketch is Bytes, Json

pub Sketch is StandIn {
  is_lossless = true
  rejection = "must have the size and counters of a real sketch"

  fn stand_in(self) -> Message {
    var counters = copy @counters
    if not fits_header(@settings) {
      counters.push(@settings.room)
      counters.push(@settings.longest_key)
    }

    Message { settings: header_of(@settings), volume: @volume, counters }
  }

  fn from_stand_in(take message: Message) -> Sketch? {
    var settings = message.settings.settings(), counters = take message.counters
    if counters.size > settings.rows {
      longest_key = try Size.of(try counters.pop())
      room = try Size.of(try counters.pop())
      if not can_be_counted(settings.rows, Table { seed: settings.seed, room, longest_key }) {
        return none
      }

      settings = Settings { ..settings, room, longest_key }
    }

    volume = message.volume
    if counters.size != settings.counter_count() or not (0 <= volume <= max_volume) { return none }
    limit = volume * weights.max_weight
    if not counters.all(counter => -limit <= counter <= limit) { return none }
    Sketch { settings, volume, counters }
  }
}

pub GroupedSketch is Bytes, Json

pub GroupedSketch is StandIn {
  is_lossless = true
  rejection = "must have the settings and groups of a real sketch"

  fn stand_in(self) -> GroupedMessage {
    GroupedMessage { settings: header_of(@settings), groups: @groups }
  }

  fn from_stand_in(take message: GroupedMessage) -> GroupedSketch? {
    claim every sent: GroupedSketch {
      if message.settings == header_of(sent.settings) and message.groups == sent.groups {
        result == sent
      }
    }

    var settings = message.settings.settings()
    for _, sketch in message.groups { settings = sketch.settings }

    if header_of(settings) != message.settings { return none }
    if message.groups.any((group, sketch) => group.has('/') or sketch.settings != settings) {
      return none
    }

    if message.groups.is_empty() and not can_have_no_groups(settings) { return none }
    GroupedSketch { settings, groups: message.groups }
  }
}
