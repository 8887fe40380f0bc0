// How sketches are written as bytes or JSON, and which messages are refused.
//
// Releases from before there was room refuse bytes that have a field they don't know, so a message
// still has just their fields. Unless the room and the longest key are the defaults, they follow a
// sketch's counters. Those releases refuse such a sketch for its size, and so never misread one.
//
// A project that saves sketches records this code, and all that it calls. Any change to it, even to
// a private or local name, stops that project's next release until it runs `stet accept`. Comments,
// a function's claims and moves between parts are free. To check an edit, see that `stet accept`
// finds nothing new in this package.

part of tallygap

import bytes { Bytes }
import json { Json }

// The settings that the first version had.
data Header { rows: Rows = 1024, seed: Seed = 0 }
data Message { settings: Header, volume: i128, counters: List<i128> }
data GroupedMessage { settings: Header, groups: Map<Text, Sketch> }

fn header_of(settings: Settings) -> Header {
  Header { rows: settings.rows, seed: Seed(settings.seed) }
}

fn Header.settings(self) -> Settings { Settings { rows: @rows, seed: u64(@seed) } }

// Whether the room and the longest key are the defaults, so that a header says all that's needed.
fn fits_header(settings: Settings) -> Bool {
  claim result == (settings.room == 0 and settings.longest_key == 64)

  header_of(settings).settings() == settings
}

pub Sketch is Bytes, Json

pub Sketch is StandIn {
  is_lossless = true
  rejection = "must have the size and counters of a real sketch"

  fn stand_in(self) -> Message {
    var counters = copy @counters
    if not fits_header(@settings) {
      counters.push(@settings.room)
      counters.push(@settings.longest_key)
    }

    Message { settings: header_of(@settings), volume: @volume, counters }
  }

  fn from_stand_in(take message: Message) -> Sketch? {
    var settings = message.settings.settings(), counters = take message.counters
    if counters.size > settings.rows {
      longest_key = try Size.of(try counters.pop())
      room = try Size.of(try counters.pop())
      if not can_be_counted(settings.rows, Table { seed: settings.seed, room, longest_key }) {
        return none
      }

      settings = Settings { ..settings, room, longest_key }
    }

    volume = message.volume
    if counters.size != settings.counter_count() or not (0 <= volume <= max_volume) { return none }
    limit = volume * weights.max_weight
    if not counters.all(counter => -limit <= counter <= limit) { return none }
    Sketch { settings, volume, counters }
  }
}

// 16 MiB of counters.
const max_rows_without_groups = 1 << 20

// Whether a grouped sketch with these settings can be sent with no groups. If it can't, a new one
// starts with the empty group "", which changes no distance or list. There are two reasons for
// that:
// - Only a group's counters carry a room or a longest key, since a header has no field for them.
// - A group has a counter for each row, so a message with one is as long as the sketch that it
//   describes. A few bytes with none could ask for any amount of memory.
fn can_have_no_groups(settings: Settings) -> Bool {
  settings.rows <= max_rows_without_groups and fits_header(settings)
}

pub GroupedSketch is Bytes, Json

pub GroupedSketch is StandIn {
  is_lossless = true
  rejection = "must have the settings and groups of a real sketch"

  fn stand_in(self) -> GroupedMessage {
    GroupedMessage { settings: header_of(@settings), groups: @groups }
  }

  fn from_stand_in(take message: GroupedMessage) -> GroupedSketch? {
    claim every sent: GroupedSketch {
      if message.settings == header_of(sent.settings) and message.groups == sent.groups {
        result == sent
      }
    }

    // The header has no room or longest key, so the settings come from a group if there is one.
    // This keeps the last one's, but any would do, since they're all checked against those below.
    var settings = message.settings.settings()
    for _, sketch in message.groups { settings = sketch.settings }

    if header_of(settings) != message.settings { return none }
    if message.groups.any((group, sketch) => group.has('/') or sketch.settings != settings) {
      return none
    }

    if message.groups.is_empty() and not can_have_no_groups(settings) { return none }
    GroupedSketch { settings, groups: message.groups }
  }
}
