// The laws about sending a sketch: each is accepted at the other end, just as it was sent.
//
// For bytes, they're about the real writer and readers. For JSON they can't quite be, since std's
// laws leave out any type that holds a line that's written by hand, as a seed's is, and none of
// std's own spellings writes and reads just what that does. So they go through a model of the
// message, whose seed is spelled by std. The rest is real: both stand-ins, std's writer and reader,
// and `parse_seed`. That a sketch's JSON is the model's, and is read alike, is tested in
// sending.tests.

part of tallygap

type Format = bytes | json

data Unreadable {}

fn Sketch.sent_as(self, format: Format) -> Sketch fails Unreadable {
  claim succeeds and result == self

  received = match format {
    :bytes => bytes.try_decode<Sketch>(bytes.encode(self))
    :json => json.try_decode<JsonSketch>(json.encode(@as_json()))?.received()
  }

  received else fail Unreadable {}
}

fn GroupedSketch.sent_as(self, format: Format) -> GroupedSketch fails Unreadable {
  claim succeeds and result == self

  received = match format {
    :bytes => bytes.try_decode<GroupedSketch>(bytes.encode(self))
    :json => json.try_decode<JsonGrouped>(json.encode(@as_json()))?.received()
  }

  received else fail Unreadable {}
}

// This package's own reader accepts them too.
pub proof fn try_decode_reads_them_back(plain: Sketch, grouped: GroupedSketch) {
  claim try_decode<Sketch>(bytes.encode(plain)) == plain
  claim try_decode<GroupedSketch>(bytes.encode(grouped)) == grouped
}

// The model. These have the fields of Header, Message and GroupedMessage.
data JsonHeader { rows: Rows, seed: JsonSeed }
data JsonSketch is Json { settings: JsonHeader, volume: i128, counters: List<i128> }
data JsonGrouped is Json { settings: JsonHeader, groups: Map<Text, JsonSketch> }

type JsonSeed = bare(u64) | quoted(Text)
JsonSeed is Json { tag = :untagged }

fn Header.as_json(self) -> JsonHeader {
  claim result.received() == self

  seed = u64(@seed)
  JsonHeader { rows: @rows, seed: if seed < 1 << 53 { :bare(seed) } else { :quoted("{seed}") } }
}

fn JsonHeader.received(self) -> Header? {
  digits = match @seed {
    :bare(seed) => "{seed}"
    :quoted(text) => text
  }

  Header { rows: @rows, seed: Seed(try parse_seed(digits)) }
}

fn Sketch.as_json(self) -> JsonSketch {
  claim result.received() == self

  Message { settings, volume, counters } = @stand_in()
  JsonSketch { settings: settings.as_json(), volume, counters }
}

fn JsonSketch.received(self) -> Sketch? {
  settings = try @settings.received()
  Sketch.from_stand_in(Message { settings, volume: @volume, counters: @counters })
}

fn GroupedSketch.as_json(self) -> JsonGrouped {
  claim result.settings.received() == header_of(@settings)
  claim every group: Text { result.groups.has(group) == @groups.has(group) }
  claim every group, model in result.groups { model.received() == @groups.get(group) }

  message = @stand_in()
  var groups = Map<Text, JsonSketch>()
  for group, sketch in message.groups { groups[group] = sketch.as_json() }
  JsonGrouped { settings: message.settings.as_json(), groups }
}

fn JsonGrouped.received(self) -> GroupedSketch? {
  claim every sent: GroupedSketch {
    if @settings.received() == header_of(sent.settings)
        and every group: Text { @groups.has(group) == sent.groups.has(group) }
        and every group, model in @groups { model.received() == sent.groups.get(group) } {
      result == sent
    }
  }

  var groups = Map<Text, Sketch>()
  for group, model in @groups {
    invariant every name: Text {
      groups.has(name) == (@groups.has(name) and not _rest.has(name))
    }

    invariant every name, done in @groups { _rest.has(name) or done.received() == groups.get(name) }

    groups[group] = try model.received()
  }

  GroupedSketch.from_stand_in(GroupedMessage { settings: try @settings.received(), groups })
}
