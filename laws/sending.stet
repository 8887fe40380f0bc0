// The laws about sending a sketch.

part of tallygap

type Format = bytes | json

data Unreadable {}

// Every sketch is accepted at the other end, just as it was sent. For JSON that's only tested,
// since the prover knows nothing of a line that's written by hand, as a seed's is.
fn Sketch.sent_as(self, format: Format) -> Sketch fails Unreadable {
  claim if format == :bytes { succeeds and result == self }

  received = match format {
    :bytes => bytes.try_decode<Sketch>(bytes.encode(self))
    :json => json.try_decode<Sketch>(json.encode(self))
  }

  received else fail Unreadable {}
}

fn GroupedSketch.sent_as(self, format: Format) -> GroupedSketch fails Unreadable {
  claim if format == :bytes { succeeds and result == self }

  received = match format {
    :bytes => bytes.try_decode<GroupedSketch>(bytes.encode(self))
    :json => json.try_decode<GroupedSketch>(json.encode(self))
  }

  received else fail Unreadable {}
}

// This package's own reader accepts them too.
pub proof fn try_decode_reads_them_back(plain: Sketch, grouped: GroupedSketch) {
  claim try_decode<Sketch>(bytes.encode(plain)) == plain
  claim try_decode<GroupedSketch>(bytes.encode(grouped)) == grouped
}
