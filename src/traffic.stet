// Counts of the bytes that move between a target's memory and a draw.

pub data Transfer { read: Int = 0, written: Int = 0 }

pub fn Transfer.total(self) -> Int { @read + @written }

pub fn Transfer.add(edit self, other: Transfer) {
  @read += other.read
  @written += other.written
}

pub data Traffic {
  color: Transfer = Transfer {},
  depth: Transfer = Transfer {},

  // For comparison: what those would be if every tile that's been drawn on were expanded.
  uncompressed_color: Transfer = Transfer {},
  uncompressed_depth: Transfer = Transfer {},
}

// All the bytes that really moved.
pub fn Traffic.total(self) -> Int { @color.total() + @depth.total() }

pub fn Traffic.add(edit self, other: Traffic) {
  @color.add(other.color)
  @depth.add(other.depth)
  @uncompressed_color.add(other.uncompressed_color)
  @uncompressed_depth.add(other.uncompressed_depth)
}
