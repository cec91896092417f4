// Shares the track between the two cranes. Only this module can change what a crane is granted.

import ./layout { Side, ValidLayout }

// A stretch of track, including both of its ends.
pub data Range { low: Int, high: Int }

pub fn Range.at(position: Int) -> Range { Range { low: position, high: position } }

pub fn Range.has(self, position: Int) -> Bool { @low <= position <= @high }

pub fn Range.including(self, position: Int) -> Range {
  Range { low: min(@low, position), high: max(@high, position) }
}

// The range that each crane may move in. A crane that's at rest has just the position it stands at.
pub type Track {
  pub readonly layout: ValidLayout,
  pub readonly sea: Range,
  pub readonly land: Range,
}
  claim @layout.end(:sea) <= @sea.low <= @sea.high
  claim @land.low <= @land.high <= @layout.end(:land)
  // **Safety gap.**
  claim @sea.high + @layout.safety_gap <= @land.low

// Each crane starts at its own transfer point.
pub fn Track.new(layout: ValidLayout) -> Track {
  Track { layout, sea: Range.at(layout.end(:sea)), land: Range.at(layout.end(:land)) }
}

pub fn Track.granted(self, crane: Side) -> Range {
  match crane {
    :sea => @sea
    :land => @land
  }
}

// Returns whether a range is on the track, and a safety gap away from the other crane's.
pub fn Track.is_free(self, crane: Side, range: Range) -> Bool {
  match crane {
    :sea => @layout.end(:sea) <= range.low <= range.high <= @land.low - @layout.safety_gap
    :land => @sea.high + @layout.safety_gap <= range.low <= range.high <= @layout.end(:land)
  }
}

// Replaces a crane's range.
pub fn Track.grant(edit self, crane: Side, range: Range) {
  proved require @is_free(crane, range)
  claim @granted(crane) == range and @granted(crane.other()) == (old self).granted(crane.other())
  claim @layout == old @layout

  match crane {
    :sea => @sea = range
    :land => @land = range
  }
}

// Returns the nearest position to `goal` that keeps a crane a safety gap from the other's range.
pub fn Track.nearest_free(self, crane: Side, goal: Int) -> Int {
  match crane {
    :sea => min(goal, @refuge(:sea, @land))
    :land => max(goal, @refuge(:land, @sea))
  }
}

// Returns the nearest position at which a crane leaves the other one free to have `wanted`.
pub fn Track.refuge(self, crane: Side, wanted: Range) -> Int {
  require @layout.end(:sea) <= wanted.low <= wanted.high <= @layout.end(:land)

  match crane {
    :sea => wanted.low - @layout.safety_gap
    :land => wanted.high + @layout.safety_gap
  }
}
