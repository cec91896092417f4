// The shape of a block, and where things are along its track.
//
// A position on the track is counted in bays. Bay 0 is the one nearest the sea.
//
//     sea transfer      sea half    handover bays    land half      land transfer
//         -gap        0  1  2  3        4  5        6  7  8  9         9 + gap

// An end of the block, and the crane that serves it. Ships are at the sea end and trucks at the
// land end.
pub type Side = sea | land

pub fn Side.other(self) -> Side {
  claim result != self

  match self {
    :sea => :land
    :land => :sea
  }
}

// Where a stack stands. Bays and rows are counted from 0.
pub data Slot { bay: Int, row: Int }

// Where a crane can pick a container up or set it down.
pub type Place = stack(Slot) | transfer(Side)

pub data Layout {
  bays: Int,           // The number of stacks along the track, from 1 to 1,000.
  rows: Int,           // The number of stacks across it, from 1 to 100.
  tiers: Int,          // The height limit of a stack, from 1 to 100.
  safety_gap: Int,     // The least distance between the cranes, from 1 to 1,000 bays.
  handover_bays: Int,  // How many bays in the middle are for handovers, from 1 to all of them.
}

// The upper limits are far beyond any real block. They keep a slip from filling the host's memory.
pub fn Layout.is_valid(self) -> Bool {
  1 <= @bays <= 1000
    and 1 <= @rows <= 100
    and 1 <= @tiers <= 100
    and 1 <= @safety_gap <= 1000
    and 1 <= @handover_bays <= @bays
}

pub type ValidLayout = Layout where it.is_valid()

pub fn Layout.has(self, slot: Slot) -> Bool { 0 <= slot.bay < @bays and 0 <= slot.row < @rows }

// Returns the position of a transfer point. It's a whole safety gap from the block, so a crane that
// stands there lets the other one reach every bay.
pub fn Layout.end(self, side: Side) -> Int {
  require @is_valid()

  match side {
    :sea => -@safety_gap
    :land => @bays - 1 + @safety_gap
  }
}

pub fn Layout.position(self, place: Place) -> Int {
  require @is_valid()

  match place {
    :stack(slot) => slot.bay
    :transfer(side) => @end(side)
  }
}

// Returns whose half a bay is in, or none for a handover bay.
pub fn Layout.half(self, bay: Int) -> Side? {
  require @is_valid()

  first = (@bays - @handover_bays) / 2
  if bay < first { :sea } else if bay < first + @handover_bays { none } else { :land }
}

pub fn Layout.is_handover(self, slot: Slot) -> Bool {
  require @is_valid()

  @half(slot.bay) is none
}

pub fn Layout.is_in_sea_half(self, slot: Slot) -> Bool {
  require @is_valid()

  @half(slot.bay) == :sea
}

// Returns the end that a bay is nearer to. A bay in the very middle goes to the sea.
pub fn Layout.nearer_side(self, bay: Int) -> Side {
  require @is_valid()

  if bay <= (@bays - 1) / 2 { :sea } else { :land }
}

// Returns how many containers the block takes. It keeps just enough room to dig out the bottom of a
// full stack.
pub fn Layout.capacity(self) -> Int {
  require @is_valid()

  @bays * @rows * @tiers - (@tiers - 1)
}
