const usual = Layout { bays: 10, rows: 2, tiers: 3, safety_gap: 2, handover_bays: 2 }

test "a transfer point is a safety gap beyond the last bay" {
  expect usual.position(:transfer(:sea)) == -2
  expect usual.position(:stack(Slot { bay: 9, row: 1 })) == 9
  expect usual.position(:transfer(:land)) == 11
}

fn halves(layout: Layout) -> Text {
  List.filled_by(layout.bays, bay => layout.half(bay)?.name else "-").join(" ")
}

test "the handover bays are in the middle" {
  expect halves(usual) == "sea sea sea sea - - land land land land"
  expect halves(Layout { ..usual, bays: 5 }) == "sea - - land land"
  expect halves(Layout { ..usual, bays: 2 }) == "- -"
}

test "the capacity leaves room to dig" {
  expect usual.capacity() == 58
  expect Layout { ..usual, tiers: 1 }.capacity() == 20
  expect Layout { ..usual, bays: 1, rows: 1, handover_bays: 1 }.capacity() == 1
}

test "each of a layout's numbers has a range" {
  expect usual.is_valid()
  expect Layout {
    bays: 1000,
    rows: 100,
    tiers: 100,
    safety_gap: 1000,
    handover_bays: 1000,
  }.is_valid()

  expect not Layout { ..usual, bays: each(0, 1001) }.is_valid()
  expect not Layout { ..usual, rows: each(0, 101) }.is_valid()
  expect not Layout { ..usual, tiers: each(0, 101) }.is_valid()
  expect not Layout { ..usual, safety_gap: each(0, 1001) }.is_valid()
  expect not Layout { ..usual, handover_bays: each(0, 11) }.is_valid()
}
