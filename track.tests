import ./layout { Layout }

const usual = Layout { bays: 10, rows: 1, tiers: 3, safety_gap: 2, handover_bays: 2 }

test "a crane can reach every bay while the other is at its own end, and no further" {
  track = Track.new(usual)
  expect track.is_free(:sea, Range { low: -2, high: 9 })
  expect track.is_free(:land, Range { low: 0, high: 11 })
  expect not track.is_free(:sea, each(Range.at(-3), Range.at(10)))
  expect not track.is_free(:land, each(Range.at(-1), Range.at(12)))
}

test "a range is free at exactly the safety gap from the other crane's" {
  var track = Track.new(usual)
  track.grant(:sea, Range { low: -2, high: 4 })
  expect track.is_free(:land, Range { low: 6, high: 11 })
  expect not track.is_free(:land, Range { low: 5, high: 11 })
}

test "a crane that gives way goes no further than it has to" {
  var track = Track.new(usual)
  wanted = Range { low: 3, high: 11 }
  expect track.refuge(:sea, wanted) == 1
  expect track.refuge(:land, Range { low: -2, high: 9 }) == 11

  track.grant(:sea, Range.at(1))
  expect track.is_free(:land, wanted)
}
