import ./layout { Layout }
import ./tests/helpers { box, in_bay, usual }

test "a crane has no lift while its younger work waits for a harmless place" {
  stock = [in_bay(0, box(1)), in_bay(1, box(2)), in_bay(1, box(3))]
  var yard = Yard.new(Layout { ..usual, bays: 2 }, stock)
  yard.request(:sea, 1)
  yard.request(:land, 2)
  expect propose(yard, :land, reassigned: none) is none
}
