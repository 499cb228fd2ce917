fn Tally.numbers(self) -> (Int, Int, Int, Int) { (@checks, @failing, @worst, @total) }

test "only failing checks add to a total" {
  var totals = Totals()
  for slack in [-30, 500, 0, -5] { totals.add(:setup, slack) }
  for slack in [-40, 7] { totals.add(:hold, slack) }
  expect totals.setup.numbers() == (4, 2, -30, -35)
  expect totals.hold.numbers() == (2, 1, -40, -40)
  expect totals.both.numbers() == (6, 3, -40, -75)
}

test "checks that all pass have no negative slack" {
  var totals = Totals()
  totals.add(:setup, 12)
  expect totals.both.numbers() == (1, 0, 0, 0)
}

test "a total has room down to the least Int" {
  var totals = Totals()
  totals.add(:hold, Int.min_value() + 1)
  expect totals.both.has_room_for(-1) and totals.both.has_room_for(Int.max_value())
  expect not totals.both.has_room_for(-2)
}
