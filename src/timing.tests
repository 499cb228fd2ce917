fn check_of(kind: Kind, arrival: Int, required: Int) -> Check {
  Check { kind, clock: "core", route: Route { start: "a", end: "b" }, arrival, required }
}

test "with no multicycle, slack is the distance to the required time" {
  expect check_of(:setup, 900, 950).slack(1000, none) == 50
  expect check_of(:setup, 951, 950).slack(1000, none) == -1
  expect check_of(:hold, 80, 30).slack(1000, none) == 50
  expect check_of(:hold, -10, 30).slack(1000, none) == -40
}

test "three cycles move setup by three periods and hold by two" {
  expect check_of(:setup, 4000, 950).slack(1000, 3) == -50
  expect check_of(:hold, 2100, 30).slack(1000, 3) == 70
}

test "one cycle moves setup and leaves hold alone" {
  expect edge_shift(:setup, 1000, 1) == 1000
  expect edge_shift(:hold, 1000, 1) == 0
}

test "the largest numbers give an exact slack" {
  most = Int.max_value()
  expect check_of(:setup, Int.min_value(), most).slack(most, most)
    == i128(most) * most + most + most + 1
}
