test "the seconds that are left are rounded up, and a turn that has yet to be ended has one" {
  (elapsed, left) = each((0s, 3), (999ms, 3), (1s, 2), (1_999_999us, 2), (2s, 1), (3s, 1), (5s, 1))
  began = Clock.monotonic()
  expect Hourglass(Turn { round: 1, seat: 0 }, began, 3).seconds_left(began + elapsed) == left
}
