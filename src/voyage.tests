import ./helpers { between, day, passage }

test "the days of departure and arrival both have to be outside the season" {
  crossing = passage(0, 0, days: 10, forbidden: [between("06-01", "11-30")])
  expect crossing.can_leave_on(day("2027-05-21"))
  expect not crossing.can_leave_on(day("2027-05-22"))
  expect not crossing.can_leave_on(day("2027-11-30"))
  expect crossing.can_leave_on(day("2027-12-01"))
}

test "a passage can't sail through a season that's shorter than itself" {
  crossing =
    passage(0, 0, days: 30, forbidden: [between("07-01", "07-02"), between("12-31", "01-01")])
  expect not crossing.can_leave_on(day(each("2027-06-20", "2027-12-20")))
  expect crossing.can_leave_on(day("2028-01-02"))
}

test "each day of sailing earns its own month's score" {
  crossing = passage(0, 0, days: 10, scores: [1, 2, 3, 0, 0, 0, 0, 0, 0, 0, 0, 9])
  expect crossing.score(day("2027-12-01")) == 90
  expect crossing.score(day("2027-12-28")) == 4 * 9 + 6 * 1
  expect crossing.score(day("2027-02-20")) == 9 * 2 + 1 * 3
  expect crossing.score(day("2028-02-20")) == 10 * 2
}
