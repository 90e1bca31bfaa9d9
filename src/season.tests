import ./helpers { between, date }

fn covered_days(season: Season, year: Int) -> Int {
  date("{year}-01-01").through(date("{year}-12-31")).count(day => season.covers(day))
}

test "a season includes both of its ends" {
  hurricanes = between("06-01", "11-30")
  expect hurricanes.covers(date(each("2027-06-01", "2027-08-31", "2031-11-30")))
  expect not hurricanes.covers(date(each("2027-05-31", "2027-12-01", "2028-01-01")))
}

test "a season wraps around the new year" {
  cyclones = between("11-15", "04-10")
  expect cyclones.covers(date(each("2027-11-15", "2027-12-31", "2028-01-01", "2028-04-10")))
  expect not cyclones.covers(date(each("2027-11-14", "2028-04-11", "2028-07-01")))
}

test "a season can be one day, or all but one, or the whole year" {
  expect covered_days(between("03-10", "03-10"), 2027) == 1
  expect covered_days(between("03-10", "03-08"), 2027) == 364
  expect covered_days(between("03-10", "03-09"), 2027) == 365
}

test "February 29 only counts in a leap year" {
  expect covered_days(between("02-29", "02-29"), 2027) == 0
  expect covered_days(between("02-29", "02-29"), 2028) == 1
  expect covered_days(between("02-29", "03-02"), 2027) == 2
}

expect end_of_month(2) == month_day(2, 29)
expect month_day(2, 30) is none
expect month_day(1, 0) is none
