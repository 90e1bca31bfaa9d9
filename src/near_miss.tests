import ./helpers { between, day, passage, promised }

fn mondays() -> List<Int> { List.filled_by(4, week => day("2027-03-01") + 7 * week) }

test "the worst miss counts, and not the sum of them" {
  dates = [
    promised(:leave, :latest, "2027-03-01"),
    promised(:arrive, :latest, "2027-03-03"),
    promised(:leave, :earliest, "2027-03-17"),
  ]
  expect nearest(passage(0, 3, days: 2, promises: dates), mondays())
    == NearMiss { departure: day("2027-03-08"), days: 9 }
}

test "of two days that come as near, the earlier is given" {
  dates = [promised(:leave, :earliest, "2027-03-12"), promised(:leave, :latest, "2027-03-11")]
  expect nearest(passage(0, 3, days: 2, promises: dates), each(mondays(), mondays().reversed()))
    == NearMiss { departure: day("2027-03-08"), days: 4 }
}

test "only a safe day is given, however near another comes" {
  dates = [promised(:leave, :latest, "2027-03-01")]
  expect nearest(
    passage(0, 3, 2, forbidden: [between("02-01", "03-08")], promises: dates),
    mondays(),
  ) == NearMiss { departure: day("2027-03-15"), days: 14 }
  expect nearest(
    passage(0, 3, 2, forbidden: [between("02-01", "03-22")], promises: dates),
    mondays(),
  ) is none
}
