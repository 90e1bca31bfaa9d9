import ./helpers { between, promised }

test "a sailing time is at least one whole day" {
  expect sailing_days("10 days") == 10
  expect sailing_days("1 day") == 1
  expect sailing_days(
    each("", "10", "0 days", "-1 days", "1.5 days", "2 weeks", "99999999999999999999 days")
  ) is none
}

test "a stay is a range of whole weeks, or an exact number" {
  expect stay("0 to 6 weeks") == Stay { min_weeks: 0, max_weeks: 6 }
  expect stay("1 week") == Stay { min_weeks: 1, max_weeks: 1 }
  expect stay(each("", "2 to 6", "6 to 2 weeks", "2 to 6 days", "2.5 weeks", "-1 to 2 weeks"))
    is none
}

test "there are twelve scores from 0 to 10" {
  expect scores("0 1 2 3 4 5\t6 7  8 9 10 0") == [0, 1, 2, 3, 4, 5, 6, 7, 8, 9, 10, 0]
  expect scores("1 1 1 1 1 1 1 1 1 1 1" + each("", " 11", " -1", " x", " 1 1")) is none
}

test "a season is given by days or by whole months" {
  expect forbidden_season("Nov 15 to april 10") == between("11-15", "04-10")
  expect forbidden_season("Dec to Feb") == between("12-01", "02-29")
  expect forbidden_season("May to May") == between("05-01", "05-31")
  expect forbidden_season("Jun to Nov 15: storms: big ones")
    == Season { ..between("06-01", "11-15"), name: "storms: big ones" }
}

test "a malformed season is refused" {
  expect forbidden_season(
    each(
      "",
      "Jun",
      "Jun to",
      "Ju to Nov",
      "Jun 31 to Nov",
      "Jun 0 to Nov",
      "Jun to Feb 30",
      "Jun to Jul to Aug",
      "Jun to Nov hurricanes",
    )
  ) is none
}

test "a date is `from` or `by` a day, and may have a name" {
  expect promise(:leave, "from  2028-02-29") == promised(:leave, :earliest, "2028-02-29")
  expect promise(:arrive, "by 2027-10-10 : flight: 10:30")
    == promised(:arrive, :latest, "2027-10-10", "flight: 10:30")
}

test "a malformed date is refused" {
  expect promise(
    :leave,
    each(
      "",
      "by",
      "2027-10-10",
      "on 2027-10-10",
      "by: 2027-10-10",
      "by 2027-02-29",
      "by 2027-6-1",
      "by Oct 10",
      "by 2027-10-10 canal",
      "from 2027-10-01 by 2027-10-10",
    ),
  ) is none
}
