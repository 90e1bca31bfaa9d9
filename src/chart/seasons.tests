import ../helpers { between, date, day, passage, voyage_from }
import ../season { Season }

fn year_from(first: Str) -> Layout {
  Layout.covering(voyage_from(first, [passage(0, 0, days: 1)]), last: date(first), left: 100)
}

test "a band has each month's score and shade, from the month of the start" {
  leg = passage(0, 0, days: 1, scores: [0, 1, 2, 3, 4, 5, 6, 7, 8, 9, 10, 10])
  year = year_from("2027-11-20")
  drawn = band(year, leg, 0).xml() + score_numbers(year, leg, 0).xml()
  scores = [10, 10, 0, 1, 2, 3, 4, 5, 6, 7, 8, 9]
  expect drawn.split_text("fill='").list()[1..].map(rest => rest.cut('\'').0)
    == scores.map(score => shade(score))
  expect drawn.split_text("class='score'")
      .list()[1..]
      .map(rest => rest.cut('>').1?.cut('<').0.to_int())
    == scores.map(score => some(score))
}

test "a season that wraps is hatched in one piece, and joins those that it touches" {
  gales = Season { ..between("11-15", "02-29"), name: "gales" }
  ice = Season { ..between("02-01", "03-10"), name: "ice" }
  leg = passage(0, 0, days: 1, forbidden: [gales, ice, between("05-20", "06-02")])
  expect closures(year_from("2027-06-09"), leg) == [
    Closure { first_day: day("2027-06-01"), last_day: day("2027-06-02"), names: [] },
    Closure { first_day: day("2027-11-15"), last_day: day("2028-03-10"), names: ["gales", "ice"] },
    Closure { first_day: day("2028-05-20"), last_day: day("2028-05-31"), names: [] },
  ]
}

test "the timeline stops at the end of the calendar" {
  expect year_from("9999-11-20").months().size == 2
}
