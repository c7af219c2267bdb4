fn volume(number: Volume, issue: IssueNumber? = none, year: time.Year? = none) -> Point {
  Point { numbering: Numbering { volume: number, issue }, period: year.map(y => Period.of(y)) }
}

fn date(year: time.Year, month: time.Month? = none) -> Point {
  Point { period: Period.of(year, month) }
}

test "a point prints what it has" {
  expect "{volume(5)}" == "v.5"
  expect "{volume(5, 2, 1954)}" == "v.5 no.2 (1954)"
  expect "{date(1954, 12)}" == "December 1954"
}

test "a volume reaches the next one, but an issue only reaches the next issue" {
  expect volume(5).reaches(each(volume(5), volume(6), volume(6, 1)))
  expect not volume(5).reaches(each(volume(7), volume(6, 2)))
  expect volume(5, 12).reaches(volume(5, 13))
  expect not volume(5, 12).reaches(each(volume(5, 14), volume(6), volume(6, 1)))
}

test "volumes don't meet if their years are apart" {
  expect volume(5, year: 1954).reaches(volume(6, year: 1955))
  expect not volume(5, year: 1954).reaches(volume(6, year: 1956))
  expect not volume(5, year: 1954).reaches(volume(2, year: 1955))
}

test "a volume may be only part of its year" {
  expect date(1954).reaches(date(1955))
  expect volume(5, year: 1954).reaches(date(1954))
  expect not volume(5, year: 1954).reaches(date(1955))
  expect date(1954).starts_by(volume(5, year: 1954))
  expect not volume(5, year: 1954).starts_by(date(1954))
}

test "a volume with no year can't be compared with a year" {
  (a, b) = each((volume(5), date(1954)), (date(1954), volume(5)))
  expect not a.starts_by(b) and not a.ends_by(b) and not a.reaches(b)
}
