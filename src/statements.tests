fn reading(statement: Str) -> Text { parse(statement).map(run => "{run}").join("; ") }

test "the usual ways to write a range all mean the same" {
  statement = each(
    "v.1(1950)-v.20(1969)",
    "v.1-20 (1950-1969)",
    "V.1-V.20(1950-1969)",
    "1(1950)-20(1969)",
    " Vol. 1 (1950) to vol. 20 (1969). ",
    "volumes 1–20 (1950–1969)//",
  )
  expect reading(statement) == "v.1 (1950) to v.20 (1969)"
}

test "a run can be open" {
  expect reading(each("v.3(1952)-", "v.3- (1952-)", "v.3 (1952) to present")) == "v.3 (1952) onward"
  expect reading(each("1997-", "1997-present", "(1997- )")) == "1997 onward"
}

test "commas and semicolons separate runs" {
  expect reading("v.1-5,7,9-10; v.12-") == "v.1 to v.5; v.7; v.9 to v.10; v.12 onward"
  expect reading("1950-1955, 1957") == "1950 to 1955; 1957"
}

test "issues" {
  expect reading(each("v.5:no.1-3(1954)", "v.5, no.1-no.3 (1954)", "5:1-3 (1954)"))
    == "v.5 no.1 (1954) to v.5 no.3 (1954)"
  expect reading("v.1:no.2(1950:Feb.)-v.3:no.4(1952:Sept./Oct.)")
    == "v.1 no.2 (February 1950) to v.3 no.4 (September 1952/October 1952)"
  expect reading("v.1-5:no.2,v.5:no.4-v.9") == "v.1 to v.5 no.2; v.5 no.4 to v.9"
}

test "dates" {
  expect reading("Mar. 1997-2003:June") == "March 1997 to June 2003"
  expect reading("v.1(1999/00)-v.2(2000/2001)") == "v.1 (1999/2000) to v.2 (2000/2001)"
  expect reading("v.1-v.20 (1969)") == "v.1 to v.20 (1969)"
  expect reading("v.1001-1200") == "v.1001 to v.1200"
}

test "a volume that ends at a month isn't taken to be whole" {
  expect parse("v.1(1950)-v.5(1954:June)") fails :ambiguous
}

test "a statement with anything unknown in it is refused whole" {
  statement = each(
    "",
    "Current issues only",
    "v.1-10, lacks v.3",
    "v.1-10 (incomplete)",
    "[v.1-10]",
    "n.s. v.1-4",
    "no.1-50",
    "195?-1960",
    "1950-69",
    "v.1-5,",
    "v.1-, v.5",
    "v.1(1950",
    "v.2(1951:spring)",
    "v.1-5, 1950-1959",
    "1950-1955, 57",
    "v.1:no.0",
    "v.99999999999999999999",
    "v.1-//",
    "v.1:pt.2",
  )
  expect parse(statement) fails :wording
}

test "a statement with two readings is refused" {
  statement = each(
    "v.5:no.1,3",
    "v.1-5,7-10 (1950-1959)",
    "v.1:no.2(1950)-20(1969)",
    "v.5:no.1-6, no.9",
    "v.1-5 (1950-)",
    "v.1- (1950-1960)",
    "1950/51-1960",
    "v.1(1950/55)",
  )
  expect parse(statement) fails :ambiguous
}

test "a year isn't taken for a volume or an issue" {
  expect parse(each("v.1(1950)-1969", "v.1-1969", "v.1:1950-v.5:1954")) fails :ambiguous
  expect reading("v.2010-v.2015") == "v.2010 to v.2015"
}

test "a range that runs backwards is refused" {
  expect parse(each("v.9-3", "1960-1950", "v.1(1960)-v.5(1950)", "v.5:no.4-2")) fails :backwards
}

const pieces = [
  "v.", "no.", "1", "12", "0", "1950", "2999", "(", ")", "-", ",", ":", "/", " ", "jan.", "present",
  "é",
]

test "any text is either refused or read as runs that go forwards" (choices: List<u8>) {
  statement = choices.map(choice => pieces[Int(choice) % pieces.size]).join("")
  found = parse(statement) catch _ { return }
  expect not found.is_empty() and found.all(run => not run.is_backwards())
}
