import ./helpers { reading_of, today }

fn printed(fields: Str) -> List<Text> {
  lines(reading_of(fields).holdings, today).map(line => "{line}")
}

test "a place's runs are joined on its first holding's line" {
  fields = "852 $b Main | 866 $a v.9(1958)-v.12(1961) | 852 $b Annex | 866 $a v.13"
    + "| 852 $b Main | 866 $a v.15(1964)- | 866 $a v.1(1950)-v.8(1957)"
  expect printed(fields)
    == ["Print (Main): v.1 (1950) to v.12 (1961); v.15 (1964) onward", "Print (Annex): v.13"]
}

test "a holding that's alone keeps its runs as recorded" {
  expect printed("866 $a v.5-9, v.1-4 | 856 $3 v.10")
    == ["Print: v.5 to v.9; v.1 to v.4", "Online: v.10"]
}

test "numbering that starts again stays apart on its line" {
  expect printed("866 $a v.1-20 (1980-1999) | 866 $a v.1-10 (1950-1959)")
    == ["Print: v.1 (1950) to v.10 (1959); v.1 (1980) to v.20 (1999)"]
}

test "a shared embargo is named once, in the first holding's words, and cuts no run" {
  expect printed("856 $3 2000-2026 $e P1Y | 856 $3 2027- $e {each("1 year", "12 months")}")
    == ["Online: 2000 onward, except the most recent 1 year"]
}

test "no run is put under an embargo that would change what it offers" {
  expect printed("856 $3 2020-2026 | 856 $3 2027- $e P1Y | 856 $3 2010-2019")
    == ["Online: 2010 to 2026", "Online: 2027 onward, except the most recent 1 year"]
  expect printed("856 $3 2000- $e 5 years | 856 $3 2010- $e 5-year moving wall") == [
    "Online: 2000 onward, except the most recent 5 years",
    "Online: 2010 onward, except this year and the 5 years before",
  ]
}

test "back issues that no embargo touches share the line of those that one does" {
  (back, recent) =
    ("856 $3 v.1(1950)-v.47(1996) {each("", "$e 5 years")}", "856 $3 v.48(1997)- $e P1Y")
  expect printed(each("{back} | {recent}", "{recent} | {back}"))
    == ["Online: v.1 (1950) onward, except the most recent 1 year"]
}

test "an embargo that withholds nothing isn't passed on to a run that it would cut" {
  expect printed("856 $3 1950-1996 $e P1Y | 856 $3 1997-") == ["Online: 1950 onward"]
}

test "a run only goes under another embargo if its last month is wholly past it" {
  recent = "856 $3 2027- $e 12 months"
  expect printed("856 $3 1950-Dec. 2025 | {recent}")
    == ["Online: 1950 to December 2025; 2027 onward, except the most recent 12 months"]
  back = each("1950-Jan. 2026", "v.1-47", "1950-2023 $e 5 years")
  expect printed("856 $3 {back} | {recent}").size == 2
}

test "a place whose embargoes clash has each line where its first holding is" {
  expect printed("856 $3 2000- $e P1Y | 866 $a v.1 | 856 $3 2026- | 856 $3 1990-1999 $e 12 months")
    == ["Online: 1990 onward, except the most recent 1 year", "Print: v.1", "Online: 2026 onward"]
}
