import ./helpers { record }

const monthly = "$a v. $b no. $u 12 $i (year) $j (month)"
const seasonal = "$a v. $b no. $i (year) $j (season)"
const dated = "$a (year) $b (month)"

fn spelled(captions: Str, values: Str) -> Text? {
  spell(record("863 $8 1.2 {values}").fields[0], record("853 $8 1 {captions}").fields)
}

test "a value is single, a range or open" {
  expect spelled(monthly, "$a 1-3 $b 2-4 $i 1950-1952 $j 04-10")
    == "v.1:no.2(1950:April)-v.3:no.4(1952:October)"
  expect spelled(monthly, "$i 1954 $b 1-2 $a 5") == "v.5:no.1(1954)-v.5:no.2(1954)"
  expect spelled(monthly, "$a 11- $i 1960-") == "v.11(1960)-"
}

test "dates may stand alone" {
  expect spelled(dated, "$a 1990-1995 $b 3-12") == "1990:March-1995:December"
  expect spelled(monthly, "$i 1990-") == "1990-"
}

test "only the captions that are used matter, in any of their spellings" {
  captions = "$a {each("v", "V.", "vol.", "Volumes")} $b {each("no.", "Issue", "iss")} $c pt. $i ?"
  expect spelled(captions, "$a 5 $b 2 $p 3901 $t 2 $w g $x A $z B") == "v.5:no.2-v.5:no.2"
}

test "a season is only ignored beside an issue" {
  expect spelled(seasonal, "$a 5- $b 2- $i 1954- $j {each("22", "22-", "21/22")}")
    == "v.5:no.2(1954)-"
  expect spelled(seasonal, "$a 5 $i 1954 $j 22") is none
}

test "any other value or subfield isn't understood" {
  value = each("", "-", "-5", "1-3-5", "1--", "1,3", "1,", "1/2", "5a", "+5", "[5]", "1 - 3", "é")
  expect spelled(monthly, "$a {value}") is none
  for values in [
    "", "$z Lost", "$a 1 $a 3", "$a 1 $b", "$a 1 $c 2", "$a 1 $u 2", "$a 1 $8 1.3",
    "$a 11- $i 1960", "$a 11-12 $i 1960-", "$a 1 $i 1950/1951", "$i 1950 $j 00", "$i 1950 $j 13",
    "$i 1950 $j May",
  ] {
    expect spelled(monthly, values) is none
  }
}

test "any other caption isn't understood" {
  captions = each(
    "$a new ser.:v. $b no. $i (year)",
    "$a no. $b v. $i (year)",
    "$a v.. $b no. $i (year)",
    "$a v. $b pt. $i (year)",
    "$a v. $b no. $i year",
    "$a v. $b no.",
    "$a v. $a no. $b no. $i (year)",
    "$a v. $b (month) $i (year)",
    "$a v. $b (season) $i (year)",
    "$a (year) $b (month) $i (year)",
  )
  expect spelled(captions, "$a 1990 $b 2 $i 1990") is none
}

test "a year is never taken for a volume" {
  expect spelled(dated, "$a {each("95", "1-5", "1599-", "3000")}") is none
  expect spelled(monthly, "$i 50-55") is none
}

test "a field uses the one set of captions with its number" {
  candidates =
    record("853 $8 1 $a v. | 853 $8 11 $a (year) | 853 $8 2 $a v. | 853 $8 2 $a v. | 853 $8 $a v.")
  spellings = ["$8 1.11", "$8 11.1", "$8 2.1", "$8 3.1", "$8 .1", "$8", ""].map(
    link => spell(record("863 {link} $a 1990-").fields[0], candidates.fields) else "none"
  )
  expect spellings == ["v.1990-", "1990-", "none", "none", "none", "none", "none"]
}
