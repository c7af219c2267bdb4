import ./helpers { reading_of, record, today }
import ./points { Numbering, Point }
import ./readings { Reading }

const monthly = "$a v. $b no. $u 12 $i (year) $j (month)"
const seasonal = "$a v. $b no. $i (year) $j (season)"
const dated = "$a (year) $b (month)"

fn spelled(captions: Str, values: Str) -> Text? {
  spell(record("863 $8 1.2 {values}").fields[0], record("853 $8 1 {captions}").fields)
}

test "a value is single, a range or open" {
  expect spelled(monthly, "$a 1-3 $b 2-4 $i 1950-1952 $j 04-10")
    == "v.1:no.2(1950:April)-v.3:no.4(1952:October)"
  expect spelled(monthly, "$i 1954 $b 1-2 $a 5") == "v.5:no.1(1954)-v.5:no.2(1954)"
  expect spelled(monthly, "$a 11- $i 1960-") == "v.11(1960)-"
}

test "dates may stand alone" {
  expect spelled(dated, "$a 1990-1995 $b 3-12") == "1990:March-1995:December"
  expect spelled(monthly, "$i 1990-") == "1990-"
}

test "a year or a month may be two numbers with a slash" {
  expect spelled(monthly, "$a 1 $i 1950/1951") == "v.1(1950/1951)-v.1(1950/1951)"
  expect spelled(monthly, "$a 13-21 $i 1962/63-1970/71") == "v.13(1962/63)-v.21(1970/71)"
  expect spelled(monthly, "$a 24- $b 2- $i 1974- $j 03/04-") == "v.24:no.2(1974:March/April)-"
  expect spelled(dated, "$a 1990/91-1995 $b 3-11/12") == "1990/91:March-1995:November/December"
}

test "any other slash isn't understood" {
  values = each(
    "$a 1/2 $i 1950/51",
    "$a 1-3/4",
    "$a 1 $b 1/2 $i 1950 $j 01/02",
    "$a 1 $i 1950/",
    "$a 1 $i /51",
    "$a 1 $i 1950/51/52",
    "$a 1 $i 1950 / 51",
    "$i 1950 $j 12/13",
    "$i 1950 $j 00/01",
    "$i 50/51",
  )
  expect spelled(monthly, values) is none
}

test "only the captions that are used matter, in any of their spellings" {
  captions = "$a {each("v", "V.", "vol.", "Volumes")} $b {each("no.", "Issue", "iss")} $c pt. $i ?"
  expect spelled(captions, "$a 5 $b 2 $p 3901 $t 2 $w g $x A $z B") == "v.5:no.2-v.5:no.2"
}

test "a season is only ignored beside an issue" {
  expect spelled(seasonal, "$a 5- $b 2- $i 1954- $j {each("22", "22-", "21/22")}")
    == "v.5:no.2(1954)-"
  expect spelled(seasonal, "$a 5 $i 1954 $j 22") is none
}

test "any other value or subfield isn't understood" {
  value = each("", "-", "-5", "1-3-5", "1--", "1,3", "1,", "1/2", "5a", "+5", "[5]", "1 - 3", "é")
  expect spelled(monthly, "$a {value}") is none
  for values in [
    "", "$z Lost", "$a 1 $a 3", "$a 1 $b", "$a 1 $c 2", "$a 1 $u 2", "$a 1 $8 1.3",
    "$a 11- $i 1960", "$a 11-12 $i 1960-", "$i 1950 $j 00", "$i 1950 $j 13",
    "$i 1950 $j May",
  ] {
    expect spelled(monthly, values) is none
  }
}

test "any other caption isn't understood" {
  captions = each(
    "$a new ser.:v. $b no. $i (year)",
    "$a no. $b v. $i (year)",
    "$a v.. $b no. $i (year)",
    "$a v. $b pt. $i (year)",
    "$a v. $b no. $i year",
    "$a v. $b no.",
    "$a v. $a no. $b no. $i (year)",
    "$a v. $b (month) $i (year)",
    "$a v. $b (season) $i (year)",
    "$a (year) $b (month) $i (year)",
  )
  expect spelled(captions, "$a 1990 $b 2 $i 1990") is none
}

test "a year is never taken for a volume" {
  expect spelled(dated, "$a {each("95", "1-5", "1599-", "3000")}") is none
  expect spelled(monthly, "$i 50-55") is none
}

test "a field uses the one set of captions with its number" {
  candidates =
    record("853 $8 1 $a v. | 853 $8 11 $a (year) | 853 $8 2 $a v. | 853 $8 2 $a v. | 853 $8 $a v.")
  spellings = ["$8 1.11", "$8 11.1", "$8 2.1", "$8 3.1", "$8 .1", "$8", ""].map(
    link => spell(record("863 {link} $a 1990-").fields[0], candidates.fields) else "none"
  )
  expect spellings == ["v.1990-", "1990-", "none", "none", "none", "none", "none"]
}

// Each has a coding, and the same written out. An end's volume, number, year and month are V, N, Y
// and M. S is its year and the next, and P is its month and the next.
table Form     | coding: Str                      | end: Str {
  volumes      | "$8 1.1 $a V"                    | "v.V"
  dated        | "$8 1.1 $a V $i Y $w g"          | "v.V (Y)"
  issues       | "$8 1.1 $a V $b N"               | "v.V no.N"
  dated_issues | "$8 1.1 $a V $b N $i Y $j M"     | "v.V no.N (M Y)"
  part         | "$8 1.1 $a V $i Y $j M"          | "v.V (M Y)"
  only_years   | "$8 1.1 $i Y"                    | "Y"
  seasons      | "$8 2.1 $a V $b N $i Y $j 21-22" | "v.V no.N (Y)"
  years        | "$8 3.1 $a Y"                    | "Y"
  months       | "$8 3.1 $a Y $b M"               | "M Y"
  split_years  | "$8 1.1 $a V $i S"               | "v.V (S)"
  only_split   | "$8 1.1 $i S"                    | "S"
  split_months | "$8 3.1 $a S $b M"               | "S:M"
  paired       | "$8 1.1 $a V $b N $i Y $j P"     | "v.V no.N (Y:P)"
  only_paired  | "$8 3.1 $a Y $b P"               | "Y:P"
  only_issues  | "$8 1.1 $b N"                    | "no.N"
}

table Extra | text: Str {
  place     | "| 852 $b Annex"
  note      | "$z Damp"
  far_note  | "$x See v.2"
  written   | "| 866 $a v.3 (1952)"
  remark    | "| 866 $a v.4 rebound"
}

// These count the issues of a quarterly that began in 1950, with a volume a year.
type Position = Int where 0 <= it < 24
type Length = Int where 0 <= it < 8
data Entry { form: Form, start: Position, length: Length?, extra: Extra? }

const letters = ["V", "N", "Y", "S", "M", "P"]

fn numbers_at(position: Int) -> [Int; 4] {
  [position / 4 + 1, position % 4 + 1, 1950 + position / 4, position % 4 * 3 + 1]
}

// Returns what each of the letters stands for.
fn words_at(position: Int, month_word: fn(Int) -> Text) -> List<Text> {
  [volume, issue, year, month] = numbers_at(position)
  pair = "{month_word(month)}/{month_word(month + 1)}"
  ["{volume}", "{issue}", "{year}", "{year}/{(year + 1) % 100}", month_word(month), pair]
}

fn codes_at(position: Int) -> List<Text> { words_at(position, month => "{month}") }

fn Entry.as_coded(self) -> Text {
  var text: Text = "863 {@form.coding}"
  for index, letter in letters {
    from = codes_at(@start)[index]
    value = match @length.map(length => codes_at(@start + length)[index]) {
      none => "{from}-"
      some(to) => if to == from { "{from}" } else { "{from}-{to}" }
    }

    text = text.replace(letter, value)
  }

  text
}

fn Form.written_at(self, position: Int) -> Text {
  var text: Text = @end
  for index, word in words_at(position, month => time.month_names[month - 1]) {
    text = text.replace(letters[index], word)
  }

  text
}

fn Entry.as_written(self) -> Text {
  first = @form.written_at(@start)
  match @length {
    none => "866 $a {first} to present"
    some(0) => "866 $a {first}"
    some(length) => "866 $a {first} to {@form.written_at(@start + length)}"
  }
}

// Returns, for each issue, the places where its full citation is available.
fn offers(read: Reading) -> List<Set<Text>> {
  List.filled_by(36, position => {
    [volume, issue, year, month] = numbers_at(position)
    cited = Point { numbering: Numbering { volume, issue }, period: points.Period.of(year, month) }
    available = read.holdings.filter(holding => holding.verdict(cited, today) is :available)
    Set.of(available.map(holding => holding.place))
  })
}

test "coded holdings offer just the issues that they would if written out" (
  entries: [Entry?; 5],
  may_restart: Bool,
) {
  var as_coded = "852 $b Main | 853 $8 1 {monthly} | 853 $8 2 {seasonal} | 853 $8 3 {dated}"
  var as_written = "852 $b Main"
  for entry in entries.filter_map(slot => slot) {
    as_coded.add("| {entry.as_coded()} {entry.extra?.text else ""}")
    as_written.add("| {entry.as_written()} {entry.extra?.text else ""}")
  }

  both = [as_coded, as_written].map(fields => reading_of(fields, may_restart))
  expect offers(both[0]) == offers(both[1])
  quoted =
    both.map(read => read.unread_holdings.map(holding => (holding.place, holding.quote.reason)))
  expect quoted[0] == quoted[1]
}
