import ./helpers { holding_lines, monthly, reading_of, record, sample_map }
import ./field_map

// The numbers that a remark names.

fn spans_in(remark: Str) -> Text { runs.list_text(Named.in_prose(remark).spans()) }

test "a remark is about the span of its volumes, and that of its years" {
  expect spans_in("V. 9 (1958), vol 3:no.40 (1952)") == "v.3 to v.9; 1952 to 1958"
  expect spans_in("v.1700 no.1964") == "v.1700"
  expect spans_in(each("No 1964 issues came", "Issues 1964 rebound", "Nov. 1964")) == "1964"
  expect spans_in(each("Current issues only", "no.5 rebound")) == ""
}

test "any other number in a remark isn't understood" {
  remark =
    each("v.3-5", "1599", "3000", "195?", "2nd copy", "rév.3", "v.１５", "v.99999999999999999999")
  expect Named.in_prose(remark) fails UnknownNumber {}
}

type Thousands = Int where 1 <= it <= 9
type Units = Int where 0 <= it <= 999

test "a number that's written with a comma isn't understood" (thousands: Thousands, units: Units) {
  expect Named.in_prose("v.{thousands},{units.zero_pad(3)} never received") fails UnknownNumber {}
}

test "a field that spells nothing is about both of the numbers at a slash" {
  (values, expected) = each(
    ("$i 1962/63", "1962 to 1963"),
    ("$i 1962/1963-1999/00", "1962 to 2000"),
    ("$a 1962/63", "v.63 to v.1962"),
  )
  field = record("863 4 $8 1.2 {values} $c 1").fields[0]
  expect runs.list_text(Named.in_coding(field, record(monthly).fields).spans()) == expected
}

// The ranges that a written remark stops.

test "a range isn't used if another field takes something out of it" {
  read = reading_of(
    "866 $a v.1-10 | "
      + each("866 $a Lacks v.3", "866 $z v.3 missing", "866 $a v.3 lost", "866 $z v.3 never came")
  )
  expect read.holdings.is_empty() and read.unread_holdings.size == 2
  expect holding_lines("856 $3 v.1-10 | 856 $3 Incomplete") == ["Online: v.1 to v.10"]
}

test "a range isn't used if a quoted field at its place names one of its volumes" {
  remark = each("v.3 $z missing", "v.3 never received", "v.11-20 $z v.3 missing", "1952 discarded")
  expect holding_lines("866 $a v.1-10 (1950-1959) | 866 $a {remark}") == []
}

test "a remark about v.1,200 may be about v.1200" {
  expect holding_lines("866 $a v.1000-1300 | 866 $a v.1,200 never received") == []
  expect holding_lines("866 $a v.1000-1300 | 866 $a v.3 rebound, 1,200 pages") == []
}

test "a range is used beside a quoted field that's about other issues" {
  range = "866 $a v.1-10 (1950-1959)"
  other = each("v.11:no.2(1960:spring)-", "v.11 in part", "Latest on display", "1960 discarded")
  expect holding_lines("{range} | 866 $a {other}").size == 1
  expect holding_lines("{range} | 866 $a {each("v.11 pt.2", "Latest 2 years on display")}") == []
}

test "a word for a gap isn't found inside another word" {
  other = each("Later volumes from Blackwell", "v.1 aaalackaa")
  expect holding_lines("866 $a v.2 | 866 $a {other}") == ["Print: v.2"]
  expect holding_lines("866 $a v.2 | 866 $a {each("(Lacking some)", "Some not held")}") == []
}

type SmallVolume = Int where 1 <= it <= 12
type Letter = Int where 0 <= it < 26

test "whatever a remark's words, it stops just the ranges at its place that may share a volume" (
  held: [SmallVolume; 2],
  named: [SmallVolume; 2],
  drawn: [Letter; 9],
  is_elsewhere: Bool,
) {
  (range, remarked) = (held.sorted(), named.sorted())
  is_shared = any volume in range[0]..=range[1] { remarked[0] <= volume <= remarked[1] }
  word = drawn.map(letter => "{Char(u8(97 + letter))}").join("")
  place = if is_elsewhere { "| 852 $b Annex" } else { "" }
  (from, to) = (remarked[0], remarked[1])
  for (remark, is_understood) in [
    ("v.{from}-{to} $z {word}", true),
    ("{from}-{to} {word}", false),
    ("v.{from}:no.40-v.{to}:no.50 {word}", true),
    ("{word}: Vols. {from} to {to}", false),
    ("{word}: Vol. {from} to vol. {to}", true),
    ("v.90 $z {word} v.{from}-v.{to}", true),
  ] {
    lines = holding_lines("852 $b Main | 866 $a v.{range[0]}-{range[1]} {place} | 866 $a {remark}")

    // A statement such as "Lacking v.3" stops all of the record's ranges.
    stops_all = not remark.contains("$z") and words_for_gaps.any(stem => word.starts_with(stem))
    expect lines.is_empty()
      == (stops_all or ((is_shared or not is_understood) and not is_elsewhere))
  }
}

type Meaning = volume | year | neither | unknown

// Each # is a number from 1 to 12, and each % is the year of that volume.
table Phrase | text: Str        | meaning: Meaning {
  volume     | "v.#"            | :volume
  spelled    | "Volumes #"      | :volume
  year       | "%"              | :year
  bracketed  | "(Jan. %)"       | :year
  issue      | "no.#"           | :neither
  late_issue | "issue %"        | :neither
  words      | "never received" | :neither
  count      | "# issues only"  | :unknown
  short_year | "%/#"            | :unknown
  supplied   | "v.[#]"          | :unknown
  in_a_word  | "rev.#"          | :unknown
  far_off    | "3%"             | :unknown
}

table Joint | text: Str {
  space     | " "
  comma     | ","
  dash      | "-"
  long_dash | "—"
  word      | " through "
}

test "a remark stops the spans of its volumes and years, or its place if a number is unknown" (
  drawn: [(Phrase, SmallVolume, Joint)?; 4],
  is_note: Bool,
) {
  phrases = drawn.filter_map(slot => slot)
  var fields = "852 $b Annex | 866 $a v.1-12 (1951-1962) | 852 $b Main", expected = List<Text>()
  for volume in 1..=12 {
    fields.add("| 866 $a v.{volume}({1950 + volume})")
    is_stopped = phrases.any(each => each.0.meaning is :unknown)
      or [Meaning.volume, :year].any(meaning => {
        named = phrases.filter(each => each.0.meaning == meaning).map(each => each.1)
        named.any(number => number <= volume) and named.any(number => number >= volume)
      })

    if not is_stopped { expected.push("Print (Main): v.{volume} ({1950 + volume})") }
  }

  fields.add(if is_note { "| 866 $a v.90(2040) $z " } else { "| 866 $a " })
  for (phrase, number, joint) in phrases {
    fields.add(phrase.text.replace("#", "{number}").replace("%", "{1950 + number}") + joint.text)
  }

  expect holding_lines("{fields} rebound")
    == ["Print (Annex): v.1 (1951) to v.12 (1962)"] + expected
}

// Remarks in and about coded holdings.

// Returns what the record's remarks are about, in words.
fn subjects(fields: Str) -> Text {
  (read, map) = (record(fields), field_map.parse(sample_map))
  found = remarks_in(read, entries.entries_in(read, map), 0, map.holdings[0], Places.of(read, map))
  found
    .map(remark => match remark {
      :anything => "anything"
      :anything_at(_) => "its whole place"
      :at(_, named) => "{named}"
    })
    .join("; ")
}

// Each row has a remark, what it's about, and so whether it stops v.2 (1951) to v.10 (1959).
test "notes and remarks reach among coded and written statements" {
  range = each("863 $8 1.1 $a 2-10 $i 1951-1959", "866 $a v.2(1951)-v.10(1959)")
  (remark, subject, is_stopped) = each(
    // A word for a gap, or a note by itself, reaches every range.
    ("866 $a Lacks v.30", "anything", true),
    ("863 $8 1.2 $a 30 $c 1 $z Missing", "anything", true),
    ("863 $8 1.2 $z Damp", "anything", true),

    // A statement with a note is about its own runs, and what the note names.
    ("866 $a v.3 $z Damp", "v.3", true),
    ("866 $a v.30 $z Damp", "v.30", false),
    ("863 $8 1.2 $a 3 $z Damp", "v.3", true),
    ("863 $8 1.2 $a 30 $z Damp", "v.30", false),
    ("863 $8 1.2 $a 30 $x v.3 is damp", "v.30; v.3", true),
    ("863 $8 3.2 $a 30 $z 2 are damp", "its whole place", true),

    // An 863 with $8 1.2 has captions, so it's the prose that it spells. There, the 56 of "1955/56"
    // is an unknown number.
    ("863 $8 1.2 $a 1- $i 1950- $j 01-", "v.1; 1950", false),
    ("863 $8 1.2 $a 30 $i 1955 $j 06", "v.30; 1955", true),
    ("863 $8 1.2 $i 2002/2003", "2002 to 2003", false),
    ("863 $8 1.2 $i 1955/56", "its whole place", true),
    ("863 $8 1.2 $i 2002/03", "its whole place", true),

    // So is one that's unpublished, except that an open value reaches all that's later.
    ("863 4 $8 1.2 $a 6", "v.6", true),
    ("863 4 $8 1.2 $a 1", "v.1", false),
    ("863 4 $8 1.2 $a 1-", "v.1 onward", true),
    ("863 4 $8 1.2 $a 11-", "v.11 onward", false),
    ("863 4 $8 1.2 $a 1955", "v.1955", false),
    ("863 4 $8 1.2 $i 1955", "1955", true),
    ("863 4 $8 1.2 $i 1949/1950", "1949 to 1950", false),
    ("863 4 $8 1.2 $i 1955/56", "its whole place", true),
    ("863 4 $8 1.2 $i 1950/51", "its whole place", true),
    ("863 4 $8 1.2 $i 1949/50", "its whole place", true),
    ("863 4 $8 1.2 $i 1945/46-", "its whole place", true),
    ("863 4 $8 1.2 $i 2002/03", "its whole place", true),
    ("863 4 $8 1.2 $i 1899/00", "its whole place", true),

    // No 853 has $8 3, and none has a $c. So these spell nothing, and go by the bare numbers in $a
    // or $i. There, "1949/50" is two years, and a number below 1600 is a volume.
    ("863 $8 1.2 $a 30 $b 3 $c 4", "v.30", false),
    ("863 $8 1.2 $i 1950/51 $c 1", "1950 to 1951", true),
    ("863 $8 3.2 $a [3]", "v.3", true),
    ("863 $8 3.2 $a 3/4", "v.3 to v.4", true),
    ("863 $8 3.2 $a 1955", "1955", true),
    ("863 $8 3.2 $a 1965", "1965", false),
    ("863 $8 3.2 $i 1962-70", "v.70", false),
    ("863 4 $8 3.2 $i 1949/50", "1949 to 1950", false),
    ("863 4 $8 3.2 $i 2002/03", "2002 to 2003", false),
    ("863 4 $8 3.2 $i 1899/00", "1899 to 1900", false),
    ("863 4 $8 3.2 $a 1-", "v.1 onward", true),

    // This one is about another copy.
    ("852 $b Annex | 863 4 $8 1.2 $a 6", "v.6", false),
  )
  fields = "852 $b Main | {monthly} | {range} | {remark}"
  expect subjects(fields) == subject
  expect holding_lines(fields)
    == if is_stopped { [] } else { ["Print (Main): v.2 (1951) to v.10 (1959)"] }
}

test "an unpublished volume whose number looks like a year stops its range" {
  expect holding_lines("{monthly} | 863 $8 1.1 $a 1900-2000 $i 2001-2005 | 863 4 $8 1.2 $a 1950")
    == []
}
