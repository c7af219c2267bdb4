import ./helpers { holding_lines, lines_of, monthly, reading_of, reasons, record, sample_map }

test "a statement in several subfields keeps the gap between them" {
  expect holding_lines("866 $a v.1 $a v.7") == ["Print: v.1; v.7"]
}

test "a holding that can't be interpreted is quoted, and not used" {
  fields = each(
    "866 $a Scattered issues",
    "866 $a v.1-10 $z Lacks v.3",
    "866 $a v.1-10 | 852 $b Main $z Lacks v.3",
    "856 $u https://journals.example/",
    "856 $3 1997- $e varies",
    "856 $3 1997- $e 1 year $e 5 years",
    "856 $3 v.1-50 $e 1 year",
    "863 $8 1.1 $a 1-10",
  )
  read = reading_of(fields)
  expect read.holdings.is_empty()
  expect read.unread_holdings.map(holding => holding.quote.text) == [fields]
}

table SampleField | text: Str             | is_holding: Bool {
  print           | "866 $a v.1-10"       | true
  vague           | "866 $a Some"         | true
  online          | "856 $3 1997- $e P1Y" | true
  coded           | "863 $a 1"            | true
  supplement      | "864 $a 1"            | true
  place           | "852 $b Main"         | false
  noted_place     | "852 $b Annex $z Ask" | false
}

test "every holding is either read or quoted" (fields: List<SampleField>) {
  read = reading_of("245 $a Annals" + fields.map(field => "|{field.text}").join(""))
  quoted = read.unread_holdings.count(holding => not holding.quote.text.starts_with("852"))
  expect read.holdings.size + quoted == fields.count(field => field.is_holding)
}

// Each row mends the fault that the one before it gives as its reason, and keeps all the later
// ones.
test "of several reasons to quote a holding, the first is given" {
  (fields, has_several_titles, may_have_restarted, reason) = each(
    ("863 4 $8 9.1 $a 9-1 $z Ask | 866 $a Lacks v.3 | 506 $a P1Y", true, true, "weren't published"),
    ("863 $8 9.1 $a 9-1 $z Ask | 866 $a Lacks v.3 | 506 $a P1Y", true, true, "its coding"),
    (
      "863 $8 1.1 $a 9-1 $z Ask | 866 $a Lacks v.3 | 506 $a P1Y",
      true,
      true,
      "ends before it starts",
    ),
    ("863 $8 1.1 $a 1-9 $z Ask | 866 $a Lacks v.3 | 506 $a P1Y", true, true, "it has a note"),
    ("863 $8 1.1 $a 1-9 | 866 $a Lacks v.3 | 506 $a P1Y", true, true, "another field"),
    ("863 $8 1.1 $a 1-9 | 506 $a P1Y", true, true, "an embargo, but no year"),
    ("863 $8 1.1 $a 1-9", true, true, "more than one title"),
    ("863 $8 1.1 $a 1-9", false, true, "changed without a new ISSN"),
    ("863 $8 1.1 $a 1-9", false, false, "it may be online"),
  )
  map = sample_map.replace(`"place": "852$bh"`, `"place": "852$bh", "embargo": "506$a"`)
  reading = Reading.of(
    record("852 $b Internet | {monthly} | {fields} | 856 $3 1997- $e 5 years"),
    field_map.parse(map),
    Context { has_several_titles, may_have_restarted },
  )
  expect reading.unread_holdings[0].quote.reason.contains(reason)
}

// Coded holdings.

test "a coded holding is quoted with the reason" {
  (field, reason) = each(
    ("863 $8 2.1 $a 1-5", "its coding isn't understood"),
    ("863 4 $8 1.1 $a 6", "it lists issues that weren't published"),
    ("863 4 $a 6", "it lists issues that weren't published"),
    ("863 $8 1.1 $a 8-3", "a range ends before it starts"),
    ("863 $8 1.1 $a 5 $i 1954 $j 06", "it can be read in more than one way"),
    ("863 $8 1.1 $b 1-50", "its wording isn't understood"),
    ("863 $8 1.1 $a 1-5 $x Check", "it has a note, which may leave out some issues"),
    ("863 $8 1.1 $a 1-5 $z Damp", "it has a note, which may leave out some issues"),
    ("852 $z Damp | 863 $8 1.1 $a 1-5", "it has a note, which may leave out some issues"),
  )
  expect holding_lines("{monthly} | {field}") == [] and reasons("{monthly} | {field}") == [reason]
}

test "coded holdings that share captions and a place are one, listed where the first is" {
  fields = [
    "{monthly} | 853 $8 2 $a v. | 852 $b Main",
    "863 $8 1.1 $a 11-20 | 866 $a v.9 | 863 $8 2.1 $a 10 | 863 $8 1.2 $a 1-7",
    "852 $b Annex | 863 $8 1.3 $a 21",
    "852 $b Main | 863 $8 1.4 $a 8",
  ]
  expect holding_lines(fields.join("|")) == [
    "Print (Main): v.1 to v.8; v.11 to v.20",
    "Print (Main): v.9",
    "Print (Main): v.10",
    "Print (Annex): v.21",
  ]
}

test "where numbering may restart, only the undated fields of a coded holding are quoted" {
  fields = "{monthly} | 863 $8 1.1 $a 1 $i 1950 | 863 $8 1.2 $a 2"
    + "| 863 $8 1.3 $a 3 $i 1952 | 863 $8 1.4 $a 4 $i 1953"
  expect holding_lines(fields) == ["Print: v.1 (1950) to v.4 (1953)"]
  expect lines_of(reading_of(fields, may_have_restarted: true))
    == ["Print: v.1 (1950); v.3 (1952) to v.4 (1953)", `Print, not interpreted: "863 $8 1.2 $a 2"`]
}
