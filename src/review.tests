import ./coverage
import ./helpers { read_all, serial, today }
import ./linking
import ./lookup
import ./points { Numbering, Point }

test "a record that can't be linked is listed, and a sound one isn't" {
  sound = serial("022 $a 1111-1119 | 866 $a v.1-9")
  expect report([sound]) == [["Nothing needs review."]]
  expect report([sound, serial("022 $a 1111-1111 | 245 $a Waves | 780 0 $t Tides")]) == [
    [
      "0: Waves",
      `  Not linked, since an ISSN isn't valid: "022 $a 1111-1111"`,
      `  Not linked, since it names a title, but no ISSN: "780 $t Tides"`,
      "  It has no valid ISSN of its own.",
      "  It has no holdings.",
    ],
  ]
}

test "a title change that keeps its ISSN is listed, since it can't be followed" {
  expect report([serial("022 $a 1111-1119 | 785 0 $x 1111-1119 | 866 $a v.1")]) == [
    [
      "0",
      `  Not interpreted, since it has no year, and its title changed without a new ISSN: "866 $a v.1"`,
      `  Not linked, since it names the record's own ISSN: "785 $x 1111-1119"`,
    ],
  ]
}

// Each # becomes a number that no other field has.
table Entry   | field: Str                          | is_quoted: Bool {
  print       | "866 $a v.#"                        | false
  online      | "856 $3 v.#(2000)- $e P1Y"          | false
  vague       | "866 $a Most of v.#"                | true
  noted       | "866 $a v.# $z Ask"                 | true
  odd_embargo | "856 $3 1997- $e # weeks"           | true
  bare_link   | "856 $u https://journals.example/#" | true
  coded       | "863 $a #"                          | true
  supplement  | "864 $a #"                          | true
}

type RecordIndex = Int where 0 <= it < 4

test "all three commands quote each holding that can't be interpreted" (
  entries: List<(RecordIndex, Entry)>,
) {
  var texts: List<Text> = [
    "022 $a 1111-1119 | 785 0 $x 2222-2227",
    "022 $a 2222-2227",
    "022 $a 2222-2227",
    "022 $a 3333-3335 | 780 0 $x 2222-2227",
  ]
  var expected = List<Text>()
  for number, (index, entry) in entries {
    field = entry.field.replace("#", "{number}")
    texts[index].add("| {field}")
    if entry.is_quoted { expected.push(field) }
  }

  records = read_all(texts)
  catalog = linking.link_records(records)
  answer = lookup.answer(catalog, "2222-2227", Point { numbering: Numbering { volume: 1 } }, today)
  for paragraphs in [report(records), [coverage.statement(catalog[0], today)], answer.paragraphs] {
    quotes = paragraphs.flat_map(
      lines => lines.filter_map(line => line.split('"').get(1).map(quote => "{quote}"))
    )
    expect quotes.sorted() == expected.sorted()
  }
}

table Dating  | field: Str                   | lacks_year: Bool {
  neither_end | "866 $a v.#-99"              | true
  last_end    | "856 $3 v.#-v.99 (1999)"     | true
  first_end   | "856 $3 v.#(1950)-v.99"      | true
  open        | "856 $3 v.#- $e P1Y"         | true
  one_of_two  | "866 $a v.#(1950), v.99"     | true
  both_ends   | "866 $a v.#-99 (1950-1999)"  | false
  dated_open  | "856 $3 v.#(1950)-"          | false
  years       | "856 $3 1950-1999 $y Site #" | false
  supplement  | "864 $a #"                   | false
}

table Change | start: Str | is_plain: Bool {
  continues  | "780 0"    | true
  continued  | "785 0"    | true
  merger     | "780 4"    | false
}

test "a title that kept its ISSN has just its undated holdings quoted, in all of its records" (
  entries: [(RecordIndex, Dating); 8],
  changed: RecordIndex,
  change: Change,
) {
  // The first three are one title, in two formats, and the last continues it.
  issns = [0, 0, 1, 2].map(number => helpers.issns[number])
  var texts: List<Text> = issns.map(issn => "022 $a {issn}")
  texts[2].add("| 776 $x 1111-1119")
  texts[3].add("| 780 0 $x 1111-1119")
  texts[changed].add("| {change.start} $x {issns[changed]}")
  var expected = List.filled(4, List<Text>())
  for number, (index, dating) in entries {
    field = dating.field.replace("#", "{number}")
    texts[index].add("| {field}")
    may_restart = change.is_plain and (index == 3) == (changed == 3)
    if dating is :supplement or (dating.lacks_year and may_restart) { expected[index].push(field) }
  }

  records = read_all(texts)
  catalog = linking.link_records(records)
  counted = catalog[0].titles.flat_map(title => title.holdings())
  expect counted.size + expected.sum(fields => fields.size) == entries.size

  answer = lookup.answer(catalog, issns[0], Point { numbering: Numbering { volume: 1 } }, today)
  for paragraphs in [report(records), [coverage.statement(catalog[0], today)], answer.paragraphs] {
    lines = paragraphs.flat_map(lines => lines.filter(line => line.contains("ot interpreted")))
    expect lines.map(line => "{line.split('"').list()[1]}") == expected.flat_map(fields => fields)
  }
}
