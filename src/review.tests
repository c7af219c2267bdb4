import time { Date }
import ./coverage
import ./helpers { serial }
import ./journals
import ./lookup
import ./points { Numbering, Point }

test "a record that can't be linked is listed, and a sound one isn't" {
  sound = serial("022 $a 1111-1119 | 866 $a v.1-9")
  expect report([sound]) == [["Nothing needs review."]]
  expect report([sound, serial("022 $a 1111-1111 | 245 $a Waves | 780 0 $t Tides")]) == [
    [
      "a record: Waves",
      `  Not linked, since an ISSN isn't valid: "022 $a 1111-1111"`,
      `  Not linked, since it names a title, but no ISSN: "780 $t Tides"`,
      "  It has no valid ISSN of its own.",
      "  It has no holdings.",
    ],
  ]
}

test "a title change that keeps its ISSN is listed, since it can't be followed" {
  expect report([serial("022 $a 1111-1119 | 785 0 $x 1111-1119 | 866 $a v.1")])
    == [["a record", `  Not linked, since it names the record's own ISSN: "785 $x 1111-1119"`]]
}

// Each # becomes a number that no other field has.
table Entry   | field: Str                          | is_quoted: Bool {
  print       | "866 $a v.#"                        | false
  online      | "856 $3 v.#(2000)- $e P1Y"          | false
  vague       | "866 $a About # volumes"            | true
  noted       | "866 $a v.# $z Ask"                 | true
  odd_embargo | "856 $3 1997- $e # weeks"           | true
  bare_link   | "856 $u https://journals.example/#" | true
  coded       | "863 $a #"                          | true
}

type RecordIndex = Int where 0 <= it < 4

test "all three commands quote each holding that can't be interpreted" (
  entries: List<(RecordIndex, Entry)>,
) {
  var texts: List<Text> = [
    "022 $a 1111-1119 | 785 0 $x 2222-2227",
    "022 $a 2222-2227",
    "022 $a 2222-2227",
    "022 $a 3333-3335 | 780 0 $x 2222-2227",
  ]
  var expected = List<Text>()
  for number, (index, entry) in entries {
    field = entry.field.replace("#", "{number}")
    texts[index].add("| {field}")
    if entry.is_quoted { expected.push(field) }
  }

  records = texts.map(text => serial(text))
  catalog = journals.link_records(records)
  today = Date { year: 2027, month: 1, day: 8 }
  answer = lookup.answer(catalog, "2222-2227", Point { numbering: Numbering { volume: 1 } }, today)
  for paragraphs in [report(records), [coverage.statement(catalog[0], today)], answer.paragraphs] {
    quotes = paragraphs.flat_map(
      lines => lines.filter_map(line => line.split('"').get(1).map(quote => "{quote}"))
    )
    expect quotes.sorted() == expected.sorted()
  }
}
