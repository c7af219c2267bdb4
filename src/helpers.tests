// Setup that the tests share. It lets them write records as catalogers do.
import time { Date }
import ./field_map
import ./intake { Intake }
import ./journals { Journal }
import ./linking
import ./marcxml { Field, Record, Subfield }
import ./readings { Reading }
import ./serials { Serial }

pub const sample_map: Str = embed "../sample/map.json"
pub const today = Date { year: 2027, month: 1, day: 8 }
pub const monthly = "853 $8 1 $a v. $b no. $i (year) $j (month)"

// These are valid ISSNs, for a test to draw from.
pub table Number | issn: Str {
  a              | "1111-1119"
  b              | "2222-2227"
  c              | "3333-3335"
  d              | "4444-4443"
  e              | "5555-5551"
  f              | "6666-666X"
  g              | "7777-7778"
  h              | "8888-8886"
}

pub const issns: List<Text> = Number.all.map(number => number.issn)

// Reads a field such as "780 0 $t Shore notes $x 1111-1119", where 0 is the second indicator, or a
// control field such as "004 b1".
fn field(text: Str) -> Field {
  parts = text.trim().split('$').list()
  if parts is [whole] and whole.starts_with("00") {
    return Field { tag: whole[..3], subfields: [Subfield { code: "", value: whole[3..].trim() }] }
  }

  Field {
    tag: parts[0][..3],
    second_indicator: parts[0][3..].trim(),
    subfields: parts[1..].map(part => Subfield { code: part[..1], value: part[1..].trim() }),
  }
}

// Reads a record whose fields are separated by "|".
pub fn record(fields: Str) -> Record {
  Record { fields: fields.split('|').map(text => field(text)) }
}

// Reads records as the program does, and calls each by its index.
pub fn take_in(records: [Record], map_text: Str = sample_map) -> List<Serial> {
  map = field_map.parse(map_text)
  var intake = Intake(map)
  for index, each in records { intake.add(each, "{index}") }
  intake.finish()
}

pub fn read_all(records: [Text], map_text: Str = sample_map) -> List<Serial> {
  take_in(records.map(fields => record(fields)), map_text)
}

// Reads a record that's alone in its catalog.
pub fn serial(fields: Str, map_text: Str = sample_map) -> Serial {
  take_in([record(fields)], map_text)[0]
}

// Reads such a record's holdings. Its title may have restarted if a change keeps its ISSN.
pub fn reading_of(fields: Str, may_have_restarted: Bool = false) -> Reading {
  change = if may_have_restarted { "022 $a {issns[0]} | 780 0 $x {issns[0]} |" } else { "" }
  serial("{change}{fields}").reading
}

// Returns the record's counted holdings.
pub fn holding_lines(fields: Str, may_have_restarted: Bool = false) -> List<Text> {
  reading_of(fields, may_have_restarted).holdings.map(holding => "{holding}")
}

// Returns why each of the record's other holdings is quoted.
pub fn reasons(fields: Str, may_have_restarted: Bool = false) -> List<Text> {
  reading_of(fields, may_have_restarted).unread_holdings.map(holding => holding.quote.reason)
}

// Returns the counted holdings, and then the quoted ones.
pub fn lines_of(reading: Reading) -> List<Text> {
  reading.holdings.map(holding => "{holding}") + reading.unread_holdings.map(holding => "{holding}")
}

pub fn catalog(records: [Text]) -> List<Journal> { linking.link_records(read_all(records)) }

fn element(text: Str) -> Text {
  if text.trim_start().strip_prefix("LDR ") is some(leader) { return "<leader>{leader}</leader>" }
  Field { tag, second_indicator, subfields } = field(text)
  if subfields is [whole] and whole.code.is_empty() {
    return "<controlfield tag='{tag}'>{whole.value}</controlfield>"
  }

  parts = subfields.map(part => "<subfield code='{part.code}'>{part.value}</subfield>")
  "<datafield tag='{tag}' ind2='{second_indicator}'>{parts.join("")}</datafield>"
}

// Writes such records as a MARCXML file. A leader is written as "LDR 00000nas".
pub fn marcxml_file(records: [Text]) -> Text {
  contents = records.map(fields => fields.split('|').map(text => element(text)).join(""))
  elements = contents.map(content => "<record>{content}</record>")
  "<collection xmlns='http://www.loc.gov/MARC21/slim'>{elements.join("")}</collection>"
}
