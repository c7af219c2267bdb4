// Lets tests write records as catalogers do.
import ./field_map
import ./journals { Journal }
import ./marcxml { Field, Record, Subfield }
import ./serials { Serial }

const sample_map: Str = embed "../sample/map.json"

// Reads a field such as "780 0 $t Shore notes $x 1111-1119", where 0 is the second indicator.
fn field(text: Str) -> Field {
  parts = text.trim().split('$').list()
  Field {
    tag: parts[0][..3],
    second_indicator: parts[0][3..].trim(),
    subfields: parts[1..].map(part => Subfield { code: part[..1], value: part[1..].trim() }),
  }
}

// Reads a record whose fields are separated by "|".
pub fn record(fields: Str) -> Record {
  Record { fields: fields.split('|').map(text => field(text)) }
}

// Applies the sample's map to such a record.
pub fn serial(fields: Str) -> Serial {
  Serial.of(record(fields), field_map.parse(sample_map), "a record")
}

pub fn catalog(records: [Str]) -> List<Journal> {
  journals.link_records(records.map(fields => serial(fields)))
}

fn element(text: Str) -> Text {
  if text.trim_start().strip_prefix("LDR ") is some(leader) { return "<leader>{leader}</leader>" }
  Field { tag, second_indicator, subfields } = field(text)
  parts = subfields.map(part => "<subfield code='{part.code}'>{part.value}</subfield>")
  "<datafield tag='{tag}' ind2='{second_indicator}'>{parts.join("")}</datafield>"
}

// Writes such records as a MARCXML file. A leader is written as "LDR 00000nas".
pub fn marcxml_file(records: [Text]) -> Text {
  contents = records.map(fields => fields.split('|').map(text => element(text)).join(""))
  elements = contents.map(content => "<record>{content}</record>")
  "<collection xmlns='http://www.loc.gov/MARC21/slim'>{elements.join("")}</collection>"
}
