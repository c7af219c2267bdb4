// What the program knows of one record. intake.stet fills in what depends on the other records.
import ./field_map { FieldMap }
import ./issns { Issn }
import ./marcxml { Field, Record, link_tag }
import ./quotes { Quote }
import ./readings { Reading }
import ./title_changes { TitleChanges, changes_in, title_name }

// A deleted record has only its source and its name.
pub data Serial {
  source: Text,  // Where a librarian can find the record.
  name: Text?,
  is_deleted: Bool = false,
  id: Text = "",
  issns: List<Issn> = [],
  borrows_issn: Bool = false,  // Whether its first ISSN is only another format's.
  changes: TitleChanges = TitleChanges {},
  reading: Reading = Reading {},
  indexes: List<Field> = [],
  related_links: List<Field> = [],
  unused_links: List<Quote> = [],
  is_holdings_record: Bool = false,

  // These index the catalog's records. There's one for each title that a holdings record matches.
  parents: List<Size> = [],
  is_matched: Bool = false,  // Whether a holdings record gives this one's id.
}

// Such a link leads to something about the journal, such as its contents pages.
fn is_related_link(field: Field) -> Bool { field.tag == link_tag and field.second_indicator == "2" }

fn is_index(field: Field, map: FieldMap) -> Bool { map.indexes.any(tag => tag == field.tag) }

fn Serial.read_issns(edit self, record: Record, map: FieldMap) {
  for rank, selector in map.issns {
    had_none = @issns.is_empty()
    for field in record.fields {
      (valid, invalid) = issns.read_field(field, selector)
      @issns += valid
      if invalid is some(quote) { @unused_links.push(quote) }
    }

    if rank > 0 and had_none { @borrows_issn = not @issns.is_empty() }
  }
}

// Where a leader gives the record's status, counting from 0.
const status_position = 5

// Reads all but the record's holdings. It takes the related links and indexes out of the record
// first, so that no part of the map can read them.
pub fn Serial.of(edit record: Record, map: FieldMap, position: Str) -> Serial {
  related_links = record.fields.filter(field => is_related_link(field))
  record.fields.retain(field => not is_related_link(field))
  indexes = record.fields.filter(field => is_index(field, map))
  record.fields.retain(field => not is_index(field, map))

  id = map.id.map(selector => selector.all_values(record).join(" ")) else ""
  var serial = Serial {
    source: if id.is_empty() { position } else { "{position} ({id})" },
    name: title_name(map.title.all_values(record)),
    is_deleted: record.leader.chars.get(status_position) == 'd',
  }

  if serial.is_deleted { return serial }

  serial.id = id
  serial.related_links = related_links
  serial.indexes = indexes
  serial.read_issns(record, map)

  // Even with no parent, a holdings record's title changes aren't followed, as they could join
  // journals.
  serial.is_holdings_record = serial.issns.is_empty() and not map.parent_fields(record).is_empty()
  if serial.is_holdings_record { return serial }

  (changes, unusable) = changes_in(record, map, own: serial.issns.first())
  serial.changes = changes
  serial.unused_links += unusable
  serial
}
