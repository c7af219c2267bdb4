// Applies the map of fields to one record.
import ./field_map { FieldMap }
import ./issns { Issn }
import ./limits { Limits }
import ./marcxml { Field, Record, link_tag }
import ./quotes { Quote }
import ./readings { Context, Reading }
import ./title_changes { TitleChanges, changes_in, title_name }

// A deleted record has only its source and its name.
pub data Serial {
  source: Text,  // Where a librarian can find the record.
  name: Text?,
  is_deleted: Bool = false,
  id: Text = "",
  issns: List<Issn> = [],
  borrows_issn: Bool = false,  // Whether its first ISSN is only another format's.
  changes: TitleChanges = TitleChanges {},
  reading: Reading = Reading {},
  if_restarted: Reading? = none,  // This waits for `quote_undated_holdings`.
  limits: Limits? = none,         // These are only kept if the map ties records.
  indexes: List<Field> = [],
  related_links: List<Field> = [],
  unused_links: List<Quote> = [],

  // A holdings record waits here, since `ties.resolve` needs every file before it can read it.
  waiting: Record? = none,

  // These index the catalog's records. There's one for each title that a holdings record matches.
  parents: List<Size> = [],
  is_matched: Bool = false,  // Whether a holdings record gives this one's id.
}

// Whether these can be counted depends on the title's other records, so it's decided later.
pub fn Serial.quote_undated_holdings(edit self) {
  if @if_restarted.take() is some(reading) { @reading = reading }
}

pub fn Serial.add_holdings(edit self, record: Record, map: FieldMap, parent_limits: Limits?) {
  context = Context { parent_limits, has_several_titles: @parents.size > 1 }
  @reading = Reading.of(record, map, context)
  strict = Reading.of(record, map, Context { ..context, may_have_restarted: true })
  if strict != @reading { @if_restarted = strict }
}

// Such a link leads to something about the journal, such as its contents pages.
fn is_related_link(field: Field) -> Bool { field.tag == link_tag and field.second_indicator == "2" }

fn is_index(field: Field, map: FieldMap) -> Bool { map.indexes.any(tag => tag == field.tag) }

// Where a leader gives the record's status, counting from 0.
const status_position = 5

// `position` says where the record is, as in "print.xml, record 3".
pub fn Serial.of(take record: Record, map: FieldMap, position: Str) -> Serial {
  // These are set aside first, so that no part of the map can read them.
  related_links = record.fields.filter(field => is_related_link(field))
  record.fields.retain(field => not is_related_link(field))
  indexes = record.fields.filter(field => is_index(field, map))
  record.fields.retain(field => not is_index(field, map))

  id = map.id.map(selector => selector.all_values(record).join(" ")) else ""
  var serial = Serial {
    source: if id.is_empty() { position } else { "{position} ({id})" },
    name: title_name(map.title.all_values(record)),
    is_deleted: record.leader.chars.get(status_position) == 'd',
  }

  if serial.is_deleted { return serial }

  serial.id = id
  serial.related_links = related_links
  serial.indexes = indexes
  for rank, selector in map.issns {
    had_none = serial.issns.is_empty()
    for field in record.fields {
      (valid, invalid) = issns.read_field(field, selector)
      serial.issns += valid
      if invalid is some(quote) { serial.unused_links.push(quote) }
    }

    if rank > 0 and had_none { serial.borrows_issn = not serial.issns.is_empty() }
  }

  // Even with no parent, a holdings record's title changes aren't read, as they could join
  // journals.
  if serial.issns.is_empty() and not map.parent_fields(record).is_empty() {
    serial.waiting = record
    return serial
  }

  (changes, unusable) = changes_in(record, map, own: serial.issns.first())
  serial.changes = changes
  serial.unused_links += unusable
  serial.add_holdings(record, map, parent_limits: none)
  if map.belongs_to is not none { serial.limits = Limits.of(record, map) }
  serial
}
