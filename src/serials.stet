// Applies the map of fields to one record.
import ./field_map { FieldMap, Selector, TitleChangeFields }
import ./issns { Issn }
import ./limits { Limits }
import ./marcxml { Field, Record, link_tag }
import ./quotes { Quote }
import ./readings { Context, Reading }

// The title at the other end of a title change. Its name is only for showing and looking up.
pub data TitleLink { issn: Issn, name: Text? }

// The titles on either side of a record's mergers, splits and absorptions. A partner in a merger is
// on both.
pub data Unfollowed { earlier: List<Issn> = [], later: List<Issn> = [] }

pub fn Unfollowed.issns(self) -> List<Issn> { @earlier + @later }

// A deleted record has only its source and its name.
pub data Serial {
  source: Text,  // Where a librarian can find the record.
  name: Text?,
  is_deleted: Bool = false,
  id: Text = "",
  issns: List<Issn> = [],
  borrows_issn: Bool = false,  // Whether its first ISSN is only another format's.
  earlier: List<TitleLink> = [],
  later: List<TitleLink> = [],
  unfollowed: Unfollowed = Unfollowed {},
  changed_under_own_issn: Bool = false,
  reading: Reading = Reading {},
  if_restarted: Reading? = none,  // This waits for `quote_undated_holdings`.
  limits: Limits? = none,         // These are only kept if the map ties records.
  indexes: List<Field> = [],
  related_links: List<Field> = [],
  unused_links: List<Quote> = [],

  // A holdings record waits here, since `ties.resolve` needs every file before it can read it.
  waiting: Record? = none,

  // These index the catalog's records. There's one for each title that a holdings record matches.
  parents: List<Size> = [],
  is_matched: Bool = false,  // Whether a holdings record gives this one's id.
}

// Whether these can be counted depends on the title's other records, so it's decided later.
pub fn Serial.quote_undated_holdings(edit self) {
  if @if_restarted.take() is some(reading) { @reading = reading }
}

pub fn Serial.add_holdings(edit self, record: Record, map: FieldMap, parent_limits: Limits?) {
  context = Context { parent_limits, has_several_titles: @parents.size > 1 }
  @reading = Reading.of(record, map, context)
  strict = Reading.of(record, map, Context { ..context, may_have_restarted: true })
  if strict != @reading { @if_restarted = strict }
}

fn issns_in(field: Field, selector: Selector) -> List<Issn> {
  selector.values(field).filter_map(value => Issn.parse(value.trim_suffix(".")))
}

// Returns a field's valid ISSNs, and quotes it if it has any others.
fn valid_issns(field: Field, selector: Selector, edit unused: List<Quote>) -> List<Issn> {
  issns = issns_in(field, selector)
  if issns.size < selector.values(field).size {
    unused.push(Quote { text: "{field}", reason: "an ISSN isn't valid" })
  }

  issns
}

const closing_punctuation = ascii_set(" ./:;,=")

fn title_name(parts: [Text]) -> Text? {
  var name = parts.join(" ")
  while name.bytes.last() is some(last) and closing_punctuation.has(last) { _ = name.pop() }
  if name.is_empty() { none } else { name }
}

fn Serial.read_changes(edit self, record: Record, mapped: TitleChangeFields?) -> List<TitleLink> {
  fields = mapped else return []
  var links = List<TitleLink>()
  for field in fields.issn.fields(record) {
    if not fields.second_indicators.has(field.second_indicator) {
      @unused_links.push(Quote { text: "{field}", reason: "it isn't a plain change of title" })
    } else if fields.issn.values(field).is_empty() {
      @unused_links.push(Quote { text: "{field}", reason: "it names a title, but no ISSN" })
    } else {
      name = if fields.title is some(title) { title_name(title.values(field)) } else { none }
      for issn in valid_issns(field, fields.issn, edit @unused_links) {
        if issn == @issns.first() {
          @changed_under_own_issn = true
          @unused_links.push(Quote { text: "{field}", reason: "it names the record's own ISSN" })
        } else {
          links.push(TitleLink { issn, name })
        }
      }
    }
  }

  links
}

fn unfollowed_issns(fields: [Field], mapped: TitleChangeFields?) -> List<Issn> {
  change = mapped else return []
  fields.flat_map(field => {
    if change.second_indicators.has(field.second_indicator) {
      []
    } else {
      issns_in(field, change.issn)
    }
  })
}

// "Merged with ... to form ..." takes several of these, and all but the last name a partner.
fn is_merger(field: Field) -> Bool { field.tag == "785" and field.second_indicator == "7" }

fn Unfollowed.of(record: Record, map: FieldMap) -> Unfollowed {
  var partners = record.fields.filter(field => is_merger(field))
  _ = partners.pop()
  Unfollowed {
    earlier: unfollowed_issns(record.fields, map.earlier_title)
      + unfollowed_issns(partners, map.later_title),
    later: unfollowed_issns(record.fields, map.later_title),
  }
}

// Quotes the title changes that couldn't be followed in any record, and follows none of the others.
pub fn Serial.quote_unusable_changes(edit self, record: Record, map: FieldMap) {
  for mapped in [map.earlier_title, map.later_title] { _ = @read_changes(record, mapped) }
}

// Such a link leads to something about the journal, such as its contents pages.
fn is_related_link(field: Field) -> Bool { field.tag == link_tag and field.second_indicator == "2" }

fn is_index(field: Field, map: FieldMap) -> Bool { map.indexes.any(tag => tag == field.tag) }

// Where a leader gives the record's status, counting from 0.
const status_position = 5

// `position` says where the record is, as in "print.xml, record 3".
pub fn Serial.of(take record: Record, map: FieldMap, position: Str) -> Serial {
  // These are set aside first, so that no part of the map can read them.
  related_links = record.fields.filter(field => is_related_link(field))
  record.fields.retain(field => not is_related_link(field))
  indexes = record.fields.filter(field => is_index(field, map))
  record.fields.retain(field => not is_index(field, map))

  id = map.id.map(selector => selector.all_values(record).join(" ")) else ""
  var serial = Serial {
    source: if id.is_empty() { position } else { "{position} ({id})" },
    name: title_name(map.title.all_values(record)),
    is_deleted: record.leader.chars.get(status_position) == 'd',
  }

  if serial.is_deleted { return serial }

  serial.id = id
  serial.related_links = related_links
  serial.indexes = indexes
  for rank, selector in map.issns {
    had_none = serial.issns.is_empty()
    for field in record.fields {
      serial.issns += valid_issns(field, selector, edit serial.unused_links)
    }

    if rank > 0 and had_none { serial.borrows_issn = not serial.issns.is_empty() }
  }

  // Even with no parent, a holdings record's title changes aren't read, as they could join
  // journals.
  if serial.issns.is_empty() and not map.parent_fields(record).is_empty() {
    serial.waiting = record
    return serial
  }

  serial.earlier = serial.read_changes(record, map.earlier_title)
  serial.later = serial.read_changes(record, map.later_title)
  serial.unfollowed = Unfollowed.of(record, map)
  serial.add_holdings(record, map, parent_limits: none)
  if map.belongs_to is not none { serial.limits = Limits.of(record, map) }
  serial
}
