// Applies the map of fields to one record.
import ./coded { Counted }
import ./field_map { FieldMap, HoldingFields, Selector, TitleChangeFields }
import ./holdings { Holding }
import ./issns { Issn }
import ./limits { Limits, embargo_of }
import ./marcxml { Field, Record, link_tag }
import ./places { Place, Places }
import ./quotes { Quote, Unread, UnreadHolding, no_statement }
import ./runs { Run }
import ./statements

// One way to divide a record's holdings into those that are counted and those that are quoted.
pub data Reading { holdings: List<Holding>, unread_holdings: List<UnreadHolding> }

// The title at the other end of a title change. Its name is only for showing and looking up.
pub data TitleLink { issn: Issn, name: Text? }

// The titles on either side of a record's mergers, splits and absorptions. A partner in a merger is
// on both.
pub data Unfollowed { earlier: List<Issn> = [], later: List<Issn> = [] }

pub fn Unfollowed.issns(self) -> List<Issn> { @earlier + @later }

// A deleted record has only its source and its name.
pub data Serial {
  source: Text,  // Where a librarian can find the record.
  name: Text?,
  is_deleted: Bool = false,
  id: Text = "",
  issns: List<Issn> = [],
  borrows_issn: Bool = false,  // Whether its first ISSN is only another format's.
  earlier: List<TitleLink> = [],
  later: List<TitleLink> = [],
  unfollowed: Unfollowed = Unfollowed {},
  changed_under_own_issn: Bool = false,
  holdings: List<Holding> = [],
  unread_holdings: List<UnreadHolding> = [],
  if_restarted: Reading? = none,  // This waits for `quote_undated_holdings`.
  limits: Limits? = none,         // These are only kept if the map ties records.
  indexes: List<Field> = [],
  related_links: List<Field> = [],
  unused_links: List<Quote> = [],

  // A holdings record waits here, since `ties.resolve` needs every file before it can read it.
  waiting: Record? = none,

  // These index the catalog's records. There's one for each title that a holdings record matches.
  parents: List<Size> = [],
  is_matched: Bool = false,  // Whether a holdings record gives this one's id.
}

const no_year = "it has no year, and its title changed without a new ISSN"

// What other fields say about a record's holdings of one kind.
type Context {
  captions: List<Field>,
  qualifiers: List<Field>,
  limits: Limits,
  corrections: List<Correction>,
  has_several_titles: Bool,
}

fn statement_in(field: Field, fields: HoldingFields, captions: [Field]) -> Text {
  if not fields.is_coded(field.tag) { return fields.statement.values(field).join(", ") }
  if coded.is_unpublished(field) {
    fail Unread { reason: "it lists issues that weren't published" }
  }

  coded.spell(field, captions) else fail Unread { reason: "its coding isn't understood" }
}

fn read_runs(field: Field, fields: HoldingFields, captions: [Field]) -> List<Run> {
  statement = statement_in(field, fields, captions)
  if statement.is_empty() { fail Unread { reason: no_statement } }
  statements.parse(statement) catch e { fail Unread { reason: e.reason } }
}

const words_for_gaps = [
  "lack", "missing", "wanting", "incomplete", "except", "gaps", "not held", "lost", "withdrawn",
]

const not_letters = ascii_set_where(c => c is not 'a'..='z')

fn has_word_for_gaps(field: Field) -> Bool {
  spaced = "{field}".lower_ascii().split_in(not_letters).list().join(" ")
  words_for_gaps.any(word => spaced.contains(" {word}"))
}

// What one field may take out of the others. A field at another place is about another copy.
type Correction = anything | anything_at(place: Text) | at(place: Text, span: Run)

fn Correction.may_change(self, place: Str, runs: [Run]) -> Bool {
  match self {
    :anything => true
    :anything_at(own_place) => own_place == place
    :at(own_place, span) => own_place == place and runs.any(run => run.may_overlap(span))
  }
}

// Returns a field's statement as it's written or spelled, even if it can't be counted.
fn wording_of(field: Field, fields: HoldingFields, captions: [Field]) -> List<Text> {
  if not fields.is_coded(field.tag) { return fields.statement.values(field) }
  [coded.spell(field, captions) else return []]
}

// Returns what a statement that can't be counted is about. It fails if a number isn't understood.
fn spans_named_in(field: Field, fields: HoldingFields, captions: [Field]) -> List<Run> {
  remarks = wording_of(field, fields, captions)
  var spans = remarks.flat_map(remark => statements.spans_named_in(remark))
  if not fields.is_coded(field.tag) { return spans }
  if remarks.is_empty() and coded.span_named_in(field, captions) is some(span) { spans.push(span) }
  if coded.is_about_later_issues(field) {
    for edit span in spans { span.last = none }
  }

  spans
}

fn is_only_a_note(field: Field, fields: HoldingFields, captions: [Field]) -> Bool {
  fields.has_note(field)
    and wording_of(field, fields, captions).is_empty()
    and (not fields.is_coded(field.tag) or coded.subject(field).is_empty())
}

fn corrections_in(
  record: Record,
  index: Size,
  fields: HoldingFields,
  captions: [Field],
  find_place: fn() -> Place,
) -> List<Correction> {
  field = record.fields[index]
  notes = fields.notes_in(field)
  runs: List<Run> = read_runs(field, fields, captions) catch _ { [] }
  if runs.is_empty() {
    if is_only_a_note(field, fields, captions) or has_word_for_gaps(field) { return [:anything] }
  } else if notes.is_empty() {
    return []
  }

  place = find_place().name
  spans = {
    own = if runs.is_empty() { spans_named_in(field, fields, captions) } else { runs }
    own + notes.flat_map(note => statements.spans_named_in(note))
  } catch _ {
    return [:anything_at(place)]
  }

  spans.map(span => Correction.at(place, span))
}

// Catalogers may put "Lacks v.3" in a field of its own, beside the range that it corrects. But
// fields that each name their own place, as links do, say nothing about each other.
fn find_corrections(
  record: Record,
  fields: HoldingFields,
  captions: [Field],
  place_of: fn(Size) -> Place,
) -> List<Correction> {
  if fields.has_place_in_statement() { return [] }
  var found = List<Correction>()
  for index, field in record.fields {
    if fields.is_statement(field.tag) {
      found += corrections_in(record, index, fields, captions, () => place_of(index))
    }
  }

  found
}

fn Context.of(
  record: Record,
  fields: HoldingFields,
  limits: Limits,
  has_several_titles: Bool,
  place_of: fn(Size) -> Place,
) -> Context {
  captions = record.fields.filter(field => fields.is_captions(field.tag))
  Context {
    captions,
    qualifiers: limits.qualifiers_of(fields),
    limits,
    corrections: find_corrections(record, fields, captions, place_of),
    has_several_titles,
  }
}

fn read_holding(
  field: Field,
  place: Place,
  fields: HoldingFields,
  context: Context,
  may_have_restarted: Bool,
) -> Holding {
  runs = read_runs(field, fields, context.captions)
  if fields.has_note(field) or context.qualifiers.any(other => fields.has_note(other)) {
    fail Unread { reason: "it has a note, which may leave out some issues" }
  }

  if context.corrections.any(correction => correction.may_change(place.name, runs)) {
    fail Unread { reason: "another field may say that some issues are missing" }
  }

  embargo = embargo_of(field, fields, context.qualifiers)
  if embargo is not none and runs.any(run => run.has_undated_end()) {
    fail Unread { reason: "it has an embargo, but no year to apply it to" }
  }

  if context.has_several_titles {
    fail Unread { reason: "it may belong to more than one title" }
  }

  holding = Holding { place: place.name, runs, embargo }
  if may_have_restarted and holding.has_undated_volume() { fail Unread { reason: no_year } }

  // A link gives its own terms, but any other statement at an online place may be about any link.
  if place.may_be_online and field.tag != link_tag and not context.limits.are_met_by(embargo) {
    fail Unread { reason: "it may be online, and under an embargo" }
  }

  holding
}

// Quotes a holding's field, with any others that have its embargo or notes.
fn quote_holding(field: Field, fields: HoldingFields, qualifiers: [Field]) -> Text {
  var selectors = copy fields.notes, quoted: List<Text> = ["{field}"]
  if fields.embargo is some(embargo) { selectors.push(embargo) }
  for selector in selectors {
    for other in qualifiers {
      if not selector.values(other).is_empty() { _ = quoted.push_unique("{other}") }
    }
  }

  quoted.join(" | ")
}

// Whether these can be counted depends on the title's other records, so it's decided later.
pub fn Serial.quote_undated_holdings(edit self) {
  if @if_restarted.take() is some(reading) { @use(reading) }
}

fn Serial.use(edit self, take reading: Reading) {
  @holdings = take reading.holdings
  @unread_holdings = take reading.unread_holdings
}

// There's a context for each of the map's kinds of holding.
fn has_counted_link(
  record: Record,
  map: FieldMap,
  places: Places,
  contexts: [Context],
  may_have_restarted: Bool,
) -> Bool {
  for index, field in record.fields {
    for kind, fields in map.holdings {
      if field.tag != link_tag or not fields.is_statement(link_tag) { continue }
      place = places.of_statement(index, kind)
      _ = read_holding(field, place, fields, contexts[kind], may_have_restarted) catch _ {
        continue
      }

      return true
    }
  }

  false
}

fn Reading.of(
  record: Record,
  map: FieldMap,
  take places: Places,
  contexts: [Context],
  may_have_restarted: Bool,
) -> Reading {
  // A counted link says what the online places have, so the other statement is the shelf's.
  if places.shelf_among_online_places() is some(shelf)
      and has_counted_link(record, map, places, contexts, may_have_restarted) {
    places.choose_shelf(shelf)
  }

  var counted = List<Counted>(), unread = List<UnreadHolding>()
  for index, field in record.fields {
    for kind, fields in map.holdings {
      if not fields.is_statement(field.tag) { continue }
      (place, context) = (places.of_statement(index, kind), contexts[kind])
      holding = read_holding(field, place, fields, context, may_have_restarted) catch e {
        text = quote_holding(field, fields, context.qualifiers)
        statement = wording_of(field, fields, context.captions).join(", ")
        runs: List<Run> = statements.parse(statement) catch _ { [] }
        unread.push(UnreadHolding {
          place: place.name,
          quote: Quote { text, reason: e.reason },
          runs,
        })

        continue
      }

      number = if fields.is_coded(field.tag) { coded.link_number(field) } else { none }
      counted.push(Counted { holding, link: number.map(text => (kind, text)) })
    }

    if places.of_bare_field(index) is some(place) {
      quote = Quote { text: "{field}", reason: no_statement }
      unread.push(UnreadHolding { place: place.name, quote })
    }

    if map.other_holdings.any(tag => tag == field.tag) {
      quote = Quote { text: "{field}", reason: "this kind of field isn't interpreted" }
      unread.push(UnreadHolding { place: "Other", quote })
    }
  }

  Reading { holdings: coded.join(counted), unread_holdings: unread }
}

// `limits` has the record's own, and any parent's.
pub fn Serial.add_holdings(edit self, record: Record, map: FieldMap, limits: Limits) {
  places = Places.of(record, map)
  contexts = List.filled_by(map.holdings.size, kind => {
    has_several_titles = @parents.size > 1
    Context.of(
      record,
      map.holdings[kind],
      limits,
      has_several_titles,
      index => places.of_statement(index, kind),
    )
  })

  // The two readings only differ if a holding lacks a year.
  strict = Reading.of(record, map, places, contexts, may_have_restarted: true)
  if strict.unread_holdings.any(holding => holding.quote.reason == no_year) {
    @if_restarted = strict
    @use(Reading.of(record, map, places, contexts, may_have_restarted: false))
  } else {
    @use(strict)
  }
}

fn issns_in(field: Field, selector: Selector) -> List<Issn> {
  selector.values(field).filter_map(value => Issn.parse(value.trim_suffix(".")))
}

// Returns a field's valid ISSNs, and quotes it if it has any others.
fn valid_issns(field: Field, selector: Selector, edit unused: List<Quote>) -> List<Issn> {
  issns = issns_in(field, selector)
  if issns.size < selector.values(field).size {
    unused.push(Quote { text: "{field}", reason: "an ISSN isn't valid" })
  }

  issns
}

const closing_punctuation = ascii_set(" ./:;,=")

fn title_name(parts: [Text]) -> Text? {
  var name = parts.join(" ")
  while name.bytes.last() is some(last) and closing_punctuation.has(last) { _ = name.pop() }
  if name.is_empty() { none } else { name }
}

fn Serial.read_changes(edit self, record: Record, mapped: TitleChangeFields?) -> List<TitleLink> {
  fields = mapped else return []
  var links = List<TitleLink>()
  for field in fields.issn.fields(record) {
    if not fields.second_indicators.has(field.second_indicator) {
      @unused_links.push(Quote { text: "{field}", reason: "it isn't a plain change of title" })
    } else if fields.issn.values(field).is_empty() {
      @unused_links.push(Quote { text: "{field}", reason: "it names a title, but no ISSN" })
    } else {
      name = if fields.title is some(title) { title_name(title.values(field)) } else { none }
      for issn in valid_issns(field, fields.issn, edit @unused_links) {
        if issn == @issns.first() {
          @changed_under_own_issn = true
          @unused_links.push(Quote { text: "{field}", reason: "it names the record's own ISSN" })
        } else {
          links.push(TitleLink { issn, name })
        }
      }
    }
  }

  links
}

fn unfollowed_issns(fields: [Field], mapped: TitleChangeFields?) -> List<Issn> {
  change = mapped else return []
  fields.flat_map(field => {
    if change.second_indicators.has(field.second_indicator) {
      []
    } else {
      issns_in(field, change.issn)
    }
  })
}

// "Merged with ... to form ..." takes several of these, and all but the last name a partner.
fn is_merger(field: Field) -> Bool { field.tag == "785" and field.second_indicator == "7" }

fn Unfollowed.of(record: Record, map: FieldMap) -> Unfollowed {
  var partners = record.fields.filter(field => is_merger(field))
  _ = partners.pop()
  Unfollowed {
    earlier: unfollowed_issns(record.fields, map.earlier_title)
      + unfollowed_issns(partners, map.later_title),
    later: unfollowed_issns(record.fields, map.later_title),
  }
}

// Quotes the title changes that couldn't be followed in any record, and follows none of the others.
pub fn Serial.quote_unusable_changes(edit self, record: Record, map: FieldMap) {
  for mapped in [map.earlier_title, map.later_title] { _ = @read_changes(record, mapped) }
}

// Such a link leads to something about the journal, such as its contents pages.
fn is_related_link(field: Field) -> Bool { field.tag == link_tag and field.second_indicator == "2" }

fn is_index(field: Field, map: FieldMap) -> Bool { map.indexes.any(tag => tag == field.tag) }

// Where a leader gives the record's status, counting from 0.
const status_position = 5

// `position` says where the record is, as in "print.xml, record 3".
pub fn Serial.of(take record: Record, map: FieldMap, position: Str) -> Serial {
  // These are set aside first, so that no part of the map can read them.
  related_links = record.fields.filter(field => is_related_link(field))
  record.fields.retain(field => not is_related_link(field))
  indexes = record.fields.filter(field => is_index(field, map))
  record.fields.retain(field => not is_index(field, map))

  id = map.id.map(selector => selector.all_values(record).join(" ")) else ""
  var serial = Serial {
    source: if id.is_empty() { position } else { "{position} ({id})" },
    name: title_name(map.title.all_values(record)),
    is_deleted: record.leader.chars.get(status_position) == 'd',
  }

  if serial.is_deleted { return serial }

  serial.id = id
  serial.related_links = related_links
  serial.indexes = indexes
  for rank, selector in map.issns {
    had_none = serial.issns.is_empty()
    for field in record.fields {
      serial.issns += valid_issns(field, selector, edit serial.unused_links)
    }

    if rank > 0 and had_none { serial.borrows_issn = not serial.issns.is_empty() }
  }

  // Even with no parent, a holdings record's title changes aren't read, as they could join
  // journals.
  if serial.issns.is_empty() and not map.parent_fields(record).is_empty() {
    serial.waiting = record
    return serial
  }

  serial.earlier = serial.read_changes(record, map.earlier_title)
  serial.later = serial.read_changes(record, map.later_title)
  serial.unfollowed = Unfollowed.of(record, map)
  limits = Limits.of(record, map)
  serial.add_holdings(record, map, limits)
  if map.belongs_to is not none { serial.limits = limits }
  serial
}
