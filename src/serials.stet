// Applies the map of fields to one record.
import unicode
import ./coded { Counted }
import ./embargoes { Embargo }
import ./field_map { FieldMap, HoldingFields, Selector, TitleChangeFields }
import ./holdings { Holding }
import ./issns { Issn }
import ./marcxml { Field, Record }
import ./runs { Run }
import ./statements

// What a record says, in its own words, and why it couldn't be used.
pub data Quote { text: Text, reason: Text }

// It has runs if its statement can be read. They show when its title came out, and not what's held.
pub data UnreadHolding { place: Text, quote: Quote, runs: List<Run> = [] }

pub UnreadHolding is Shown {
  fn text(self) -> Text { "{@place}, not interpreted: \"{@quote.text}\"" }
}

// Something that may withhold issues online. A link's note, or an embargo that isn't understood,
// may withhold any.
pub type Restriction = embargo(Embargo) | unknown

// What a record says that reaches beyond one field, and into its holdings records too.
pub data Limits { qualifiers: List<Field> = [], restrictions: List<Restriction> = [] }

// One way to divide a record's holdings into those that are counted and those that are quoted.
pub data Reading { holdings: List<Holding>, unread_holdings: List<UnreadHolding> }

// The title at the other end of a title change. Its name is only for showing and looking up.
pub data TitleLink { issn: Issn, name: Text? }

// The titles on either side of a record's mergers, splits and absorptions. A partner in a merger is
// on both.
pub data Unfollowed { earlier: List<Issn> = [], later: List<Issn> = [] }

pub fn Unfollowed.issns(self) -> List<Issn> { @earlier + @later }

// A deleted record has only its source and its name.
pub data Serial {
  source: Text,  // Where a librarian can find the record.
  name: Text?,
  is_deleted: Bool = false,
  id: Text = "",
  issns: List<Issn> = [],
  borrows_issn: Bool = false,  // Whether its first ISSN is only another format's.
  earlier: List<TitleLink> = [],
  later: List<TitleLink> = [],
  unfollowed: Unfollowed = Unfollowed {},
  changed_under_own_issn: Bool = false,
  holdings: List<Holding> = [],
  unread_holdings: List<UnreadHolding> = [],
  if_restarted: Reading? = none,  // This waits for `quote_undated_holdings`.
  limits: Limits = Limits {},     // These are only kept if the map ties records.
  indexes: List<Field> = [],
  related_links: List<Field> = [],
  unused_links: List<Quote> = [],

  // A holdings record waits here, since `ties.resolve` needs every file before it can read it.
  waiting: Record? = none,

  // These index the catalog's records. There's one for each title that a holdings record matches.
  parents: List<Size> = [],
  is_matched: Bool = false,  // Whether a holdings record gives this one's id.
}

type Unread { reason: Text }

const link_tag = "856"
const no_statement = "it doesn't say what's held"
const no_year = "it has no year, and its title changed without a new ISSN"

// Whether the field has an embargo or a note for all holdings of this kind. One that's in a
// statement's field is only about that statement.
fn is_qualifier(field: Field, fields: HoldingFields) -> Bool {
  if fields.is_statement(field.tag) { return false }
  (fields.embargo is some(embargo) and not embargo.values(field).is_empty())
    or has_note(field, fields)
}

// Whether the field has a note that one of the record's links takes.
fn is_note_on_link(field: Field, record: Record, fields: HoldingFields) -> Bool {
  has_note(field, fields)
    and (field.tag == link_tag
      or (fields.is_statement(link_tag) and record.fields.any(link => link.tag == link_tag)))
}

fn restriction_in(embargo: Str) -> Restriction? {
  limit = parse_embargo(embargo) catch _ { return :unknown }
  :embargo((try limit).in_months())
}

fn Restriction.is_met_by(self, taken: Embargo?) -> Bool {
  self is :embargo(embargo) and embargo == taken.map(own => own.in_months())
}

pub fn Limits.of(record: Record, map: FieldMap, inherited: Limits) -> Limits {
  var restrictions = Set.of(inherited.restrictions)
  for fields in map.holdings {
    if record.fields.any(field => is_note_on_link(field, record, fields))
        or inherited.qualifiers.any(field => is_note_on_link(field, record, fields)) {
      restrictions.add(:unknown)
    }

    selector = fields.embargo else continue
    restrictions.extend(selector.all_values(record).filter_map(text => restriction_in(text)))
  }

  own = record.fields.filter(field => map.holdings.any(fields => is_qualifier(field, fields)))
  Limits { qualifiers: own + inherited.qualifiers, restrictions: restrictions.keys() }
}

// What other fields say about a record's holdings of one kind.
type Context {
  captions: List<Field>,
  qualifiers: List<Field>,
  restrictions: List<Restriction>,
  corrections: List<Correction>,
  has_several_titles: Bool,
}

// Whether a place comes before all the statements and fields with this tag, and no two places are
// listed together.
fn is_alternating(record: Record, tag: Str, fields: HoldingFields) -> Bool {
  var follows_place: Bool? = none
  for field in record.fields {
    if is_place(field, fields) {
      if follows_place == true { return false }
      follows_place = true
    } else if field.tag == tag or fields.is_statement(field.tag) {
      if follows_place is none { return false }
      follows_place = false
    }
  }

  true
}

// Returns the fields that may give the place of the holding at `index`. It belongs to the one
// before it, unless the record lists all its places together, which loses that connection.
fn place_fields(record: Record, index: Size, fields: HoldingFields) -> List<Field> {
  place = fields.place else return []
  holding = record.fields[index]
  if place.tag == holding.tag or fields.is_statement(place.tag) { return [holding] }

  first = record.fields.find_where(field => field.tag == place.tag) else return []
  if record.fields.find_last_where(field => field.tag == place.tag) == first {
    return [record.fields[first]]
  }

  if is_alternating(record, holding.tag, fields)
      and record.fields[..index].last_where(field => field.tag == place.tag) is some(nearest) {
    return [nearest]
  }

  place.fields(record)
}

// Whether the place at `index` may have no statement of its own.
fn is_bare_place(record: Record, index: Size, fields: HoldingFields) -> Bool {
  place_tag = record.fields[index].tag
  next = record.fields[index + 1..].first_where(
    field => field.tag == place_tag or fields.is_statement(field.tag)
  )
  if next is some(field) and fields.is_statement(field.tag) { return false }

  // Places may also be listed together, or each after its statement.
  tags = record.fields
    .map(field => field.tag)
    .filter(tag => tag == place_tag or fields.is_statement(tag))
  place_count = tags.count(tag => tag == place_tag)
  is_paired_otherwise = tags[0] != place_tag or tags[..place_count].all(tag => tag == place_tag)
  not is_paired_otherwise or place_count > tags.size - place_count
}

fn place_text(places: [Field], fields: HoldingFields) -> Text {
  place = fields.place else return fields.format
  names = places.map(field => place.values(field).join(", "))
  choices = Set.of(names).keys().filter(name => not name.is_empty()).join(" or ")
  if choices.is_empty() { fields.format } else { "{fields.format} ({choices})" }
}

fn parse_embargo(text: Str) -> Embargo? {
  match embargoes.parse(text) {
    none => fail Unread { reason: "its embargo isn't understood" }
    some(:days(0) | :months(0) | :years(0)) => none
    some(embargo) => embargo
  }
}

fn read_embargo(field: Field, fields: HoldingFields, qualifiers: [Field]) -> Embargo? {
  selector = try fields.embargo
  match selector.values(field) + qualifiers.flat_map(other => selector.values(other)) {
    [] => none
    [text] => parse_embargo(text)
    else => fail Unread { reason: "it has more than one embargo" }
  }
}

fn statement_in(field: Field, fields: HoldingFields, captions: [Field]) -> Text {
  if not fields.is_coded(field.tag) { return fields.statement.values(field).join(", ") }
  if coded.is_unpublished(field) {
    fail Unread { reason: "it lists issues that weren't published" }
  }

  coded.spell(field, captions) else fail Unread { reason: "its coding isn't understood" }
}

fn read_runs(field: Field, fields: HoldingFields, captions: [Field]) -> List<Run> {
  statement = statement_in(field, fields, captions)
  if statement.is_empty() { fail Unread { reason: no_statement } }
  statements.parse(statement) catch e { fail Unread { reason: e.reason } }
}

const words_for_gaps = [
  "lack", "missing", "wanting", "incomplete", "except", "gaps", "not held", "lost", "withdrawn",
]

const not_letters = ascii_set_where(c => c is not 'a'..='z')

fn has_word_for_gaps(field: Field) -> Bool {
  spaced = "{field}".lower_ascii().split_in(not_letters).list().join(" ")
  words_for_gaps.any(word => spaced.contains(" {word}"))
}

// What one field may take out of the others. A field at another place is about another copy.
type Correction = anything | anything_at(place: Text) | at(place: Text, span: Run)

fn Correction.may_change(self, place: Str, runs: [Run]) -> Bool {
  match self {
    :anything => true
    :anything_at(own_place) => own_place == place
    :at(own_place, span) => own_place == place and runs.any(run => run.may_overlap(span))
  }
}

// Returns a field's statement as it's written or spelled, even if it can't be counted.
fn wording_of(field: Field, fields: HoldingFields, captions: [Field]) -> List<Text> {
  if not fields.is_coded(field.tag) { return fields.statement.values(field) }
  [coded.spell(field, captions) else return []]
}

// Returns what a statement that can't be counted is about. It fails if a number isn't understood.
fn spans_named_in(field: Field, fields: HoldingFields, captions: [Field]) -> List<Run> {
  remarks = wording_of(field, fields, captions)
  var spans = remarks.flat_map(remark => statements.spans_named_in(remark))
  if not fields.is_coded(field.tag) { return spans }
  if remarks.is_empty() and coded.span_named_in(field, captions) is some(span) { spans.push(span) }
  if coded.is_about_later_issues(field) {
    for edit span in spans { span.last = none }
  }

  spans
}

fn is_only_a_note(field: Field, fields: HoldingFields, captions: [Field]) -> Bool {
  has_note(field, fields)
    and wording_of(field, fields, captions).is_empty()
    and (not fields.is_coded(field.tag) or coded.subject(field).is_empty())
}

fn corrections_in(
  record: Record,
  index: Size,
  fields: HoldingFields,
  captions: [Field],
) -> List<Correction> {
  field = record.fields[index]
  notes = notes_in(field, fields)
  runs: List<Run> = read_runs(field, fields, captions) catch _ { [] }
  if runs.is_empty() {
    if is_only_a_note(field, fields, captions) or has_word_for_gaps(field) { return [:anything] }
  } else if notes.is_empty() {
    return []
  }

  place = place_text(place_fields(record, index, fields), fields)
  spans = {
    own = if runs.is_empty() { spans_named_in(field, fields, captions) } else { runs }
    own + notes.flat_map(note => statements.spans_named_in(note))
  } catch _ {
    return [:anything_at(place)]
  }

  spans.map(span => Correction.at(place, span))
}

// Catalogers may put "Lacks v.3" in a field of its own, beside the range that it corrects. But
// fields that each name their own place, as links do, say nothing about each other.
fn find_corrections(record: Record, fields: HoldingFields, captions: [Field]) -> List<Correction> {
  if fields.place is some(place) and fields.is_statement(place.tag) { return [] }
  var found = List<Correction>()
  for index, field in record.fields {
    if fields.is_statement(field.tag) { found += corrections_in(record, index, fields, captions) }
  }

  found
}

fn Context.of(
  record: Record,
  fields: HoldingFields,
  limits: Limits,
  has_several_titles: Bool,
) -> Context {
  captions = record.fields.filter(field => fields.is_captions(field.tag))
  Context {
    captions,
    qualifiers: limits.qualifiers.filter(field => is_qualifier(field, fields)),
    restrictions: limits.restrictions,
    corrections: find_corrections(record, fields, captions),
    has_several_titles,
  }
}

fn read_holding(
  field: Field,
  place: Str,
  may_be_online: Bool,
  fields: HoldingFields,
  context: Context,
  may_have_restarted: Bool,
) -> Holding {
  runs = read_runs(field, fields, context.captions)
  if has_note(field, fields) or context.qualifiers.any(other => has_note(other, fields)) {
    fail Unread { reason: "it has a note, which may leave out some issues" }
  }

  if context.corrections.any(correction => correction.may_change(place, runs)) {
    fail Unread { reason: "another field may say that some issues are missing" }
  }

  embargo = read_embargo(field, fields, context.qualifiers)
  if embargo is not none and runs.any(run => run.has_undated_end()) {
    fail Unread { reason: "it has an embargo, but no year to apply it to" }
  }

  if context.has_several_titles {
    fail Unread { reason: "it may belong to more than one title" }
  }

  holding = Holding { place, runs, embargo }
  if may_have_restarted and holding.has_undated_volume() { fail Unread { reason: no_year } }

  // A link gives its own terms, but any other statement at an online place may be about any link.
  if may_be_online
      and field.tag != link_tag
      and not context.restrictions.all(restriction => restriction.is_met_by(embargo)) {
    fail Unread { reason: "it may be online, and under an embargo" }
  }

  holding
}

// Quotes a holding's field, with any others that have its embargo or notes.
fn quote_holding(field: Field, fields: HoldingFields, qualifiers: [Field]) -> Text {
  var selectors = copy fields.notes, quoted: List<Text> = ["{field}"]
  if fields.embargo is some(embargo) { selectors.push(embargo) }
  for selector in selectors {
    for other in qualifiers {
      if not selector.values(other).is_empty() { _ = quoted.push_unique("{other}") }
    }
  }

  quoted.join(" | ")
}

// Whether these can be counted depends on the title's other records, so it's decided later.
pub fn Serial.quote_undated_holdings(edit self) {
  if @if_restarted.take() is some(reading) { @use(reading) }
}

fn Serial.use(edit self, take reading: Reading) {
  @holdings = take reading.holdings
  @unread_holdings = take reading.unread_holdings
}

fn is_place(field: Field, fields: HoldingFields) -> Bool {
  fields.place is some(place) and place.tag == field.tag
}

fn notes_in(field: Field, fields: HoldingFields) -> List<Text> {
  mapped = fields.notes.flat_map(note => note.values(field))
  if fields.is_coded(field.tag) { mapped + coded.notes(field) } else { mapped }
}

fn has_note(field: Field, fields: HoldingFields) -> Bool { not notes_in(field, fields).is_empty() }

// Whether the place or note at `index` goes with a statement of this kind.
fn has_statement(record: Record, index: Size, fields: HoldingFields) -> Bool {
  if is_place(record.fields[index], fields) { return not is_bare_place(record, index, fields) }
  record.fields.any(field => fields.is_statement(field.tag))
}

fn is_statement(field: Field, map: FieldMap) -> Bool {
  map.holdings.any(fields => fields.is_statement(field.tag))
}

fn is_statement_besides_links(field: Field, map: FieldMap) -> Bool {
  field.tag != link_tag and is_statement(field, map)
}

// Returns the kind of holding whose place or note is at `index`, if that has no statement.
fn bare_kind(record: Record, index: Size, map: FieldMap) -> HoldingFields? {
  field = record.fields[index]
  if is_statement(field, map) { return none }
  kinds = map.holdings.filter(fields => is_place(field, fields) or has_note(field, fields))
  if kinds.any(fields => has_statement(record, index, fields)) { none } else { kinds.first() }
}

fn is_online_place(field: Field, map: FieldMap) -> Bool {
  names = map.holdings.filter_map(fields => (try fields.place).values(field).first())
  names.any(name => map.online_places.any(online => unicode.equals_no_case(name, online)))
}

fn is_shelf(field: Field, fields: HoldingFields, map: FieldMap) -> Bool {
  is_place(field, fields) and not is_online_place(field, map)
}

fn only_says_online(field: Field, map: FieldMap) -> Bool {
  is_online_place(field, map) and map.holdings.all(fields => not has_note(field, fields))
}

// Whether one of the record's links is counted or quoted as a holding.
fn has_online_holding(record: Record, map: FieldMap) -> Bool {
  any index, field in record.fields {
    field.tag == link_tag
      and (is_statement(field, map)
        or map.other_holdings.has(link_tag)
        or (bare_kind(record, index, map) is not none and not only_says_online(field, map)))
  }
}

// A place or a note with no statement still says that the library has something, unless it only
// says what the record's link does.
fn quote_if_bare(record: Record, index: Size, map: FieldMap) -> UnreadHolding? {
  field = record.fields[index]
  kind = try bare_kind(record, index, map)
  if only_says_online(field, map) and has_online_holding(record, map) { return none }

  quote = Quote { text: "{field}", reason: no_statement }
  UnreadHolding { place: place_text(place_fields(record, index, kind), kind), quote }
}

// Returns the one shelf that's listed with online places, before the record's only statement
// besides links.
fn shelf_among_online_places(record: Record, map: FieldMap) -> Field? {
  first = try record.fields.find_where(field => is_statement_besides_links(field, map))
  (before, after) = (record.fields[..first], record.fields[first + 1..])
  if after.any(field => is_statement_besides_links(field, map)) { return none }

  kind = try map.holdings.first_where(fields => fields.is_statement(record.fields[first].tag))
  if before.count(field => is_place(field, kind)) < 2
      or after.any(field => is_shelf(field, kind, map)) {
    return none
  }

  if before.filter(field => is_shelf(field, kind, map)) is [shelf] { shelf } else { none }
}

// There's a context for each of the map's kinds of holding.
fn has_counted_link(
  record: Record,
  map: FieldMap,
  contexts: [Context],
  may_have_restarted: Bool,
) -> Bool {
  for index, field in record.fields {
    for kind, fields in map.holdings {
      if field.tag != link_tag or not fields.is_statement(link_tag) { continue }
      place = place_text(place_fields(record, index, fields), fields)
      _ = read_holding(
        field,
        place,
        may_be_online: true,
        fields,
        contexts[kind],
        may_have_restarted,
      ) catch _ {
        continue
      }

      return true
    }
  }

  false
}

fn Reading.of(
  record: Record,
  map: FieldMap,
  contexts: [Context],
  may_have_restarted: Bool,
) -> Reading {
  // A counted link says what the online places have, so the other statement is the shelf's.
  var shelf = shelf_among_online_places(record, map)
  if shelf is not none and not has_counted_link(record, map, contexts, may_have_restarted) {
    shelf = none
  }

  var counted = List<Counted>(), unread = List<UnreadHolding>()
  for index, field in record.fields {
    for kind, fields in map.holdings {
      if not fields.is_statement(field.tag) { continue }
      places = if shelf is some(only) and is_place(only, fields) and field.tag != link_tag {
        [copy only]
      } else {
        place_fields(record, index, fields)
      }

      (place, context) = (place_text(places, fields), contexts[kind])
      is_online = places.any(each => is_online_place(each, map))
      holding = read_holding(field, place, is_online, fields, context, may_have_restarted) catch e {
        text = quote_holding(field, fields, context.qualifiers)
        statement = wording_of(field, fields, context.captions).join(", ")
        runs: List<Run> = statements.parse(statement) catch _ { [] }
        unread.push(UnreadHolding { place, quote: Quote { text, reason: e.reason }, runs })
        continue
      }

      number = if fields.is_coded(field.tag) { coded.link_number(field) } else { none }
      counted.push(Counted { holding, link: number.map(text => (kind, text)) })
    }

    if shelf?.tag != field.tag and quote_if_bare(record, index, map) is some(bare) {
      unread.push(bare)
    }

    if map.other_holdings.any(tag => tag == field.tag) {
      quote = Quote { text: "{field}", reason: "this kind of field isn't interpreted" }
      unread.push(UnreadHolding { place: "Other", quote })
    }
  }

  Reading { holdings: coded.join(counted), unread_holdings: unread }
}

// `limits` has the record's own, and any parent's.
pub fn Serial.add_holdings(edit self, record: Record, map: FieldMap, limits: Limits) {
  contexts = map.holdings.map(
    fields => Context.of(record, fields, limits, has_several_titles: @parents.size > 1)
  )

  // The two readings only differ if a holding lacks a year.
  strict = Reading.of(record, map, contexts, may_have_restarted: true)
  if strict.unread_holdings.any(holding => holding.quote.reason == no_year) {
    @if_restarted = strict
    @use(Reading.of(record, map, contexts, may_have_restarted: false))
  } else {
    @use(strict)
  }
}

fn issns_in(field: Field, selector: Selector) -> List<Issn> {
  selector.values(field).filter_map(value => Issn.parse(value.trim_suffix(".")))
}

// Returns a field's valid ISSNs, and quotes it if it has any others.
fn valid_issns(field: Field, selector: Selector, edit unused: List<Quote>) -> List<Issn> {
  issns = issns_in(field, selector)
  if issns.size < selector.values(field).size {
    unused.push(Quote { text: "{field}", reason: "an ISSN isn't valid" })
  }

  issns
}

const closing_punctuation = ascii_set(" ./:;,=")

fn title_name(parts: [Text]) -> Text? {
  var name = parts.join(" ")
  while name.bytes.last() is some(last) and closing_punctuation.has(last) { _ = name.pop() }
  if name.is_empty() { none } else { name }
}

fn Serial.read_changes(edit self, record: Record, mapped: TitleChangeFields?) -> List<TitleLink> {
  fields = mapped else return []
  var links = List<TitleLink>()
  for field in fields.issn.fields(record) {
    if not fields.second_indicators.has(field.second_indicator) {
      @unused_links.push(Quote { text: "{field}", reason: "it isn't a plain change of title" })
    } else if fields.issn.values(field).is_empty() {
      @unused_links.push(Quote { text: "{field}", reason: "it names a title, but no ISSN" })
    } else {
      name = if fields.title is some(title) { title_name(title.values(field)) } else { none }
      for issn in valid_issns(field, fields.issn, edit @unused_links) {
        if issn == @issns.first() {
          @changed_under_own_issn = true
          @unused_links.push(Quote { text: "{field}", reason: "it names the record's own ISSN" })
        } else {
          links.push(TitleLink { issn, name })
        }
      }
    }
  }

  links
}

fn unfollowed_issns(fields: [Field], mapped: TitleChangeFields?) -> List<Issn> {
  change = mapped else return []
  fields.flat_map(field => {
    if change.second_indicators.has(field.second_indicator) {
      []
    } else {
      issns_in(field, change.issn)
    }
  })
}

// "Merged with ... to form ..." takes several of these, and all but the last name a partner.
fn is_merger(field: Field) -> Bool { field.tag == "785" and field.second_indicator == "7" }

fn Unfollowed.of(record: Record, map: FieldMap) -> Unfollowed {
  var partners = record.fields.filter(field => is_merger(field))
  _ = partners.pop()
  Unfollowed {
    earlier: unfollowed_issns(record.fields, map.earlier_title)
      + unfollowed_issns(partners, map.later_title),
    later: unfollowed_issns(record.fields, map.later_title),
  }
}

// Quotes the title changes that couldn't be followed in any record, and follows none of the others.
pub fn Serial.quote_unusable_changes(edit self, record: Record, map: FieldMap) {
  for mapped in [map.earlier_title, map.later_title] { _ = @read_changes(record, mapped) }
}

// Such a link leads to something about the journal, such as its contents pages.
fn is_related_link(field: Field) -> Bool { field.tag == link_tag and field.second_indicator == "2" }

fn is_index(field: Field, map: FieldMap) -> Bool { map.indexes.any(tag => tag == field.tag) }

// Where a leader gives the record's status, counting from 0.
const status_position = 5

// `position` says where the record is, as in "print.xml, record 3".
pub fn Serial.of(take record: Record, map: FieldMap, position: Str) -> Serial {
  // These are set aside first, so that no part of the map can read them.
  related_links = record.fields.filter(field => is_related_link(field))
  record.fields.retain(field => not is_related_link(field))
  indexes = record.fields.filter(field => is_index(field, map))
  record.fields.retain(field => not is_index(field, map))

  id = map.id.map(selector => selector.all_values(record).join(" ")) else ""
  var serial = Serial {
    source: if id.is_empty() { position } else { "{position} ({id})" },
    name: title_name(map.title.all_values(record)),
    is_deleted: record.leader.chars.get(status_position) == 'd',
  }

  if serial.is_deleted { return serial }

  serial.id = id
  serial.related_links = related_links
  serial.indexes = indexes
  for rank, selector in map.issns {
    had_none = serial.issns.is_empty()
    for field in record.fields {
      serial.issns += valid_issns(field, selector, edit serial.unused_links)
    }

    if rank > 0 and had_none { serial.borrows_issn = not serial.issns.is_empty() }
  }

  // Even with no parent, a holdings record's title changes aren't read, as they could join
  // journals.
  if serial.issns.is_empty() and not map.parent_fields(record).is_empty() {
    serial.waiting = record
    return serial
  }

  serial.earlier = serial.read_changes(record, map.earlier_title)
  serial.later = serial.read_changes(record, map.later_title)
  serial.unfollowed = Unfollowed.of(record, map)
  limits = Limits.of(record, map, inherited: Limits {})
  serial.add_holdings(record, map, limits)
  if map.belongs_to is not none { serial.limits = limits }
  serial
}
