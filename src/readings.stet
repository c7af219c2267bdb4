// Divides a record's holdings into those that are counted and those that are quoted.
import ./coded { Counted }
import ./entries { Entry, entries_in }
import ./field_map { FieldMap, HoldingFields }
import ./holdings { Holding }
import ./limits { Limits, embargo_of }
import ./marcxml { Field, Record, link_tag }
import ./places { Place, Places }
import ./quotes { Quote, Unread, UnreadHolding, no_statement }
import ./remarks { Remark, remarks_in }

pub data Reading { holdings: List<Holding> = [], unread_holdings: List<UnreadHolding> = [] }

// What the catalog's other records say about this one.
pub data Context {
  parent_limits: Limits? = none,
  has_several_titles: Bool = false,
  may_have_restarted: Bool = false,
}

// All that bears on a record's statements of one kind.
type Judge {
  fields: read HoldingFields,
  context: read Context,
  limits: read Limits,
  qualifiers: List<Field>,
  remarks: List<Remark>,
}

// Returns the entry's holding, or fails with the reason to quote it. `review` prints just the first
// reason that applies, so the order of these checks is a rule (NOTES.md, under Statements).
fn Judge.count(self, entry: Entry, place: Place) -> Counted {
  if entry.problem is some(reason) { fail Unread { reason } }
  if @fields.has_note(entry.field) or @qualifiers.any(other => @fields.has_note(other)) {
    fail Unread { reason: "it has a note, which may leave out some issues" }
  }

  if @remarks.any(remark => remark.may_be_about(place.name, entry.runs)) {
    fail Unread { reason: "another field may say that some issues are missing" }
  }

  embargo = embargo_of(entry.field, @fields, @qualifiers)
  if embargo is not none and entry.runs.any(run => run.has_undated_end()) {
    fail Unread { reason: "it has an embargo, but no year to apply it to" }
  }

  if @context.has_several_titles {
    fail Unread { reason: "it may belong to more than one title" }
  }

  if @context.may_have_restarted and entry.runs.any(run => run.has_undated_volume()) {
    fail Unread { reason: "it has no year, and its title changed without a new ISSN" }
  }

  // A link gives its own terms, but any other statement at an online place may be about any link.
  if place.may_be_online and entry.field.tag != link_tag and not @limits.are_met_by(embargo) {
    fail Unread { reason: "it may be online, and under an embargo" }
  }

  number = if @fields.is_coded(entry.field.tag) { coded.link_number(entry.field) } else { none }
  Counted {
    holding: Holding { place: place.name, runs: entry.runs, embargo },
    link: number.map(text => (entry.kind, text)),
  }
}

// Quotes an entry's field, with any others that have its embargo or notes.
fn Judge.quote(self, entry: Entry, place: Place, reason: Str) -> UnreadHolding {
  var selectors = copy @fields.notes, quoted: List<Text> = ["{entry.field}"]
  if @fields.embargo is some(embargo) { selectors.push(embargo) }
  for selector in selectors {
    for other in @qualifiers {
      if not selector.values(other).is_empty() { _ = quoted.push_unique("{other}") }
    }
  }

  quote = Quote { text: quoted.join(" | "), reason }
  UnreadHolding { place: place.name, quote, runs: entry.runs }
}

// There's a judge for each kind of holding.
fn has_counted_link(entries: [Entry], judges: [Judge], places: Places) -> Bool {
  entries.any(entry => {
    if entry.field.tag != link_tag { return false }
    place = places.of_statement(entry.index, entry.kind)
    _ = judges[entry.kind].count(entry, place) catch _ { return false }
    true
  })
}

// Each quoted holding has its field's index, to list them in the record's order.
type Quoted { index: Size, holding: UnreadHolding }

fn Quoted.field(field: Field, index: Size, place: Str, reason: Str) -> Quoted {
  Quoted { index, holding: UnreadHolding { place, quote: Quote { text: "{field}", reason } } }
}

// Quotes the places and notes that have no statement, and the map's other holdings.
fn quote_other_fields(record: Record, map: FieldMap, places: Places) -> List<Quoted> {
  var quoted = List<Quoted>()
  for index, field in record.fields {
    if places.of_bare_field(index) is some(place) {
      quoted.push(Quoted.field(field, index, place.name, no_statement))
    }

    if map.other_holdings.any(tag => tag == field.tag) {
      quoted.push(Quoted.field(field, index, "Other", "this kind of field isn't interpreted"))
    }
  }

  quoted
}

pub fn Reading.of(record: Record, map: FieldMap, context: Context) -> Reading {
  (entries, limits) = (entries_in(record, map), Limits.of(record, map, context.parent_limits))
  var places = Places.of(record, map), judges = List<Judge>()
  for kind, fields in map.holdings {
    qualifiers = limits.qualifiers_of(fields)
    remarks = remarks_in(record, entries, kind, fields, places)
    judges.push(Judge { fields, context, limits, qualifiers, remarks })
  }

  // A counted link says what the online places have, so the other statement is the shelf's.
  if places.shelf_among_online_places() is some(shelf)
      and has_counted_link(entries, judges, places) {
    places.choose_shelf(shelf)
  }

  var counted = List<Counted>(), quoted = List<Quoted>()
  for entry in entries {
    (judge, place) = (judges[entry.kind], places.of_statement(entry.index, entry.kind))
    counted.push(judge.count(entry, place) catch e {
      quoted.push(Quoted { index: entry.index, holding: judge.quote(entry, place, e.reason) })
      continue
    })
  }

  quoted += quote_other_fields(record, map, places)
  quoted.sort_by(each => each.index)
  var reading = Reading { holdings: coded.join(counted) }
  for each in take quoted { reading.unread_holdings.push(each.holding) }
  reading
}
