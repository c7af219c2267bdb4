// Works out where each of a record's holdings is, and which of its places have no statement.
import unicode
import ./field_map { FieldMap, HoldingFields }
import ./marcxml { Field, Record, link_tag }

// Its name is like "Print (Main)", or "Print (Main or Annex)" if the record doesn't say which.
pub data Place { name: Text, may_be_online: Bool }

// How a record orders its places (P) and statements (S) of one kind.
type Order =
  | alternating      // P S S P S, which alone says whose each statement is
  | together         // P P S S
  | statement_first  // S P S P
  | mixed            // P S P P S

// A place's index among the record's fields, and how many statements follow it before the next.
type Listing { index: Size, statement_count: Size = 0 }

type Layout { order: Order, listings: List<Listing>, statement_count: Size }

fn Layout.of(record: Record, fields: HoldingFields, is_statement: fn(Field) -> Bool) -> Layout {
  var listings = List<Listing>(), statement_count: Size = 0
  for index, field in record.fields {
    if fields.is_place(field) {
      listings.push(Listing { index })
    } else if is_statement(field) {
      statement_count += 1
      if edit listings.last() is some(listing) { listing.statement_count += 1 }
    }
  }

  all_but_last = listings[..max(listings.size - 1, 0)]
  order: Order = if listings.sum(listing => listing.statement_count) < statement_count {
    :statement_first
  } else if all_but_last.all(listing => listing.statement_count > 0) {
    :alternating
  } else if all_but_last.all(listing => listing.statement_count == 0) {
    :together
  } else {
    :mixed
  }

  Layout { order, listings, statement_count }
}

// Returns the last place that's at or before the field at `index`.
fn Layout.listing_at(self, index: Size) -> Listing {
  @listings[@listings.partition_point(listing => listing.index <= index) - 1]
}

// Returns the indexes of the places where the statement at `index` may be.
fn Layout.places_of(self, index: Size) -> List<Size> {
  if @order is :alternating and not @listings.is_empty() { return [@listing_at(index).index] }
  @listings.map(listing => listing.index)
}

// Whether the place at `index` may have no statement of its own.
fn Layout.is_bare(self, index: Size) -> Bool {
  @listing_at(index).statement_count == 0 and match @order {
    :alternating | :mixed => true
    :together | :statement_first => @listings.size > @statement_count
  }
}

// The places in one record. A `kind` is an index into the map's holdings, and each has a layout.
pub type Places {
  record: read Record,
  map: read FieldMap,
  layouts: List<Layout>,
  shelf: Size? = none,
}

pub fn Places.of(record: Record, map: FieldMap) -> Places {
  layouts =
    map.holdings.map(fields => Layout.of(record, fields, field => fields.is_statement(field.tag)))
  Places { record, map, layouts }
}

fn is_online_place(field: Field, map: FieldMap) -> Bool {
  names = map.holdings.filter_map(fields => (try fields.place).values(field).first())
  names.any(name => map.online_places.any(online => unicode.equals_no_case(name, online)))
}

// Returns the place that's any one of those in the fields at these indexes.
fn Places.one_of(self, indexes: [Size], fields: HoldingFields) -> Place {
  place = fields.place else return Place { name: fields.format, may_be_online: false }
  names = indexes.map(index => place.values(@record.fields[index]).join(", "))
  choices = Set.of(names).keys().filter(name => not name.is_empty()).join(" or ")
  Place {
    name: if choices.is_empty() { fields.format } else { "{fields.format} ({choices})" },
    may_be_online: indexes.any(index => is_online_place(@record.fields[index], @map)),
  }
}

// Returns where the statement at `index` is.
pub fn Places.of_statement(self, index: Size, kind: Size) -> Place {
  fields = @map.holdings[kind]
  if @shelf is some(shelf)
      and fields.is_place(@record.fields[shelf])
      and @record.fields[index].tag != link_tag {
    return @one_of([shelf], fields)
  }

  if fields.has_place_in_statement() { return @one_of([index], fields) }
  @one_of(@layouts[kind].places_of(index), fields)
}

fn is_statement_besides_links(field: Field, map: FieldMap) -> Bool {
  field.tag != link_tag and map.is_statement(field.tag)
}

// Returns the index of the one shelf that's listed with online places, before the record's only
// statement besides links.
pub fn Places.shelf_among_online_places(self) -> Size? {
  only = try @record.fields.find_where(field => is_statement_besides_links(field, @map))
  if @record.fields[only + 1..].any(field => is_statement_besides_links(field, @map)) {
    return none
  }

  kind = try @map.holdings.find_where(fields => fields.is_statement(@record.fields[only].tag))
  listings = @layouts[kind].listings
  if listings.count(listing => listing.index < only) < 2 { return none }

  shelves = listings.filter(listing => not is_online_place(@record.fields[listing.index], @map))
  if shelves is [shelf] and shelf.index < only { shelf.index } else { none }
}

// Puts that statement at that shelf alone. Then none of the places lacks a statement.
pub fn Places.choose_shelf(edit self, shelf: Size) { @shelf = shelf }

// Returns the kind of holding whose place or note is at `index`, if that has no statement.
fn Places.bare_kind(self, index: Size) -> Size? {
  field = @record.fields[index]
  if @map.is_statement(field.tag) { return none }

  var first: Size? = none
  for kind, fields in @map.holdings {
    if fields.is_place(field) {
      if not @layouts[kind].is_bare(index) { return none }
    } else if fields.has_note(field) {
      if @record.fields.any(other => fields.is_statement(other.tag)) { return none }
    } else {
      continue
    }

    first = first else kind
  }

  first
}

fn only_says_online(field: Field, map: FieldMap) -> Bool {
  is_online_place(field, map) and map.holdings.all(fields => not fields.has_note(field))
}

// Whether one of the record's links is counted or quoted as a holding.
fn Places.has_online_holding(self) -> Bool {
  any index, field in @record.fields {
    field.tag == link_tag
      and (@map.is_statement(link_tag)
        or @map.other_holdings.has(link_tag)
        or (@bare_kind(index) is not none and not only_says_online(field, @map)))
  }
}

// A place or a note with no statement still says that the library has something, unless it only
// says what the record's link does. Returns where that is, if the field at `index` is such a one.
pub fn Places.of_bare_field(self, index: Size) -> Place? {
  field = @record.fields[index]
  if @shelf is some(shelf) and @record.fields[shelf].tag == field.tag { return none }
  fields = @map.holdings[try @bare_kind(index)]
  if only_says_online(field, @map) and @has_online_holding() { return none }
  if fields.is_place(field) or fields.has_place_in_statement() { return @one_of([index], fields) }

  // Notes with no statement are placed as statements would be.
  @one_of(Layout.of(@record, fields, other => other.tag == field.tag).places_of(index), fields)
}
