// The map that a library supplies, to say where its records keep each fact.
import json { Json }
import ./marcxml { Field, Record }

pub type Tag = Text where is_tag(it), "must be a tag such as 866"

fn is_tag(text: Str) -> Bool { text.size == 3 and is_alphanumeric(text) }

fn is_alphanumeric(text: Str) -> Bool { text.bytes.all(c => c.is_digit() or c.is_letter()) }

// "245$anp" selects subfields a, n and p of field 245, and "001" selects a whole field.
pub data Selector { tag: Tag, codes: Text }

pub Selector is Shown {
  fn text(self) -> Text {
    if @codes.is_empty() { @tag } else { "{@tag}${@codes}" }
  }
}

pub Selector is FromText {
  misfit = "must be a tag and its subfields, such as 245$anp"

  fn read(text: Str) -> Selector? {
    (tag, codes) = text.cut('$')
    if codes is some(given) and (given.is_empty() or not is_alphanumeric(given)) { return none }
    Selector { tag: try Tag.of(tag), codes: codes else "" }
  }
}

pub fn Selector.fields(self, record: Record) -> List<Field> {
  record.fields.filter(field => field.tag == @tag)
}

// Returns the selected values that aren't blank, in the field's order.
pub fn Selector.values(self, field: Field) -> List<Text> {
  if field.tag != @tag { return [] }
  field.subfields.filter_map(subfield => {
    is_selected = @codes.is_empty() or (subfield.code.size == 1 and @codes.contains(subfield.code))
    if is_selected and not subfield.value.is_empty() { subfield.value } else { none }
  })
}

pub fn Selector.all_values(self, record: Record) -> List<Text> {
  record.fields.flat_map(field => @values(field))
}

// The second indicators tell a plain change of title from a merger or a split.
pub data TitleChangeFields {
  issn: Selector,
  title: Selector? = none,
  second_indicators: List<Text>,
}

pub data CodedFields { captions: Tag, values: Tag }

pub data HoldingFields {
  format: Text,
  statement: Selector,
  place: Selector? = none,
  embargo: Selector? = none,
  notes: List<Selector> = [],
  coded: CodedFields? = none,
}

pub fn HoldingFields.is_statement(self, tag: Str) -> Bool {
  tag == @statement.tag or @is_coded(tag)
}

pub fn HoldingFields.is_coded(self, tag: Str) -> Bool {
  @coded is some(coded) and tag == coded.values
}

pub fn HoldingFields.captions_in(self, record: Record) -> List<Field> {
  coded = @coded else return []
  record.fields.filter(field => field.tag == coded.captions)
}

pub fn HoldingFields.is_place(self, field: Field) -> Bool {
  @place is some(place) and place.tag == field.tag
}

// Whether each statement names its own place, as a link does.
pub fn HoldingFields.has_place_in_statement(self) -> Bool {
  @place is some(place) and @is_statement(place.tag)
}

// A coded field's $x and $z are notes, whatever the map.
pub fn HoldingFields.notes_in(self, field: Field) -> List<Text> {
  mapped = @notes.flat_map(note => note.values(field))
  if not @is_coded(field.tag) { return mapped }
  mapped + Selector { tag: field.tag, codes: "xz" }.values(field)
}

pub fn HoldingFields.has_note(self, field: Field) -> Bool { not @notes_in(field).is_empty() }

pub data FieldMap {
  id: Selector? = none,
  belongs_to: Selector? = none,  // Where a holdings record gives its parent's id.
  title: Selector,
  issns: List<Selector>,
  earlier_title: TitleChangeFields? = none,
  later_title: TitleChangeFields? = none,
  holdings: List<HoldingFields>,
  other_holdings: List<Tag> = [],  // These are always quoted.
  indexes: List<Tag> = [],
  online_places: List<Text> = [],
}
  where belongs_to is none or id is not none, "belongs_to needs id",
    not indexes.any(tag => is_holdings_tag(tag, holdings, other_holdings)),
    "an index's tag can't also be a statement's, or in other_holdings",
    not reuses_coded_tag(holdings, other_holdings),
    "a coded tag can't also be a statement's, or in other_holdings"

fn is_holdings_tag(tag: Str, holdings: [HoldingFields], others: [Tag]) -> Bool {
  holdings.any(fields => fields.is_statement(tag)) or others.any(other => other == tag)
}

fn reuses_coded_tag(holdings: [HoldingFields], others: [Tag]) -> Bool {
  holdings.filter_map(fields => fields.coded).any(coded => {
    is_holdings_tag(coded.captions, holdings, others)
      or holdings.any(fields => fields.statement.tag == coded.values)
      or others.has(coded.values)
  })
}

FieldMap is Json

// Unknown names are refused, since a misspelled "embargo" would offer issues that are withheld.
pub fn parse(source: [u8]) -> FieldMap { json.decode_strict<FieldMap>(source) }

pub fn FieldMap.is_statement(self, tag: Str) -> Bool {
  @holdings.any(fields => fields.is_statement(tag))
}

// Returns the fields in which a record says whose it is. A whole field counts even if it's blank.
pub fn FieldMap.parent_fields(self, record: Record) -> List<Field> {
  selector = @belongs_to else return []
  selector.fields(record)
    .filter(field => selector.codes.is_empty() or not selector.values(field).is_empty())
}

pub fn FieldMap.tags(self) -> List<Text> {
  var selectors: List<Selector?> = [@id, @belongs_to, @title]
  for issn in @issns { selectors.push(issn) }
  for change in [@earlier_title, @later_title] { selectors += [change?.issn, change?.title] }
  for holding in @holdings {
    selectors += [holding.statement, holding.place, holding.embargo]
    for note in holding.notes { selectors.push(note) }
  }

  var tags = Set<Text>()
  for selector in selectors { tags.add(selector?.tag else continue) }
  for tag in @other_holdings + @indexes { tags.add(tag) }
  for holding in @holdings {
    if holding.coded is some(coded) { tags.extend([coded.captions, coded.values]) }
  }

  tags.keys()
}
