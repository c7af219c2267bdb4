// Finds the embargoes and notes that limit a holding, which may be in other fields than its own.
import ./embargoes { Embargo }
import ./field_map { FieldMap, HoldingFields }
import ./marcxml { Field, Record, link_tag }
import ./quotes { Unread }

// Something that may withhold issues online. A link's note, or an embargo that isn't understood,
// may withhold any.
type Restriction = embargo(Embargo) | unknown

// What a record says that reaches beyond one field, and into its holdings records too. A qualifier
// is a field with an embargo or a note for all the holdings of a kind.
pub type Limits { qualifiers: List<Field>, restrictions: List<Restriction> }

// An embargo or a note that's in a statement's field is only about that statement.
fn is_qualifier(field: Field, fields: HoldingFields) -> Bool {
  if fields.is_statement(field.tag) { return false }
  (fields.embargo is some(embargo) and not embargo.values(field).is_empty())
    or fields.has_note(field)
}

// Whether the field has a note that one of the record's links takes.
fn is_note_on_link(field: Field, record: Record, fields: HoldingFields) -> Bool {
  fields.has_note(field)
    and (field.tag == link_tag
      or (fields.is_statement(link_tag) and record.fields.any(link => link.tag == link_tag)))
}

fn parse_embargo(text: Str) -> Embargo? {
  match embargoes.parse(text) {
    none => fail Unread { reason: "its embargo isn't understood" }
    some(:days(0) | :months(0) | :years(0)) => none
    some(embargo) => embargo
  }
}

fn restriction_in(embargo: Str) -> Restriction? {
  limit = parse_embargo(embargo) catch _ { return :unknown }
  :embargo((try limit).in_months())
}

pub fn Limits.of(record: Record, map: FieldMap, parent: Limits? = none) -> Limits {
  inherited = parent else Limits { qualifiers: [], restrictions: [] }
  var restrictions = Set.of(inherited.restrictions)
  for fields in map.holdings {
    if record.fields.any(field => is_note_on_link(field, record, fields))
        or inherited.qualifiers.any(field => is_note_on_link(field, record, fields)) {
      restrictions.add(:unknown)
    }

    selector = fields.embargo else continue
    restrictions.extend(selector.all_values(record).filter_map(text => restriction_in(text)))
  }

  own = record.fields.filter(field => map.holdings.any(fields => is_qualifier(field, fields)))
  Limits { qualifiers: own + inherited.qualifiers, restrictions: restrictions.keys() }
}

pub fn Limits.qualifiers_of(self, fields: HoldingFields) -> List<Field> {
  @qualifiers.filter(field => is_qualifier(field, fields))
}

// Whether a holding with this embargo keeps to all that may withhold issues online.
pub fn Limits.are_met_by(self, embargo: Embargo?) -> Bool {
  taken = embargo.map(own => own.in_months())
  @restrictions.all(restriction => restriction is :embargo(limit) and limit == taken)
}

// Returns the embargo that a statement's field takes, from itself or from a qualifier.
pub fn embargo_of(field: Field, fields: HoldingFields, qualifiers: [Field]) -> Embargo? {
  selector = try fields.embargo
  match selector.values(field) + qualifiers.flat_map(other => selector.values(other)) {
    [] => none
    [text] => parse_embargo(text)
    else => fail Unread { reason: "it has more than one embargo" }
  }
}
