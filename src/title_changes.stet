// Reads the fields in which a record names an earlier or a later title.
import ./field_map { FieldMap, TitleChangeFields }
import ./issns { Issn }
import ./marcxml { Field, Record }
import ./quotes { Quote }

// The title at the other end of a plain change. Its name is only for showing and looking up.
pub data TitleLink { issn: Issn, name: Text? }

// The titles on either side of a record's mergers, splits and absorptions. A partner in a merger is
// on both.
pub data Unfollowed { earlier: List<Issn> = [], later: List<Issn> = [] }

pub fn Unfollowed.issns(self) -> List<Issn> { @earlier + @later }

pub data TitleChanges {
  earlier: List<TitleLink> = [],
  later: List<TitleLink> = [],
  unfollowed: Unfollowed = Unfollowed {},
  keeps_issn: Bool = false,  // Whether a plain change names the record's own ISSN.
}

const closing_punctuation = ascii_set(" ./:;,=")

pub fn title_name(parts: [Text]) -> Text? {
  var name = parts.join(" ")
  while name.bytes.last() is some(last) and closing_punctuation.has(last) { _ = name.pop() }
  if name.is_empty() { none } else { name }
}

// What a record's fields for earlier titles say, or its fields for later ones.
data Side {
  links: List<TitleLink> = [],
  unfollowed: List<Issn> = [],
  mergers: List<List<Issn>> = [],  // These are among the unfollowed, with a list for each field.
  keeps_issn: Bool = false,
  unusable: List<Quote> = [],
}

fn is_merger(field: Field) -> Bool { field.tag == "785" and field.second_indicator == "7" }

fn Side.quote(edit self, field: Field, reason: Str) {
  @unusable.push(Quote { text: "{field}", reason })
}

fn Side.add(edit self, field: Field, fields: TitleChangeFields, own: Issn?) {
  (named, invalid) = issns.read_field(field, fields.issn)
  if not fields.second_indicators.has(field.second_indicator) {
    @quote(field, "it isn't a plain change of title")
    @unfollowed += named
    if is_merger(field) { @mergers.push(named) }
    return
  }

  if invalid is some(quote) {
    @unusable.push(quote)
  } else if named.is_empty() {
    @quote(field, "it names a title, but no ISSN")
  }

  name = if fields.title is some(title) { title_name(title.values(field)) } else { none }
  for issn in named {
    if issn == own {
      @keeps_issn = true
      @quote(field, "it names the record's own ISSN")
    } else {
      @links.push(TitleLink { issn, name })
    }
  }
}

fn Side.of(record: Record, mapped: TitleChangeFields?, own: Issn?) -> Side {
  var side = Side {}
  fields = mapped else return side
  for field in record.fields {
    if field.tag == fields.issn.tag { side.add(field, fields, own) }
  }

  side
}

// "Merged with ... to form ..." takes several fields, and all but the last name a partner.
fn Side.partners(self) -> List<Issn> {
  @mergers[..max(@mergers.size - 1, 0)].flat_map(named => named)
}

// Returns the record's changes, and a quote for each that can't be followed. `own` is its first
// ISSN.
pub fn changes_in(record: Record, map: FieldMap, own: Issn?) -> (TitleChanges, List<Quote>) {
  (before, after) = (Side.of(record, map.earlier_title, own), Side.of(record, map.later_title, own))
  changes = TitleChanges {
    earlier: before.links,
    later: after.links,
    unfollowed: Unfollowed {
      earlier: before.unfollowed + after.partners(),
      later: after.unfollowed,
    },
    keeps_issn: before.keeps_issn or after.keeps_issn,
  }

  (changes, before.unusable + after.unusable)
}
