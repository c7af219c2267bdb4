// Catalogers may put "Lacks v.3" in a note or a field of its own, beside the range that it's about.
// This works out which of a record's ranges such a remark may be about, and never what's held.
import scan { Scanner }
import unicode
import ./coded
import ./entries { Entry }
import ./field_map { HoldingFields }
import ./marcxml { Field, Record }
import ./places { Places }
import ./points { Numbering, Period, Point }
import ./runs { Run }
import ./words { digits, eat_caption, eat_year, is_year, letters }

// What a remark may be about. A range at another place is another copy.
pub type Remark = anything | anything_at(place: Text) | at(place: Text, span: Run)

pub fn Remark.may_be_about(self, place: Str, runs: [Run]) -> Bool {
  match self {
    :anything => true
    :anything_at(own_place) => own_place == place
    :at(own_place, span) => own_place == place and runs.any(run => run.may_overlap(span))
  }
}

// The volumes and the years that a remark names.
data Named { volumes: List<Int> = [], years: List<Int> = [] }

type UnknownNumber {}

fn span(ordered: [Point], is_open: Bool) -> Run? {
  Run { first: try ordered.first(), last: if is_open { none } else { ordered.last() } }
}

// Returns the span of the volumes, and that of the years.
fn Named.spans(self, is_open: Bool = false) -> List<Run> {
  volumes = @volumes.sorted().map(volume => Point { numbering: Numbering { volume } })
  years = @years.sorted().map(year => Point { period: Period.of(year) })
  [span(volumes, is_open), span(years, is_open)].filter_map(each => each)
}

// In "No 1964 issues came" and "Issues 1964 lost", the first word is English, and not a caption.
fn eat_word_before_year(edit input: Scanner) -> Bool {
  var ahead = copy input
  if not (ahead.eat_keyword("no", letters) or ahead.eat_keyword("issues", letters))
      or not words.starts_with_year(ahead) {
    return false
  }

  input = ahead
  true
}

// Reads prose, such as "v.3 and 1975 never received". A number has to follow a caption or be a
// year.
fn Named.in_prose(text: Str) -> Named {
  lower = text.lower_ascii()
  var input = scan.new(lower), named = Named {}
  while input.skip_to_token() is not none {
    if eat_word_before_year(edit input) { continue }
    if eat_caption(edit input, words.volume_captions) {
      number = input.eat_word(digits)
      if not number.is_empty() {
        named.volumes.push(number.to_int() else fail UnknownNumber {})
      }
    } else if eat_caption(edit input, words.issue_captions) {
      _ = input.eat_word(digits)
    } else if eat_year(edit input) is some(year) {
      named.years.push(year)
    } else if input.eat_chars_while(c => unicode.is_letter(c)).is_empty() {
      if input.next() is some(c) and unicode.is_digit(c) { fail UnknownNumber {} }
    }
  }

  named
}

const number_separators = ascii_set_where(c => c is not '0'..='9' | '/')

// Returns the numbers in one end of a coded range. In "1962/63", the second is the year 1963.
fn numbers_in(end: Str, has_volumes: Bool) -> List<Int> {
  numbers = end.split('/').filter_map(part => part.to_int())
  [year, short] = numbers else return numbers
  if has_volumes or not is_year(year) or short >= 100 { return numbers }
  [year, year + (short - year).floor_mod(100)]
}

// Reads a coded field that spells nothing. Unlike prose, its subject has only volumes or years, so
// a number there needs no caption.
fn Named.in_coding(field: Field, captions: [Field]) -> Named {
  has_volumes = coded.has_volumes(field, captions)
  text = coded.subject(field).join(",")
  ends = text.split_in(number_separators).list()
  numbers = ends.flat_map(end => numbers_in(end, has_volumes)).sorted()
  first_year = numbers.find_where(number => not has_volumes and is_year(number))
  volumes = numbers[..first_year else numbers.size]
  if volumes.is_empty() {
    Named { years: numbers.filter(number => is_year(number)) }
  } else {
    Named { volumes }
  }
}

// Returns what an entry's statement is about, apart from its notes.
fn statement_spans(entry: Entry, fields: HoldingFields, captions: [Field]) -> List<Run> {
  if entry.problem is none { return entry.runs }
  field = entry.field
  if not fields.is_coded(field.tag) {
    return entry.wording.flat_map(text => Named.in_prose(text).spans())
  }

  // An unpublished "6-" is about all that's later too. Any other open value is only about the
  // number that it names, as it would be if written out.
  is_open = coded.is_unpublished(field)
    and coded.subject(field).last() is some(value)
    and value.ends_with("-")
  match entry.wording {
    [spelled] => Named.in_prose(spelled).spans(is_open)
    else => Named.in_coding(field, captions).spans(is_open)
  }
}

const words_for_gaps = [
  "lack", "missing", "wanting", "incomplete", "except", "gaps", "not held", "lost", "withdrawn",
]

const not_letters = ascii_set_where(c => c is not 'a'..='z')

fn has_word_for_gaps(field: Field) -> Bool {
  spaced = "{field}".lower_ascii().split_in(not_letters).list().join(" ")
  words_for_gaps.any(word => spaced.contains(" {word}"))
}

fn is_only_a_note(entry: Entry, fields: HoldingFields) -> Bool {
  fields.has_note(entry.field)
    and entry.wording.is_empty()
    and (not fields.is_coded(entry.field.tag) or coded.subject(entry.field).is_empty())
}

// An entry is a remark if it has a problem or a note.
fn remarks_of(
  entry: Entry,
  fields: HoldingFields,
  captions: [Field],
  places: Places,
) -> List<Remark> {
  notes = fields.notes_in(entry.field)
  if entry.problem is not none {
    if is_only_a_note(entry, fields) or has_word_for_gaps(entry.field) { return [:anything] }
  } else if notes.is_empty() {
    return []
  }

  place = places.of_statement(entry.index, entry.kind).name
  spans = {
    statement_spans(entry, fields, captions) + notes.flat_map(note => Named.in_prose(note).spans())
  } catch UnknownNumber(_) {
    return [:anything_at(place)]
  }

  spans.map(each => Remark.at(place, each))
}

// Returns a record's remarks about holdings of one kind, whose fields are `fields`. But fields that
// each name their own place, as links do, say nothing about each other.
pub fn remarks_in(
  record: Record,
  entries: [Entry],
  kind: Size,
  fields: HoldingFields,
  places: Places,
) -> List<Remark> {
  if fields.has_place_in_statement() { return [] }
  captions = fields.captions_in(record)
  var found = List<Remark>()
  for entry in entries {
    if entry.kind == kind { found += remarks_of(entry, fields, captions, places) }
  }

  found
}
