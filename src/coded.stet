// Writes out coded holdings, such as "863 $8 1.1 $a 1-8 $i 1950-1957", by the captions in another
// field, such as "853 $8 1 $a v. $i (year)". They're then read as any other statement is.
import time { Date }
import ./field_map { Selector }
import ./holdings { Holding }
import ./issues { Issue }
import ./marcxml { Field }
import ./runs
import ./statements
import ./words

type Caption = volume | issue | year | month | season

// The captions that one field uses have to be all of the first pattern, or all of the second.
const numbered_pattern: List<(Text, Caption)> = [
  ("a", :volume),
  ("b", :issue),
  ("i", :year),
  ("j", :month),
  ("j", :season),
]

const dated_pattern: List<(Text, Caption)> = [("a", :year), ("b", :month)]

// Returns none if the subfield is missing, blank or repeated.
fn only_value(field: Field, code: Str) -> Text? {
  [subfield] = field.subfields.filter(each => each.code == code) else return none
  if subfield.value.is_empty() { none } else { subfield.value }
}

// Returns "1" for a field with "$8 1.2".
pub fn link_number(field: Field) -> Text? {
  link = try only_value(field, "8")
  link.cut('.').0
}

fn linked_captions(field: Field, candidates: [Field]) -> Field? {
  number = try link_number(field)
  linked = candidates.filter(
    other => other.subfields.any(subfield => subfield.code == "8" and subfield.value == number)
  )
  if linked is [only] and not number.is_empty() { only } else { none }
}

fn caption_of(code: Str, captions: Field) -> Caption? {
  text = (try only_value(captions, code)).lower_ascii()
  if words.volume_captions.has(text.trim_suffix(".")) { return :volume }
  if words.issue_captions.has(text.trim_suffix(".")) { return :issue }
  match text {
    "(year)" => :year
    "(month)" => :month
    "(season)" => :season
    else => none
  }
}

fn word_for(number: Str, caption: Caption) -> Text? {
  if number.is_empty() or not number.bytes.all(c => c.is_digit()) { return none }
  match caption {
    :volume => "v.{number}"
    :issue => "no.{number}"
    :year => number
    :month => try time.month_names.get((try number.to_int()) - 1)
    :season => none
  }
}

// A year or a month may be two numbers, as in "1962/63" or "03/04".
fn words_for(value: Str, caption: Caption) -> Text? {
  (first, some(second)) = value.cut('/') else return word_for(value, caption)
  if caption is not :year | :month { return none }
  "{try word_for(first, caption)}/{try word_for(second, caption)}"
}

// Writes one end of a range, such as "v.1:no.2(1950:April)".
fn end_text(parts: Map<Caption, Text>) -> Text {
  numbering = [Caption.volume, :issue].filter_map(caption => parts.get(caption)).join(":")
  date = [Caption.year, :month].filter_map(caption => parts.get(caption)).join(":")
  if numbering.is_empty() or date.is_empty() { numbering + date } else { "{numbering}({date})" }
}

// Returns the statement that a field spells, or none if its coding isn't understood. `candidates`
// has all the captions in its record.
pub fn spell(field: Field, candidates: [Field]) -> Text? {
  captions = try linked_captions(field, candidates)
  var used = List<(Text, Caption)>(), first = Map<Caption, Text>(), last = Map<Caption, Text>()
  for subfield in field.subfields {
    if subfield.code is "8" | "p" | "t" | "w" | "x" | "z" { continue }
    caption = try caption_of(subfield.code, captions)
    used.push((subfield.code, caption))
    if caption is :season and only_value(field, "b") is not none { continue }

    value = try only_value(field, subfield.code)
    (from, to) = value.cut('-')
    first[caption] = try words_for(from, caption)
    if to != "" { last[caption] = try words_for(to else from, caption) }
  }

  has_pattern =
    used.all(pair => numbered_pattern.has(pair)) or used.all(pair => dated_pattern.has(pair))
  is_partly_open = 0 < last.size < first.size
  if first.is_empty() or not has_pattern or is_partly_open { return none }

  // A year such as 95 mustn't be read as v.95.
  statement = "{end_text(first)}-{end_text(last)}"
  if statements.is_about_volumes(statement) == first.has(:volume) { statement } else { none }
}

pub fn is_unpublished(field: Field) -> Bool { field.second_indicator == "4" }

fn values(field: Field, codes: Str) -> List<Text> {
  Selector { tag: field.tag, codes }.values(field)
}

// Returns what says which issues a field is about, even if it can't be read.
pub fn subject(field: Field) -> List<Text> {
  numbers = values(field, "a")
  if numbers.is_empty() { values(field, "i") } else { numbers }
}

// Whether that subject is known to be volumes. Only a caption tells v.1950 from the year 1950.
pub fn has_volumes(field: Field, candidates: [Field]) -> Bool {
  not values(field, "a").is_empty()
    and linked_captions(field, candidates) is some(captions)
    and caption_of("a", captions) == :volume
}

// One field's counted holding. A coded one has the index of its kind in the map, and its link
// number.
pub data Counted { holding: Holding, link: (Size, Text)? }

fn Counted.goes_with(self, other: Counted) -> Bool {
  @link is not none
    and @link == other.link
    and @holding.place == other.holding.place
    and @holding.embargo == other.holding.embargo
}

spec fn all_agree(fields: [Counted], issue: Issue) -> Bool {
  every field in fields { issue.agrees_with_all(field.holding.runs) }
}

spec fn any_offers(fields: [Counted], issue: Issue, today: Date) -> Bool {
  any field in fields { field.holding.offers(issue, today) }
}

// Moves the runs of the fields that go together into the first of them.
fn gather(fields: [Counted]) -> List<Counted> {
  claim every issue: Issue {
    if all_agree(fields, issue) { all_agree(result, issue) }
  }

  claim every issue: Issue {
    every today: Date {
      any_offers(result, issue, today) == any_offers(fields, issue, today)
    }
  }

  var gathered = List<Counted>()
  for at, field in fields {
    invariant every issue: Issue {
      every today: Date {
        any_offers(gathered, issue, today) == any_offers(fields[..at], issue, today)
      }
    }

    if gathered.find_where(first => first.goes_with(field)) is some(index) {
      gathered[index].holding.runs += field.holding.runs
    } else {
      gathered.push(field)
    }
  }

  gathered
}

fn Counted.joined(self) -> Holding {
  claim every issue: Issue {
    every today: Date {
      if issue.agrees_with_all(@holding.runs) {
        result.offers(issue, today) == @holding.offers(issue, today)
      }
    }
  }

  if @link is none { return @holding }
  Holding { ..@holding, runs: runs.merge(@holding.runs) }
}

// Returns a record's holdings, with one for all the coded fields that share captions and a place.
pub fn join(fields: [Counted]) -> List<Holding> {
  // They offer just the issues that the fields would, if each were a holding of its own.
  claim every issue: Issue {
    every today: Date {
      if all_agree(fields, issue) {
        result.any(holding => holding.offers(issue, today)) == any_offers(fields, issue, today)
      }
    }
  }

  gather(fields).map(each => each.joined())
}
