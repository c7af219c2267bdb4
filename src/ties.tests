import ./coverage
import ./helpers { issns, read_all, sample_map, take_in, today }
import ./journals
import ./linking
import ./lookup
import ./points { Numbering, Point }
import ./review

const tides = "001 b1 | 022 $a 1111-1119 | 245 $a Tides"
const waves = "001 b2 | 022 $a 2222-2227 | 245 $a Waves"

// Returns the lines of `coverage` that name a title or a holding.
fn listing(records: [Text], map: Str = sample_map) -> List<Text> {
  catalog = linking.link_records(read_all(records, map))
  lines = catalog.flat_map(journal => coverage.statement(journal, today))
  lines.filter(line => not line.ends_with(".")).map(line => "{line.trim()}")
}

fn reviewed(records: [Text]) -> List<List<Text>> { review.report(read_all(records)) }

test "holdings records follow the first record of their title with that id, in the order read" {
  expect listing([
    "004 b1 | 852 $b A | 866 $a v.1",
    "{tides} | 852 $b B | 866 $a v.2",
    "001 b1 | 022 $a 3333-3335 | 776 $x 1111-1119 | 852 $b C | 866 $a v.3",
    "004 b1 | 245 $a T | 868 $a v.1/4 | 852 $b D | 866 $a v.4",
  ])
    == [
      "Tides (ISSN 1111-1119, 3333-3335)",
      "Print (B): v.2",
      "Print (A): v.1",
      "Print (D): v.4",
      "Print (C): v.3",
      `Index: "868 $a v.1/4"`,
    ]
}

test "a tied record is reviewed under its parent's name" {
  expect reviewed([tides, tides, "001 h1 | 004 b1 | 245 $a Own | 780 0 $t Old | 022 $a 1111-1111"])
    == [
      [
        "2 (h1): Tides",
        `  Not linked, since an ISSN isn't valid: "022 $a 1111-1111"`,
        "  It has no holdings.",
      ],
    ]
}

test "a holdings record with no match stands alone, and joins no journals" {
  id = each("b9", "B1", "b", "h1", "")
  record = "001 h1 | 004 {id} | 245 $a Own | 780 0 $x 1111-1119 | 785 0 $x 2222-2227 | 866 $a v.1"
  records: List<Text> = [record, tides, "022 $a 2222-2227 | 245 $a Waves"]
  expect listing(records)
    == ["Own (no ISSN)", "Print: v.1", "Tides (ISSN 1111-1119)", "Waves (ISSN 2222-2227)"]
  expect reviewed(records)[0] == [
    "0 (h1): Own",
    "  Not linked, since no journal's record has this id: \"004 {id}\"",
    "  It has no valid ISSN of its own.",
  ]
}

test "a holdings record with no match still has its unusable title changes reviewed" {
  expect reviewed(["004 b9 | 780 0 $t Old | 866 $a v.1"])[0][1..3] == [
    `  Not linked, since it names a title, but no ISSN: "780 $t Old"`,
    `  Not linked, since no journal's record has this id: "004 b9"`,
  ]
}

test "an id that matches nothing is reviewed, even beside one that matches" {
  expect reviewed([tides, "004 b9 | 004 b1 | 866 $a v.1"])
    == [["1: Tides", `  Not linked, since no journal's record has this id: "004 b9"`]]
}

test "a record that matches several titles is quoted under each, and reviewed once" {
  (other, ids) = each(("b1", "004 b1"), ("b2", "004 b2 | 004 b1"))
  second = waves.replace("b2", other)
  record = "{ids} | 245 $a Own | 853 $8 1 $a v. | 863 $8 1.1 $a 1 | 867 $a v.1 | 863 $8 1.2 $a 2"
  quotes: List<Text> = [
    `Print, not interpreted: "863 $8 1.1 $a 1"`,
    `Other, not interpreted: "867 $a v.1"`,
    `Print, not interpreted: "863 $8 1.2 $a 2"`,
  ]
  expect listing([tides, second, record])
    == ["Tides (ISSN 1111-1119)"] + quotes + ["Waves (ISSN 2222-2227)"] + quotes
  expect reviewed([tides, second, record]) == [
    [
      "2",
      `  Not interpreted, since it may belong to more than one title: "863 $8 1.1 $a 1"`,
      `  Not interpreted, since this kind of field isn't interpreted: "867 $a v.1"`,
      `  Not interpreted, since it may belong to more than one title: "863 $8 1.2 $a 2"`,
    ],
  ]
}

test "a tied record's undated volumes are quoted if its title may have started again" {
  expect listing([
    tides,
    "022 $a 1111-1119 | 780 0 $x 1111-1119",
    "004 b1 | 866 $a v.1 | 866 $a v.2(1951)",
  ]) == ["Tides (ISSN 1111-1119)", "Print: v.2 (1951)", `Print, not interpreted: "866 $a v.1"`]
}

test "a parent's embargo applies to its holdings records, and theirs to no other record" {
  records: List<Text> = [
    "{tides} | 506 $a 12 months",
    "004 b1 | 856 $3 1997- | 866 $a v.1",
    "004 b1 | 856 $3 1998- | 506 $a 5 years",
    "{waves} | 856 $3 1999-",
    "004 b2 | 856 $3 2000- | 506 $a 5 years",
    "004 b2 | 856 $3 2001- $y Press",
  ]
  expect listing(records, sample_map.replace("856$e", "506$a")) == [
    "Tides (ISSN 1111-1119)",
    "Online: 1997 onward, except the most recent 12 months",
    "Print: v.1",
    `Online, not interpreted: "856 $3 1998- | 506 $a 5 years | 506 $a 12 months"`,
    "Waves (ISSN 2222-2227)",
    "Online: 1999 onward",
    "Online: 2000 onward, except the most recent 5 years",
    "Online (Press): 2001 onward",
  ]
}

test "a parent's note with another tag applies to its holdings records, but its place doesn't" {
  statement = each("866 $a v.1-5", "863 $8 1.1 $a 1-5")
  record = "004 b1 | 853 $8 1 $a v. | {statement} | 856 $3 1997-"
  expect listing(["{tides} | 852 $b Main $z Lacks v.3", record])[1..] == [
    "Online: 1997 onward",
    `Print (Main), not interpreted: "852 $b Main $z Lacks v.3"`,
    "Print, not interpreted: \"{statement} | 852 $b Main $z Lacks v.3\"",
  ]
}

test "what's in a statement's own field, or in captions, stays within its record" {
  parent = "{tides} | 866 $z Lacks v.3 | 863 $z Lost | 856 $3 1990- $e P1Y $z Ask | 853 $8 1 $a v."
  tied = read_all([parent, "004 b1 | 866 $a v.1-5 | 856 $3 1997- | 863 $8 1.1 $a 9"])[1]
  expect tied.reading.holdings.map(holding => "{holding}")
    == ["Print: v.1 to v.5", "Online: 1997 onward"]
}

type Id = a | b | c
type Few = Int where 0 <= it < 3
type Status = current | corrected | new | deleted
data Sketch { status: Status, id: Id?, own: Few?, parent: Id?, later: Few? }

fn Sketch.is_holdings_record(self) -> Bool { @parent is not none and @own is none }

// Each record holds the volume with its index. Its middle year can be found under another title.
fn volume_field(index: Int) -> Text { "866 $a v.{index} (1950-1952)" }

fn Sketch.record(self, index: Int) -> Record {
  var fields = volume_field(index)
  if @id is some(id) { fields.add("| 001 {id.name}") }
  if @parent is some(id) { fields.add("| 004 {id.name}") }
  if @own is some(number) { fields.add("| 022 $a {issns[number]}") }
  if @later is some(number) {
    fields.add("| 785 0 $x {issns[number]} | 780 0 $x 1111-1119")
  }

  var record = helpers.record(fields)
  record.leader = "00000{@status.name}"
  record
}

// Returns the records whose titles the one at `index` should be listed under.
fn plain_owners(sketches: [Sketch], index: Int) -> List<Int> {
  sketch = sketches[index]
  if sketch.status is :deleted { return [] }
  matches = List.filled_by(sketches.size, other => other).filter(other => {
    sketch.is_holdings_record()
      and sketches[other].id == sketch.parent
      and sketches[other].status is not :deleted
      and not sketches[other].is_holdings_record()
  })

  if matches.is_empty() { [index] } else { matches }
}

fn lists(title: journals.Title, index: Int) -> Bool {
  title.records.any(record => record.source.starts_with("{index}"))
}

test "a holdings record counts under just its parent's title, and joins no journals" (
  sketches: [Sketch; 7],
) {
  all = List.filled_by(sketches.size, index => index)
  catalog = linking.link_records(take_in(all.map(index => sketches[index].record(index))))
  titles = catalog.flat_map(journal => journal.titles)
  for index in all {
    owners = plain_owners(sketches, index)
    count = titles.count(title => owners.any(owner => lists(title, owner)))
    for title in titles {
      is_owner = owners.any(owner => lists(title, owner))
      expect title.holdings().count(holding => "{holding}".starts_with("Print: v.{index} "))
        == Int(is_owner and count == 1)
      expect title.unread_holdings().count(holding => holding.quote.text == volume_field(index))
        == Int(is_owner and count > 1)
    }

    cited = Point { numbering: Numbering { volume: index }, period: points.Period.of(1951) }
    for journal in catalog {
      is_own = count == 1 and journal.titles.any(title => lists(title, owners[0]))
      for issn in journal.titles.flat_map(title => title.issns) {
        expect is_own or not lookup.answer(catalog, "{issn}", cited, today).is_available
      }
    }
  }

  others = all.filter(index => not sketches[index].is_holdings_record())
  without = linking.link_records(take_in(others.map(index => sketches[index].record(index))))
  expect issns_by_journal(catalog) == issns_by_journal(without)
}

fn issns_by_journal(catalog: [journals.Journal]) -> List<List<Text>> {
  found = catalog.map(journal => journal.titles.filter(title => not title.issns.is_empty()))
  found
    .map(titles => titles.map(title => "{title}").sorted())
    .filter(titles => not titles.is_empty())
    .sorted()
}
