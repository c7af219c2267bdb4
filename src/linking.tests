import ./helpers { Number, catalog }

fn histories(records: [Text]) -> List<Text> {
  catalog(records).map(journal => journal.titles.map(title => title.name()).join(" > "))
}

test "print and online records are one title if either gives the other's ISSN" {
  [journal] = catalog([
    "022 $a 1111-1119 | 245 $a Tides | 866 $a v.1",
    "022 $a 2222-2227 | 245 $a Tides (Online) | 776 $x 1111-1119 | 856 $3 v.2",
    "022 $a 22222227 | 245 $a Tides online | 856 $3 v.3",
  ]) else panic("expected one journal")
  expect journal.titles.map(title => "{title}") == ["Tides (ISSN 1111-1119, 2222-2227)"]
  expect journal.titles[0].holdings().size == 3
}

test "a title goes by its plainest name, whichever record comes first" {
  expect histories(["022 $a 1111-1119 | 245 $a Tides (Online)", "022 $a 1111-1119 | 245 $a Tides"])
    == ["Tides"]
}

test "the same title doesn't join two records" {
  (first, second) = each(
    ("022 $a 1111-1119", "022 $a 2222-2227"),
    ("022 $a 1111-1119", "001 $a b2"),
    ("022 $a 0000-0000", "022 $a 0000-0000"),
    ("022 $a 1111-1111", "022 $a 1111-1111"),
    ("022 $a 1111-1119", "022 $a 2222-2227 | 780 0 $t Tides"),
  )
  expect histories(["245 $a Tides | {first}", "245 $a Tides | {second}"]) == ["Tides", "Tides"]
}

test "title changes are followed from either side, and through a title with no record" {
  expect histories([
    "022 $a 3333-3335 | 245 $a New | 780 0 $t Middle $x 2222-2227",
    "022 $a 1111-1119 | 245 $a Old | 785 0 $x 2222-2227",
  ]) == ["Old > Middle > New"]
}

test "an online ISSN that three titles share goes with the latest, in any order" {
  var records: List<Text> = [
    "022 $a 1111-1119 | 776 $x 4444-4443 | 785 0 $x 2222-2227",
    "022 $a 2222-2227 | 776 $x 4444-4443",
    "022 $a 3333-3335 | 776 $x 4444-4443 | 780 0 $x 2222-2227",
  ]
  records.swap(0, each(0..3))
  records.swap(1, each(1..3))
  expect catalog(records)[0].titles.map(title => title.issns.size) == [1, 1, 2]
}

test "print and online may each state the same title change" {
  expect histories([
    "022 $a 1111-1119 | 245 $a Tides | 776 $x 3333-3335 | 785 0 $x 2222-2227",
    "022 $a 4444-4443 | 245 $a Waves | 776 $x 2222-2227 | 780 0 $x 3333-3335",
  ]) == ["Tides > Waves"]
}

test "a title that changed back is still one journal" {
  found = catalog([
    "022 $a 1111-1119 | 245 $a Tides | 785 0 $x 2222-2227",
    "022 $a 2222-2227 | 245 $a Waves | 785 8 $x 1111-1119",
  ])
  expect found.map(journal => journal.lineage(0)) == [[0, 1]]
}

data Sketch {
  is_named_alike: Bool,
  own: Number?,
  other_format: Number?,
  earlier: Number?,
  later: Number?,
}

fn Sketch.fields(self, source: Int) -> Text {
  var fields = "245 $a Tides {if @is_named_alike { 0 } else { source }}"
  if @own is some(number) { fields.add("| 022 $a {number.issn}") }
  if @other_format is some(number) { fields.add("| 776 $x {number.issn}") }
  if @earlier is some(number) { fields.add("| 780 0 $t Tides 0 $x {number.issn}") }
  if @later is some(number) { fields.add("| 785 0 $x {number.issn}") }
  fields
}

fn Sketch.main_number(self) -> Number? { @own else @other_format }

fn Sketch.has(self, number: Number) -> Bool { [@own, @other_format].has(number) }

fn Sketch.mentions(self, number: Number) -> Bool { @has(number) or [@earlier, @later].has(number) }

fn linked(sketches: [Sketch]) -> List<Journal> {
  catalog(List.filled_by(sketches.size, index => sketches[index].fields(index)))
}

fn Title.sources(self) -> List<Text> { @records.map(record => record.source) }

fn Title.has(self, number: Number?) -> Bool { @issns.any(issn => number?.issn == "{issn}") }

// Returns the sources of the records, in groups that a chain of shared numbers connects.
fn plain_groups(sketches: [Sketch], names: fn(Sketch, Number) -> Bool) -> List<List<Text>> {
  var labels = List.filled_by(sketches.size, index => index)
  for _ in sketches {
    for i, a in sketches {
      for j, b in sketches {
        if Number.all.any(n => names(a, n) and names(b, n)) {
          labels[i] = min(labels[i], labels[j])
        }
      }
    }
  }

  groups = List.filled_by(sketches.size, index => index).group_by(index => labels[index])
  groups.map((_, group) => group.map(index => "{index}"))
}

test "records are in one journal just when a chain of ISSNs connects them" (slots: [Sketch?; 6]) {
  sketches = slots.filter_map(slot => slot)
  found =
    linked(sketches).map(journal => journal.titles.flat_map(title => title.sources()).sorted())
  expect found.sorted() == plain_groups(sketches, (sketch, number) => sketch.mentions(number))
}

test "no title has both sides of a title change" (slots: [Sketch?; 6]) {
  sketches = slots.filter_map(slot => slot)
  for title in linked(sketches).flat_map(journal => journal.titles) {
    for index, sketch in sketches {
      for other in [sketch.earlier, sketch.later] {
        if title.sources().has("{index}") and other != sketch.main_number() {
          expect not title.has(other)
        }
      }
    }
  }
}

test "a chain of their own ISSNs makes records one title, unless a title change divides it" (
  slots: [Sketch?; 6],
) {
  sketches = slots.filter_map(slot => slot)
  journals = linked(sketches)
  titles = journals.flat_map(journal => journal.titles)
  found = titles.map(title => title.sources().sorted()).filter(sources => not sources.is_empty())
  chains = plain_groups(sketches, (sketch, number) => sketch.has(number))
  expect found.all(sources => chains.any(chain => sources.all(source => chain.has(source))))
  for journal in journals {
    for index, sketch in sketches {
      own = journal.titles.find_where(title => title.sources().has("{index}")) else continue
      expect sketch.main_number() is none or journal.titles[own].has(sketch.main_number())
      expect sketch.other_format is none
        or journal.lineage(own).any(title => journal.titles[title].has(sketch.other_format))
    }
  }

  unchanged = linked(sketches.map(sketch => Sketch { ..sketch, earlier: none, later: none }))
  expect unchanged.flat_map(journal => journal.titles.map(title => title.sources())).sorted()
    == chains

  // An ISSN that's only named in a title change has a title too.
  for number in Number.all {
    expect titles.count(title => title.has(number))
      == Int(sketches.any(sketch => sketch.mentions(number)))
  }
}

fn is_continued_by(earlier: Title, later: Title, sketches: [Sketch]) -> Bool {
  any index, sketch in sketches {
    (earlier.sources().has("{index}") and later.has(sketch.later))
      or (later.sources().has("{index}") and earlier.has(sketch.earlier))
  }
}

test "a title's line is just what its changes lead to or from, oldest first" (slots: [Sketch?; 6]) {
  sketches = slots.filter_map(slot => slot)
  for journal in linked(sketches) {
    all = List.filled_by(journal.titles.size, index => index)
    var leads = all.map(
      a => all.map(b => a == b or is_continued_by(journal.titles[a], journal.titles[b], sketches))
    )
    for via in all {
      for a in all {
        for b in all {
          leads[a][b] = leads[a][b] or (leads[a][via] and leads[via][b])
        }
      }
    }

    for a in all {
      expect journal.lineage(a).map(b => Int(b)) == all.filter(b => leads[a][b] or leads[b][a])
      expect journal.later_titles(a).map(b => Int(b)).sorted()
        == all.filter(b => b != a and leads[a][b])
      expect all.all(b => a <= b or not leads[a][b] or leads[b][a])
    }
  }
}

// A merger, split or absorption, as the earlier or the later title's record gives it.
table Event   | start: Str {
  absorbed_by | "785 4"
  split_into  | "785 6"
  merged_with | "785 7"
  part_of     | "780 1"
  union_of    | "780 4"
  absorbed    | "780 5"
}

data Account { own: Number, formats: [Number?; 2], later: Number?, events: [(Event, Number)?; 2] }

fn Account.fields(self) -> Text {
  var fields = "022 $a {@own.issn}"
  for number in @formats.filter_map(slot => slot) { fields.add("| 776 $x {number.issn}") }
  if @later is some(number) { fields.add("| 785 0 $x {number.issn}") }
  for (event, number) in @events.filter_map(slot => slot) {
    fields.add("| {event.start} $x {number.issn}")
  }

  fields
}

fn catalog_of(accounts: [Account]) -> List<Journal> {
  catalog(accounts.map(account => account.fields()))
}

fn Account.gives(self, a: Number, b: Number) -> Bool {
  (@own == a and @formats.has(b)) or (@own == b and @formats.has(a))
}

test "journals that a record says ran side by side are never one title" (accounts: [Account; 5]) {
  titles = catalog_of(accounts).flat_map(journal => journal.titles)
  for account in accounts {
    events = account.events.filter_map(slot => slot)
    var pairs = events.map(((_, other)) => (account.own, other))

    // A record may also name two partners or parts, unless they're just two formats of one.
    if events is [(event, one), (same, another)]
        and event == same
        and not accounts.any(other => other.gives(one, another)) {
      pairs.push((one, another))
    }

    for (one, another) in pairs {
      expect one == another or not titles.any(title => title.has(one) and title.has(another))
    }
  }
}

test "a merger, split or absorption is never followed" (accounts: [Account; 5]) {
  plain = catalog_of(accounts.map(account => Account { ..account, events: [none, none] }))
  for journal in catalog_of(accounts) {
    own = journal.titles.flat_map(title => title.issns)
    expect plain.any(other => own.all(issn => other.titles.any(title => title.issns.has(issn))))
  }
}

const in_print_a = "022 $a 1111-1119 | 245 $a A"
const in_print_b = "022 $a 2222-2227 | 245 $a B"
const in_print_c = "022 $a 3333-3335 | 245 $a C"
const shared_format = "776 $x 4444-4443"

// Returns the title's name, and the first digit of each of its ISSNs.
fn Title.in_short(self) -> Text {
  "{@name()} " + @issns.map(issn => "{Char("{issn}"[0])}").sorted().join("")
}

fn titles_of(records: [Text]) -> List<Text> {
  found = [catalog(records), catalog(records.reversed())].map(
    journals => journals.flat_map(journal => journal.titles).map(title => title.in_short())
  )
  expect found[0] == found[1]
  found[0]
}

test "a shared format goes with the later journal, whichever record gives the change" {
  indicator = each(1, 3, 4, 5, 6, 7)
  (a_says, b_says) =
    each(("785 {indicator} $x 2222-2227", "500"), ("500", "780 {indicator} $x 1111-1119"))
  expect titles_of([
    "{in_print_a} | {shared_format} | {a_says}",
    "{in_print_b} | {shared_format} | {b_says}",
  ]) == ["A 1", "B 24"]
}

test "a shared format goes with the journal that a merger formed" {
  expect titles_of([
    "{in_print_a} | {shared_format} | 785 7 $x 2222-2227 | 785 7 $x 3333-3335",
    "{in_print_b} | {shared_format} | 785 7 $x 1111-1119 | 785 7 $x 3333-3335",
    "{in_print_c} | {shared_format}",
  ]) == ["A 1", "B 2", "C 34"]
}

test "an absorbed journal stays apart from those that came of its successor" {
  expect titles_of([
    "{in_print_a} | {shared_format} | 785 4 $x 2222-2227",
    "{in_print_b} | 785 {each("0", "4", "7")} $x 3333-3335",
    "{in_print_c} | {shared_format}",
  ]) == ["A 1", "B 2", "C 34"]
}

test "an absorbed journal with no ISSN of its own stays apart from its successor's online record" {
  expect titles_of([
    "245 $a A | {shared_format} | 785 4 $x {each("2222-2227", "4444-4443")}",
    "022 $a 4444-4443 | 245 $a B | 776 $x 2222-2227",
  ]) == ["A ", "B 24"]
}

test "a merger or a split doesn't part a title from its own formats" {
  (a_says, online_says, b_says) = each(
    ("780 5 $x 2222-2227 | 785 1 $x 2222-2227", "780 5 $x 2222-2227 | 785 1 $x 2222-2227", "500"),
    ("500", "785 7 $x 2222-2227 | 785 7 $x 3333-3335", "785 7 $x 1111-1119 | 785 7 $x 3333-3335"),
    ("500", "500", "780 5 $x 1111-1119 | 780 5 $x 4444-4443"),
    ("785 4 $x 2222-2227", "785 4 $x 2222-2227", "780 5 $x 1111-1119"),
  )
  expect titles_of([
    "{in_print_a} | {shared_format} | {a_says}",
    "022 $a 4444-4443 | 245 $a A | {online_says}",
    "{in_print_b} | {b_says}",
  ]) == ["A 14", "B 2"]
}
