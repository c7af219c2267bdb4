import ./helpers { catalog, issns }

type Few = Int where 0 <= it < 4

table Name | text: Str | key: Str {
  tides    | "Tides"   | "tides"
  capitals | "TIDÉS."  | "tides"
  waves    | "Waves"   | "waves"
}

data Renamed { name: Name?, own: Few?, format: Few?, other: Few, is_earlier: Bool? }

fn Renamed.numbers(self) -> List<Few> { [@own, @format].filter_map(slot => slot) }

fn Renamed.fields(self) -> Text {
  var fields = "866 $a v.1-20"
  if @name is some(name) { fields.add("| 245 $a {name.text}") }
  if @own is some(own) { fields.add("| 022 $a {issns[own]}") }
  if @format is some(format) { fields.add("| 776 $x {issns[format]}") }
  if @is_earlier is some(is_earlier) {
    fields.add("| {if is_earlier { 780 } else { 785 }} 0 $x {issns[@other]}")
  }

  fields
}

test "undated volumes are quoted just where a title may have changed under one ISSN" (
  drawn: [Renamed; 4],
) {
  journals = catalog(drawn.map(each => each.fields()))
  changes = drawn
    .filter(each => each.is_earlier is not none)
    .filter_map(each => (try each.numbers().first(), each.other))
  for title in journals.flat_map(journal => journal.titles) {
    own = title.issns.map(issn => "{issn}")
    names =
      title.records.filter_map(record => drawn[record.source.to_int() else panic("an index")].name)
    has_two_names = Set.of(names.map(name => name.key)).size > 1
    may_restart = changes.any(((from, to)) => {
      is_between_formats = drawn.any(each => each.numbers().has(from) and each.numbers().has(to))
      (own.has(issns[from]) or own.has(issns[to]))
        and (from == to or (is_between_formats and has_two_names))
    })

    expect title.holdings().size == if may_restart { 0 } else { title.records.size }
  }
}

test "a holdings record's name isn't its title's, but its undated volumes are quoted with it" {
  (second_name, counted) = each(("A", 1), ("B", 0))
  [journal] = catalog([
    "001 b1 | 022 $a 1111-1119 | 245 $a A",
    "022 $a 1111-1119 | 245 $a {second_name}",
    "004 b1 | 245 $a Copy 2 | 866 $a v.1-10",
    "022 $a 2222-2227 | 245 $a B | 776 $x 1111-1119 | 780 0 $x 1111-1119",
  ]) else panic("expected one journal")
  expect journal.titles[0].holdings().size == counted
}
