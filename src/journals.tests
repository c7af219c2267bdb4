import ./helpers { catalog, serial }

fn histories(records: [Str]) -> List<Text> {
  catalog(records).map(journal => journal.titles.map(title => title.name()).join(" > "))
}

test "print and online records are one title if either gives the other's ISSN" {
  [journal] = catalog([
    "022 $a 1111-1119 | 245 $a Tides | 866 $a v.1",
    "022 $a 2222-2227 | 245 $a Tides (Online) | 776 $x 1111-1119 | 856 $3 v.2",
    "022 $a 22222227 | 245 $a Tides online | 856 $3 v.3",
  ]) else panic("expected one journal")
  expect journal.titles.map(title => "{title}") == ["Tides (ISSN 1111-1119, 2222-2227)"]
  expect journal.titles[0].holdings().size == 3
}

test "a title goes by its plainest name, whichever record comes first" {
  expect histories(["022 $a 1111-1119 | 245 $a Tides (Online)", "022 $a 1111-1119 | 245 $a Tides"])
    == ["Tides"]
}

test "the same title doesn't join two records" {
  (first, second) = each(
    ("022 $a 1111-1119", "022 $a 2222-2227"),
    ("022 $a 1111-1119", "001 $a b2"),
    ("022 $a 0000-0000", "022 $a 0000-0000"),
    ("022 $a 1111-1111", "022 $a 1111-1111"),
    ("022 $a 1111-1119", "022 $a 2222-2227 | 780 0 $t Tides"),
  )
  expect histories(["245 $a Tides | {first}", "245 $a Tides | {second}"]) == ["Tides", "Tides"]
}

test "title changes are followed from either side, and through a title with no record" {
  expect histories([
    "022 $a 3333-3335 | 245 $a New | 780 0 $t Middle $x 2222-2227",
    "022 $a 1111-1119 | 245 $a Old | 785 0 $x 2222-2227",
  ]) == ["Old > Middle > New"]
}

test "a title that changed back is still one journal" {
  found = catalog([
    "022 $a 1111-1119 | 245 $a Tides | 785 0 $x 2222-2227",
    "022 $a 2222-2227 | 245 $a Waves | 785 8 $x 1111-1119",
  ])
  expect found.map(journal => journal.lineage(0)) == [[0, 1]]
}

table Number | issn: Str {
  a          | "1111-1119"
  b          | "2222-2227"
  c          | "3333-3335"
  d          | "4444-4443"
  e          | "5555-5551"
}

data Sketch { is_named_alike: Bool, own: Number?, earlier: Number?, later: Number? }

fn Sketch.record(self, source: Int) -> Serial {
  var fields = "245 $a Tides {if @is_named_alike { 0 } else { source }}"
  if @own is some(number) { fields.add("| 022 $a {number.issn}") }
  if @earlier is some(number) { fields.add("| 780 0 $x {number.issn}") }
  if @later is some(number) { fields.add("| 785 0 $x {number.issn}") }
  Serial { ..serial(fields), source: "{source}" }
}

fn Sketch.mentions(self, number: Number) -> Bool { [@own, @earlier, @later].has(number) }

test "records are in one journal just when a chain of ISSNs connects them" (slots: [Sketch?; 6]) {
  sketches = slots.filter_map(slot => slot)
  var labels = List.filled_by(sketches.size, index => index)
  for _ in sketches {
    for i, a in sketches {
      for j, b in sketches {
        if Number.all.any(n => a.mentions(n) and b.mentions(n)) {
          labels[i] = min(labels[i], labels[j])
        }
      }
    }
  }

  expected = List.filled_by(sketches.size, index => index).group_by(index => labels[index])
  found = link_records(List.filled_by(sketches.size, index => sketches[index].record(index)))
    .map(journal => {
      journal.titles.flat_map(title => title.records.map(record => record.source)).sorted()
    })

  expect found.sorted() == expected.map((_, group) => group.map(index => "{index}"))
}
