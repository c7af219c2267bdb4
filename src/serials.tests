import ./helpers { serial }

test "a record's id, title and ISSNs" {
  annals = serial(
    "001 $a b1 | 022 $a 1111-1119 $y 3333-3335 | 245 $a Annals. $p Botany / $c Anon. | 776 $x 2222-2227"
  )
  expect annals.source == "a record (b1)" and annals.name == "Annals. Botany"
  expect annals.issns.map(issn => "{issn}") == ["1111-1119", "2222-2227"]
}

test "a plain title change with an ISSN is a link" {
  middle = serial("780 0 $t Old notes. $x 1111-1119 | 785 0 $x 2222-2227")
  expect middle.earlier.map(link => link.name) == ["Old notes"]
  expect middle.later.map(link => "{link.issn}") == ["2222-2227"]
}

test "mergers, links by title alone and bad ISSNs are quoted, and not followed" {
  read = serial(
    each(
      "780 5 $x 1111-1119",
      "785 6 $x 1111-1119",
      "785 0 $t Annals",
      "780 0 $x 1111-1111",
      "022 $a 1111-1111",
    )
  )
  expect read.earlier.is_empty() and read.later.is_empty() and read.issns.is_empty()
  expect read.unused_links.size == 1
}
