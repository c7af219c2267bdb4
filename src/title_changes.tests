import ./helpers { serial }

test "a plain title change with an ISSN is a link" {
  middle = serial("780 0 $t Old notes. $x 1111-1119 | 785 0 $x 2222-2227")
  expect middle.changes.earlier.map(link => link.name) == ["Old notes"]
  expect middle.changes.later.map(link => "{link.issn}") == ["2222-2227"]
}

test "mergers, links by title alone and bad ISSNs are quoted, and not followed" {
  read = serial(
    each(
      "780 5 $x 1111-1119",
      "785 6 $x 1111-1119",
      "785 0 $t Annals",
      "780 0 $x 1111-1111",
      "022 $a 1111-1111",
    )
  )
  expect read.changes.earlier.is_empty() and read.changes.later.is_empty() and read.issns.is_empty()
  expect read.unused_links.size == 1
}
