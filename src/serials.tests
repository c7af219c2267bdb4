import ./helpers { serial }

test "a record's id, title and ISSNs" {
  annals = serial(
    "001 $a b1 | 022 $a 1111-1119 $y 3333-3335 | 245 $a Annals. $p Botany / $c Anon. | 776 $x 2222-2227"
  )
  expect annals.source == "0 (b1)" and annals.name == "Annals. Botany"
  expect annals.issns.map(issn => "{issn}") == ["1111-1119", "2222-2227"]
}
