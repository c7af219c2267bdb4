import ./helpers { sample_map }
import ./marcxml { Subfield }

test "a map names every tag that has to be read" {
  expect parse(sample_map.replace("856$e", "506$a").replace("856$z", "590$a"))
      .tags()
      .sorted()
      .join(" ")
    == "001 004 022 245 506 590 776 780 785 852 853 856 863 864 865 866 867 868"
}

test "a mistake in a map is refused" {
  (right, wrong) = each(
    ("embargo", "embargoes"),
    ("866$a", "866a"),
    ("866$a", "866$"),
    ("245$anp", "245$a$n"),
    ("863", "86"),
    (`"id": "001",`, ""),
    ("865", "866"),
    ("868", "856"),
    ("868", "867"),
    ("868", "863"),
    ("864", "863"),
    ("864", "853"),
    ("863", "866"),
    ("863", "856"),
    ("853", "866"),
    ("853", "863"),
  )
  expect parse(sample_map.replace(right, wrong)) fails json.Error { .. }
}

test "a selector takes its subfields in the field's order, without blanks" {
  parts = [("p", "Botany"), ("c", "A society"), ("a", "Annals"), ("n", ""), ("", "stray")]
  field = Field { tag: "245", subfields: parts.map(((code, value)) => Subfield { code, value }) }
  expect parse(sample_map).title.values(field) == ["Botany", "Annals"]
}
