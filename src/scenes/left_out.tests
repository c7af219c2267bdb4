// Deleted records, related links and indexes, which hold no issues.
import server/scenarios { CommandResult, write_file }
import ../helpers { sample_map }
import ./setup { ask_about, printed, statement_with_gap, tides, tides_with_gap, with_sample }

// Each of these could change what's said of `tides_with_gap`.
table Detail   | field: Str {
  same_issn    | "022 $a 1111-1119"
  other_issn   | "022 $a 2222-2227"
  other_format | "776 $x 1111-1119"
  name         | "245 $a Tide"
  earlier      | "780 0 $x 1111-1119"
  later        | "785 0 $t Waves $x 2222-2227"
  place        | "852 $b Annex"
  print        | "866 $a v.1-30"
  vague        | "866 $a Lacks v.3"
  online       | "856 0 $3 1950-"
  coded        | "863 $a 9"
}

fn record_with(details: [Detail]) -> Text { details.map(detail => detail.field).join("|") }

fn told_to_students(records: [Text]) -> List<CommandResult> {
  ["coverage", "find --journal Tides --volume 9 --year 1958"].map(
    command => ask_about(records, command)
  )
}

test "a deleted record closes no gap, and is only listed for a librarian" with scenarios {
  records: List<Text> = [
    "LDR      das a22     7a 4500| 001 $a p1 | {tides} | 852 $b Annex | 866 $a v.9(1958)-v.10(1959)",
    "LDR 00000nas a2200000 a 4500| 001 $a p2 | {tides_with_gap}",
    "LDR 00000das a2200000 a 4500| 001 $a p2 | 245 $a Tides | 780 0 $t Waves | 866 $a Some",
  ]
  with_sample(() => {
    expect ask_about(records, "coverage") == printed(0, statement_with_gap)
    expect ask_about(records, "review") == printed(0, [
      "r.xml, record 1 (p1): Tides",
      "  Not used, since it's marked as deleted.",
      "",
      "r.xml, record 3 (p2): Tides",
      "  Not used, since it's marked as deleted.",
    ])
  })
}

table LeaderChar | text: Str {
  blank          | " "
  d              | "d"
  n              | "n"
  accented       | "é"
}

test "students are told the same as if the deleted records weren't in the file" (
  drawn: [([LeaderChar; 7], [Detail; 4]); 3],
) with scenarios {
  var all: List<Text> = [tides_with_gap], kept: List<Text> = [tides_with_gap]
  for (leader, details) in drawn {
    all.push("LDR {leader.map(char => char.text).join("")}| {record_with(details)}")
    if leader[5] is not :d { kept.push(record_with(details)) }
  }

  with_sample(() => { expect told_to_students(all) == told_to_students(kept) })
}

test "a link to contents pages closes no gap, and is listed after the quoted holdings"
    with scenarios {
  contents = "856 2 $3 v.1(1950)-v.20(1969) $y Contents"
  with_sample(() => {
    expect ask_about(["{tides_with_gap} | {contents}"], "coverage")
      == printed(0, statement_with_gap)
    expect ask_about(["{tides} | 780 0 $t Waves | {contents} | 864 $a 9"], "review") == printed(0, [
      "r.xml, record 1: Tides",
      `  Not interpreted, since this kind of field isn't interpreted: "864 $a 9"`,
      `  Not counted, since it links to a related resource: "856 $3 v.1(1950)-v.20(1969) $y Contents"`,
      `  Not linked, since it names a title, but no ISSN: "780 $t Waves"`,
    ])
  })
}

// Each of these has the sample's map read 856 for one more purpose.
table LinkUse | old_text: Str | new_text: Str {
  holding     | "856$3"       | "856$3"
  title       | "245$anp"     | "856$y"
  issn        | "776$x"       | "856$x"
  later       | "785$x"       | "856$x"
  statement   | "866$a"       | "856$3"
  place       | "852$bh"      | "856$y"
  note        | "852$z"       | "856$y"
  other       | "867"         | "856"
}

table Link  | subfields: Str {
  range     | "$3 v.1(1950)-v.20(1969) $y Contents"
  embargoed | "$3 1950- $e 1 year"
  noted     | "$3 v.9 $z Abstracts only"
  bare      | "$y Publisher $x 2222-2227"
}

type Indicator = Int where 0 <= it <= 3

test "whatever the map, a related link is listed for a librarian and changes nothing else" (
  use: LinkUse,
  drawn: [(Indicator, Link, Detail); 3],
) with scenarios {
  var all: Text = tides_with_gap, kept: Text = tides_with_gap, related = List<Text>()
  for (indicator, link, detail) in drawn {
    field = "| 856 {indicator} {link.subfields}"
    all.add("{field} | {detail.field}")
    if indicator == 2 { related.push("\"856 {link.subfields}\"") } else { kept.add(field) }
    kept.add("| {detail.field}")
  }

  with_sample(() => {
    write_file("map.json", sample_map.replace(use.old_text, use.new_text))
    expect told_to_students([all]) == told_to_students([kept])
    report = ask_about([all], "review").stdout
    start = "  Not counted, since it links to a related resource: "
    expect report.lines().filter_map(line => line.strip_prefix(start).map(quote => "{quote}"))
      == related
  })
}

test "indexes are listed last under their title, and hold no issues" with scenarios {
  records: List<Text> = ["868 $a v.1/20 | {tides_with_gap} | 865 $8 1.1 $a 9 $z Lacks v.3"]
  with_sample(() => {
    expect ask_about(records, "review") == printed(0, ["Nothing needs review."])
    expect ask_about(records, "find --journal Tides --volume 9")
      == printed(1, ["Not held: Tides (ISSN 1111-1119), v.9"])
    expect ask_about(records + ["{tides} | 867 $a v.4 suppl."], "coverage").stdout.lines()[4..] == [
      statement_with_gap[3],
      `  Other, not interpreted: "867 $a v.4 suppl."`,
      `  Index: "868 $a v.1/20"`,
      `  Index: "865 $8 1.1 $a 9 $z Lacks v.3"`,
    ]
  })
}
