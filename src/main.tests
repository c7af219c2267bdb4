// These tests run the real main, and the real Python, on the files in sample/ and on others.
import server/scenarios { CommandResult, run_command, write_file }
import ./helpers { marcxml_file }

const sample_map: Str = embed "../sample/map.json"
const print_records: Str = embed "../sample/print.xml"
const online_records: Str = embed "../sample/online.xml"

fn with_sample(scene: fn()) {
  files = [("map.json", sample_map), ("print.xml", print_records), ("online.xml", online_records)]
  scenarios.run(
    main,
    autostart: false,
    files: files.map(((name, text)) => (name, text.bytes)),
    scene,
  )
}

fn ask(command: Str) -> CommandResult {
  run_command("{command} --map map.json --today 2027-01-08 print.xml online.xml")
}

test "five records become two statements" with scenarios {
  stdout = """
    Coastal ecology
      The library has v.1 (1950) to v.8 (1957); v.11 (1960) to December 2025.
      Gap between v.8 (1957) and v.11 (1960).
      As Bulletin of the Shore Society (ISSN 1111-1119):
        Print (Annex): v.1 (1950) to v.8 (1957); v.11 (1960) to v.20 (1969)
      As Coastal ecology (ISSN 2222-2227, 3333-3335):
        Print (Science Library, QH541 .C6): v.21 (1970) to v.50 (1999)
        Online (Tidewater Press, https://press.example/ce): v.48 (1997) onward, except the most recent 12 months
        Online (Journal Archive, https://archive.example/ce): 1970 onward, except this year and the 5 years before

    Coastal ecology letters (ISSN 4444-4443)
      The library has v.1 (1988) to v.4 (1991).
      A librarian can check the holdings that are quoted below, which aren't counted.
      Print (Annex): v.1 (1988) to v.4 (1991)
      Print (Annex), not interpreted: "866 $a v.5-9 (1992-1996) $z Some issues missing"

    """
  with_sample(() => { expect ask("coverage") == CommandResult { stdout } })
}

fn refusal(message: Str) -> CommandResult {
  CommandResult { exit_code: 2, stderr: "holdings: {message}\n" }
}

test "nothing is stated if any input can't be read" with scenarios {
  with_sample(() => {
    expect ask("coverage lost.xml") == refusal("lost.xml: no such file or folder")
    write_file("online.xml", "<collection>")
    expect ask("coverage")
      == refusal("online.xml isn't MARCXML: no element found: line 1, column 12")
    write_file("map.json", sample_map.replace("245$anp", "title"))
    expect ask("coverage")
      == refusal(`map.json: "title": must be a tag and its subfields, such as 245$anp`)
  })
}

fn printed(exit_code: u8, lines: [Str]) -> CommandResult {
  CommandResult { exit_code, stdout: lines.join("\n") + "\n" }
}

test "an issue is found under the title that it had then" with scenarios {
  with_sample(() => {
    expect ask("find --journal 3333-3335 --volume 5 --issue 2 --year 1954") == printed(0, [
      "Available: Coastal ecology (ISSN 2222-2227, 3333-3335), v.5 no.2 (1954)",
      "  Available: Print (Annex): v.1 (1950) to v.8 (1957); v.11 (1960) to v.20 (1969), under the title Bulletin of the Shore Society",
    ])
  })
}

test "an issue in a gap, under embargo or in a quoted holding isn't available" with scenarios {
  with_sample(() => {
    expect ask("find --journal 1111-1119 --volume 9 --year 1958")
      == printed(1, ["Not held: Bulletin of the Shore Society (ISSN 1111-1119), v.9 (1958)"])
    expect ask("find --journal 2222-2227 --year 2026 --month 1") == printed(1, [
      "Uncertain: Coastal ecology (ISSN 2222-2227, 3333-3335), January 2026",
      "  Uncertain: Online (Tidewater Press, https://press.example/ce): v.48 (1997) onward, except the most recent 12 months",
      "  Under embargo: Online (Journal Archive, https://archive.example/ce): 1970 onward, except this year and the 5 years before",
      "  If a full citation (volume, issue, year and month) doesn't settle it, ask a librarian.",
    ])
    expect ask("find --journal 2222-2227 --year 2026 --month 2") == printed(1, [
      "Under embargo: Coastal ecology (ISSN 2222-2227, 3333-3335), February 2026",
      "  Under embargo: Online (Tidewater Press, https://press.example/ce): v.48 (1997) onward, except the most recent 12 months",
      "  Under embargo: Online (Journal Archive, https://archive.example/ce): 1970 onward, except this year and the 5 years before",
    ])
    expect ask("find --journal 4444-4443 --volume 6") == printed(1, [
      "Uncertain: Coastal ecology letters (ISSN 4444-4443), v.6",
      `  Ask a librarian: Print (Annex), not interpreted: "866 $a v.5-9 (1992-1996) $z Some issues missing"`,
    ])
  })
}

test "an uncertain answer names the holdings that may have the issue" with scenarios {
  with_sample(() => {
    expect ask("find --journal 2222-2227 --volume 76") == printed(1, [
      "Uncertain: Coastal ecology (ISSN 2222-2227, 3333-3335), v.76",
      "  Uncertain: Online (Tidewater Press, https://press.example/ce): v.48 (1997) onward, except the most recent 12 months",
      "  Uncertain: Online (Journal Archive, https://archive.example/ce): 1970 onward, except this year and the 5 years before",
      "  If a full citation (volume, issue, year and month) doesn't settle it, ask a librarian.",
    ])
  })
}

// The simulated clock starts on March 1, 2027.
test "embargoes count from the clock if no day is given" with scenarios {
  with_sample(() => {
    result = run_command("coverage --map map.json print.xml online.xml")
    expect result.stdout.contains("v.11 (1960) to February 2026.")
  })
}

test "a citation that makes no sense is refused" with scenarios {
  options = each(
    "",
    "--issue 2 --year 1954",
    "--volume 5 --month 2",
    "--year 54",
    "--year 1954 --month 13",
    "--volume=-1",
  )
  with_sample(() => {
    result = ask("find --journal 1111-1119 {options}")
    expect result.exit_code == 2 and result.stdout == ""
  })
}

test "the review says where each quoted holding is" with scenarios {
  with_sample(() => {
    expect ask("review") == printed(0, [
      "print.xml, record 3 (p3): Coastal ecology letters",
      `  Not interpreted, since it has a note, which may leave out some issues: "866 $a v.5-9 (1992-1996) $z Some issues missing"`,
    ])
  })
}

fn ask_about(records: [Text], command: Str) -> CommandResult {
  write_file("r.xml", marcxml_file(records))
  run_command("{command} --map map.json --today 2027-01-08 r.xml")
}

const tides = "022 $a 1111-1119 | 245 $a Tides"
const tides_with_gap = "{tides} | 852 $b Main | 866 $a v.1(1950)-v.8(1957), v.11(1960)-v.20(1969)"

const statement_with_gap = [
  "Tides (ISSN 1111-1119)",
  "  The library has v.1 (1950) to v.8 (1957); v.11 (1960) to v.20 (1969).",
  "  Gap between v.8 (1957) and v.11 (1960).",
  "  Print (Main): v.1 (1950) to v.8 (1957); v.11 (1960) to v.20 (1969)",
]

test "a deleted record closes no gap, and is only listed for a librarian" with scenarios {
  records: List<Text> = [
    "LDR      das a22     7a 4500| 001 $a p1 | {tides} | 852 $b Annex | 866 $a v.9(1958)-v.10(1959)",
    "LDR 00000nas a2200000 a 4500| 001 $a p2 | {tides_with_gap}",
    "LDR 00000das a2200000 a 4500| 001 $a p2 | 245 $a Tides | 780 0 $t Waves | 866 $a Some",
  ]
  with_sample(() => {
    expect ask_about(records, "coverage") == printed(0, statement_with_gap)
    expect ask_about(records, "review") == printed(0, [
      "r.xml, record 1 (p1): Tides",
      "  Not used, since it's marked as deleted.",
      "",
      "r.xml, record 3 (p2): Tides",
      "  Not used, since it's marked as deleted.",
    ])
  })
}

// Each of these could change what's said of `tides_with_gap`.
table Detail   | field: Str {
  same_issn    | "022 $a 1111-1119"
  other_issn   | "022 $a 2222-2227"
  other_format | "776 $x 1111-1119"
  name         | "245 $a Tide"
  earlier      | "780 0 $x 1111-1119"
  later        | "785 0 $t Waves $x 2222-2227"
  place        | "852 $b Annex"
  print        | "866 $a v.1-30"
  vague        | "866 $a Lacks v.3"
  online       | "856 0 $3 1950-"
  coded        | "863 $a 9"
}

fn record_with(details: [Detail]) -> Text { details.map(detail => detail.field).join("|") }

fn told_to_students(records: [Text]) -> List<CommandResult> {
  ["coverage", "find --journal Tides --volume 9 --year 1958"].map(
    command => ask_about(records, command)
  )
}

table LeaderChar | text: Str {
  blank          | " "
  d              | "d"
  n              | "n"
  accented       | "é"
}

test "students are told the same as if the deleted records weren't in the file" (
  drawn: [([LeaderChar; 7], [Detail; 4]); 3],
) with scenarios {
  var all: List<Text> = [tides_with_gap], kept: List<Text> = [tides_with_gap]
  for (leader, details) in drawn {
    all.push("LDR {leader.map(char => char.text).join("")}| {record_with(details)}")
    if leader[5] is not :d { kept.push(record_with(details)) }
  }

  with_sample(() => { expect told_to_students(all) == told_to_students(kept) })
}

test "a link to contents pages closes no gap, and is listed after the quoted holdings"
    with scenarios {
  contents = "856 2 $3 v.1(1950)-v.20(1969) $y Contents"
  with_sample(() => {
    expect ask_about(["{tides_with_gap} | {contents}"], "coverage")
      == printed(0, statement_with_gap)
    expect ask_about(["{tides} | 780 0 $t Waves | {contents} | 864 $a 9"], "review") == printed(0, [
      "r.xml, record 1: Tides",
      `  Not interpreted, since this kind of field isn't interpreted: "864 $a 9"`,
      `  Not counted, since it links to a related resource: "856 $3 v.1(1950)-v.20(1969) $y Contents"`,
      `  Not linked, since it names a title, but no ISSN: "780 $t Waves"`,
    ])
  })
}

// Each of these has the sample's map read 856 for one more purpose.
table LinkUse | old_text: Str | new_text: Str {
  holding     | "856$3"       | "856$3"
  title       | "245$anp"     | "856$y"
  issn        | "776$x"       | "856$x"
  later       | "785$x"       | "856$x"
  statement   | "866$a"       | "856$3"
  place       | "852$bh"      | "856$y"
  note        | "852$z"       | "856$y"
  other       | "867"         | "856"
}

table Link  | subfields: Str {
  range     | "$3 v.1(1950)-v.20(1969) $y Contents"
  embargoed | "$3 1950- $e 1 year"
  noted     | "$3 v.9 $z Abstracts only"
  bare      | "$y Publisher $x 2222-2227"
}

type Indicator = Int where 0 <= it <= 3

test "whatever the map, a related link is listed for a librarian and changes nothing else" (
  use: LinkUse,
  drawn: [(Indicator, Link, Detail); 3],
) with scenarios {
  var all: Text = tides_with_gap, kept: Text = tides_with_gap, related = List<Text>()
  for (indicator, link, detail) in drawn {
    field = "| 856 {indicator} {link.subfields}"
    all.add("{field} | {detail.field}")
    if indicator == 2 { related.push("\"856 {link.subfields}\"") } else { kept.add(field) }
    kept.add("| {detail.field}")
  }

  with_sample(() => {
    write_file("map.json", sample_map.replace(use.old_text, use.new_text))
    expect told_to_students([all]) == told_to_students([kept])
    report = ask_about([all], "review").stdout
    start = "  Not counted, since it links to a related resource: "
    expect report.lines().filter_map(line => line.strip_prefix(start).map(quote => "{quote}"))
      == related
  })
}

test "an old title's undated volumes don't fill the gap of a new one with its ISSN" with scenarios {
  records: List<Text> = [
    "{tides} | 852 $b Main | 866 $a v.1-10",
    "022 $a 1111-1119 | 245 $a New tides | 780 0 $t Tides $x 1111-1119"
      + "| 852 $b Annex | 866 $a v.1(1970)-v.3(1972), v.5(1974)-v.10(1979)",
  ]
  with_sample(() => {
    expect ask_about(records, "find --journal 1111-1119 --volume 4 --year 1973") == printed(1, [
      "Uncertain: Tides (ISSN 1111-1119), v.4 (1973)",
      `  Ask a librarian: Print (Main), not interpreted: "866 $a v.1-10"`,
    ])
    expect ask_about(records, "review") == printed(0, [
      "r.xml, record 1: Tides",
      `  Not interpreted, since it has no year, and its title changed without a new ISSN: "866 $a v.1-10"`,
      "",
      "r.xml, record 2: New tides",
      `  Not linked, since it names the record's own ISSN: "780 $t Tides $x 1111-1119"`,
    ])
  })
}

test "an online record's place isn't taken for a print holding" with scenarios {
  record = "{tides} | 852 $b INTERNET $h E-journal | 856 0 $3 v.48(1997)- $e 12 months $y Press"
  with_sample(() => {
    expect ask_about([record], "find --journal Tides --volume 77 --year 2026 --month 9")
      == printed(1, [
        "Under embargo: Tides (ISSN 1111-1119), v.77 (September 2026)",
        "  Under embargo: Online (Press): v.48 (1997) onward, except the most recent 12 months",
      ])
  })
}

test "print that's continued online under the same name gets one answer" with scenarios {
  records: List<Text> = [
    "{tides} | 776 $x 2222-2227 | 785 0 $t Tides (Online) $x 2222-2227"
      + "| 852 $b Main | 866 $a v.1(1950)-v.55(2004)",
    "022 $a 2222-2227 | 245 $a Tides | 776 $x 1111-1119 | 780 0 $t Tides $x 1111-1119"
      + "| 856 0 $3 v.48(1997)- $y Press",
  ]
  with_sample(() => {
    expect ask_about(records, "find --journal Tides --volume 50 --year 1999") == printed(0, [
      "Available: Tides (ISSN 2222-2227), v.50 (1999)",
      "  Available: Print (Main): v.1 (1950) to v.55 (2004), under the title Tides",
      "  Available: Online (Press): v.48 (1997) onward",
    ])
  })
}

test "a comma that may mark a thousand is quoted" with scenarios {
  records: List<Text> = [
    "022 $a 1111-1119 | 245 $a Lecture notes | 852 $b Main | 866 $a v.1-1,200",
    "022 $a 2222-2227 | 245 $a Waves | 852 $b Main | 866 $a v.98,100-105 | 852 $b Annex | 866 $a v.1, 200",
  ]
  with_sample(() => {
    expect ask_about(records, "review") == printed(0, [
      "r.xml, record 1: Lecture notes",
      `  Not interpreted, since it can be read in more than one way: "866 $a v.1-1,200"`,
    ])
  })
}

test "a journal whose only holding is quoted is found, and is uncertain" with scenarios {
  record = "{tides} | 852 $b Main | 866 $a About ten volumes"
  journal = each("1111-1119", "Tides")
  with_sample(() => {
    expect ask_about([record], "find --journal {journal} --volume 5 --year 1954") == printed(1, [
      "Uncertain: Tides (ISSN 1111-1119), v.5 (1954)",
      `  Ask a librarian: Print (Main), not interpreted: "866 $a About ten volumes"`,
    ])
  })
}

test "indexes are listed last under their title, and hold no issues" with scenarios {
  records: List<Text> = ["868 $a v.1/20 | {tides_with_gap} | 865 $8 1.1 $a 9 $z Lacks v.3"]
  with_sample(() => {
    expect ask_about(records, "review") == printed(0, ["Nothing needs review."])
    expect ask_about(records, "find --journal Tides --volume 9")
      == printed(1, ["Not held: Tides (ISSN 1111-1119), v.9"])
    expect ask_about(records + ["{tides} | 867 $a v.4 suppl."], "coverage").stdout.lines()[4..] == [
      statement_with_gap[3],
      `  Other, not interpreted: "867 $a v.4 suppl."`,
      `  Index: "868 $a v.1/20"`,
      `  Index: "865 $8 1.1 $a 9 $z Lacks v.3"`,
    ]
  })
}
