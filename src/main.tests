// These tests run the real main, and the real Python, on the files in sample/ and on others.
import server/scenarios { CommandResult, run_command, write_file }
import ./helpers { marcxml_file, sample_map, today }

const print_records: Str = embed "../sample/print.xml"
const online_records: Str = embed "../sample/online.xml"

fn with_sample(scene: fn()) {
  files = [("map.json", sample_map), ("print.xml", print_records), ("online.xml", online_records)]
  scenarios.run(
    main,
    autostart: false,
    files: files.map(((name, text)) => (name, text.bytes)),
    scene,
  )
}

fn ask(command: Str) -> CommandResult {
  run_command("{command} --map map.json --today {today} print.xml online.xml")
}

test "five records become two statements" with scenarios {
  stdout = """
    Coastal ecology
      The library has v.1 (1950) to v.8 (1957); v.11 (1960) to December 2025.
      Gap between v.8 (1957) and v.11 (1960).
      As Bulletin of the Shore Society (ISSN 1111-1119):
        Print (Annex): v.1 (1950) to v.8 (1957); v.11 (1960) to v.20 (1969)
      As Coastal ecology (ISSN 2222-2227, 3333-3335):
        Print (Science Library, QH541 .C6): v.21 (1970) to v.50 (1999)
        Online (Tidewater Press, https://press.example/ce): v.48 (1997) onward, except the most recent 12 months
        Online (Journal Archive, https://archive.example/ce): 1970 onward, except this year and the 5 years before

    Coastal ecology letters (ISSN 4444-4443)
      The library has v.1 (1988) to v.4 (1991).
      A librarian can check the holdings that are quoted below, which aren't counted.
      Print (Annex): v.1 (1988) to v.4 (1991)
      Print (Annex), not interpreted: "866 $a v.5-9 (1992-1996) $z Some issues missing"

    """
  with_sample(() => { expect ask("coverage") == CommandResult { stdout } })
}

fn refusal(message: Str) -> CommandResult {
  CommandResult { exit_code: 2, stderr: "holdings: {message}\n" }
}

test "nothing is stated if any input can't be read" with scenarios {
  with_sample(() => {
    expect ask("coverage lost.xml") == refusal("lost.xml: no such file or folder")
    write_file("online.xml", "<collection>")
    expect ask("coverage")
      == refusal("online.xml isn't MARCXML: no element found: line 1, column 12")
    write_file("map.json", sample_map.replace("245$anp", "title"))
    expect ask("coverage")
      == refusal(`map.json: "title": must be a tag and its subfields, such as 245$anp`)
  })
}

fn printed(exit_code: u8, lines: [Str]) -> CommandResult {
  CommandResult { exit_code, stdout: lines.join("\n") + "\n" }
}

test "an issue is found under the title that it had then" with scenarios {
  with_sample(() => {
    expect ask("find --journal 3333-3335 --volume 5 --issue 2 --year 1954") == printed(0, [
      "Available: Coastal ecology (ISSN 2222-2227, 3333-3335), v.5 no.2 (1954)",
      "  Available: Print (Annex): v.1 (1950) to v.8 (1957); v.11 (1960) to v.20 (1969), under the title Bulletin of the Shore Society",
    ])
  })
}

test "an issue in a gap, under embargo or in a quoted holding isn't available" with scenarios {
  with_sample(() => {
    expect ask("find --journal 1111-1119 --volume 9 --year 1958")
      == printed(1, ["Not held: Bulletin of the Shore Society (ISSN 1111-1119), v.9 (1958)"])
    expect ask("find --journal 2222-2227 --year 2026 --month 1") == printed(1, [
      "Uncertain: Coastal ecology (ISSN 2222-2227, 3333-3335), January 2026",
      "  Uncertain: Online (Tidewater Press, https://press.example/ce): v.48 (1997) onward, except the most recent 12 months",
      "  Under embargo: Online (Journal Archive, https://archive.example/ce): 1970 onward, except this year and the 5 years before",
      "  If a full citation (volume, issue, year and month) doesn't settle it, ask a librarian.",
    ])
    expect ask("find --journal 2222-2227 --year 2026 --month 2") == printed(1, [
      "Under embargo: Coastal ecology (ISSN 2222-2227, 3333-3335), February 2026",
      "  Under embargo: Online (Tidewater Press, https://press.example/ce): v.48 (1997) onward, except the most recent 12 months",
      "  Under embargo: Online (Journal Archive, https://archive.example/ce): 1970 onward, except this year and the 5 years before",
    ])
    expect ask("find --journal 4444-4443 --volume 6") == printed(1, [
      "Uncertain: Coastal ecology letters (ISSN 4444-4443), v.6",
      `  Ask a librarian: Print (Annex), not interpreted: "866 $a v.5-9 (1992-1996) $z Some issues missing"`,
    ])
  })
}

test "an uncertain answer names the holdings that may have the issue" with scenarios {
  with_sample(() => {
    expect ask("find --journal 2222-2227 --volume 76") == printed(1, [
      "Uncertain: Coastal ecology (ISSN 2222-2227, 3333-3335), v.76",
      "  Uncertain: Online (Tidewater Press, https://press.example/ce): v.48 (1997) onward, except the most recent 12 months",
      "  Uncertain: Online (Journal Archive, https://archive.example/ce): 1970 onward, except this year and the 5 years before",
      "  If a full citation (volume, issue, year and month) doesn't settle it, ask a librarian.",
    ])
  })
}

// The simulated clock starts on March 1, 2027.
test "embargoes count from the clock if no day is given" with scenarios {
  with_sample(() => {
    result = run_command("coverage --map map.json print.xml online.xml")
    expect result.stdout.contains("v.11 (1960) to February 2026.")
  })
}

test "a citation that makes no sense is refused" with scenarios {
  options = each(
    "",
    "--issue 2 --year 1954",
    "--volume 5 --month 2",
    "--year 54",
    "--year 1954 --month 13",
    "--volume=-1",
  )
  with_sample(() => {
    result = ask("find --journal 1111-1119 {options}")
    expect result.exit_code == 2 and result.stdout == ""
  })
}

test "the review says where each quoted holding is" with scenarios {
  with_sample(() => {
    expect ask("review") == printed(0, [
      "print.xml, record 3 (p3): Coastal ecology letters",
      `  Not interpreted, since it has a note, which may leave out some issues: "866 $a v.5-9 (1992-1996) $z Some issues missing"`,
    ])
  })
}

fn ask_about(records: [Text], command: Str) -> CommandResult {
  write_file("r.xml", marcxml_file(records))
  run_command("{command} --map map.json --today {today} r.xml")
}

const tides = "022 $a 1111-1119 | 245 $a Tides"
const tides_with_gap = "{tides} | 852 $b Main | 866 $a v.1(1950)-v.8(1957), v.11(1960)-v.20(1969)"

const statement_with_gap = [
  "Tides (ISSN 1111-1119)",
  "  The library has v.1 (1950) to v.8 (1957); v.11 (1960) to v.20 (1969).",
  "  Gap between v.8 (1957) and v.11 (1960).",
  "  Print (Main): v.1 (1950) to v.8 (1957); v.11 (1960) to v.20 (1969)",
]

test "a deleted record closes no gap, and is only listed for a librarian" with scenarios {
  records: List<Text> = [
    "LDR      das a22     7a 4500| 001 $a p1 | {tides} | 852 $b Annex | 866 $a v.9(1958)-v.10(1959)",
    "LDR 00000nas a2200000 a 4500| 001 $a p2 | {tides_with_gap}",
    "LDR 00000das a2200000 a 4500| 001 $a p2 | 245 $a Tides | 780 0 $t Waves | 866 $a Some",
  ]
  with_sample(() => {
    expect ask_about(records, "coverage") == printed(0, statement_with_gap)
    expect ask_about(records, "review") == printed(0, [
      "r.xml, record 1 (p1): Tides",
      "  Not used, since it's marked as deleted.",
      "",
      "r.xml, record 3 (p2): Tides",
      "  Not used, since it's marked as deleted.",
    ])
  })
}

// Each of these could change what's said of `tides_with_gap`.
table Detail   | field: Str {
  same_issn    | "022 $a 1111-1119"
  other_issn   | "022 $a 2222-2227"
  other_format | "776 $x 1111-1119"
  name         | "245 $a Tide"
  earlier      | "780 0 $x 1111-1119"
  later        | "785 0 $t Waves $x 2222-2227"
  place        | "852 $b Annex"
  print        | "866 $a v.1-30"
  vague        | "866 $a Lacks v.3"
  online       | "856 0 $3 1950-"
  coded        | "863 $a 9"
}

fn record_with(details: [Detail]) -> Text { details.map(detail => detail.field).join("|") }

fn told_to_students(records: [Text]) -> List<CommandResult> {
  ["coverage", "find --journal Tides --volume 9 --year 1958"].map(
    command => ask_about(records, command)
  )
}

table LeaderChar | text: Str {
  blank          | " "
  d              | "d"
  n              | "n"
  accented       | "é"
}

test "students are told the same as if the deleted records weren't in the file" (
  drawn: [([LeaderChar; 7], [Detail; 4]); 3],
) with scenarios {
  var all: List<Text> = [tides_with_gap], kept: List<Text> = [tides_with_gap]
  for (leader, details) in drawn {
    all.push("LDR {leader.map(char => char.text).join("")}| {record_with(details)}")
    if leader[5] is not :d { kept.push(record_with(details)) }
  }

  with_sample(() => { expect told_to_students(all) == told_to_students(kept) })
}

test "a link to contents pages closes no gap, and is listed after the quoted holdings"
    with scenarios {
  contents = "856 2 $3 v.1(1950)-v.20(1969) $y Contents"
  with_sample(() => {
    expect ask_about(["{tides_with_gap} | {contents}"], "coverage")
      == printed(0, statement_with_gap)
    expect ask_about(["{tides} | 780 0 $t Waves | {contents} | 864 $a 9"], "review") == printed(0, [
      "r.xml, record 1: Tides",
      `  Not interpreted, since this kind of field isn't interpreted: "864 $a 9"`,
      `  Not counted, since it links to a related resource: "856 $3 v.1(1950)-v.20(1969) $y Contents"`,
      `  Not linked, since it names a title, but no ISSN: "780 $t Waves"`,
    ])
  })
}

// Each of these has the sample's map read 856 for one more purpose.
table LinkUse | old_text: Str | new_text: Str {
  holding     | "856$3"       | "856$3"
  title       | "245$anp"     | "856$y"
  issn        | "776$x"       | "856$x"
  later       | "785$x"       | "856$x"
  statement   | "866$a"       | "856$3"
  place       | "852$bh"      | "856$y"
  note        | "852$z"       | "856$y"
  other       | "867"         | "856"
}

table Link  | subfields: Str {
  range     | "$3 v.1(1950)-v.20(1969) $y Contents"
  embargoed | "$3 1950- $e 1 year"
  noted     | "$3 v.9 $z Abstracts only"
  bare      | "$y Publisher $x 2222-2227"
}

type Indicator = Int where 0 <= it <= 3

test "whatever the map, a related link is listed for a librarian and changes nothing else" (
  use: LinkUse,
  drawn: [(Indicator, Link, Detail); 3],
) with scenarios {
  var all: Text = tides_with_gap, kept: Text = tides_with_gap, related = List<Text>()
  for (indicator, link, detail) in drawn {
    field = "| 856 {indicator} {link.subfields}"
    all.add("{field} | {detail.field}")
    if indicator == 2 { related.push("\"856 {link.subfields}\"") } else { kept.add(field) }
    kept.add("| {detail.field}")
  }

  with_sample(() => {
    write_file("map.json", sample_map.replace(use.old_text, use.new_text))
    expect told_to_students([all]) == told_to_students([kept])
    report = ask_about([all], "review").stdout
    start = "  Not counted, since it links to a related resource: "
    expect report.lines().filter_map(line => line.strip_prefix(start).map(quote => "{quote}"))
      == related
  })
}

test "an old title's undated volumes don't fill the gap of a new one with its ISSN" with scenarios {
  records: List<Text> = [
    "{tides} | 852 $b Main | 866 $a v.1-10",
    "022 $a 1111-1119 | 245 $a New tides | 780 0 $t Tides $x 1111-1119"
      + "| 852 $b Annex | 866 $a v.1(1970)-v.3(1972), v.5(1974)-v.10(1979)",
  ]
  with_sample(() => {
    expect ask_about(records, "find --journal 1111-1119 --volume 4 --year 1973") == printed(1, [
      "Uncertain: Tides (ISSN 1111-1119), v.4 (1973)",
      `  Ask a librarian: Print (Main), not interpreted: "866 $a v.1-10"`,
    ])
    expect ask_about(records, "review") == printed(0, [
      "r.xml, record 1: Tides",
      `  Not interpreted, since it has no year, and its title changed without a new ISSN: "866 $a v.1-10"`,
      "",
      "r.xml, record 2: New tides",
      `  Not linked, since it names the record's own ISSN: "780 $t Tides $x 1111-1119"`,
    ])
  })
}

test "an online record's place isn't taken for a print holding" with scenarios {
  record = "{tides} | 852 $b INTERNET $h E-journal | 856 0 $3 v.48(1997)- $e 12 months $y Press"
  with_sample(() => {
    expect ask_about([record], "find --journal Tides --volume 77 --year 2026 --month 9")
      == printed(1, [
        "Under embargo: Tides (ISSN 1111-1119), v.77 (September 2026)",
        "  Under embargo: Online (Press): v.48 (1997) onward, except the most recent 12 months",
      ])
  })
}

test "print that's continued online under the same name gets one answer" with scenarios {
  records: List<Text> = [
    "{tides} | 776 $x 2222-2227 | 785 0 $t Tides (Online) $x 2222-2227"
      + "| 852 $b Main | 866 $a v.1(1950)-v.55(2004)",
    "022 $a 2222-2227 | 245 $a Tides | 776 $x 1111-1119 | 780 0 $t Tides $x 1111-1119"
      + "| 856 0 $3 v.48(1997)- $y Press",
  ]
  with_sample(() => {
    expect ask_about(records, "find --journal Tides --volume 50 --year 1999") == printed(0, [
      "Available: Tides (ISSN 2222-2227), v.50 (1999)",
      "  Available: Print (Main): v.1 (1950) to v.55 (2004), under the title Tides",
      "  Available: Online (Press): v.48 (1997) onward",
    ])
  })
}

test "a comma that may mark a thousand is quoted" with scenarios {
  records: List<Text> = [
    "022 $a 1111-1119 | 245 $a Lecture notes | 852 $b Main | 866 $a v.1-1,200",
    "022 $a 2222-2227 | 245 $a Waves | 852 $b Main | 866 $a v.98,100-105 | 852 $b Annex | 866 $a v.1, 200",
  ]
  with_sample(() => {
    expect ask_about(records, "review") == printed(0, [
      "r.xml, record 1: Lecture notes",
      `  Not interpreted, since it can be read in more than one way: "866 $a v.1-1,200"`,
    ])
  })
}

test "a journal whose only holding is quoted is found, and is uncertain" with scenarios {
  record = "{tides} | 852 $b Main | 866 $a About ten volumes"
  journal = each("1111-1119", "Tides")
  with_sample(() => {
    expect ask_about([record], "find --journal {journal} --volume 5 --year 1954") == printed(1, [
      "Uncertain: Tides (ISSN 1111-1119), v.5 (1954)",
      `  Ask a librarian: Print (Main), not interpreted: "866 $a About ten volumes"`,
    ])
  })
}

test "indexes are listed last under their title, and hold no issues" with scenarios {
  records: List<Text> = ["868 $a v.1/20 | {tides_with_gap} | 865 $8 1.1 $a 9 $z Lacks v.3"]
  with_sample(() => {
    expect ask_about(records, "review") == printed(0, ["Nothing needs review."])
    expect ask_about(records, "find --journal Tides --volume 9")
      == printed(1, ["Not held: Tides (ISSN 1111-1119), v.9"])
    expect ask_about(records + ["{tides} | 867 $a v.4 suppl."], "coverage").stdout.lines()[4..] == [
      statement_with_gap[3],
      `  Other, not interpreted: "867 $a v.4 suppl."`,
      `  Index: "868 $a v.1/20"`,
      `  Index: "865 $8 1.1 $a 9 $z Lacks v.3"`,
    ]
  })
}

const quarterly = "853 $8 1 $a v. $b no. $u 4 $v r $i (year) $j (month) $w q $x 01"
const coded_at_main = "852 $b Main | {quarterly}"
const waves = "022 $a 2222-2227 | 245 $a Waves"
const winds = "022 $a 3333-3335 | 245 $a Winds"

test "holdings records count under their parents, which may be in a later file" with scenarios {
  holdings: List<Text> = [
    "001 h1 | 004 b1 | 852 $b Annex | {quarterly} | 863 0 $8 1.1 $a 1-7 $i 1950-1956"
      + "| 863 1 $8 1.2 $a 8 $i 1957 $p 3901 $w g | 863 0 $8 1.3 $a 11-20 $i 1960-1969"
      + "| 868 $a v.1/20",
    "001 b1 | 004 b2 | 852 $b Main | 866 $a v.21(1970)-v.30(1979), | 866 $a v.33(1982)-v.50(1999)",
    "001 h3 | 004 b2 | 852 $b Internet | 856 $3 v.48(1997)- $e 12 months $y Press",
    "LDR 00000dy  a22| 001 h4 | 004 b1 | 852 $b Store | 866 $a v.9(1958)-v.10(1959)",
  ]
  parents: List<Text> = [
    "001 b1 | {tides} | 785 0 $x 2222-2227",
    "001 b2 | {waves} | 856 $3 v.40(1989)-v.45(1994) $y Archive",
  ]
  with_sample(() => {
    write_file("holdings.xml", marcxml_file(holdings))
    expect ask_about(parents, "coverage holdings.xml") == printed(0, [
      "Waves",
      "  The library has v.1 (1950) to v.8 (1957); v.11 (1960) to v.30 (1979); v.33 (1982) to December 2025.",
      "  Gap between v.8 (1957) and v.11 (1960).",
      "  Gap between v.30 (1979) and v.33 (1982).",
      "  As Tides (ISSN 1111-1119):",
      "    Print (Annex): v.1 (1950) to v.8 (1957); v.11 (1960) to v.20 (1969)",
      `    Index: "868 $a v.1/20"`,
      "  As Waves (ISSN 2222-2227):",
      "    Online (Archive): v.40 (1989) to v.45 (1994)",
      "    Print (Main): v.21 (1970) to v.30 (1979); v.33 (1982) to v.50 (1999)",
      "    Online (Press): v.48 (1997) onward, except the most recent 12 months",
    ])
    expect ask_about(parents, "find --journal Tides --volume 9 --year 1958 holdings.xml")
      == printed(1, ["Not held: Tides (ISSN 1111-1119), v.9 (1958)"])
  })
}

test "a parent's embargo withholds its holdings record's recent issues" with scenarios {
  records: List<Text> = [
    "001 b1 | {tides} | 506 $a 12 months",
    "001 h1 | 004 b1 | 856 $3 v.48(1997)- $y Press",
    "001 h2 | 004 b1 | {coded_at_main} | 863 0 $8 1.1 $a 70- $i 2019-",
  ]
  command = "find --journal 1111-1119 --volume 77 --issue 3 --year 2026 --month 7"
  with_sample(() => {
    write_file("map.json", sample_map.replace("856$e", "506$a"))
    expect ask_about(records, command) == printed(0, [
      "Available: Tides (ISSN 1111-1119), v.77 no.3 (July 2026)",
      "  Available: Print (Main): v.70 (2019) onward",
      "  Under embargo: Online (Press): v.48 (1997) onward, except the most recent 12 months",
    ])
  })
}

test "coded volumes, issues and dates are counted" with scenarios {
  records: List<Text> = [
    "001 b1 | {tides} | {coded_at_main} | 863 0 $8 1.1 $a 1-3 $b 2-4 $i 1950-1952 $j 04-10",
    "001 b2 | {waves} | 852 $b Main | 853 $8 1 $a vol. $b issue $i (year) $j (season)"
      + "| 863 0 $8 1.1 $a 5 $b 1-2 $i 1954 $j 21-22 | 863 1 $8 1.2 $a 5 $b 4 $i 1954 $j 24",
    "001 b3 | {winds} | 852 $b Main | 853 $8 1 $a v. | 853 $8 2 $a (year) $b (month)"
      + "| 863 0 $8 2.1 $a 1990-1995 $b 03-06",
  ]
  with_sample(() => {
    expect ask_about(records, "coverage") == printed(0, [
      "Tides (ISSN 1111-1119)",
      "  The library has v.1 no.2 (April 1950) to v.3 no.4 (October 1952).",
      "  Print (Main): v.1 no.2 (April 1950) to v.3 no.4 (October 1952)",
      "",
      "Waves (ISSN 2222-2227)",
      "  The library has v.5 no.1 (1954) to v.5 no.2 (1954); v.5 no.4 (1954).",
      "  Gap between v.5 no.2 (1954) and v.5 no.4 (1954).",
      "  Print (Main): v.5 no.1 (1954) to v.5 no.2 (1954); v.5 no.4 (1954)",
      "",
      "Winds (ISSN 3333-3335)",
      "  The library has March 1990 to June 1995.",
      "  Print (Main): March 1990 to June 1995",
    ])
  })
}

test "the review says why each coded holding is quoted" with scenarios {
  records: List<Text> = [
    "001 b1 | {tides}",
    "001 h1 | 004 b1 | {coded_at_main} | 863 0 $8 2.1 $a 1-5",
    "001 h2 | 004 b1 | 852 $b Main | 853 $8 1 $a new ser.:v. | 863 0 $8 1.1 $a 1-5",
    "001 h3 | 004 b1 | {coded_at_main} | 863 0 $8 1.1 $a 1-5 $i 1950-1954"
      + "| 863 1 $8 1.2 $a 9 $b 1 $c 2 $i 1958 | 863 0 $8 1.3 $a 11- $i 1960-1969",
    "001 h4 | 004 b1 | {coded_at_main} | 863 0 $8 1.1 $a 1-10 $i 1950-1959"
      + "| 863 4 $8 1.2 $a 6 $i 1955",
    "001 h5 | 004 b1 | {coded_at_main} | 863 0 $8 1.1 $a 1-5 $i 1950-1954 $z Water damaged",
    "001 h6 | 004 b1 | {coded_at_main} | 863 0 $8 1.1 $a 8-3",
  ]
  with_sample(() => {
    expect ask_about(records, "review") == printed(0, [
      "r.xml, record 2 (h1): Tides",
      `  Not interpreted, since its coding isn't understood: "863 $8 2.1 $a 1-5"`,
      "",
      "r.xml, record 3 (h2): Tides",
      `  Not interpreted, since its coding isn't understood: "863 $8 1.1 $a 1-5"`,
      "",
      "r.xml, record 4 (h3): Tides",
      `  Not interpreted, since its coding isn't understood: "863 $8 1.2 $a 9 $b 1 $c 2 $i 1958"`,
      `  Not interpreted, since its coding isn't understood: "863 $8 1.3 $a 11- $i 1960-1969"`,
      "",
      "r.xml, record 5 (h4): Tides",
      `  Not interpreted, since another field may say that some issues are missing: "863 $8 1.1 $a 1-10 $i 1950-1959"`,
      `  Not interpreted, since it lists issues that weren't published: "863 $8 1.2 $a 6 $i 1955"`,
      "",
      "r.xml, record 6 (h5): Tides",
      `  Not interpreted, since it has a note, which may leave out some issues: "863 $8 1.1 $a 1-5 $i 1950-1954 $z Water damaged"`,
      "",
      "r.xml, record 7 (h6): Tides",
      `  Not interpreted, since a range ends before it starts: "863 $8 1.1 $a 8-3"`,
    ])
  })
}

test "a coded date with a slash is counted or quoted as its statement would be" with scenarios {
  records: List<Text> = [
    "001 b1 | {tides}",
    "001 h1 | 004 b1 | {coded_at_main} | 863 $8 1.1 $a 13 $i 1962/1963"
      + "| 863 $8 1.2 $a 14-21 $i 1963/64-1970/71 | 863 $8 1.3 $a 24 $b 2 $i 1974 $j 03/04",
    "001 h2 | 004 b1 | 852 $b Annex | {quarterly} | 863 $8 1.1 $a 30 $b 1/2 $i 1980 $j 01/02"
      + "| 863 $8 1.2 $a 40 $i 1990/1993",
  ]
  held = "v.13 (1962/1963) to v.21 (1970/1971); v.24 no.2 (March 1974/April 1974)"
  with_sample(() => {
    expect ask_about(records, "coverage") == printed(0, [
      "Tides (ISSN 1111-1119)",
      "  The library has {held}.",
      "  Gap between v.21 (1970/1971) and v.24 no.2 (March 1974/April 1974).",
      "  A librarian can check the holdings that are quoted below, which aren't counted.",
      "  Print (Main): {held}",
      `  Print (Annex), not interpreted: "863 $8 1.1 $a 30 $b 1/2 $i 1980 $j 01/02"`,
      `  Print (Annex), not interpreted: "863 $8 1.2 $a 40 $i 1990/1993"`,
    ])
    expect ask_about(records, "review") == printed(0, [
      "r.xml, record 3 (h2): Tides",
      `  Not interpreted, since its coding isn't understood: "863 $8 1.1 $a 30 $b 1/2 $i 1980 $j 01/02"`,
      `  Not interpreted, since it can be read in more than one way: "863 $8 1.2 $a 40 $i 1990/1993"`,
    ])
    expect ask_about(records[..2], "find --journal Tides --volume 13 --year 1963") == printed(0, [
      "Available: Tides (ISSN 1111-1119), v.13 (1963)",
      "  Available: Print (Main): {held}",
    ])
  })
}

test "a remark only stops the coded holdings in its own record" with scenarios {
  records: List<Text> = [
    "001 b1 | {tides}",
    "001 h1 | 004 b1 | {coded_at_main} | 863 0 $8 1.1 $a 1-10 $i 1950-1959 | 866 $a Lacks v.3",
    "001 h2 | 004 b1 | {coded_at_main} | 863 0 $8 1.1 $a 2-5 $i 1951-1954 $t 2 | 867 $a v.4 suppl.",
  ]
  with_sample(() => {
    expect ask_about(records, "coverage") == printed(0, [
      "Tides (ISSN 1111-1119)",
      "  The library has v.2 (1951) to v.5 (1954).",
      "  A librarian can check the holdings that are quoted below, which aren't counted.",
      "  Print (Main): v.2 (1951) to v.5 (1954)",
      `  Print (Main), not interpreted: "863 $8 1.1 $a 1-10 $i 1950-1959"`,
      `  Print (Main), not interpreted: "866 $a Lacks v.3"`,
      `  Other, not interpreted: "867 $a v.4 suppl."`,
    ])
  })
}

test "a librarian is shown the records that match several titles, or none" with scenarios {
  records: List<Text> = [
    "001 b1 | {tides}",
    "001 b1 | {waves}",
    "LDR 00000das a22| 001 b9 | {winds}",
    "001 h1 | 004 b1 | 852 $b Main | 866 $a v.1(1950)-v.5(1954)",
    "001 h2 | 004 b9 | 852 $b Annex | 866 $a v.1(1950)-v.9(1958)",
  ]
  with_sample(() => {
    expect ask_about(records, "review") == printed(0, [
      "r.xml, record 3 (b9): Winds",
      "  Not used, since it's marked as deleted.",
      "",
      "r.xml, record 4 (h1)",
      `  Not interpreted, since it may belong to more than one title: "866 $a v.1(1950)-v.5(1954)"`,
      "",
      "r.xml, record 5 (h2)",
      `  Not linked, since no journal's record has this id: "004 b9"`,
      "  It has no valid ISSN of its own.",
    ])
    expect ask_about(records, "find --journal Waves --volume 3 --year 1952") == printed(1, [
      "Uncertain: Waves (ISSN 2222-2227), v.3 (1952)",
      `  Ask a librarian: Print (Main), not interpreted: "866 $a v.1(1950)-v.5(1954)"`,
    ])
  })
}

test "a map without the newer settings ties nothing, and quotes coded holdings and indexes"
    with scenarios {
  map = `{"title": "245$a", "issns": ["022$a"], "holdings": [], "other_holdings": ["863", "868"]}`
  records: List<Text> = ["001 b1 | {tides}", "004 b1 | {quarterly} | 863 $8 1.1 $a 1 | 868 $a v.1"]
  with_sample(() => {
    write_file("map.json", map)
    expect ask_about(records, "review") == printed(0, [
      "r.xml, record 1: Tides",
      "  It has no holdings.",
      "",
      "r.xml, record 2",
      `  Not interpreted, since this kind of field isn't interpreted: "863 $8 1.1 $a 1"`,
      `  Not interpreted, since this kind of field isn't interpreted: "868 $a v.1"`,
      "  It has no valid ISSN of its own.",
    ])
  })
}

test "a place has one line in coverage, but find still names each holding" with scenarios {
  records: List<Text> = [
    "001 b1 | {tides} | 852 $b Main | 866 $a v.9(1958)-v.12(1961), | 866 $a v.15(1964)-",
    "001 h1 | 004 b1 | 852 $b Annex | 866 $a v.5(1954)-v.10(1959)",
    "001 h2 | 004 b1 | 852 $b Main | 866 $a v.1(1950)-v.9(1958)",
  ]
  with_sample(() => {
    expect ask_about(records, "coverage") == printed(0, [
      "Tides (ISSN 1111-1119)",
      "  The library has v.1 (1950) to v.12 (1961); v.15 (1964) onward.",
      "  Gap between v.12 (1961) and v.15 (1964).",
      "  Print (Main): v.1 (1950) to v.12 (1961); v.15 (1964) onward",
      "  Print (Annex): v.5 (1954) to v.10 (1959)",
    ])
    expect ask_about(records, "find --journal Tides --volume 9 --year 1958") == printed(0, [
      "Available: Tides (ISSN 1111-1119), v.9 (1958)",
      "  Available: Print (Main): v.9 (1958) to v.12 (1961)",
      "  Available: Print (Annex): v.5 (1954) to v.10 (1959)",
      "  Available: Print (Main): v.1 (1950) to v.9 (1958)",
    ])
  })
}

test "coded and written holdings share a line, and quoted ones keep their own" with scenarios {
  records: List<Text> = [
    "001 b1 | {tides}",
    "001 h1 | 004 b1 | 852 $b Main $h QH1 | {quarterly} | 863 $8 1.1 $a 1-10 $i 1950-1959"
      + "| 866 $a v.1(1950)-v.10(1959) | 866 $a v.11-12 (1960-1961) $z Some issues missing"
      + "| 868 $a v.1/10",
    "001 h2 | 004 b1 | 852 $b Main $h QH1 | 866 $a v.13(1962)-v.14(1963)",
  ]
  with_sample(() => {
    expect ask_about(records, "coverage") == printed(0, [
      "Tides (ISSN 1111-1119)",
      "  The library has v.1 (1950) to v.10 (1959); v.13 (1962) to v.14 (1963).",
      "  Gap between v.10 (1959) and v.13 (1962).",
      "  A librarian can check the holdings that are quoted below, which aren't counted.",
      "  Print (Main, QH1): v.1 (1950) to v.10 (1959); v.13 (1962) to v.14 (1963)",
      `  Print (Main, QH1), not interpreted: "866 $a v.11-12 (1960-1961) $z Some issues missing"`,
      `  Index: "868 $a v.1/10"`,
    ])
  })
}

test "another title, call number or format has its own line" with scenarios {
  records: List<Text> = [
    "{tides} | 785 0 $x 2222-2227 | 852 $b Main | 866 $a v.1(1950)-v.4(1953), v.5(1954)-v.20(1969)",
    "{waves} | 852 $b Main | 866 $a v.21(1970)-v.25(1974) | 852 $b Main $h QH2"
      + "| 866 $a v.26(1975)-v.30(1979) | 856 $3 v.31(1980)-v.35(1984) $y Main",
  ]
  with_sample(() => {
    expect ask_about(records, "coverage") == printed(0, [
      "Waves",
      "  The library has v.1 (1950) to v.35 (1984).",
      "  As Tides (ISSN 1111-1119):",
      "    Print (Main): v.1 (1950) to v.4 (1953); v.5 (1954) to v.20 (1969)",
      "  As Waves (ISSN 2222-2227):",
      "    Print (Main): v.21 (1970) to v.25 (1974)",
      "    Print (Main, QH2): v.26 (1975) to v.30 (1979)",
      "    Online (Main): v.31 (1980) to v.35 (1984)",
    ])
  })
}

test "a line joins holdings from all of a title's records" with scenarios {
  records: List<Text> = [
    "{tides} | 776 $x 3333-3335 | 866 $a v.1(1950)-v.5(1954)"
      + "| 856 $3 v.21(1970)-v.30(1979) $y Archive | 866 $a v.6(1955)-v.20(1969)",
    "022 $a 3333-3335 | 245 $a Tides (Online) | 856 $3 v.31(1980)-v.40(1989) $y Archive"
      + "| 856 $3 v.41(1990)- $y Press $e 12 months",
  ]
  with_sample(() => {
    expect ask_about(records, "coverage") == printed(0, [
      "Tides (ISSN 1111-1119, 3333-3335)",
      "  The library has v.1 (1950) to December 2025.",
      "  Print: v.1 (1950) to v.20 (1969)",
      "  Online (Archive): v.21 (1970) to v.40 (1989)",
      "  Online (Press): v.41 (1990) onward, except the most recent 12 months",
    ])
  })
}

test "places that only differ in what can't be printed share a line" with scenarios {
  record = "{tides} | 856 $3 v.1 $y Press&#x200E; | 856 $3 v.2 $y Press&#x200F;"
  with_sample(() => {
    expect ask_about([record], "coverage").stdout.lines()[2..]
      == ["  Online (Press\u{FFFD}): v.1 to v.2"]
  })
}

test "a statement at an online place doesn't get past its link's embargo" with scenarios {
  record = "{tides} | 852 $b Internet | 866 $a v.1(1950)- | 856 $3 v.1(1950)- $e 12 months $y Press"
  with_sample(() => {
    expect ask_about([record], "find --journal Tides --volume 77 --issue 11 --year 2026 --month 11")
      == printed(1, [
        "Uncertain: Tides (ISSN 1111-1119), v.77 no.11 (November 2026)",
        "  Under embargo: Online (Press): v.1 (1950) onward, except the most recent 12 months",
        `  Ask a librarian: Print (Internet), not interpreted: "866 $a v.1(1950)-"`,
      ])
  })
}

test "the review lists each statement that may be online and under an embargo" with scenarios {
  records: List<Text> = [
    "001 b1 | {tides}",
    "001 h1 | 004 b1 | 852 $b Internet | 853 $8 1 $a v. $i (year) | 863 $8 1.1 $a 1- $i 1950-"
      + "| 856 $e 12 months $y Press",
    "{waves} | 852 $b Internet | 866 $a v.1(1950)-"
      + "| 856 $3 v.1(1950)- $y Press $z Latest year not available",
    "{winds} | 852 $b Main | 852 $b Internet | 866 $a v.1(1950)-v.20(1969) | 866 $a v.48(1997)-"
      + "| 856 $3 v.48(1997)- $e 12 months $y Press",
    "022 $a 4444-4443 | 245 $a Shoals | 852 $b Internet | 866 $a v.1(1950)-"
      + "| 856 $3 v.48(1997)- $y Press",
  ]
  online = "  Not interpreted, since it may be online, and under an embargo"
  with_sample(() => {
    expect ask_about(records, "review") == printed(0, [
      "r.xml, record 2 (h1): Tides",
      "{online}: \"863 $8 1.1 $a 1- $i 1950-\"",
      `  Not interpreted, since it doesn't say what's held: "856 $e 12 months $y Press"`,
      "",
      "r.xml, record 3: Waves",
      "{online}: \"866 $a v.1(1950)-\"",
      `  Not interpreted, since it has a note, which may leave out some issues: "856 $3 v.1(1950)- $y Press $z Latest year not available"`,
      "",
      "r.xml, record 4: Winds",
      "{online}: \"866 $a v.1(1950)-v.20(1969)\"",
      "{online}: \"866 $a v.48(1997)-\"",
    ])
  })
}

test "print is at its shelf, though an online place is listed with it" with scenarios {
  held = "866 $a v.1(1950)-v.20(1969) | 856 $3 v.48(1997)- $e 12 months $y Press"
  records: List<Text> = [
    "{tides} | 852 $b Internet | 852 $b Main | {held}",
    "{waves} | 852 $b Main | 852 $b Internet | {held}",
  ]
  lines = [
    "  The library has v.1 (1950) to v.20 (1969); v.48 (1997) to December 2025.",
    "  Gap between v.20 (1969) and v.48 (1997).",
    "  Print (Main): v.1 (1950) to v.20 (1969)",
    "  Online (Press): v.48 (1997) onward, except the most recent 12 months",
  ].join("\n")
  with_sample(() => {
    expect ask_about(records, "coverage")
      == printed(0, ["Tides (ISSN 1111-1119)", lines, "", "Waves (ISSN 2222-2227)", lines])
  })
}

test "a remark stops each range at its place that it may be about" with scenarios {
  records: List<Text> = [
    "{tides} | 852 $b Main | 866 $a v.11(1960)-v.20(1969) | 866 $a 2 issues of 1964 never received"
      + "| 852 $b Annex | 866 $a v.1(1950)-v.20(1969)",
    "{waves} | 852 $b Main | 866 $a v.1(1950)-v.10(1959) $z Lacks v.3(1952),15(1964)"
      + "| 866 $a v.11(1960)-v.20(1969)",
    "{winds} | 852 $b Main | 866 $a v.1(1950)-v.10(1959) | 866 $a v.11(1960)-v.20(1969)"
      + "| 866 $a v.21(1970)-v.30(1979) | 866 $a v.3 and 1975 never received",
    "022 $a 4444-4443 | 245 $a Shoals | 852 $b Main | 853 $8 1 $a v. $i (year)"
      + "| 863 $8 1.1 $a 1-30 $i 1950-1979 | 863 $8 1.2 $i 1962-70",
    "022 $a 5555-5551 | 245 $a Reefs | 852 $b Main | 866 $a v.60(2009)-v.75(2024) | 866 $a 1962-70",
    "022 $a 6666-666X | 245 $a Dunes | 852 $b Main | 866 $a v.1590(2002)-v.1800(2010)"
      + "| 866 $a v.1700 never received",
    "022 $a 7777-7778 | 245 $a Coves | 852 $b Main | 866 $a v.1(1950)-v.10(1959)"
      + "| 866 $a v.11:no.2(1960:spring)-",
  ]
  stopped = "  Not interpreted, since another field may say that some issues are missing"
  wording = "  Not interpreted, since its wording isn't understood"
  with_sample(() => {
    expect ask_about(records, "review") == printed(0, [
      "r.xml, record 1: Tides",
      "{stopped}: \"866 $a v.11(1960)-v.20(1969)\"",
      "{wording}: \"866 $a 2 issues of 1964 never received\"",
      "",
      "r.xml, record 2: Waves",
      `  Not interpreted, since it has a note, which may leave out some issues: "866 $a v.1(1950)-v.10(1959) $z Lacks v.3(1952),15(1964)"`,
      "{stopped}: \"866 $a v.11(1960)-v.20(1969)\"",
      "",
      "r.xml, record 3: Winds",
      "{stopped}: \"866 $a v.1(1950)-v.10(1959)\"",
      "{stopped}: \"866 $a v.21(1970)-v.30(1979)\"",
      "{wording}: \"866 $a v.3 and 1975 never received\"",
      "",
      "r.xml, record 4: Shoals",
      "{stopped}: \"863 $8 1.1 $a 1-30 $i 1950-1979\"",
      "{wording}: \"863 $8 1.2 $i 1962-70\"",
      "",
      "r.xml, record 5: Reefs",
      "{stopped}: \"866 $a v.60(2009)-v.75(2024)\"",
      "{wording}: \"866 $a 1962-70\"",
      "",
      "r.xml, record 6: Dunes",
      "{stopped}: \"866 $a v.1590(2002)-v.1800(2010)\"",
      "{wording}: \"866 $a v.1700 never received\"",
      "",
      "r.xml, record 7: Coves",
      "{wording}: \"866 $a v.11:no.2(1960:spring)-\"",
    ])
  })
}

test "a journal doesn't fill the gap of one that absorbed it" with scenarios {
  records: List<Text> = [
    "{tides} | 776 $x 3333-3335 | 785 4 $t Waves $x 2222-2227 | 852 $b Main"
      + "| 866 $a v.1(1950)-v.20(1969)",
    "{waves} | 776 $x 3333-3335 | 780 5 $t Tides $x 1111-1119 | 852 $b Main"
      + "| 866 $a v.1(1950)-v.4(1953), v.15(1964)-",
  ]
  with_sample(() => {
    expect ask_about(records, "coverage") == printed(0, [
      "Tides (ISSN 1111-1119)",
      "  The library has v.1 (1950) to v.20 (1969).",
      "  Print (Main): v.1 (1950) to v.20 (1969)",
      "",
      "Waves (ISSN 2222-2227, 3333-3335)",
      "  The library has v.1 (1950) to v.4 (1953); v.15 (1964) onward.",
      "  Gap between v.4 (1953) and v.15 (1964).",
      "  Print (Main): v.1 (1950) to v.4 (1953); v.15 (1964) onward",
    ])
  })
}

test "an old title with no ISSN of its own doesn't fill its successor's gap" with scenarios {
  records: List<Text> = [
    "245 $a Tide tables | 776 $x 3333-3335 | 785 0 $t Waves $x 2222-2227 | 852 $b Main"
      + "| 866 $a v.1-20",
    "022 $a 3333-3335 | 245 $a Waves | 776 $x 2222-2227"
      + "| 856 $3 v.1(1970)-v.4(1973), v.15(1984)- $y Press",
  ]
  with_sample(() => {
    expect ask_about(records, "find --journal 3333-3335 --volume 8 --year 1977") == printed(1, [
      "Uncertain: Waves (ISSN 3333-3335), v.8 (1977)",
      `  Ask a librarian: Print (Main), not interpreted: "866 $a v.1-20"`,
    ])
  })
}

test "a later title's holding with a note still ends an old title's open run" with scenarios {
  records: List<Text> = [
    "{tides} | 785 0 $t Waves $x 2222-2227 | 852 $b Main | 866 $a v.1(1950)-",
    "{waves} | 852 $b Main | 866 $a v.21(1970)-v.30(1979) $z Cancelled",
  ]
  with_sample(() => {
    expect ask_about(records, "find --journal Tides --volume 51 --year 2000") == printed(1, [
      "Uncertain: Tides (ISSN 1111-1119), v.51 (2000)",
      "  Uncertain: Print (Main): v.1 (1950) onward",
      `  Ask a librarian: Print (Main), not interpreted: "866 $a v.21(1970)-v.30(1979) $z Cancelled", under the title Waves`,
      "  If a full citation (volume, issue, year and month) doesn't settle it, ask a librarian.",
    ])
  })
}

test "a gap that a later title's archive may fill is only a possible gap" with scenarios {
  records: List<Text> = [
    "{tides} | 785 0 $t Waves $x 2222-2227 | 852 $b Main"
      + "| 866 $a v.1(1950), v.5(1954)-v.8(1957), v.12(1961)-v.20(1969)",
    "{waves} | 856 $3 v.1(1950)-v.6(1955) $y Archive",
  ]
  with_sample(() => {
    expect ask_about(records, "coverage") == printed(0, [
      "Waves",
      "  As Tides (ISSN 1111-1119):",
      "    The library has v.1 (1950); v.5 (1954) to v.8 (1957); v.12 (1961) to v.20 (1969).",
      "    Possible gap between v.1 (1950) and v.5 (1954).",
      "    Gap between v.8 (1957) and v.12 (1961).",
      "    Print (Main): v.1 (1950); v.5 (1954) to v.8 (1957); v.12 (1961) to v.20 (1969)",
      "  As Waves (ISSN 2222-2227):",
      "    The library has v.1 (1950) to v.6 (1955).",
      "    Online (Archive): v.1 (1950) to v.6 (1955)",
    ])
  })
}

test "a run that's all behind its moving wall adds nothing to the summary" with scenarios {
  record = "{winds} | 856 $3 v.5(2025)- $y Press | 856 $3 v.5- $e 5-year moving wall $y Archive"
  with_sample(() => {
    expect ask_about([record], "coverage") == printed(0, [
      "Winds (ISSN 3333-3335)",
      "  The library has v.5 (2025) onward.",
      "  Online (Press): v.5 (2025) onward",
      "  Online (Archive): v.5 onward, except this year and the 5 years before",
    ])
  })
}
