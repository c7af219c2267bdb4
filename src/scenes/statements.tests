// Written and coded statements.
import server/scenarios
import ./setup { ask_about, coded_at_main, printed, quarterly, tides, waves, winds, with_sample }

test "a comma that may mark a thousand is quoted" with scenarios {
  records: List<Text> = [
    "022 $a 1111-1119 | 245 $a Lecture notes | 852 $b Main | 866 $a v.1-1,200",
    "022 $a 2222-2227 | 245 $a Waves | 852 $b Main | 866 $a v.98,100-105 | 852 $b Annex | 866 $a v.1, 200",
  ]
  with_sample(() => {
    expect ask_about(records, "review") == printed(0, [
      "r.xml, record 1: Lecture notes",
      `  Not interpreted, since it can be read in more than one way: "866 $a v.1-1,200"`,
    ])
  })
}

test "a journal whose only holding is quoted is found, and is uncertain" with scenarios {
  record = "{tides} | 852 $b Main | 866 $a About ten volumes"
  journal = each("1111-1119", "Tides")
  with_sample(() => {
    expect ask_about([record], "find --journal {journal} --volume 5 --year 1954") == printed(1, [
      "Uncertain: Tides (ISSN 1111-1119), v.5 (1954)",
      `  Ask a librarian: Print (Main), not interpreted: "866 $a About ten volumes"`,
    ])
  })
}

test "coded volumes, issues and dates are counted" with scenarios {
  records: List<Text> = [
    "001 b1 | {tides} | {coded_at_main} | 863 0 $8 1.1 $a 1-3 $b 2-4 $i 1950-1952 $j 04-10",
    "001 b2 | {waves} | 852 $b Main | 853 $8 1 $a vol. $b issue $i (year) $j (season)"
      + "| 863 0 $8 1.1 $a 5 $b 1-2 $i 1954 $j 21-22 | 863 1 $8 1.2 $a 5 $b 4 $i 1954 $j 24",
    "001 b3 | {winds} | 852 $b Main | 853 $8 1 $a v. | 853 $8 2 $a (year) $b (month)"
      + "| 863 0 $8 2.1 $a 1990-1995 $b 03-06",
  ]
  with_sample(() => {
    expect ask_about(records, "coverage") == printed(0, [
      "Tides (ISSN 1111-1119)",
      "  The library has v.1 no.2 (April 1950) to v.3 no.4 (October 1952).",
      "  Print (Main): v.1 no.2 (April 1950) to v.3 no.4 (October 1952)",
      "",
      "Waves (ISSN 2222-2227)",
      "  The library has v.5 no.1 (1954) to v.5 no.2 (1954); v.5 no.4 (1954).",
      "  Gap between v.5 no.2 (1954) and v.5 no.4 (1954).",
      "  Print (Main): v.5 no.1 (1954) to v.5 no.2 (1954); v.5 no.4 (1954)",
      "",
      "Winds (ISSN 3333-3335)",
      "  The library has March 1990 to June 1995.",
      "  Print (Main): March 1990 to June 1995",
    ])
  })
}

test "a coded date with a slash is counted or quoted as its statement would be" with scenarios {
  records: List<Text> = [
    "001 b1 | {tides}",
    "001 h1 | 004 b1 | {coded_at_main} | 863 $8 1.1 $a 13 $i 1962/1963"
      + "| 863 $8 1.2 $a 14-21 $i 1963/64-1970/71 | 863 $8 1.3 $a 24 $b 2 $i 1974 $j 03/04",
    "001 h2 | 004 b1 | 852 $b Annex | {quarterly} | 863 $8 1.1 $a 30 $b 1/2 $i 1980 $j 01/02"
      + "| 863 $8 1.2 $a 40 $i 1990/1993",
  ]
  held = "v.13 (1962/1963) to v.21 (1970/1971); v.24 no.2 (March 1974/April 1974)"
  with_sample(() => {
    expect ask_about(records, "coverage") == printed(0, [
      "Tides (ISSN 1111-1119)",
      "  The library has {held}.",
      "  Gap between v.21 (1970/1971) and v.24 no.2 (March 1974/April 1974).",
      "  A librarian can check the holdings that are quoted below, which aren't counted.",
      "  Print (Main): {held}",
      `  Print (Annex), not interpreted: "863 $8 1.1 $a 30 $b 1/2 $i 1980 $j 01/02"`,
      `  Print (Annex), not interpreted: "863 $8 1.2 $a 40 $i 1990/1993"`,
    ])
    expect ask_about(records, "review") == printed(0, [
      "r.xml, record 3 (h2): Tides",
      `  Not interpreted, since its coding isn't understood: "863 $8 1.1 $a 30 $b 1/2 $i 1980 $j 01/02"`,
      `  Not interpreted, since it can be read in more than one way: "863 $8 1.2 $a 40 $i 1990/1993"`,
    ])
    expect ask_about(records[..2], "find --journal Tides --volume 13 --year 1963") == printed(0, [
      "Available: Tides (ISSN 1111-1119), v.13 (1963)",
      "  Available: Print (Main): {held}",
    ])
  })
}

test "the review says why each coded holding is quoted" with scenarios {
  records: List<Text> = [
    "001 b1 | {tides}",
    "001 h1 | 004 b1 | {coded_at_main} | 863 0 $8 2.1 $a 1-5",
    "001 h2 | 004 b1 | 852 $b Main | 853 $8 1 $a new ser.:v. | 863 0 $8 1.1 $a 1-5",
    "001 h3 | 004 b1 | {coded_at_main} | 863 0 $8 1.1 $a 1-5 $i 1950-1954"
      + "| 863 1 $8 1.2 $a 9 $b 1 $c 2 $i 1958 | 863 0 $8 1.3 $a 11- $i 1960-1969",
    "001 h4 | 004 b1 | {coded_at_main} | 863 0 $8 1.1 $a 1-10 $i 1950-1959"
      + "| 863 4 $8 1.2 $a 6 $i 1955",
    "001 h5 | 004 b1 | {coded_at_main} | 863 0 $8 1.1 $a 1-5 $i 1950-1954 $z Water damaged",
    "001 h6 | 004 b1 | {coded_at_main} | 863 0 $8 1.1 $a 8-3",
  ]
  with_sample(() => {
    expect ask_about(records, "review") == printed(0, [
      "r.xml, record 2 (h1): Tides",
      `  Not interpreted, since its coding isn't understood: "863 $8 2.1 $a 1-5"`,
      "",
      "r.xml, record 3 (h2): Tides",
      `  Not interpreted, since its coding isn't understood: "863 $8 1.1 $a 1-5"`,
      "",
      "r.xml, record 4 (h3): Tides",
      `  Not interpreted, since its coding isn't understood: "863 $8 1.2 $a 9 $b 1 $c 2 $i 1958"`,
      `  Not interpreted, since its coding isn't understood: "863 $8 1.3 $a 11- $i 1960-1969"`,
      "",
      "r.xml, record 5 (h4): Tides",
      `  Not interpreted, since another field may say that some issues are missing: "863 $8 1.1 $a 1-10 $i 1950-1959"`,
      `  Not interpreted, since it lists issues that weren't published: "863 $8 1.2 $a 6 $i 1955"`,
      "",
      "r.xml, record 6 (h5): Tides",
      `  Not interpreted, since it has a note, which may leave out some issues: "863 $8 1.1 $a 1-5 $i 1950-1954 $z Water damaged"`,
      "",
      "r.xml, record 7 (h6): Tides",
      `  Not interpreted, since a range ends before it starts: "863 $8 1.1 $a 8-3"`,
    ])
  })
}
