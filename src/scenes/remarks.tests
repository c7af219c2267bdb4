// Remarks, and the ranges that they stop.
import server/scenarios
import ./setup { ask_about, coded_at_main, printed, tides, waves, winds, with_sample }

test "a remark stops each range at its place that it may be about" with scenarios {
  records: List<Text> = [
    "{tides} | 852 $b Main | 866 $a v.11(1960)-v.20(1969) | 866 $a 2 issues of 1964 never received"
      + "| 852 $b Annex | 866 $a v.1(1950)-v.20(1969)",
    "{waves} | 852 $b Main | 866 $a v.1(1950)-v.10(1959) $z Lacks v.3(1952),15(1964)"
      + "| 866 $a v.11(1960)-v.20(1969)",
    "{winds} | 852 $b Main | 866 $a v.1(1950)-v.10(1959) | 866 $a v.11(1960)-v.20(1969)"
      + "| 866 $a v.21(1970)-v.30(1979) | 866 $a v.3 and 1975 never received",
    "022 $a 4444-4443 | 245 $a Shoals | 852 $b Main | 853 $8 1 $a v. $i (year)"
      + "| 863 $8 1.1 $a 1-30 $i 1950-1979 | 863 $8 1.2 $i 1962-70",
    "022 $a 5555-5551 | 245 $a Reefs | 852 $b Main | 866 $a v.60(2009)-v.75(2024) | 866 $a 1962-70",
    "022 $a 6666-666X | 245 $a Dunes | 852 $b Main | 866 $a v.1590(2002)-v.1800(2010)"
      + "| 866 $a v.1700 never received",
    "022 $a 7777-7778 | 245 $a Coves | 852 $b Main | 866 $a v.1(1950)-v.10(1959)"
      + "| 866 $a v.11:no.2(1960:spring)-",
  ]
  stopped = "  Not interpreted, since another field may say that some issues are missing"
  wording = "  Not interpreted, since its wording isn't understood"
  with_sample(() => {
    expect ask_about(records, "review") == printed(0, [
      "r.xml, record 1: Tides",
      "{stopped}: \"866 $a v.11(1960)-v.20(1969)\"",
      "{wording}: \"866 $a 2 issues of 1964 never received\"",
      "",
      "r.xml, record 2: Waves",
      `  Not interpreted, since it has a note, which may leave out some issues: "866 $a v.1(1950)-v.10(1959) $z Lacks v.3(1952),15(1964)"`,
      "{stopped}: \"866 $a v.11(1960)-v.20(1969)\"",
      "",
      "r.xml, record 3: Winds",
      "{stopped}: \"866 $a v.1(1950)-v.10(1959)\"",
      "{stopped}: \"866 $a v.21(1970)-v.30(1979)\"",
      "{wording}: \"866 $a v.3 and 1975 never received\"",
      "",
      "r.xml, record 4: Shoals",
      "{stopped}: \"863 $8 1.1 $a 1-30 $i 1950-1979\"",
      "{wording}: \"863 $8 1.2 $i 1962-70\"",
      "",
      "r.xml, record 5: Reefs",
      "{stopped}: \"866 $a v.60(2009)-v.75(2024)\"",
      "{wording}: \"866 $a 1962-70\"",
      "",
      "r.xml, record 6: Dunes",
      "{stopped}: \"866 $a v.1590(2002)-v.1800(2010)\"",
      "{wording}: \"866 $a v.1700 never received\"",
      "",
      "r.xml, record 7: Coves",
      "{wording}: \"866 $a v.11:no.2(1960:spring)-\"",
    ])
  })
}

test "a remark only stops the coded holdings in its own record" with scenarios {
  records: List<Text> = [
    "001 b1 | {tides}",
    "001 h1 | 004 b1 | {coded_at_main} | 863 0 $8 1.1 $a 1-10 $i 1950-1959 | 866 $a Lacks v.3",
    "001 h2 | 004 b1 | {coded_at_main} | 863 0 $8 1.1 $a 2-5 $i 1951-1954 $t 2 | 867 $a v.4 suppl.",
  ]
  with_sample(() => {
    expect ask_about(records, "coverage") == printed(0, [
      "Tides (ISSN 1111-1119)",
      "  The library has v.2 (1951) to v.5 (1954).",
      "  A librarian can check the holdings that are quoted below, which aren't counted.",
      "  Print (Main): v.2 (1951) to v.5 (1954)",
      `  Print (Main), not interpreted: "863 $8 1.1 $a 1-10 $i 1950-1959"`,
      `  Print (Main), not interpreted: "866 $a Lacks v.3"`,
      `  Other, not interpreted: "867 $a v.4 suppl."`,
    ])
  })
}

test "a year after \"No\", an unpublished open value and an unspelled slash each stop a range"
    with scenarios {
  records: List<Text> = [
    "{tides} | 852 $b Main | 866 $a v.1(1950)-v.10(1959) | 866 $a v.11(1960)-v.20(1969)"
      + "| 866 $a No 1964 issues came",
    "{waves} | 852 $b Main | 853 $8 1 $a v. $i (year) | 863 $8 1.1 $a 1-5 $i 1950-1954"
      + "| 863 $8 1.2 $a 11-15 $i 1960-1964 | 863 4 $8 1.3 $a 6-",
    "{winds} | 852 $b Main | 853 $8 1 $a v. $i (year) | 863 $8 1.1 $a 1-5 $i 1950-1954"
      + "| 863 $8 1.2 $a 11-15 $i 1960-1964 | 863 $8 9.1 $i 1959/60",
  ]
  with_sample(() => {
    expect ask_about(records, "review") == printed(0, [
      "r.xml, record 1: Tides",
      `  Not interpreted, since another field may say that some issues are missing: "866 $a v.11(1960)-v.20(1969)"`,
      `  Not interpreted, since its wording isn't understood: "866 $a No 1964 issues came"`,
      "",
      "r.xml, record 2: Waves",
      `  Not interpreted, since another field may say that some issues are missing: "863 $8 1.2 $a 11-15 $i 1960-1964"`,
      `  Not interpreted, since it lists issues that weren't published: "863 $8 1.3 $a 6-"`,
      "",
      "r.xml, record 3: Winds",
      `  Not interpreted, since another field may say that some issues are missing: "863 $8 1.2 $a 11-15 $i 1960-1964"`,
      `  Not interpreted, since its coding isn't understood: "863 $8 9.1 $i 1959/60"`,
    ])
  })
}
