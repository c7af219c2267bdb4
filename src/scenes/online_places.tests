// Places that only mean "online".
import server/scenarios
import ./setup { ask_about, printed, tides, waves, winds, with_sample }

test "an online record's place isn't taken for a print holding" with scenarios {
  record = "{tides} | 852 $b INTERNET $h E-journal | 856 0 $3 v.48(1997)- $e 12 months $y Press"
  with_sample(() => {
    expect ask_about([record], "find --journal Tides --volume 77 --year 2026 --month 9")
      == printed(1, [
        "Under embargo: Tides (ISSN 1111-1119), v.77 (September 2026)",
        "  Under embargo: Online (Press): v.48 (1997) onward, except the most recent 12 months",
      ])
  })
}

test "a statement at an online place doesn't get past its link's embargo" with scenarios {
  record = "{tides} | 852 $b Internet | 866 $a v.1(1950)- | 856 $3 v.1(1950)- $e 12 months $y Press"
  with_sample(() => {
    expect ask_about([record], "find --journal Tides --volume 77 --issue 11 --year 2026 --month 11")
      == printed(1, [
        "Uncertain: Tides (ISSN 1111-1119), v.77 no.11 (November 2026)",
        "  Under embargo: Online (Press): v.1 (1950) onward, except the most recent 12 months",
        `  Ask a librarian: Print (Internet), not interpreted: "866 $a v.1(1950)-"`,
      ])
  })
}

test "the review lists each statement that may be online and under an embargo" with scenarios {
  records: List<Text> = [
    "001 b1 | {tides}",
    "001 h1 | 004 b1 | 852 $b Internet | 853 $8 1 $a v. $i (year) | 863 $8 1.1 $a 1- $i 1950-"
      + "| 856 $e 12 months $y Press",
    "{waves} | 852 $b Internet | 866 $a v.1(1950)-"
      + "| 856 $3 v.1(1950)- $y Press $z Latest year not available",
    "{winds} | 852 $b Main | 852 $b Internet | 866 $a v.1(1950)-v.20(1969) | 866 $a v.48(1997)-"
      + "| 856 $3 v.48(1997)- $e 12 months $y Press",
    "022 $a 4444-4443 | 245 $a Shoals | 852 $b Internet | 866 $a v.1(1950)-"
      + "| 856 $3 v.48(1997)- $y Press",
  ]
  online = "  Not interpreted, since it may be online, and under an embargo"
  with_sample(() => {
    expect ask_about(records, "review") == printed(0, [
      "r.xml, record 2 (h1): Tides",
      "{online}: \"863 $8 1.1 $a 1- $i 1950-\"",
      `  Not interpreted, since it doesn't say what's held: "856 $e 12 months $y Press"`,
      "",
      "r.xml, record 3: Waves",
      "{online}: \"866 $a v.1(1950)-\"",
      `  Not interpreted, since it has a note, which may leave out some issues: "856 $3 v.1(1950)- $y Press $z Latest year not available"`,
      "",
      "r.xml, record 4: Winds",
      "{online}: \"866 $a v.1(1950)-v.20(1969)\"",
      "{online}: \"866 $a v.48(1997)-\"",
    ])
  })
}

test "print is at its shelf, though an online place is listed with it" with scenarios {
  held = "866 $a v.1(1950)-v.20(1969) | 856 $3 v.48(1997)- $e 12 months $y Press"
  records: List<Text> = [
    "{tides} | 852 $b Internet | 852 $b Main | {held}",
    "{waves} | 852 $b Main | 852 $b Internet | {held}",
  ]
  lines = [
    "  The library has v.1 (1950) to v.20 (1969); v.48 (1997) to December 2025.",
    "  Gap between v.20 (1969) and v.48 (1997).",
    "  Print (Main): v.1 (1950) to v.20 (1969)",
    "  Online (Press): v.48 (1997) onward, except the most recent 12 months",
  ].join("\n")
  with_sample(() => {
    expect ask_about(records, "coverage")
      == printed(0, ["Tides (ISSN 1111-1119)", lines, "", "Waves (ISSN 2222-2227)", lines])
  })
}

test "a link that a restart has quoted doesn't put the print at its shelf" with scenarios {
  records: List<Text> = [
    "{tides} | 780 0 $x 1111-1119 | 852 $b Internet | 852 $b Main | 866 $a v.1(1950)-v.5(1954)"
      + "| 856 $3 v.9- $y Press",
    "{waves} | 852 $b Internet | 852 $b Main | 866 $a v.1(1950)-v.5(1954)"
      + "| 856 $3 v.9- $y Press",
  ]
  with_sample(() => {
    expect ask_about(records, "coverage") == printed(0, [
      "Tides (ISSN 1111-1119)",
      "  The library has v.1 (1950) to v.5 (1954).",
      "  A librarian can check the holdings that are quoted below, which aren't counted.",
      "  Print (Internet or Main): v.1 (1950) to v.5 (1954)",
      `  Online (Press), not interpreted: "856 $3 v.9- $y Press"`,
      "",
      "Waves (ISSN 2222-2227)",
      "  The library has v.1 (1950) to v.5 (1954); v.9 onward.",
      "  Gap between v.5 (1954) and v.9.",
      "  Print (Main): v.1 (1950) to v.5 (1954)",
      "  Online (Press): v.9 onward",
    ])
  })
}

test "an online place is the last reason that's given, and a parent's embargo counts for it"
    with scenarios {
  records: List<Text> = [
    "{tides} | 780 0 $x 1111-1119 | 852 $b Internet | 866 $a v.1- | 866 $a v.2(1951)-"
      + "| 856 $3 1997- $e 1 year $y Press",
    "001 b2 | {waves} | 856 $3 1997- $e 12 months $y Press",
    "001 h1 | 004 b2 | 852 $b Internet | 866 $a v.1(1950)-",
    "001 h2 | 004 b2 | 852 $b Main | 866 $a v.1(1950)-",
  ]
  with_sample(() => {
    expect ask_about(records, "review") == printed(0, [
      "r.xml, record 1: Tides",
      `  Not interpreted, since it has no year, and its title changed without a new ISSN: "866 $a v.1-"`,
      `  Not interpreted, since it may be online, and under an embargo: "866 $a v.2(1951)-"`,
      `  Not linked, since it names the record's own ISSN: "780 $x 1111-1119"`,
      "",
      "r.xml, record 3 (h1): Waves",
      `  Not interpreted, since it may be online, and under an embargo: "866 $a v.1(1950)-"`,
    ])
  })
}
