// Title changes, restarts, mergers and journals that share a name.
import server/scenarios
import ./setup { ask_about, printed, tides, waves, winds, with_sample }

test "print that's continued online under the same name gets one answer" with scenarios {
  records: List<Text> = [
    "{tides} | 776 $x 2222-2227 | 785 0 $t Tides (Online) $x 2222-2227"
      + "| 852 $b Main | 866 $a v.1(1950)-v.55(2004)",
    "022 $a 2222-2227 | 245 $a Tides | 776 $x 1111-1119 | 780 0 $t Tides $x 1111-1119"
      + "| 856 0 $3 v.48(1997)- $y Press",
  ]
  with_sample(() => {
    expect ask_about(records, "find --journal Tides --volume 50 --year 1999") == printed(0, [
      "Available: Tides (ISSN 2222-2227), v.50 (1999)",
      "  Available: Print (Main): v.1 (1950) to v.55 (2004), under the title Tides",
      "  Available: Online (Press): v.48 (1997) onward",
    ])
  })
}

test "a later title's holding with a note still ends an old title's open run" with scenarios {
  records: List<Text> = [
    "{tides} | 785 0 $t Waves $x 2222-2227 | 852 $b Main | 866 $a v.1(1950)-",
    "{waves} | 852 $b Main | 866 $a v.21(1970)-v.30(1979) $z Cancelled",
  ]
  with_sample(() => {
    expect ask_about(records, "find --journal Tides --volume 51 --year 2000") == printed(1, [
      "Uncertain: Tides (ISSN 1111-1119), v.51 (2000)",
      "  Uncertain: Print (Main): v.1 (1950) onward",
      `  Ask a librarian: Print (Main), not interpreted: "866 $a v.21(1970)-v.30(1979) $z Cancelled", under the title Waves`,
      "  If a full citation (volume, issue, year and month) doesn't settle it, ask a librarian.",
    ])
  })
}

test "a gap that a later title's archive may fill is only a possible gap" with scenarios {
  records: List<Text> = [
    "{tides} | 785 0 $t Waves $x 2222-2227 | 852 $b Main"
      + "| 866 $a v.1(1950), v.5(1954)-v.8(1957), v.12(1961)-v.20(1969)",
    "{waves} | 856 $3 v.1(1950)-v.6(1955) $y Archive",
  ]
  with_sample(() => {
    expect ask_about(records, "coverage") == printed(0, [
      "Waves",
      "  As Tides (ISSN 1111-1119):",
      "    The library has v.1 (1950); v.5 (1954) to v.8 (1957); v.12 (1961) to v.20 (1969).",
      "    Possible gap between v.1 (1950) and v.5 (1954).",
      "    Gap between v.8 (1957) and v.12 (1961).",
      "    Print (Main): v.1 (1950); v.5 (1954) to v.8 (1957); v.12 (1961) to v.20 (1969)",
      "  As Waves (ISSN 2222-2227):",
      "    The library has v.1 (1950) to v.6 (1955).",
      "    Online (Archive): v.1 (1950) to v.6 (1955)",
    ])
  })
}

test "an old title's undated volumes don't fill the gap of a new one with its ISSN" with scenarios {
  records: List<Text> = [
    "{tides} | 852 $b Main | 866 $a v.1-10",
    "022 $a 1111-1119 | 245 $a New tides | 780 0 $t Tides $x 1111-1119"
      + "| 852 $b Annex | 866 $a v.1(1970)-v.3(1972), v.5(1974)-v.10(1979)",
  ]
  with_sample(() => {
    expect ask_about(records, "find --journal 1111-1119 --volume 4 --year 1973") == printed(1, [
      "Uncertain: Tides (ISSN 1111-1119), v.4 (1973)",
      `  Ask a librarian: Print (Main), not interpreted: "866 $a v.1-10"`,
    ])
    expect ask_about(records, "review") == printed(0, [
      "r.xml, record 1: Tides",
      `  Not interpreted, since it has no year, and its title changed without a new ISSN: "866 $a v.1-10"`,
      "",
      "r.xml, record 2: New tides",
      `  Not linked, since it names the record's own ISSN: "780 $t Tides $x 1111-1119"`,
    ])
  })
}

test "an old title with no ISSN of its own doesn't fill its successor's gap" with scenarios {
  records: List<Text> = [
    "245 $a Tide tables | 776 $x 3333-3335 | 785 0 $t Waves $x 2222-2227 | 852 $b Main"
      + "| 866 $a v.1-20",
    "022 $a 3333-3335 | 245 $a Waves | 776 $x 2222-2227"
      + "| 856 $3 v.1(1970)-v.4(1973), v.15(1984)- $y Press",
  ]
  with_sample(() => {
    expect ask_about(records, "find --journal 3333-3335 --volume 8 --year 1977") == printed(1, [
      "Uncertain: Waves (ISSN 3333-3335), v.8 (1977)",
      `  Ask a librarian: Print (Main), not interpreted: "866 $a v.1-20"`,
    ])
  })
}

test "a journal doesn't fill the gap of one that absorbed it" with scenarios {
  records: List<Text> = [
    "{tides} | 776 $x 3333-3335 | 785 4 $t Waves $x 2222-2227 | 852 $b Main"
      + "| 866 $a v.1(1950)-v.20(1969)",
    "{waves} | 776 $x 3333-3335 | 780 5 $t Tides $x 1111-1119 | 852 $b Main"
      + "| 866 $a v.1(1950)-v.4(1953), v.15(1964)-",
  ]
  with_sample(() => {
    expect ask_about(records, "coverage") == printed(0, [
      "Tides (ISSN 1111-1119)",
      "  The library has v.1 (1950) to v.20 (1969).",
      "  Print (Main): v.1 (1950) to v.20 (1969)",
      "",
      "Waves (ISSN 2222-2227, 3333-3335)",
      "  The library has v.1 (1950) to v.4 (1953); v.15 (1964) onward.",
      "  Gap between v.4 (1953) and v.15 (1964).",
      "  Print (Main): v.1 (1950) to v.4 (1953); v.15 (1964) onward",
    ])
  })
}

test "the partners in a merger stay apart, and their shared format goes with its result"
    with scenarios {
  records: List<Text> = [
    "{tides} | 776 $x 4444-4443 | 785 7 $x 2222-2227 | 785 7 $x 3333-3335 | 852 $b Main"
      + "| 866 $a v.1(1950)-v.20(1969)",
    "{waves} | 776 $x 4444-4443 | 785 7 $x 1111-1119 | 785 7 $x 3333-3335 | 852 $b Main"
      + "| 866 $a v.1(1955)-v.15(1969)",
    "{winds} | 776 $x 4444-4443 | 852 $b Main | 866 $a v.1(1970)-v.4(1973)",
    "022 $a 4444-4443 | 245 $a Winds (Online) | 856 $3 v.9(1978)- $y Press",
  ]
  with_sample(() => {
    expect ask_about(records, "coverage") == printed(0, [
      "Tides (ISSN 1111-1119)",
      "  The library has v.1 (1950) to v.20 (1969).",
      "  Print (Main): v.1 (1950) to v.20 (1969)",
      "",
      "Waves (ISSN 2222-2227)",
      "  The library has v.1 (1955) to v.15 (1969).",
      "  Print (Main): v.1 (1955) to v.15 (1969)",
      "",
      "Winds (ISSN 3333-3335, 4444-4443)",
      "  The library has v.1 (1970) to v.4 (1973); v.9 (1978) onward.",
      "  Gap between v.4 (1973) and v.9 (1978).",
      "  Print (Main): v.1 (1970) to v.4 (1973)",
      "  Online (Press): v.9 (1978) onward",
    ])
  })
}

test "two journals with one name are answered separately" with scenarios {
  records: List<Text> = [
    "022 $a 1111-1119 | 245 $a Bulletin | 852 $b Main | 866 $a v.1-9",
    "022 $a 2222-2227 | 245 $a Bulletin. | 852 $b Main | 866 $a v.20-29",
  ]
  with_sample(() => {
    expect ask_about(records, "find --journal bulletin --volume 5") == printed(1, [
      "2 separate titles have this name. Check the ISSN of the one you want.",
      "",
      "Available: Bulletin (ISSN 1111-1119), v.5",
      "  Available: Print (Main): v.1 to v.9",
      "",
      "Not held: Bulletin (ISSN 2222-2227), v.5",
    ])
  })
}
