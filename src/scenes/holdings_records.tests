// Separate holdings records, and their parents.
import server/scenarios { write_file }
import ../helpers { marcxml_file, sample_map }
import ./setup { ask_about, coded_at_main, printed, quarterly, tides, waves, winds, with_sample }

test "holdings records count under their parents, which may be in a later file" with scenarios {
  holdings: List<Text> = [
    "001 h1 | 004 b1 | 852 $b Annex | {quarterly} | 863 0 $8 1.1 $a 1-7 $i 1950-1956"
      + "| 863 1 $8 1.2 $a 8 $i 1957 $p 3901 $w g | 863 0 $8 1.3 $a 11-20 $i 1960-1969"
      + "| 868 $a v.1/20",
    "001 b1 | 004 b2 | 852 $b Main | 866 $a v.21(1970)-v.30(1979), | 866 $a v.33(1982)-v.50(1999)",
    "001 h3 | 004 b2 | 852 $b Internet | 856 $3 v.48(1997)- $e 12 months $y Press",
    "LDR 00000dy  a22| 001 h4 | 004 b1 | 852 $b Store | 866 $a v.9(1958)-v.10(1959)",
  ]
  parents: List<Text> = [
    "001 b1 | {tides} | 785 0 $x 2222-2227",
    "001 b2 | {waves} | 856 $3 v.40(1989)-v.45(1994) $y Archive",
  ]
  with_sample(() => {
    write_file("holdings.xml", marcxml_file(holdings))
    expect ask_about(parents, "coverage holdings.xml") == printed(0, [
      "Waves",
      "  The library has v.1 (1950) to v.8 (1957); v.11 (1960) to v.30 (1979); v.33 (1982) to December 2025.",
      "  Gap between v.8 (1957) and v.11 (1960).",
      "  Gap between v.30 (1979) and v.33 (1982).",
      "  As Tides (ISSN 1111-1119):",
      "    Print (Annex): v.1 (1950) to v.8 (1957); v.11 (1960) to v.20 (1969)",
      `    Index: "868 $a v.1/20"`,
      "  As Waves (ISSN 2222-2227):",
      "    Online (Archive): v.40 (1989) to v.45 (1994)",
      "    Print (Main): v.21 (1970) to v.30 (1979); v.33 (1982) to v.50 (1999)",
      "    Online (Press): v.48 (1997) onward, except the most recent 12 months",
    ])
    expect ask_about(parents, "find --journal Tides --volume 9 --year 1958 holdings.xml")
      == printed(1, ["Not held: Tides (ISSN 1111-1119), v.9 (1958)"])
  })
}

test "a parent's embargo withholds its holdings record's recent issues" with scenarios {
  records: List<Text> = [
    "001 b1 | {tides} | 506 $a 12 months",
    "001 h1 | 004 b1 | 856 $3 v.48(1997)- $y Press",
    "001 h2 | 004 b1 | {coded_at_main} | 863 0 $8 1.1 $a 70- $i 2019-",
  ]
  command = "find --journal 1111-1119 --volume 77 --issue 3 --year 2026 --month 7"
  with_sample(() => {
    write_file("map.json", sample_map.replace("856$e", "506$a"))
    expect ask_about(records, command) == printed(0, [
      "Available: Tides (ISSN 1111-1119), v.77 no.3 (July 2026)",
      "  Available: Print (Main): v.70 (2019) onward",
      "  Under embargo: Online (Press): v.48 (1997) onward, except the most recent 12 months",
    ])
  })
}

test "a librarian is shown the records that match several titles, or none" with scenarios {
  records: List<Text> = [
    "001 b1 | {tides}",
    "001 b1 | {waves}",
    "LDR 00000das a22| 001 b9 | {winds}",
    "001 h1 | 004 b1 | 852 $b Main | 866 $a v.1(1950)-v.5(1954)",
    "001 h2 | 004 b9 | 852 $b Annex | 866 $a v.1(1950)-v.9(1958)",
  ]
  with_sample(() => {
    expect ask_about(records, "review") == printed(0, [
      "r.xml, record 3 (b9): Winds",
      "  Not used, since it's marked as deleted.",
      "",
      "r.xml, record 4 (h1)",
      `  Not interpreted, since it may belong to more than one title: "866 $a v.1(1950)-v.5(1954)"`,
      "",
      "r.xml, record 5 (h2)",
      `  Not linked, since no journal's record has this id: "004 b9"`,
      "  It has no valid ISSN of its own.",
    ])
    expect ask_about(records, "find --journal Waves --volume 3 --year 1952") == printed(1, [
      "Uncertain: Waves (ISSN 2222-2227), v.3 (1952)",
      `  Ask a librarian: Print (Main), not interpreted: "866 $a v.1(1950)-v.5(1954)"`,
    ])
  })
}

test "a map without the newer settings ties nothing, and quotes coded holdings and indexes"
    with scenarios {
  map = `{"title": "245$a", "issns": ["022$a"], "holdings": [], "other_holdings": ["863", "868"]}`
  records: List<Text> = ["001 b1 | {tides}", "004 b1 | {quarterly} | 863 $8 1.1 $a 1 | 868 $a v.1"]
  with_sample(() => {
    write_file("map.json", map)
    expect ask_about(records, "review") == printed(0, [
      "r.xml, record 1: Tides",
      "  It has no holdings.",
      "",
      "r.xml, record 2",
      `  Not interpreted, since this kind of field isn't interpreted: "863 $8 1.1 $a 1"`,
      `  Not interpreted, since this kind of field isn't interpreted: "868 $a v.1"`,
      "  It has no valid ISSN of its own.",
    ])
  })
}

test "a holdings record with no parent has just its unusable title changes reviewed"
    with scenarios {
  records: List<Text> = [
    "001 h1 | 004 b9 | 245 $a Shoals | 780 0 $t Reefs | 785 0 $x 1111-1119"
      + "| 785 4 $x 2222-2227 | 866 $a v.1",
  ]
  with_sample(() => {
    expect ask_about(records, "review") == printed(0, [
      "r.xml, record 1 (h1): Shoals",
      `  Not linked, since it names a title, but no ISSN: "780 $t Reefs"`,
      `  Not linked, since it isn't a plain change of title: "785 $x 2222-2227"`,
      `  Not linked, since no journal's record has this id: "004 b9"`,
      "  It has no valid ISSN of its own.",
    ])
  })
}
