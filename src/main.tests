// These tests run each command on the files in sample/. Those in scenes/ run them on other records.
import server/scenarios { CommandResult, run_command, write_file }
import ./helpers { marcxml_file, sample_map }
import ./scenes/setup { ask, printed, tides, with_sample }

test "five records become two statements" with scenarios {
  stdout = """
    Coastal ecology
      The library has v.1 (1950) to v.8 (1957); v.11 (1960) to December 2025.
      Gap between v.8 (1957) and v.11 (1960).
      As Bulletin of the Shore Society (ISSN 1111-1119):
        Print (Annex): v.1 (1950) to v.8 (1957); v.11 (1960) to v.20 (1969)
      As Coastal ecology (ISSN 2222-2227, 3333-3335):
        Print (Science Library, QH541 .C6): v.21 (1970) to v.50 (1999)
        Online (Tidewater Press, https://press.example/ce): v.48 (1997) onward, except the most recent 12 months
        Online (Journal Archive, https://archive.example/ce): 1970 onward, except this year and the 5 years before

    Coastal ecology letters (ISSN 4444-4443)
      The library has v.1 (1988) to v.4 (1991).
      A librarian can check the holdings that are quoted below, which aren't counted.
      Print (Annex): v.1 (1988) to v.4 (1991)
      Print (Annex), not interpreted: "866 $a v.5-9 (1992-1996) $z Some issues missing"

    """
  with_sample(() => { expect ask("coverage") == CommandResult { stdout } })
}

// The simulated clock starts on March 1, 2027.
test "embargoes count from the clock if no day is given" with scenarios {
  with_sample(() => {
    result = run_command("coverage --map map.json print.xml online.xml")
    expect result.stdout.contains("v.11 (1960) to February 2026.")
  })
}

test "an issue is found under the title that it had then" with scenarios {
  with_sample(() => {
    expect ask("find --journal 3333-3335 --volume 5 --issue 2 --year 1954") == printed(0, [
      "Available: Coastal ecology (ISSN 2222-2227, 3333-3335), v.5 no.2 (1954)",
      "  Available: Print (Annex): v.1 (1950) to v.8 (1957); v.11 (1960) to v.20 (1969), under the title Bulletin of the Shore Society",
    ])
  })
}

test "an issue in a gap, under embargo or in a quoted holding isn't available" with scenarios {
  with_sample(() => {
    expect ask("find --journal 1111-1119 --volume 9 --year 1958")
      == printed(1, ["Not held: Bulletin of the Shore Society (ISSN 1111-1119), v.9 (1958)"])
    expect ask("find --journal 2222-2227 --year 2026 --month 1") == printed(1, [
      "Uncertain: Coastal ecology (ISSN 2222-2227, 3333-3335), January 2026",
      "  Uncertain: Online (Tidewater Press, https://press.example/ce): v.48 (1997) onward, except the most recent 12 months",
      "  Under embargo: Online (Journal Archive, https://archive.example/ce): 1970 onward, except this year and the 5 years before",
      "  If a full citation (volume, issue, year and month) doesn't settle it, ask a librarian.",
    ])
    expect ask("find --journal 2222-2227 --year 2026 --month 2") == printed(1, [
      "Under embargo: Coastal ecology (ISSN 2222-2227, 3333-3335), February 2026",
      "  Under embargo: Online (Tidewater Press, https://press.example/ce): v.48 (1997) onward, except the most recent 12 months",
      "  Under embargo: Online (Journal Archive, https://archive.example/ce): 1970 onward, except this year and the 5 years before",
    ])
    expect ask("find --journal 4444-4443 --volume 6") == printed(1, [
      "Uncertain: Coastal ecology letters (ISSN 4444-4443), v.6",
      `  Ask a librarian: Print (Annex), not interpreted: "866 $a v.5-9 (1992-1996) $z Some issues missing"`,
    ])
  })
}

test "an uncertain answer names the holdings that may have the issue" with scenarios {
  with_sample(() => {
    expect ask("find --journal 2222-2227 --volume 76") == printed(1, [
      "Uncertain: Coastal ecology (ISSN 2222-2227, 3333-3335), v.76",
      "  Uncertain: Online (Tidewater Press, https://press.example/ce): v.48 (1997) onward, except the most recent 12 months",
      "  Uncertain: Online (Journal Archive, https://archive.example/ce): 1970 onward, except this year and the 5 years before",
      "  If a full citation (volume, issue, year and month) doesn't settle it, ask a librarian.",
    ])
  })
}

test "the review says where each quoted holding is" with scenarios {
  with_sample(() => {
    expect ask("review") == printed(0, [
      "print.xml, record 3 (p3): Coastal ecology letters",
      `  Not interpreted, since it has a note, which may leave out some issues: "866 $a v.5-9 (1992-1996) $z Some issues missing"`,
    ])
  })
}

// Bad input.

fn refusal(message: Str) -> CommandResult {
  CommandResult { exit_code: 2, stderr: "holdings: {message}\n" }
}

test "nothing is stated if any input can't be read" with scenarios {
  with_sample(() => {
    expect ask("coverage lost.xml") == refusal("lost.xml: no such file or folder")
    write_file("online.xml", "<collection>")
    expect ask("coverage")
      == refusal("online.xml isn't MARCXML: no element found: line 1, column 12")
    write_file("map.json", sample_map.replace("245$anp", "title"))
    expect ask("coverage")
      == refusal(`map.json: "title": must be a tag and its subfields, such as 245$anp`)
  })
}

test "nothing is stated if a file is cut short after a whole record" with scenarios {
  with_sample(() => {
    write_file("online.xml", marcxml_file(["{tides} | 866 $a v.1-9"]).trim_suffix("</collection>"))
    result = ask("coverage")
    expect result.exit_code == 2 and result.stdout == "" and result.stderr.contains("isn't MARCXML")
  })
}

test "a citation that makes no sense is refused" with scenarios {
  options = each(
    "",
    "--issue 2 --year 1954",
    "--volume 5 --month 2",
    "--year 54",
    "--year 1954 --month 13",
    "--volume=-1",
  )
  with_sample(() => {
    result = ask("find --journal 1111-1119 {options}")
    expect result.exit_code == 2 and result.stdout == ""
  })
}
