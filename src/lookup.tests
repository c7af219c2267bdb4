import ./helpers { catalog, issns, today }
import ./points { Numbering }
import ./statements

fn ask_for_volume_5(query: Str) -> Answer {
  journals = catalog([
    "022 $a 1111-1119 | 245 $a Bulletin | 866 $a v.1-9",
    "022 $a 2222-2227 | 245 $a Bulletin | 866 $a v.20-29",
    "022 $a 3333-3335 | 245 $a Mers et marées. | 866 $a v.1-9",
  ])
  answer(journals, query, Point { numbering: Numbering { volume: 5 } }, today)
}

test "a title is found by its ISSN, or by its name whatever the case and accents" {
  expect ask_for_volume_5(each("3333-3335", "33333335", " MERS  et marees.")).is_available
}

test "part of a name only gets suggestions" {
  expect ask_for_volume_5("mers") == Answer {
    paragraphs: [
      [
        `No journal has the ISSN or title "mers".`,
        "  Similar title: Mers et marées (ISSN 3333-3335)",
      ],
    ],
  }
}

test "journals with the same name are answered separately" {
  expect ask_for_volume_5("Bulletin") == Answer {
    is_available: false,
    paragraphs: [
      ["2 separate titles have this name. Check the ISSN of the one you want."],
      ["Available: Bulletin (ISSN 1111-1119), v.5", "  Available: Print: v.1 to v.9"],
      ["Not held: Bulletin (ISSN 2222-2227), v.5"],
    ],
  }
}

// Each pair has the numbers of an earlier and a later title, even with others between them.
table Family | changes: List<(Int, Int)> {
  line       | [(0, 1), (0, 2), (1, 2)]
  split      | [(0, 1), (0, 2)]
  joined     | [(0, 2), (1, 2)]
  pair       | [(0, 1)]
  unrelated  | []
}

table Shelf | field: Str {
  empty     | "500 $a None"
  early     | "856 $3 v.1-20 (1950-1969)"
  late      | "856 $3 v.21(1970)-"
  open      | "856 $3 v.1(1950)-"
  undated   | "856 $3 v.1-30"
  embargoed | "856 $3 1950- $e 60 years"
  quoted    | "856 $3 Some"
}

data Member { is_named_tides: Bool, shelf: Shelf }

fn family_catalog(family: Family, members: [Member]) -> List<Journal> {
  var records = List<Text>()
  for number, member in members {
    name = if member.is_named_tides { "Tides" } else { "Waves" }
    var fields = "022 $a {issns[number]} | 245 $a {name} | {member.shelf.field} $y Site {number}"
    for (earlier, later) in family.changes {
      if earlier == number { fields.add("| 785 0 $x {issns[later]}") }
    }

    records.push(fields)
  }

  catalog(records)
}

const citations = ["v.5 (1954)", "v.25 (1974)", "v.5", "v.60 (2009)"]

// Returns what an answer prints of each holding, without the title that it's under.
fn said_of_holdings(given: Answer) -> List<Text> {
  given.paragraphs[0][1..].map(line => "{line.cut_text(", under the title").0}")
}

test "a name gets one answer just when its titles are in one line and their ISSNs' answers agree" (
  family: Family,
  members: [Member; 3],
) {
  journals = family_catalog(family, members)
  named = [0, 1, 2].filter(number => members[number].is_named_tides)
  if named.size < 2 { return }
  is_one_line = named.all(a => named.all(b => a >= b or family.changes.has((a, b))))
  for citation in citations {
    cited = statements.parse(citation)[0].first
    own = named.map(number => answer(journals, issns[number], cited, today))
    found = answer(journals, "Tides", cited, today)
    if is_one_line and own.all(given => said_of_holdings(given) == said_of_holdings(own[0])) {
      expect found == own[own.size - 1]
    } else {
      expect not found.is_available and found.paragraphs[0][0].starts_with("{named.size} separate")
      expect found.paragraphs[1..].sorted() == own.flat_map(given => given.paragraphs).sorted()
    }
  }
}

test "every title is found by its ISSN or name, with each quoted holding in its line" (
  family: Family,
  members: [Member; 3],
) {
  journals = family_catalog(family, members)
  cited = statements.parse("v.5 (1954)")[0].first
  for number, member in members {
    quoted = [0, 1, 2].filter(other => {
      members[other].shelf is :quoted
        and (other == number or family.changes.has((min(number, other), max(number, other))))
    })

    name: Text = if member.is_named_tides { "Tides" } else { "Waves" }
    for query in [issns[number], name] {
      lines = answer(journals, query, cited, today).paragraphs.flat_map(paragraph => paragraph)
      headings = lines.filter(line => line.contains(": {name} (ISSN") and not line.starts_with(" "))
      expect not headings.is_empty()
      for other in quoted {
        expect headings.any(line => line.starts_with("Available") or line.starts_with("Uncertain"))
        expect lines.any(line => line.contains("856 $3 Some $y Site {other}"))
      }
    }
  }
}
