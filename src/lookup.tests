import ./helpers { catalog }
import ./points { Numbering }

fn ask_for_volume_5(query: Str) -> Answer {
  journals = catalog([
    "022 $a 1111-1119 | 245 $a Bulletin | 866 $a v.1-9",
    "022 $a 2222-2227 | 245 $a Bulletin | 866 $a v.20-29",
    "022 $a 3333-3335 | 245 $a Mers et marées. | 866 $a v.1-9",
  ])
  answer(
    journals,
    query,
    Point { numbering: Numbering { volume: 5 } },
    Date { year: 2027, month: 1, day: 8 },
  )
}

test "a title is found by its ISSN, or by its name whatever the case and accents" {
  expect ask_for_volume_5(each("3333-3335", "33333335", " MERS  et marees.")).is_available
}

test "part of a name only gets suggestions" {
  expect ask_for_volume_5("mers") == Answer {
    paragraphs: [
      [
        `No journal has the ISSN or title "mers".`,
        "  Similar title: Mers et marées (ISSN 3333-3335)",
      ],
    ],
  }
}

test "journals with the same name are answered separately" {
  expect ask_for_volume_5("Bulletin") == Answer {
    is_available: false,
    paragraphs: [
      ["2 separate titles have this name. Check the ISSN of the one you want."],
      ["Available: Bulletin (ISSN 1111-1119), v.5", "  Available: Print: v.1 to v.9"],
      ["Not held: Bulletin (ISSN 2222-2227), v.5"],
    ],
  }
}
