import ./statements

// Statements are separated by "|".
fn merged(holdings: Str) -> List<Run> {
  var runs = List<Run>()
  for statement in holdings.split('|') { runs += statements.parse(statement) }
  merge(runs)
}

fn merged_text(holdings: Str) -> Text { merged(holdings).map(run => "{run}").join("; ") }

fn gap_text(holdings: Str) -> Text { gaps(merged(holdings)).map(gap => gap.wording()).join("; ") }

test "runs that overlap or follow each other are joined, in any order" {
  expect merged_text("v.6-9 | v.1-5 | v.2-3") == "v.1 to v.9"
  expect merged_text("v.5:no.3-v.9 | v.1-v.5:no.2") == "v.1 to v.9"
  expect merged_text("1960- | 1950-1959") == "1950 onward"
}

test "print volumes join online years that overlap them" {
  expect merged_text("v.1-50 (1950-1999) | 1997-2005") == "v.1 (1950) to 2005"
  expect merged_text("v.1(1950)-v.3(1952), v.9(1958)- | 1951-1960") == "v.1 (1950) onward"
}

test "one missing volume, issue or year is a gap" {
  expect gap_text("v.1-5 | v.7-9") == "Gap between v.5 and v.7"
  expect gap_text("v.1-v.5:no.2 | v.5:no.4-v.9") == "Gap between v.5 no.2 and v.5 no.4"
  expect gap_text("v.1-5 | v.6:no.2-v.9") == "Gap between v.5 and v.6 no.2"
  expect gap_text("1950-1954 | 1956-") == "Gap between 1954 and 1956"
}

test "runs that only may follow each other stay apart" {
  expect gap_text("v.1-v.5:no.11 | v.6-9") == "Possible gap between v.5 no.11 and v.6"
  expect gap_text("v.1-5 (1950-1954) | 1955-") == "Possible gap between v.5 (1954) and 1955"
}

test "a pause between one volume and the next is only a possible gap" {
  expect gap_text("v.1-10 (1930-1939), v.11-20 (1946-1955)")
    == "Possible gap between v.10 (1939) and v.11 (1946)"
}

test "numbering that starts again doesn't close a gap" {
  expect gap_text("v.1-20 (1980-1999) | v.1-10 (1950-1959)")
    == "Gap between v.10 (1959) and v.1 (1980)"
  expect gap_text("v.11-20 (1990-1999) | v.1-10 (1950-1959)")
    == "Possible gap between v.10 (1959) and v.11 (1990)"
}

test "runs that can't be compared are all kept, and no gap is named that one may fill" {
  expect merged_text("1997- | v.1-5, v.7-9") == "v.1 to v.5; v.7 to v.9; 1997 onward"
  expect gap_text("1997- | v.1-5, v.7-9") == ""
}

test "a gap is named though the runs on one side of it can't be joined" {
  expect gap_text("v.1-20 (1950-1969), v.48-50 (1997-1999) | Mar. 1997-")
    == "Gap between v.20 (1969) and 1997"
  expect gap_text("v.1-10 (1950-1959), v.20(1969)- | Mar. 1950-1955")
    == "Gap between v.10 (1959) and v.20 (1969)"
  expect gap_text("v.1-10 (1950-1959), v.20(1969)- | 1955-June 1959")
    == "Gap between 1959 and v.20 (1969)"
}

test "a gap is named after the numbering has started again" {
  expect gap_text("v.1-10 (1950-1959), v.1-3 (1980-1982), v.5 (1984)")
    == "Gap between v.10 (1959) and v.1 (1980); Gap between 1982 and v.5 (1984)"
}

test "no gap is named between a volume and the next, though their runs can't be joined" {
  cut = Run { first: merged("v.6(1955)-")[0].first, last: merged("June 2026")[0].last }
  apart = merge(merged("v.1-5") + [cut])
  expect apart.size == 2 and gaps(apart).is_empty()
}

test "runs that are dated in different ways are still in order, with their gaps" {
  expect gap_text("v.1-v.5 (1954), v.30(1979)- | 1960-1965")
    == "Gap between v.5 (1954) and 1960; Gap between 1965 and v.30 (1979)"
  expect gap_text("v.5:no.3(1954:Mar.), v.5:no.8(1954)-")
    == "Gap between v.5 no.3 (March 1954) and v.5 no.8 (1954)"
  expect merged_text("v.1(1980)-v.3 | v.5-10 (1954-1959)")
    == "v.5 (1954) to v.10 (1959); v.1 (1980) to v.3"
  expect merged_text("v.1:no.1(1959:July)-v.3(1961) | v.10 (1959)")
    == "v.10 (1959); v.1 no.1 (July 1959) to v.3 (1961)"
}

type Small = Int where 0 <= it < 15

// The model ticks off each volume that's held, and then reads the ticks in order.
test "whole volumes merge as they would on a checklist" (ranges: List<(Small, Small)>) {
  var is_held = List.filled(20, false), runs = List<Run>(), expected = List<Run>(), start = 0
  for (first, length) in ranges {
    last = first + length / 4
    runs += statements.parse("v.{first}-{last}")
    for volume in first..=last { is_held[volume] = true }
  }

  for volume, held in is_held {
    if held { continue }
    if start < volume { expected += statements.parse("v.{start}-{volume - 1}") }
    start = volume + 1
  }

  expect merge(runs) == expected
  expect gaps(expected).map(gap => gap.wording())
    == List.filled_by(max(expected.size - 1, 0), index => {
      "Gap between {expected[index].last else panic("it has an end")} and {expected[index + 1].first}"
    })
}

test "however long a journal paused, a gap is certain just when a volume is missing" (
  skipped: Small,
  years: Small,
  ends_at_issue: Bool,
) {
  end = if ends_at_issue { "v.5:no.4" } else { "v.5" }
  text = gap_text("v.1(1950)-{end}(1954) | v.{6 + skipped}({1954 + years})-")
  expect text.starts_with("Gap") == (skipped > 0)
}
