import ./helpers { holding_lines, lines_of, monthly, reading_of, reasons, serial }
import ./marcxml { Subfield }

// Which place a statement is at.

test "a print holding is at the place that comes before it" {
  expect holding_lines("852 $b Annex | 866 $a v.1 | 866 $a v.2 | 852 $b Main $h QH1 | 866 $a v.3")
    == ["Print (Annex): v.1", "Print (Annex): v.2", "Print (Main, QH1): v.3"]
  expect holding_lines("866 $a v.1") == ["Print: v.1"]
}

test "a coded holding gets its place as a written one does" {
  fields =
    "{monthly} | 852 $b A | 863 $8 1.1 $a 1 | 852 $b B | 866 $a v.2 | 852 $b C | 863 $8 1.2 $a 3"
  expect holding_lines(fields) == ["Print (A): v.1", "Print (B): v.2", "Print (C): v.3"]
  expect reasons(fields) == []
  expect reasons("852 $b A | {monthly}") == ["it doesn't say what's held"]
}

test "places that are listed together aren't guessed between" {
  expect holding_lines("852 $b Annex | 852 $b Main | 866 $a v.1 | 866 $a v.3")
    == ["Print (Annex or Main): v.1", "Print (Annex or Main): v.3"]
}

test "a place that's listed twice is named once" {
  expect holding_lines("852 $b Main | 852 $b Main | 866 $a v.1 | 866 $a v.3")[0]
    == "Print (Main): v.1"
}

// Places and notes with no statement.

test "a place with no statement is quoted" {
  place = "852 $b Main $h QH1 $z Library has v.1-40"
  expect reading_of("{place} | 856 $3 1997-").unread_holdings.map(holding => "{holding}")
    == ["Print (Main, QH1), not interpreted: \"{place}\""]
}

test "a place isn't quoted if each may have its statement" {
  (fields, quoted) = each(
    ("852 $b A | 866 $a v.1 | 852 $b B", "852 $b B"),
    ("852 $b A | 852 $b B | 866 $a v.1", "852 $b A"),
    ("852 $b A | 852 $b B | 866 $a v.1 | 866 $a v.3", ""),
    ("866 $a v.1 | 852 $b A | 866 $a v.3 | 852 $b B", ""),
  )
  expect reading_of(fields).unread_holdings.map(holding => holding.quote.text).join(" | ") == quoted
}

type StatementCount = Int where 0 <= it <= 2

test "each copy that a record lists without a statement is quoted" (copies: List<StatementCount>) {
  var fields = "852 $b First | 866 $a v.1", expected = List<Text>()
  for number, count in copies {
    fields.add("| 852 $b Room {number}" + "| 866 $a v.1".repeat(count))
    if count == 0 { expected.push("852 $b Room {number}") }
  }

  expect reading_of(fields).unread_holdings.map(holding => holding.quote.text) == expected
}

const map_with_shared_tags = """
  \{"title": "245$a", "issns": [], "holdings": [
    \{"format": "Print", "statement": "866$a", "place": "852$a", "notes": ["590$a"]},
    \{"format": "Film", "statement": "843$a", "place": "852$a", "notes": ["591$a"]}
  ]}
  """

table Part  | tag: Str {
  print     | "866"
  film      | "843"
  place     | "852"
  note      | "590"
  film_note | "591"
}

test "every statement, place and note shows in a holding or a quote" (parts: List<Part>) {
  var fields = List<Field>()
  for index, part in parts {
    fields.push(Field {
      tag: part.tag,
      subfields: [Subfield { code: "a", value: "v.{1000 + index}" }],
    })
  }

  lines = lines_of(helpers.take_in([Record { fields }], map_with_shared_tags)[0].reading)
  expect fields.all(field => lines.any(line => line.contains(field.subfields[0].value)))
}

// Online places with no statement.

table Listed     | field: Str                              | says_only_online: Bool {
  online         | "852 $b Internet"                       | true
  capitals       | "852 $b INTERNET $h E-journal"          | true
  after_unmapped | "852 $a Campus $b $h internet"          | true
  noted          | "852 $b Internet $z Print in the annex" | false
  second_value   | "852 $b Main $h Internet"               | false
  longer         | "852 $b Internet room"                  | false
  blank          | "852 $a Internet"                       | false
}

table Neighbor | field: Str                           | is_online_holding: Bool {
  counted      | "856 0 $3 1997-"                     | true
  quoted       | "856 1 $u https://journals.example/" | true
  related      | "856 2 $3 1997-"                     | false
  supplement   | "864 $a 1"                           | false
}

test "a bare place is quoted unless it only says that the record's link is online" (
  drawn: [(Listed, Neighbor?); 3],
) {
  has_link = drawn.any(((_, neighbor)) => neighbor?.is_online_holding else false)
  var fields = "245 $a Annals", expected = List<Text>()
  for (place, neighbor) in drawn {
    fields.add("| {place.field} | {neighbor?.field else "500 $a Unmapped"}")
    if not (place.says_only_online and has_link) { expected.push(place.field) }
  }

  quotes = reading_of(fields).unread_holdings.map(holding => holding.quote.text.replace("  ", " "))
  expect quotes.filter(quote => quote.starts_with("852")) == expected
}

test "an online place is quoted unless the map names it, and has the link shown" {
  (holdings, places, quoted) = each(
    (`{"format": "Online", "statement": "856$3"}`, `[]`, "852"),
    (`{"format": "Online", "statement": "956$3"}`, `["réseau"]`, "852"),
    (`{"format": "Online", "statement": "856$3"}`, `["Web", "réseau"]`, ""),
    (`{"format": "Online", "statement": "956$3", "place": "856$3"}`, `["réseau"]`, "856"),
    (`{"format": "Online", "statement": "956$3", "place": "856$y"}`, `["réseau"]`, "852 856"),
  )
  map = """
    \{"title": "245$a", "issns": [], "online_places": {places},
      "holdings": [\{"format": "Print", "statement": "866$a", "place": "852$b"}, {holdings}]}
    """
  read = serial("852 $b RÉSEAU | 856 $3 1997- $y Réseau", map)
  expect read.reading.unread_holdings.map(holding => holding.quote.text[..3]).join(" ") == quoted
}

// A shelf that's listed with online places.

table Site | field: Str        | is_shelf: Bool {
  main     | "852 $b Main"     | true
  annex    | "852 $b Annex"    | true
  internet | "852 $b Internet" | false
}

table Link  | field: Str                  | is_counted: Bool {
  free      | "856 $3 1997-"              | true
  embargoed | "856 $3 1997- $e 12 months" | true
  vague     | "856 $3 Some"               | false
  related   | "856 2 $3 1997-"            | false
}

test "online places are passed over just when a link is counted, and one shelf has one statement" (
  before: [Site?; 3],
  after: Site?,
  link: Link,
) {
  listed = before.filter_map(site => site)
  all = listed + [after].filter_map(site => site)
  shelves = all.filter(site => site.is_shelf)
  places = listed.map(site => "{site.field} | ").join("")
  for statements in ["866 $a v.1-20", "863 $8 1.1 $a 1-20", "866 $a v.1-9 | 866 $a v.11-20"] {
    rest = "{monthly} | {statements} | {link.field}"
    lines = lines_of(reading_of("{places}{rest} | {after?.field else "500 $a Unmapped"}"))
    is_one = not statements.has('|') and shelves.size == 1 and listed.has(shelves[0])
    if is_one and link.is_counted {
      expect lines == lines_of(reading_of("{shelves[0].field} | {rest}"))
    } else {
      // No shelf is lost, and no statement that may be online is said to be on one.
      expect shelves.all(shelf => lines.any(line => line.contains(shelf.field[7..])))
      expect not listed.has(:internet) or lines.any(line => line.contains("Internet"))
    }
  }
}

test "an online place's note is still shown when the statement is at the shelf" {
  noted = "852 $b Internet $z Ask"
  expect lines_of(reading_of("{noted} | 852 $b Main | 866 $a v.1 | 856 $3 1997-"))
    == ["Online: 1997 onward", "Print (Main), not interpreted: \"866 $a v.1 | {noted}\""]
}

test "a link that's quoted for having no year doesn't put a statement at the shelf" {
  fields = "852 $b Internet | 852 $b Main | 866 $a v.1(1950) | 856 $3 v.9-"
  expect holding_lines(fields)[0] == "Print (Main): v.1 (1950)"
  expect holding_lines(fields, may_have_restarted: true)[0]
    == "Print (Internet or Main): v.1 (1950)"
}
