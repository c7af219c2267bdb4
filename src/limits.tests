import ./helpers { holding_lines, monthly, reasons }

test "each online holding has its own place and embargo" {
  expect holding_lines("856 $3 1997- $y Recent $e 1 year | 856 $3 1950-1996 $y Archive") == [
    "Online (Recent): 1997 onward, except the most recent 1 year",
    "Online (Archive): 1950 to 1996",
  ]
}

test "an embargo of no length withholds nothing" {
  expect holding_lines("856 $3 1997- $e {each("0 days", "P0M", "0 years")}")
    == ["Online: 1997 onward"]
}

// Statements that may be online.

const may_be_online = "it may be online, and under an embargo"
const online_range = "852 $b Internet | 866 $a v.1(1950)-"

// Each # is a statement.
table Layout | fields: Str                                 | may_be_online: List<Bool> {
  nowhere    | "#"                                         | [false]
  shelf      | "852 $b Main | #"                           | [false]
  online     | "852 $b INTERNET $h E-journal | #"          | [true]
  after      | "# | 852 $b Internet"                       | [true]
  each_own   | "852 $b Main | # | 852 $b Internet | #"     | [false, true]
  together   | "852 $b Main | 852 $b Internet | # | #"     | [true, true]
  shelves    | "852 $b A | 852 $b B | 852 $b Internet | #" | [true]
  room       | "852 $b Internet room | # | 852 $b Internet" | [false]
}

table Terms | field: Str                       | may_withhold: Bool {
  free      | "856 $3 1997-"                   | false
  embargo   | "856 $3 1997- $e 12 months"      | true
  no_range  | "856 $e 5-year moving wall"      | true
  vague     | "856 $3 1997- $e varies"         | true
  two       | "856 $3 1997- $e P0D $e P1Y"     | true
  no_length | "856 $3 1997- $e 0 days"         | false
  noted     | "856 $3 1997- $z Not this year"  | true
  related   | "856 2 $3 1997- $e P1Y $z Index" | false
}

test "a statement is counted unless it may be online, and its record or parent limits access" (
  layout: Layout,
  own: [Terms?; 2],
  parents: Terms?,
  is_coded: Bool,
) {
  statement = if is_coded { "863 $8 1.1 $a 1- $i 1950-" } else { "866 $a v.1(1950)-" }
  links = own.map(terms => terms?.field else "500 $a Unmapped")
  [_, tied] = helpers.read_all([
    "001 b1 | {parents?.field else "500 $a Unmapped"}",
    "004 b1 | {links[0]} | {monthly} | {layout.fields.replace("#", statement)} | {links[1]}",
  ]) else panic("two records were read")

  is_limited = [own[0], own[1], parents].any(terms => terms?.may_withhold else false)
  quoted = tied.reading.unread_holdings.filter(holding => holding.quote.text == statement)
  expect quoted.size == layout.may_be_online.count(is_online => is_online and is_limited)
  expect quoted.all(holding => holding.quote.reason == may_be_online)
  expect tied.reading.holdings.any(holding => holding.place.starts_with("Print"))
    == (quoted.size < layout.may_be_online.size)
}

fn print_reasons(records: [Text], map: Str) -> List<Text> {
  read = helpers.read_all(records, map).flat_map(record => record.reading.unread_holdings)
  read.filter(holding => holding.place.starts_with("Print")).map(holding => holding.quote.reason)
}

test "a statement at an online place is counted if it takes the only embargo" {
  map = helpers.sample_map.replace(`"place": "852$bh"`, `"place": "852$bh", "embargo": "506$a"`)
  (link, is_quoted) = each(("", false), ("$e P1Y", false), ("$e 2 years", true))
  records: List<Text> = [
    "001 b1 | 506 $a 12 months",
    "004 b1 | {online_range} | 856 $3 1997- {link}",
  ]
  expect print_reasons(records, map) == if is_quoted { [may_be_online] } else { [] }
}

test "a link's embargo or note may have another tag, in its record or the parent" {
  map = helpers.sample_map.replace(each("856$e", "856$z"), "506$a")
  (parents, own) = each(("506", "500"), ("500", "506"))
  records: List<Text> = [
    "001 b1 | {parents} $a 1 year",
    "004 b1 | {own} $a 1 year | {online_range} | 856 $3 1997-",
  ]
  expect print_reasons(records, map) == [may_be_online]
}

test "a link at an online place doesn't take another link's embargo" {
  expect holding_lines("856 $3 1950- $y Internet | 856 $3 1997- $e 1 year").size == 2
}

test "a statement that may be online keeps any other reason that it has" {
  fields = "852 $b Internet | 866 $a v.1- | 866 $a v.2(1951)- | 856 $3 1997- $e 1 year"
  expect reasons(fields) == [may_be_online, may_be_online]
  expect reasons(fields, may_have_restarted: true)
    == ["it has no year, and its title changed without a new ISSN", may_be_online]
  expect reasons("{online_range} $z Ask | 856 $3 1997- $e 1 year")
    == ["it has a note, which may leave out some issues"]
}
