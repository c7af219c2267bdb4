// International Standard Serial Numbers. Only one whose check digit is right can link records, so
// that a typing mistake doesn't join two journals.
import ./field_map { Selector }
import ./marcxml { Field }
import ./quotes { Quote }

pub type Issn { digits: Text }

pub fn Issn.parse(text: Str) -> Issn? {
  upper = text.upper_ascii()
  digits = if upper.size == 9 and upper[4] == '-' { upper.replace("-", "") } else { upper }

  // Catalogs use 0000-0000 for "unknown", and it passes the check.
  if digits.size != 8 or digits == "00000000" { return none }

  var total = 0
  for index, digit in digits.bytes {
    value = if index == 7 and digit == 'X' { 10 } else { Int(try digit.to_digit(10)) }
    total += (8 - index) * value
  }

  if total % 11 == 0 { Issn { digits } } else { none }
}

pub Issn is Shown {
  fn text(self) -> Text { "{@digits.first_bytes(4)}-{@digits.last_bytes(4)}" }
}

// Returns a field's valid ISSNs, and a quote of it if it has any others.
pub fn read_field(field: Field, selector: Selector) -> (List<Issn>, Quote?) {
  values = selector.values(field)
  valid = values.filter_map(value => Issn.parse(value.trim_suffix(".")))
  if valid.size == values.size { return (valid, none) }
  (valid, Quote { text: "{field}", reason: "an ISSN isn't valid" })
}

test "an ISSN may leave out its hyphen, and end in an X of either case" {
  expect Issn.parse(each("0028-0836", "00280836")).map(issn => "{issn}") == "0028-0836"
  expect Issn.parse("1050-124x").map(issn => "{issn}") == "1050-124X"
}

test "mistakes and placeholders aren't ISSNs" {
  text = each("", "0028-0837", "0082-0836", "0000-0000", "002-80836", "XXXX-XXXX", "éééé")
  expect Issn.parse(text) is none
}

test "any one wrong digit is noticed" {
  right = "00280836"
  (at, digit) = (each(0..8), each(0..10))
  typed = "{right[..at]}{digit}{right[at + 1..]}"
  expect (Issn.parse(typed) is not none) == (typed == right)
}
