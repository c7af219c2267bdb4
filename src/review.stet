// Lists what a librarian should look at, record by record.
import ./serials { Serial }

fn problems(record: Serial) -> List<Text> {
  if record.is_deleted { return ["Not used, since it's marked as deleted."] }

  var lines = List<Text>()
  for holding in record.reading.unread_holdings {
    lines.push("Not interpreted, since {holding.quote.reason}: \"{holding.quote.text}\"")
  }

  for link in record.related_links {
    lines.push("Not counted, since it links to a related resource: \"{link}\"")
  }

  for link in record.unused_links {
    lines.push("Not linked, since {link.reason}: \"{link.text}\"")
  }

  if record.issns.is_empty() and record.parents.is_empty() {
    lines.push("It has no valid ISSN of its own.")
  }

  if record.reading.holdings.is_empty()
      and record.reading.unread_holdings.is_empty()
      and not record.is_matched {
    lines.push("It has no holdings.")
  }

  lines
}

// Returns a paragraph for each record that has a problem.
pub fn report(records: [Serial]) -> List<List<Text>> {
  var paragraphs = List<List<Text>>()
  for record in records {
    lines = problems(record).map(line => "  {line}")
    heading = if record.name is some(name) { "{record.source}: {name}" } else { record.source }
    if not lines.is_empty() { paragraphs.push([heading] + lines) }
  }

  if paragraphs.is_empty() { [["Nothing needs review."]] } else { paragraphs }
}
