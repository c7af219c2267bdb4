// A title that changed and kept its ISSN may have started again at v.1, and then only a year tells
// its volumes apart. This finds such titles.
import ./issns { Issn }
import ./journals { name_key }
import ./labels { Labels, given_as_formats }
import ./serials { Serial }

// Returns the ISSNs on the two sides of each of the record's plain changes.
fn changed_issns(record: Serial) -> List<(Issn, Issn)> {
  own = record.issns.first() else return []
  (record.changes.earlier + record.changes.later).map(link => (own, link.issn))
}

// Returns those of the titles whose own records differ in name.
fn with_several_names(titles: Set<Size>, records: [Serial], of_records: [Size]) -> Set<Size> {
  var first_names = Map<Size, Text>(), found = Set<Size>()
  for index, record in records {
    if not titles.has(of_records[index]) { continue }
    key = name_key(record.name else continue)
    if first_names.get_or_insert(of_records[index], key) != key { found.add(of_records[index]) }
  }

  found
}

// Returns the indexes of all the records of such titles, including their holdings records.
pub fn records_that_may_restart(records: [Serial]) -> Set<Size> {
  // If a change lies between two formats, records of both names may go by either of their ISSNs.
  between_formats = given_as_formats(records, records.flat_map(record => changed_issns(record)))
  if between_formats.is_empty() and not records.any(record => record.changes.keeps_issn) {
    return Set()
  }

  Labels { of_records, of_issns } = Labels.of(records)
  var suspects = Set<Size>()
  for (own, other) in between_formats { suspects.extend([of_issns[own], of_issns[other]]) }
  var changed = with_several_names(suspects, records, of_records)
  for index, record in records {
    if record.changes.keeps_issn { changed.add(of_records[index]) }
  }

  var found = Set<Size>()
  for index, record in records {
    if changed.has(of_records[record.parents.first() else index]) { found.add(index) }
  }

  found
}
