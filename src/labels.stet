// Decides which records are one title. Those that share an ISSN are, unless a title change or a
// merger lies between them. Names play no part.
import ./formats { Relations }
import ./issns { Issn }
import ./serials { Serial }

// The records and ISSNs of one title share a label.
pub data Labels { of_records: List<Size>, of_issns: Map<Issn, Size> }

// Returns those of the pairs that some record gives as formats of one title.
pub fn given_as_formats(records: [Serial], pairs: [(Issn, Issn)]) -> Set<(Issn, Issn)> {
  by_first = Set.of(pairs).keys().group_by(pair => pair.0)
  var found = Set<(Issn, Issn)>()
  for record in records {
    for issn in record.issns {
      if by_first.get(issn) is some(own) {
        found.extend(own.filter(pair => record.issns.has(pair.1)))
      }
    }
  }

  found
}

// Pairs a borrowed ISSN with each that the record says it ran alongside.
fn borrowed_pairs(record: Serial) -> List<(Issn, Issn)> {
  if not record.borrows_issn { return [] }
  record.changes.unfollowed.issns().map(other => (record.issns[0], other))
}

// Returns the indexes of the records that can't go by their first ISSN. It's another record's own,
// and is shared with a journal that they ran alongside.
fn disputed_records(records: [Serial]) -> Set<Size> {
  var found = Set<Size>()
  shared = given_as_formats(records, records.flat_map(record => borrowed_pairs(record)))
  if shared.is_empty() { return found }

  var owned = Set<Issn>()
  for record in records {
    if not record.borrows_issn and record.issns.first() is some(issn) { owned.add(issn) }
  }

  for index, record in records {
    if borrowed_pairs(record).any(pair => shared.has(pair) and owned.has(pair.0)) {
      found.add(index)
    }
  }

  found
}

fn pairs_among(numbers: [Size]) -> List<(Size, Size)> {
  var pairs = List<(Size, Size)>()
  for at, second in numbers { pairs += numbers[..at].map(first => (first, second)) }
  pairs
}

// A record belongs to the title of its first ISSN, unless that's disputed.
pub fn Labels.of(records: [Serial]) -> Labels {
  // Each ISSN gets a number after those of the records, which stand for the records that have none.
  var numbers = Map<Issn, Size>()
  for record in records {
    changed = (record.changes.earlier + record.changes.later).map(link => link.issn)
      + record.changes.unfollowed.issns()
    for issn in record.issns + changed {
      if not numbers.has(issn) { numbers[issn] = records.size + numbers.size }
    }
  }

  disputed = disputed_records(records)
  var own_numbers = List<Size>(), relations = Relations {}
  for index, record in records {
    own = if record.issns.is_empty() or disputed.has(index) {
      index
    } else {
      numbers[record.issns[0]]
    }

    own_numbers.push(own)
    for issn in record.issns { relations.links.push((own, numbers[issn])) }
    for link in record.changes.earlier { relations.plain_changes.push((numbers[link.issn], own)) }
    for link in record.changes.later { relations.plain_changes.push((own, numbers[link.issn])) }

    earlier = record.changes.unfollowed.earlier.map(issn => numbers[issn])
    later = record.changes.unfollowed.later.map(issn => numbers[issn])
    relations.other_changes += earlier.map(other => (other, own)) + later.map(other => (own, other))
    relations.siblings += pairs_among(earlier) + pairs_among(later)
  }

  groups = formats.group_numbers(records.size + numbers.size, relations)
  for _, edit number in numbers { number = groups[number] }
  Labels { of_records: own_numbers.map(own => groups[own]), of_issns: numbers }
}
