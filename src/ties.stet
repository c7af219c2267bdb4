// Ties each holdings record to its parent, which is the journal's record with the id that it gives.
import ./field_map { FieldMap }
import ./labels { Labels }
import ./marcxml { Record }
import ./quotes { Quote }
import ./serials { Serial }
import ./title_changes

fn may_be_parent(record: Serial) -> Bool {
  not record.is_deleted and not record.is_holdings_record and not record.id.is_empty()
}

fn parents_by_id(records: [Serial]) -> Map<Text, List<Size>> {
  // An id only finds records that have it, and never a deleted record or a holdings record.
  claim every id, found in result {
    every index in found {
      records.get(index) is some(record)
        and record.id == id
        and id != ""
        and not record.is_deleted
        and not record.is_holdings_record
    }
  }

  // It finds all the others, so a second title with the same id is never missed.
  claim every index, record in records {
    if record.id != "" and not record.is_deleted and not record.is_holdings_record {
      result.get(record.id) is some(found) and found.has(index)
    }
  }

  var by_id = Map<Text, List<Size>>()
  for index, record in records {
    if may_be_parent(record) { by_id.get_or_insert(record.id, []).push(index) }
  }

  by_id
}

fn first_of_each_title(indexes: [Size], titles: [Size]) -> List<Size> {
  claim every kept in result { indexes.has(kept) }
  claim every a, first in result {
    every b, second in result { a == b or titles.get(first) != titles.get(second) }
  }

  claim every index in indexes {
    any kept in result { kept <= index and titles.get(kept) == titles.get(index) }
  }

  var firsts = Map<Size, Size>()
  for at, index in indexes {
    invariant every title, kept in firsts { indexes.has(kept) and titles.get(kept) == title }
    invariant every done in indexes[..at] {
      titles.get(done) is some(title) and firsts.get(title) is some(kept) and kept <= done
    }

    edit first = firsts.get_or_insert(titles[index], index)
    first = min(first, index)
  }

  firsts.values()
}

// Gives each holdings record its parents. Each of the serials has its record at the same index.
pub fn resolve(edit serials: [Serial], records: [Record], map: FieldMap) {
  selector = map.belongs_to else return
  if not serials.any(serial => serial.is_holdings_record) { return }

  (by_id, titles) = (parents_by_id(serials), Labels.of(serials).of_records)
  for index, record in records {
    if not serials[index].is_holdings_record { continue }
    var matches = List<Size>(), unmatched = List<Quote>()
    for field in map.parent_fields(record) {
      if by_id.get(selector.values(field).join(" ")) is some(found) {
        matches += found
      } else {
        unmatched.push(Quote { text: "{field}", reason: "no journal's record has this id" })
      }
    }

    for other in matches { serials[other].is_matched = true }
    parents = first_of_each_title(matches, titles)
    match parents {
      [] => {
        (_, unusable) = title_changes.changes_in(record, map, own: none)
        serials[index].unused_links += unusable
      }
      [parent] => serials[index].name = serials[parent].name
      else => serials[index].name = none
    }

    serials[index].unused_links += unmatched
    serials[index].parents = parents
  }
}
