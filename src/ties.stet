// Ties each holdings record to its parent, which is the journal's record with the id that it gives.
import ./field_map { FieldMap }
import ./labels { Labels }
import ./limits { Limits }
import ./quotes { Quote }
import ./serials { Serial }
import ./title_changes

fn may_be_parent(record: Serial) -> Bool {
  not record.is_deleted and record.waiting is none and not record.id.is_empty()
}

fn parents_by_id(records: [Serial]) -> Map<Text, List<Size>> {
  // An id only finds records that have it, and never a deleted record or a holdings record.
  claim every id, found in result {
    every index in found {
      records.get(index) is some(record)
        and record.id == id
        and id != ""
        and not record.is_deleted
        and record.waiting is none
    }
  }

  // It finds all the others, so a second title with the same id is never missed.
  claim every index, record in records {
    if record.id != "" and not record.is_deleted and record.waiting is none {
      result.get(record.id) is some(found) and found.has(index)
    }
  }

  var by_id = Map<Text, List<Size>>()
  for index, record in records {
    if may_be_parent(record) { by_id.get_or_insert(record.id, []).push(index) }
  }

  by_id
}

fn first_of_each_title(indexes: [Size], titles: [Size]) -> List<Size> {
  claim every kept in result { indexes.has(kept) }
  claim every a, first in result {
    every b, second in result { a == b or titles.get(first) != titles.get(second) }
  }

  claim every index in indexes {
    any kept in result { kept <= index and titles.get(kept) == titles.get(index) }
  }

  var firsts = Map<Size, Size>()
  for at, index in indexes {
    invariant every title, kept in firsts { indexes.has(kept) and titles.get(kept) == title }
    invariant every done in indexes[..at] {
      titles.get(done) is some(title) and firsts.get(title) is some(kept) and kept <= done
    }

    edit first = firsts.get_or_insert(titles[index], index)
    first = min(first, index)
  }

  firsts.values()
}

// Takes the records of all the files, and returns them with each holdings record read.
pub fn resolve(take records: List<Serial>, map: FieldMap) -> List<Serial> {
  selector = map.belongs_to else return records
  if records.all(record => record.waiting is none) { return records }

  (by_id, titles) = (parents_by_id(records), Labels.of(records).of_records)
  for index in 0..records.size {
    record = records[index].waiting.take() else continue
    var matches = List<Size>(), unmatched = List<Quote>()
    for field in map.parent_fields(record) {
      if by_id.get(selector.values(field).join(" ")) is some(found) {
        matches += found
      } else {
        unmatched.push(Quote { text: "{field}", reason: "no journal's record has this id" })
      }
    }

    for other in matches { records[other].is_matched = true }
    parents = first_of_each_title(matches, titles)
    var inherited: Limits? = none
    match parents {
      [] => {
        (_, unusable) = title_changes.changes_in(record, map, own: none)
        records[index].unused_links += unusable
      }
      [parent] => {
        records[index].name = records[parent].name
        inherited = records[parent].limits
      }
      else => records[index].name = none
    }

    records[index].unused_links += unmatched
    records[index].parents = parents
    records[index].add_holdings(record, map, inherited)
  }

  records
}
