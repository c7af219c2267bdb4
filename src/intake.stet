// Reads the records of all the files. Whether a holding is counted depends on other records, so
// holdings are read last, once each record's parent and title are known.
import ./field_map { FieldMap }
import ./limits { Limits }
import ./marcxml { Record }
import ./readings { Context, Reading }
import ./restarts
import ./serials { Serial }
import ./ties

// The records that have been added so far. Each has a serial, which has no holdings yet.
pub type Intake { map: read FieldMap, records: List<Record>, serials: List<Serial> }

pub fn Intake.new(map: FieldMap) -> Intake { Intake { map, records: [], serials: [] } }

// `position` says where the record is, as in "print.xml, record 3".
pub fn Intake.add(edit self, take record: Record, position: Str) {
  @serials.push(Serial.of(edit record, @map, position))
  @records.push(record)
}

// Returns every record, with its holdings counted or quoted.
pub fn Intake.finish(take self) -> List<Serial> {
  var serials = take @serials
  ties.resolve(edit serials, @records, @map)
  restarted = restarts.records_that_may_restart(serials)

  var parents_limits = Map<Size, Limits>()
  for index, serial in serials {
    if serial.is_matched { parents_limits[index] = Limits.of(@records[index], @map) }
  }

  for index, record in take @records {
    edit serial = serials[index]
    if serial.is_deleted { continue }
    context = Context {
      parent_limits: if serial.parents is [parent] { parents_limits.get(parent) } else { none },
      has_several_titles: serial.parents.size > 1,
      may_have_restarted: restarted.has(index),
    }

    serial.reading = Reading.of(record, @map, context)
  }

  serials
}
