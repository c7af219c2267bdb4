// Parses each of a record's statements, written or coded. Whether one is counted also depends on
// the fields around it, which is for readings.stet to say.
import ./coded
import ./field_map { FieldMap, HoldingFields }
import ./marcxml { Field, Record }
import ./quotes { no_statement }
import ./runs { Run }
import ./statements

// One field, read as one kind of holding. A map may give a tag to several kinds.
pub data Entry {
  field: read Field,
  index: Size,          // This is among the record's fields.
  kind: Size,           // This is among the map's holdings.
  wording: List<Text>,  // The statement as it's written or spelled. It's empty if there's none.
  runs: List<Run>,      // It has these if the wording can be read, even with a problem.
  problem: Text?,       // Why the statement doesn't say what's held.
}

// Returns the runs in a statement, or else why it has none.
fn parse(wording: [Text]) -> (List<Run>, Text?) {
  if wording.is_empty() { return ([], no_statement) }
  runs = statements.parse(wording.join(", ")) catch e { return ([], e.reason) }
  (runs, none)
}

fn Entry.written(field: Field, index: Size, kind: Size, fields: HoldingFields) -> Entry {
  from field

  wording = fields.statement.values(field)
  (runs, problem) = parse(wording)
  Entry { field, index, kind, wording, runs, problem }
}

fn Entry.coded(field: Field, index: Size, kind: Size, captions: [Field]) -> Entry {
  from field

  wording: List<Text> = if coded.spell(field, captions) is some(spelled) { [spelled] } else { [] }
  var (runs, problem) = parse(wording)
  if coded.is_unpublished(field) {
    problem = "it lists issues that weren't published"
  } else if wording.is_empty() {
    problem = "its coding isn't understood"
  }

  Entry { field, index, kind, wording, runs, problem }
}

// Returns the entries in the order of their fields.
pub fn entries_in(record: Record, map: FieldMap) -> List<Entry> {
  from record

  captions = map.holdings.map(fields => fields.captions_in(record))
  var found = List<Entry>()
  for index, field in record.fields {
    for kind, fields in map.holdings {
      if fields.is_coded(field.tag) {
        found.push(Entry.coded(field, index, kind, captions[kind]))
      } else if fields.is_statement(field.tag) {
        found.push(Entry.written(field, index, kind, fields))
      }
    }
  }

  found
}
