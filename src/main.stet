// Reads the map and the records, and prints what was asked about them.
import cli
import io
import printf
import system
import time
import ./coverage
import ./field_map { FieldMap }
import ./journals
import ./marcxml { Marcxml }
import ./serials { Serial }

// Combines print and online journal holdings from MARCXML records.
data Options {
  map: cli.File,      // the JSON map of the records' fields
  today: time.Date?,  // the day to count embargoes from, if it isn't today
  command: Command,
}

type Command =
  | coverage(files: Files)  // state what the library has of each journal

type Files = List<cli.File> where it.size > 0

Options is cli.Cli {
  map as "--map FILE", today as "--today YYYY-MM-DD", command as "COMMAND"
}

type Failure { message: Text }

fn read_file(file: cli.File) -> List<u8> {
  io.read(file.path()) catch e { fail Failure { message: "{e.unquoted()}" } }
}

fn read_map(file: cli.File) -> FieldMap {
  source = read_file(file)
  field_map.parse(source) catch e { fail Failure { message: "{file.text()}: {e}" } }
}

fn read_records(files: [cli.File], map: FieldMap) -> List<Serial> {
  var found = List<Serial>()
  for file in files {
    document = read_file(file)
    records = Marcxml.read_records(document, map.tags()) catch e {
      fail Failure { message: "{file.text()} isn't MARCXML: {e.reason}" }
    }

    for index, record in records {
      found.push(Serial.of(record, map, "{file.text()}, record {index + 1}"))
    }
  }

  found
}

// Prints each paragraph's lines, with a blank line between paragraphs.
fn print_paragraphs(paragraphs: [List<Text>]) {
  for index, lines in paragraphs {
    if index > 0 { Console.print("") }
    for line in lines { Console.print(printf.replace_control_chars(line)) }
  }
}

fn run(options: Options) -> u8 {
  map = read_map(options.map)
  today = options.today else time.date(Clock.now())
  match options.command {
    :coverage(files) => {
      catalog = journals.link_records(read_records(files, map))
      print_paragraphs(catalog.map(journal => coverage.statement(journal, today)))
      0
    }
  }
}

fn main() -> u8 {
  options = cli.read<Options>("holdings") catch e { return cli.report(e) }
  run(options) catch failure {
    io.report(2, "holdings: {system.unquoted_line(failure.message)}")
  }
}
