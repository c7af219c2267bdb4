// Reads the map and the records, and prints what was asked about them.
import cli
import io
import printf
import system
import time
import ./coverage
import ./field_map { FieldMap }
import ./intake { Intake }
import ./linking
import ./lookup
import ./marcxml { Marcxml }
import ./points { Numbering, Period, Point }
import ./review
import ./serials { Serial }

// Combines print and online journal holdings from MARCXML records.
data Options {
  map: cli.File,      // the JSON map of the records' fields
  today: time.Date?,  // the day to count embargoes from, if it isn't today
  command: Command,
}

type Command =
  | coverage(files: Files)     // state what the library has of each journal
  | find(files: Files, Cited)  // say where a cited issue is available
  | review(files: Files)       // quote what a librarian should check

type Files = List<cli.File> where it.size > 0

Options is cli.Cli {
  map as "--map FILE", today as "--today YYYY-MM-DD", command as "COMMAND"
}

data Cited {
  journal: Text,  // the journal's ISSN or title
  volume: points.Volume?,
  issue: points.IssueNumber?,
  year: CitedYear?,
  month: time.Month?,
}
  where not journal.is_blank(), "--journal can't be blank",
    volume is not none or year is not none, "give --volume, --year or both",
    issue is none or volume is not none, "--issue needs --volume",
    month is none or year is not none, "--month needs --year"

type CitedYear = Int where 1000 <= it <= 9999

Cited is cli.Cli { journal as "--journal ISSN_OR_TITLE" }

fn Cited.point(self) -> Point {
  Point {
    numbering: @volume.map(volume => Numbering { volume, issue: @issue }),
    period: @year.map(year => Period.of(year, @month)),
  }
}

type Failure { message: Text }

fn read_file(file: cli.File) -> List<u8> {
  io.read(file.path()) catch e { fail Failure { message: "{e.unquoted()}" } }
}

fn read_map(file: cli.File) -> FieldMap {
  source = read_file(file)
  field_map.parse(source) catch e { fail Failure { message: "{file.text()}: {e}" } }
}

fn read_records(files: [cli.File], map: FieldMap) -> List<Serial> {
  var intake = Intake(map)
  for file in files {
    document = read_file(file)
    records = Marcxml.read_records(document, map.tags()) catch e {
      fail Failure { message: "{file.text()} isn't MARCXML: {e.reason}" }
    }

    for index, record in take records { intake.add(record, "{file.text()}, record {index + 1}") }
  }

  intake.finish()
}

// Prints each paragraph's lines, with a blank line between paragraphs.
fn print_paragraphs(paragraphs: [List<Text>]) {
  for index, lines in paragraphs {
    if index > 0 { Console.print("") }
    for line in lines { Console.print(printf.replace_control_chars(line)) }
  }
}

fn run(options: Options) -> u8 {
  map = read_map(options.map)
  today = options.today else time.date(Clock.now())
  match options.command {
    :coverage(files) => {
      catalog = linking.link_records(read_records(files, map))
      print_paragraphs(catalog.map(journal => coverage.statement(journal, today)))
      0
    }
    :find(files, cited) => {
      catalog = linking.link_records(read_records(files, map))
      answer = lookup.answer(catalog, cited.journal, cited.point(), today)
      print_paragraphs(answer.paragraphs)
      if answer.is_available { 0 } else { 1 }
    }
    :review(files) => {
      print_paragraphs(review.report(read_records(files, map)))
      0
    }
  }
}

pub fn main() -> u8 {
  options = cli.read<Options>("holdings") catch e { return cli.report(e) }
  run(options) catch failure {
    io.report(2, "holdings: {system.unquoted_line(failure.message)}")
  }
}
