// The tests in this folder run the real main, and the real Python, with a file for each subject.
import server/scenarios { CommandResult, run_command, write_file }
import ../helpers { marcxml_file, sample_map, today }
import ../main

const print_records: Str = embed "../../sample/print.xml"
const online_records: Str = embed "../../sample/online.xml"

// Starts a machine that has the sample's files.
pub fn with_sample(scene: fn()) {
  files = [("map.json", sample_map), ("print.xml", print_records), ("online.xml", online_records)]
  scenarios.run(
    main.main,
    autostart: false,
    files: files.map(((name, text)) => (name, text.bytes)),
    scene,
  )
}

// Runs a command on the sample's records.
pub fn ask(command: Str) -> CommandResult {
  run_command("{command} --map map.json --today {today} print.xml online.xml")
}

// Runs a command on other records, which it calls r.xml.
pub fn ask_about(records: [Text], command: Str) -> CommandResult {
  write_file("r.xml", marcxml_file(records))
  run_command("{command} --map map.json --today {today} r.xml")
}

pub fn printed(exit_code: u8, lines: [Str]) -> CommandResult {
  CommandResult { exit_code, stdout: lines.join("\n") + "\n" }
}

pub const tides = "022 $a 1111-1119 | 245 $a Tides"
pub const waves = "022 $a 2222-2227 | 245 $a Waves"
pub const winds = "022 $a 3333-3335 | 245 $a Winds"

pub const tides_with_gap =
  "{tides} | 852 $b Main | 866 $a v.1(1950)-v.8(1957), v.11(1960)-v.20(1969)"

pub const quarterly = "853 $8 1 $a v. $b no. $u 4 $v r $i (year) $j (month) $w q $x 01"
pub const coded_at_main = "852 $b Main | {quarterly}"

pub const statement_with_gap = [
  "Tides (ISSN 1111-1119)",
  "  The library has v.1 (1950) to v.8 (1957); v.11 (1960) to v.20 (1969).",
  "  Gap between v.8 (1957) and v.11 (1960).",
  "  Print (Main): v.1 (1950) to v.8 (1957); v.11 (1960) to v.20 (1969)",
]
