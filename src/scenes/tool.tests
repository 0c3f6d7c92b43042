// What the scenes in this folder share. Each runs the real main on a simulated machine.
import server/scenarios { CommandResult, run_command, write_file }
import ../main

pub const load_chart = "store load t-1934 chart.csv --source chart --line high-water --year 1934"
pub const load_photo = "store load air-1978 photo.csv --source photo --line wet-dry --year 1978"

// This gives load_photo's source another line.
pub const load_dune = "store load dune chart.csv --source photo --line vegetation --year 1990"

pub const revise_first = "store revise-biases first.csv"
pub const revise_second = "store revise-biases second.csv"

// A scene writes biases.csv before it runs this.
pub const revise_biases = "store revise-biases biases.csv"

pub const positions_header = "as_of,transect,status,year,vintage,source,line,proxy_m,bias_m,datum_m"

pub const photo_keeps_its_line =
  "source photo has biases for the wet-dry line; use a new source name for another line"

// The machine starts with no store, and with the files that those commands name.
pub fn with_tool(scene: fn()) {
  files: [(Str, [u8]); 4] = [
    ("chart.csv", "transect,proxy_m\n1,130\n2,140.5\n"),
    ("photo.csv", "transect,proxy_m\n10,90\n2,120.25\n1,110\n"),
    ("first.csv", "source,transect,bias_m\nphoto,10,4\nphoto,2,5\nchart,1,12\n"),
    ("second.csv", "source,transect,bias_m\nphoto,2,-1.5\nphoto,1,3\n"),
  ]
  scenarios.run(main.main, autostart: false, files: files, scene)
}

// Returns what a command prints, which has to succeed.
pub fn output_of(arguments: Str) -> Text {
  ran = run_command(arguments)
  expect ran.exit_code == 0
  ran.stdout
}

// Loads a vintage that has these rows below the usual header.
pub fn load_rows(name: Str, source: Str, line: Str, year: Int, rows: Str) {
  write_file("vintage.csv", "transect,proxy_m\n{rows}")
  _ = output_of("store load {name} vintage.csv --source {source} --line {line} --year {year}")
}

// Records a list of biases that has these rows below the usual header.
pub fn revise_rows(rows: Str) {
  write_file("biases.csv", "source,transect,bias_m\n{rows}")
  _ = output_of(revise_biases)
}

pub fn refusal(message: Str) -> CommandResult {
  CommandResult { exit_code: 1, stderr: "shoreline: {message}\n" }
}

// Expects the command to be refused with this message, and to leave the revisions as they were.
pub fn expect_refused(command: Str, message: Str) {
  before = run_command("store revisions")
  expect run_command(command) == refusal(message)
  expect run_command("store revisions") == before
}

pub fn expect_nothing_recorded(query: Str = "store revisions") {
  expect run_command(query) == refusal("nothing has been recorded in that store")
}
