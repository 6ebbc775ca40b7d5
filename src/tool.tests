// Helpers for the tests that run the real main on a simulated machine, and read what it prints.
import server/scenarios { CommandResult, run_command, write_file }
import ./main

// The machine starts with no files.
pub fn with_tool(scene: fn()) { scenarios.run(main.main, autostart: false, scene) }

pub const allotments = "tenant,spaces\nAcme,1\nBirch,1\n"
pub const permits = "card,tenant\nA1,Acme\nA2,Acme\nA3,Acme\nA10,Acme\nB1,Birch\nB2,Birch\n"

// The machine starts with these gate records, and the allotments and permits above.
pub fn with_records(rows: Str, scene: fn()) {
  with_tool(() => {
    write_file("gate", "time,direction,card\n{rows}")
    write_file("allotments", allotments)
    write_file("permits", permits)
    scene()
  })
}

// A1 has been parked since February, so Acme is over while A2 is in. B2's exit is missed on the
// 2nd, so Birch is only known to be over if a hand count shows that B2 was still there.
const sample_records = """
  2026-02-28 22:00,in,A1
  2026-03-02 08:00,in,B2
  2026-03-02 08:30,in,A2
  2026-03-02 09:00,in,B1
  2026-03-02 09:15,in,T1
  2026-03-02 09:45,out,T1
  2026-03-02 10:15,out,A2
  2026-03-02 17:00,out,B1
  2026-03-03 07:00,out,A1
  2026-03-03 08:00,in,B2
  2026-03-03 12:00,out,B2
  """

// The machine starts with those records, and with such a count in the file `counts`.
pub fn with_sample(scene: fn()) {
  with_records(sample_records, () => {
    write_file("counts", "time,cars,margin\n2026-03-02 11:00,3,\n2026-03-02 22:00,1,0\n")
    scene()
  })
}

// The arguments that every run needs.
pub fn command_line(month: Str, capacity: Int = 5) -> Text {
  "gate --allotments allotments --permits permits --capacity {capacity} --month {month}"
}

pub fn january(capacity: Int = 5) -> Text { command_line("2026-01", capacity) }

pub fn march(capacity: Int = 5) -> Text { command_line("2026-03", capacity) }

// What's printed by a run that has to succeed.
pub fn output(arguments: Str) -> Text {
  result = run_command(arguments)
  expect result.exit_code == 0
  result.stdout
}

pub fn refusal(message: Str) -> CommandResult {
  CommandResult { exit_code: 1, stderr: "garage: {message}\n" }
}

// The report's lines from a heading up to the next one, or to the end.
pub fn report_section(arguments: Str, heading: Str) -> Text {
  lines = output(arguments).lines().map(line => "{line}")
  start = lines.find_where(line => line.starts_with(heading)) else panic("there's no {heading}")
  rest = lines[start + 1..]
  size = rest.find_where(
    line => line.size > 6
      and line[..6].bytes.all(byte => byte is 'A'..='Z' | ' ')
      and not line.starts_with(" ")
  ) else rest.size
  "{rest[..size].join("\n").trim_end()}"
}

// Whether a table has this row, however its columns are padded.
pub fn has_row(text: Str, row: Str) -> Bool {
  text.lines().any(line => line.words().list().join(" ") == row)
}

// The rows of the hourly table for one hour, without the hour itself.
pub fn hourly_rows(arguments: Str, hour: Str) -> List<Text> {
  output("{arguments} --hourly")
    .lines()
    .filter_map(line => line.strip_prefix("{hour},").map(rest => "{rest}"))
}

// The garage's lower and upper figures in the hourly table's lines, if that hour is reported.
pub fn garage_at(hour: Str, table: [Str]) -> (Int, Int)? {
  line = try table.first_where(line => line.starts_with(hour) and line.contains(",garage,"))
  numbers = line.split(',').filter_map(cell => cell.to_int())
  (numbers[0], numbers[1])
}

// The run prints just these lines, and nothing on standard error.
pub fn expect_output(arguments: Str, lines: Str) {
  expect run_command(arguments) == CommandResult { stdout: "{lines}\n" }
}
