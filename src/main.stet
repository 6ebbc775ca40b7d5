// The command line, and the reading of the files that it names. No other module uses a port.
import cli
import io
import system
import time { YearMonth }
import ./calendar { Calendar }
import ./gate { Gate }
import ./hourly
import ./lapse { Hours }
import ./leases
import ./month { Garage, Month }
import ./reliability
import ./report
import ./sheet { BadRow }
import ./statement

// Reports a month of a garage's occupancy by tenant, from its gate records. Each GATE is a CSV file
// with the columns time, direction (in or out) and card.
data Options {
  gate_files: GateFiles,
  month: YearMonth,       // the month to report, such as 2026-03
  capacity: Capacity,     // how many cars fill the garage
  allotments: cli.File,   // CSV with tenant and spaces, and optionally from and to
  permits: cli.File,      // CSV with card and tenant, and optionally from and to
  counts: cli.File?,      // CSV of hand counts, with time and cars, and optionally margin
  zone: Text?,            // the garage's time zone, such as America/Chicago
  visitor_limit: Hours?,  // the longest that a visitor's stay with a missed record is taken to last
  hourly: Bool,           // print every hour's figures as CSV, in place of the report
  statement: Text?,       // print this tenant's time over and its stays, in place of the report
} where not hourly or statement is none, "--statement can't be used with --hourly"

type GateFiles = List<cli.File> where it.size > 0
type Capacity = Int where it > 0, "has to be at least 1"

Options is cli.Cli {
  gate_files as "GATE",
  month as "--month YYYY-MM",
  zone as "--zone NAME",
  visitor_limit as "--visitor-limit HOURS",
  statement as "--statement TENANT"
}

// The input can't be reported on. The message is for the user.
data Refusal { message: Text }

// Reads a file with `parse`, and names the file if anything is wrong with it.
fn read_file<T: Owned>(file: cli.File, parse: fn(Str) -> T fails BadRow) -> T {
  contents = io.read(file.path()) catch e { fail Refusal { message: "{e.unquoted()}" } }
  parse(sheet.text_of(contents)) catch e {
    fail Refusal { message: "{file.text()}: line {e.line}: {e.problem}" }
  }
}

fn calendar_for(zone: Text?) -> Calendar {
  name = zone else return Calendar.plain()
  Calendar.in_zone(name) else fail Refusal { message: "there's no time zone named {name}" }
}

fn read_garage(options: Options) -> Garage {
  local = calendar_for(options.zone)
  tenants = read_file(options.allotments, text => leases.read_allotments(text))
  permits = read_file(options.permits, text => leases.read_permits(text, tenants))
  var records = Gate.new()
  for file in options.gate_files { read_file(file, text => records.read(text, permits, local)) }
  counts = if options.counts is some(file) {
    read_file(file, text => gate.read_counts(text, local))
  } else {
    []
  }

  Garage {
    capacity: options.capacity,
    local,
    tenants,
    gate: records,
    counts,
    visitor_limit: options.visitor_limit,
  }
}

fn run(options: Options) -> Text {
  garage = read_garage(options)
  month = Month.of(garage, options.month) catch e {
    fail Refusal { message: "the gate records don't cover any of {e.month}" }
  }

  if options.statement is some(name) {
    index = garage.tenants.find_where(tenant => tenant.name == name)
      else fail Refusal { message: "there's no tenant named \"{name}\" in the allotments" }
    return statement.statement_of(garage, month, index)
  }

  if not options.hourly { return report.report_of(garage, month) }

  // These go first, so that they aren't lost if the table's reader stops early.
  for warning in reliability.warnings(garage, month) { io.print_error(warning) }
  hourly.table_of(garage, month)
}

fn main() -> u8 {
  options = cli.read<Options>("garage", reject_repeats: true) catch e { return cli.report(e) }
  output = run(options) catch e {
    return io.report(1, "garage: {system.unquoted_line(e.message)}")
  }

  io.with_stdout(add => add(output)) catch e { return io.report(3, "garage: output was lost: {e}") }

  0
}
