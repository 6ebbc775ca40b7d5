# Checks the report's time full and time over. Its files are hourly.csv, which has already been
# compared with what really happened, while_full.csv from simulate.awk, and report.txt.
#
# The totals have to be just what the hourly table adds up to. "While full" isn't in that table, so it
# has to be at most the truth, and just the truth if the variable missed is 0.

function duration(seconds) {
  return sprintf("%dh %02dm %02ds", seconds / 3600, seconds % 3600 / 60, seconds % 60)
}

function range(lower, upper) { return lower == upper ? lower : lower " to " upper }

function higher(one, other) { return one + 0 > other + 0 ? one + 0 : other + 0 }

function fail(problem) { print "the report " problem; exit 1 }

function expect_line(line) { if (!(line in lines)) fail("lacks the line: " line) }

function peak(key) { return range(peak_lower[key], peak_upper[key]) }

function add_peak(key) {
  peak_lower[key] = higher(peak_lower[key], $6)
  peak_upper[key] = higher(peak_upper[key], $7)
}

function check_time_full(    day, lower, upper, sure_days, possible_days) {
  for (day in surely_full) {
    if (!possibly_full[day]) continue
    expect_line(day " " duration(surely_full[day]) " " duration(possibly_full[day]) " " peak(day))
    lower += surely_full[day]
    upper += possibly_full[day]
    sure_days += surely_full[day] > 0
    possible_days++
  }

  expect_line("The garage was full for " range(duration(lower), duration(upper)) ".")
  expect_line("Days on which it filled: " range(sure_days, possible_days) " of 28. " \
    "Most cars at once: " peak("garage") ".")
}

# Returns the tenant's seconds over while the garage was full.
function check_time_over(name,    start, cells, size, seconds) {
  start = name " " allotment[name] " " peak(name)
  size = split(tenant_rows[name], cells, " ")
  seconds = over[name] ? cells[size - 4] * 3600 + cells[size - 3] * 60 + cells[size - 2] : 0
  if (missed ? seconds > while_full[name] : seconds != while_full[name]) {
    fail("has " name " over while full for " seconds " s, where the truth is " while_full[name])
  }

  expect_line(!over[name] ? start " none" : start " " duration(over[name]) " " duration(seconds) \
    " " days_over[name] " " (peak_lower[name] - allotment[name]))
  return seconds
}

BEGIN { FS = "," }

FILENAME == "hourly.csv" { day = substr($1, 1, 10) }

FILENAME == "hourly.csv" && $2 == "garage" {
  surely_full[day] += $10
  possibly_full[day] += $11
  add_peak(day)
  add_peak("garage")
}

FILENAME == "hourly.csv" && $2 == "tenant" {
  allotment[$3] = $8
  over[$3] += $9
  if ($9 > 0 && !was_over[$3, day]++) days_over[$3]++
  add_peak($3)
}

FILENAME == "while_full.csv" { while_full[$1] = $2 }

FILENAME == "report.txt" {
  gsub(/ +/, " ")
  lines[$0]
  split($0, words, " ")
  name = words[1] " " words[2]
  if (!(name in tenant_rows)) tenant_rows[name] = $0
}

END {
  check_time_full()
  for (name in while_full) total += check_time_over(name)
  if (!total) fail("has nobody over while the garage was full, so too little was checked")
}
