# Shared by the scripts that time the built program. This has no #! line, so it isn't run as a test.

# Runs $PROGRAM with these arguments and saves its output in out.txt. Prints the processor's time.
milliseconds_for() {
  (
    "$PROGRAM" "$@" > out.txt
    times > times.txt
  )
  awk -F '[ms ]' 'END { print int((($1 + $4) * 60 + $2 + $5) * 1000) }' times.txt
}
