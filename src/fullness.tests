import server/scenarios
import ./tool { march, report_section, with_sample }

test "the report gives the time full as a range, which hand counts narrow" with scenarios {
  with_sample(() => {
    expect report_section(march(), "TIME FULL") == """
      The garage was full for 0h 00m 00s to 0h 30m 00s.
      Days on which it filled: 0 to 1 of 3. Most cars at once: 4 to 5.

      Day         Surely full  Possibly full  Most cars
      2026-03-02   0h 00m 00s     0h 30m 00s     4 to 5
      """
    expect report_section("{march()} --counts counts", "TIME FULL")
      .starts_with("The garage was full for 0h 30m 00s.\nDays on which it filled: 1 of 3.")
    expect report_section(march(capacity: 6), "TIME FULL")
      == "The garage was never full. Most cars at once: 4 to 5."
  })
}
