import server/scenarios { write_file }
import ./tool { march, report_section, with_sample }

test "the report gives each tenant's time over its allotment" with scenarios {
  with_sample(() => {
    expect report_section(march(), "TIME OVER").ends_with("""
      Tenant  Allotment  Most cars   Time over  While full  Days  By up to
      Acme            1          2  1h 45m 00s  0h 00m 00s     1         1
      Birch           1     1 to 2        none
      """)
    expect report_section("{march()} --counts counts", "TIME OVER").ends_with("""
      Acme            1          2  1h 45m 00s  0h 30m 00s     1         1
      Birch           1          2  2h 00m 01s  0h 30m 00s     1         1
      """)

    write_file("allotments", "tenant,spaces,from,to\nAcme,1,,2026-03-01\nBirch,1,,\n")
    expect report_section(march(), "TIME OVER")
      .contains("Acme     1 then 0          2  31h 00m 00s  0h 00m 00s     2         2\n")
  })
}
