import server/scenarios { write_file }
import ./tool { hourly_rows, march, with_sample }

test "a tenant is over only when its lower figure is" with scenarios {
  with_sample(() => {
    expect hourly_rows(march(), "2026-03-02 09:00") == [
      "tenant,Acme,2,2,2,2,1,3600,,",
      "tenant,Birch,1,2,1,2,1,0,,",
      "visitors,,0,0,1,1,,,,",
      "unattributed,,0,0,,,,,,",
      "garage,,3,4,4,5,,,0,1800",
    ]
  })
}

test "a hand count shows that a tenant was over, and that the garage was full" with scenarios {
  with_sample(() => {
    rows = hourly_rows("{march()} --counts counts", "2026-03-02 09:00")
    expect rows[1] == "tenant,Birch,2,2,2,2,1,3600,,"
    expect rows[4] == "garage,,4,4,5,5,,,1800,1800"
  })
}

test "a car that leaves and comes straight back isn't counted as another tenant's" with scenarios {
  with_sample(() => {
    // B2 left at 09:00 and the gate missed it. The two cars that were counted are A1 and B1.
    write_file(
      "gate",
      """
        time,direction,card
        2026-03-02 08:00,in,A1
        2026-03-02 08:00,in,B2
        2026-03-02 10:00,in,B1
        2026-03-02 12:00,out,A1
        2026-03-02 12:00,in,A1
        2026-03-02 17:00,out,B1
        """,
    )
    write_file("counts", "time,cars\n2026-03-02 14:00,2\n")
    expect hourly_rows("{march()} --counts counts", "2026-03-02 14:00")[..2]
      == ["tenant,Acme,0,1,0,1,1,0,,", "tenant,Birch,1,2,1,2,1,0,,"]
  })
}

test "only the month's days that the records cover have rows" with scenarios {
  with_sample(() => {
    expect hourly_rows(march(), "2026-02-28 23:00").is_empty()
    expect hourly_rows(march(), "2026-03-03 23:00").size == 5
    expect hourly_rows(march(), "2026-03-04 00:00").is_empty()
  })
}
