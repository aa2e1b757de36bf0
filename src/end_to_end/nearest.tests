// Partial orders, which --nearest gives in place of refusals.
import server/scenarios { read_file }
import ../main { becomes_loose, earlier_records, expect_report, run_requests, with_tool }
import ../samples { entry_json }

test "only with --nearest does a request that would be refused get records" with scenarios {
  entries = [
    entry_json("A1", "TEA:5/3 JAM:1 TV:1", "TEA:2 JAM:4"),
    entry_json("A2", "JAM:2/1", "JAM:1 TEA:1"),
    entry_json("A3", "JAM:2/2", "JAM:2"),
  ]
  with_tool(() => {
    expect_report(entries, "--nearest", 1, """
      Order A1: partial
        A1          0001D003LTV                  000001
        A1          0002Q001LTEA                 000003
        A1          0003Q002LJAM                 000004
        To come back: TEA x1
        New writer: 3 records, 0 picked units canceled
        Old writer: 5 records, 3 picked units canceled
        Final orders: different
          Only with the new writer: TEA x3
          Only with the old writer: TEA x2

      Order A2: amended
        A2          0001Q001LJAM                 000001
        A2          0002I002LTEA                 000001
        New writer: 2 records, 0 picked units canceled
        Old writer: 3 records, 1 picked unit canceled
        Final orders: the same items and quantities

      Order A3: unchanged
        New writer: 0 records, 0 picked units canceled
        Old writer: 2 records, 2 picked units canceled
        Final orders: the same items and quantities

      3 orders: 1 amended, 1 unchanged, 1 partial, 0 refused

      """)

    ran = run_requests(entries, "")
    expect ran.exit_code == 1 and ran.stdout == """
      Order A1: refused
        Line 1, TEA: can't be lowered to 2, with 3 of 5 picked
        New writer: 0 records, 0 picked units canceled
        Old writer: 5 records, 3 picked units canceled
        Final orders: different
          Only with the new writer: JAM x1
          Only with the new writer: TEA x5
          Only with the new writer: TV x1
          Only with the old writer: JAM x4
          Only with the old writer: TEA x2

      Order A2: amended
        A2          0001Q001LJAM                 000001
        A2          0002I002LTEA                 000001
        New writer: 2 records, 0 picked units canceled
        Old writer: 3 records, 1 picked unit canceled
        Final orders: the same items and quantities

      Order A3: unchanged
        New writer: 0 records, 0 picked units canceled
        Old writer: 2 records, 2 picked units canceled
        Final orders: the same items and quantities

      3 orders: 1 amended, 1 unchanged, 1 refused

      """
  })
}

test "--nearest amends a request that can be met, and its totals count 0 partial" with scenarios {
  entries = [entry_json("A2", "JAM:2/1", "JAM:1 TEA:1"), entry_json("A3", "JAM:2/2", "JAM:2")]
  with_tool(() => {
    expect_report(entries, "--nearest", 0, """
      Order A2: amended
        A2          0001Q001LJAM                 000001
        A2          0002I002LTEA                 000001
        New writer: 2 records, 0 picked units canceled
        Old writer: 3 records, 1 picked unit canceled
        Final orders: the same items and quantities

      Order A3: unchanged
        New writer: 0 records, 0 picked units canceled
        Old writer: 2 records, 2 picked units canceled
        Final orders: the same items and quantities

      2 orders: 1 amended, 1 unchanged, 0 partial, 0 refused

      """)
  })
}

test "--nearest counts 0 partial even in a file with no orders" with scenarios {
  with_tool(() => {
    expect_report([], "--nearest", 0, "0 orders: 0 amended, 0 unchanged, 0 partial, 0 refused\n")
  })
}

test "a canceled order keeps only what's picked" with scenarios {
  entries = [entry_json("C1", "*KIT:3 +PEN:2/2 +TEA:6 +MUG:3/1 *BOX:1 +CUP:1 JAM:2/2", "")]
  with_tool(() => {
    expect_report(entries, "--nearest", 1, """
      Order C1: partial
        C1          0001D006CCUP                 000001
        C1          0002D005BBOX                 000001
        C1          0003D003CTEA                 000006
        C1          0004Q003CMUG                 000001
        To come back: PEN x2 from bundle KIT
        To come back: MUG x1 from bundle KIT
        To come back: JAM x2
        New writer: 4 records, 0 picked units canceled
        Old writer: 7 records, 5 picked units canceled
        Final orders: different
          Only with the new writer: JAM x2
          Only with the new writer: KIT x3 (MUG x1, PEN x2)

      1 order: 0 amended, 0 unchanged, 1 partial, 0 refused

      """)
  })
}

test "lines that can't be merged or split stay, and hold the requested total" with scenarios {
  entries = [
    entry_json("M1", "TEA:2/1 TEA:3/1", "TEA:5"),
    entry_json("M2", "TEA:4/1 TEA:3/2 TEA:2", "TEA:4"),
    entry_json("M3", "TEA:5/4 TEA:1 JAM:2/1", "TEA:3 TEA:3 TEA:2 JAM:2 JAM:6"),
  ]
  with_tool(() => {
    expect_report(entries, "--nearest", 1, """
      Order M1: partial
        Nothing to come back
        New writer: 0 records, 0 picked units canceled
        Old writer: 3 records, 2 picked units canceled
        Final orders: different
          Only with the new writer: TEA x2
          Only with the new writer: TEA x3
          Only with the old writer: TEA x5

      Order M2: partial
        M2          0001D003LTEA                 000002
        M2          0002Q001LTEA                 000002
        M2          0003Q002LTEA                 000002
        Nothing to come back
        New writer: 3 records, 0 picked units canceled
        Old writer: 4 records, 3 picked units canceled
        Final orders: different
          Only with the new writer: TEA x2
          Only with the new writer: TEA x2
          Only with the old writer: TEA x4

      Order M3: partial
        M3          0001Q002LTEA                 000003
        M3          0002I004LJAM                 000006
        Nothing to come back
        New writer: 2 records, 0 picked units canceled
        Old writer: 8 records, 5 picked units canceled
        Final orders: different
          Only with the new writer: TEA x5
          Only with the old writer: TEA x2
          Only with the old writer: TEA x3

      3 orders: 0 amended, 0 unchanged, 3 partial, 0 refused

      """)
  })
}

test "bundles are paired for the fewest units to come back" with scenarios {
  entries = [
    entry_json(
      "P1",
      "*KIT:1 +MUG:6/6 +TEA:1 *KIT:1 +MUG:4/1 +TEA:1",
      "*KIT:2 +MUG:4 +TEA:1 +PEN:2",
    ),
    entry_json("P2", "*KIT:1 +MUG:2/2 *KIT:1 +PEN:1", "*KIT:1 +PEN:1"),
  ]
  with_tool(() => {
    expect_report(entries, "--nearest", 1, """
      Order P1: partial
        P1          0001D006CTEA                 000001
        P1          0002Q001BKIT                 000002
        P1          0003I004CPEN                 000002
        P1          0004Q006CMUG                 000001
        To come back: MUG x2 from bundle KIT at line 1 of the amended order
        To come back: MUG x1 from bundle KIT at line 5 of the amended order
        New writer: 4 records, 0 picked units canceled
        Old writer: 10 records, 7 picked units canceled
        Final orders: different
          Only with the new writer: KIT x1 (MUG x1)
          Only with the new writer: KIT x2 (MUG x6, PEN x2, TEA x1)
          Only with the old writer: KIT x2 (MUG x4, PEN x2, TEA x1)

      Order P2: partial
        To come back: MUG x2 from bundle KIT at line 1 of the amended order
        New writer: 0 records, 0 picked units canceled
        Old writer: 6 records, 2 picked units canceled
        Final orders: different
          Only with the new writer: KIT x1 (MUG x2)

      2 orders: 0 amended, 0 unchanged, 2 partial, 0 refused

      """)
  })
}

test "a return gives its bundle's line just if the amended order has several of that SKU"
    with scenarios {
  entries = [
    entry_json("R1", "JAM:1 TV:1 *KIT:1 +MUG:2/2 *KIT:1 +MUG:2/1", "*KIT:1 +MUG:2"),
    entry_json("R2", "*KIT:1 +MUG:2 *KIT:1 +MUG:2/2 KIT:1/1", "KIT:1"),
    entry_json(
      "R3",
      "*KIT:1 +MUG:3/3 *BOX:1 +CUP:2/2",
      "*KIT:1 +PEN:1 *KIT:1 +MUG:2 *BOX:1 +CUP:1",
    ),
  ]
  with_tool(() => {
    expect_report(entries, "--nearest", 1, """
      Order R1: partial
        R1          0001D002LTV                  000001
        R1          0002D001LJAM                 000001
        R1          0003Q004CMUG                 000001
        To come back: MUG x1 from bundle KIT at line 3 of the amended order
        New writer: 3 records, 0 picked units canceled
        Old writer: 8 records, 3 picked units canceled
        Final orders: different
          Only with the new writer: KIT x1 (MUG x1)

      Order R2: partial
        R2          0001D002CMUG                 000002
        R2          0002D001BKIT                 000001
        To come back: MUG x2 from bundle KIT
        New writer: 2 records, 0 picked units canceled
        Old writer: 6 records, 3 picked units canceled
        Final orders: different
          Only with the new writer: KIT x1 (MUG x2)

      Order R3: partial
        R3          0001I001BKIT                 000001
        R3          0002I002CPEN                 000001
        To come back: MUG x1 from bundle KIT at line 3 of the amended order
        To come back: CUP x1 from bundle BOX
        New writer: 2 records, 0 picked units canceled
        Old writer: 10 records, 5 picked units canceled
        Final orders: different
          Only with the new writer: BOX x1 (CUP x2)
          Only with the new writer: KIT x1 (MUG x3)
          Only with the old writer: BOX x1 (CUP x1)
          Only with the old writer: KIT x1 (MUG x2)

      3 orders: 0 amended, 0 unchanged, 3 partial, 0 refused

      """)
  })
}

test "picks don't count outside their bundle, and an order with no records is still partial"
    with scenarios {
  entries = [
    entry_json("W1", "*KIT:1 +MUG:2/2 +TEA:4", "*KIT:1 +TEA:4 MUG:2"),
    entry_json("W2", "TEA:3/3 JAM:4", "TEA:2 JAM:4"),
  ]
  with_tool(() => {
    expect_report(entries, "--nearest", 1, """
      Order W1: partial
        W1          0001I004LMUG                 000002
        To come back: MUG x2 from bundle KIT
        New writer: 1 record, 0 picked units canceled
        Old writer: 6 records, 2 picked units canceled
        Final orders: different
          Only with the new writer: KIT x1 (MUG x2, TEA x4)
          Only with the old writer: KIT x1 (TEA x4)

      Order W2: partial
        To come back: TEA x1
        New writer: 0 records, 0 picked units canceled
        Old writer: 4 records, 3 picked units canceled
        Final orders: different
          Only with the new writer: TEA x3
          Only with the old writer: TEA x2

      2 orders: 0 amended, 0 unchanged, 2 partial, 0 refused

      """)
  })
}

test "a nearest order that a record can't hold is refused" with scenarios {
  entries = [
    entry_json("L1", "PIN:700000/700000", "PIN:600000 PIN:399999"),
    entry_json("L2", "PIN:700000/700000 JAM:1", "PIN:500000 PIN:500000"),
  ]
  with_tool(() => {
    expect_report(entries, "--nearest", 1, """
      Order L1: partial
        L1          0001Q001LPIN                 999999
        Nothing to come back
        New writer: 1 record, 0 picked units canceled
        Old writer: 3 records, 700000 picked units canceled
        Final orders: different
          Only with the new writer: PIN x999999
          Only with the old writer: PIN x399999
          Only with the old writer: PIN x600000

      Order L2: refused
        Line 1, PIN: can't be lowered to 500000, with 700000 of 700000 picked
        No nearest order: it would pass 999 lines, or 999999 on a line
        New writer: 0 records, 0 picked units canceled
        Old writer: 4 records, 700000 picked units canceled
        Final orders: different
          Only with the new writer: JAM x1
          Only with the new writer: PIN x700000
          Only with the old writer: PIN x500000
          Only with the old writer: PIN x500000

      2 orders: 0 amended, 0 unchanged, 1 partial, 1 refused

      """)
  })
}

test "only with --nearest does a refusal say, once, that there's no nearest order" with scenarios {
  entries = [entry_json("T1", "PIN:700000/700000 TEA:2/1", "PIN:500000 PIN:500000")]
  no_nearest = "  No nearest order: it would pass 999 lines, or 999999 on a line\n"
  stdout = """
    Order T1: refused
      Line 1, PIN: can't be lowered to 500000, with 700000 of 700000 picked
      Line 2, TEA: can't be removed, with 1 of 2 picked
      No nearest order: it would pass 999 lines, or 999999 on a line
      New writer: 0 records, 0 picked units canceled
      Old writer: 4 records, 700001 picked units canceled
      Final orders: different
        Only with the new writer: PIN x700000
        Only with the new writer: TEA x2
        Only with the old writer: PIN x500000
        Only with the old writer: PIN x500000

    1 order: 0 amended, 0 unchanged, 0 partial, 1 refused

    """
  with_tool(() => {
    expect_report(entries, "--nearest", 1, stdout)
    expect_report(entries, "", 1, stdout.replace(no_nearest, "").replace(" 0 partial,", ""))
  })
}

test "--nearest doesn't let a bundle become a loose item" with scenarios {
  with_tool(() => {
    expect run_requests([entry_json("K1", "*KIT:1 +MUG:1/1", "KIT:1")], "--nearest --out records")
      == becomes_loose("K1", "KIT")
    expect read_file("records") == earlier_records
  })
}

test "if a SKU is both a bundle and a loose item, a request that's sent again may be wrong input"
    with scenarios {
  requested = "KIT:2 KIT:2"
  with_tool(() => {
    first = entry_json("K1", "*KIT:1 +MUG:1/1 KIT:5/5 KIT:1", requested)
    expect run_requests([first], "--nearest --out records").exit_code == 1
    expect read_file("records") == "K1          0001D004LKIT                 000001\n"

    again = entry_json("K1", "*KIT:1 +MUG:1/1 KIT:5/5", requested)
    expect run_requests([again], "--nearest") == becomes_loose("K1", "KIT")
  })
}
