Order A100: amended
  A100        0001D001LJAM                 000001
  A100        0002Q001LTEA                 000004
  A100        0003I004CSPOON               000002
  New writer: 3 records, 0 picked units canceled
  Old writer: 8 records, 5 picked units canceled
  Final orders: the same items and quantities

Order A101: refused
  Line 1, TEA: can't be lowered to 2, with 3 of 5 picked
  New writer: 0 records, 0 picked units canceled
  Old writer: 2 records, 3 picked units canceled
  Final orders: different
    Only with the new writer: TEA x5
    Only with the old writer: TEA x2

Order A102: unchanged
  New writer: 0 records, 0 picked units canceled
  Old writer: 2 records, 2 picked units canceled
  Final orders: the same items and quantities

3 orders: 1 amended, 1 unchanged, 1 refused
