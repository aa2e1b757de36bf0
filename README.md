# amend
Writes a warehouse's order amendments as position-based fixed records. It replaces a Python writer
that cancels and resends every line: `amend` makes the fewest edits that give the requested goods,
and refuses a request that would cancel picked units. It also runs the old writer, and has the old
reader apply both writers' records, so that you can compare the final orders.

## Running it
Building needs Python 3.11 or later and a C compiler. Keep the whole out/ folder together.

    stet release -o out/amend
    out/amend example/requests.json --out records.txt

That saves the records in records.txt, and prints [a report](example/report.txt), which begins:

    Order A100: amended
      A100        0001D001LJAM                 000001
      A100        0002Q001LTEA                 000004
      A100        0003I004CSPOON               000002
      New writer: 3 records, 0 picked units canceled
      Old writer: 8 records, 5 picked units canceled
      Final orders: the same items and quantities

    Order A101: refused
      Line 1, TEA: can't be lowered to 2, with 3 of 5 picked

Without `--out`, it only reports. `-` reads the requests from standard input.

| Exit code | Meaning |
|-|-|
| 0 | Every request was accepted. |
| 1 | Some were refused, as in the example. The others' records were saved. |
| 2 | The command line or the input is wrong. Nothing was saved. |
| 3 | The records couldn't be saved, or the report couldn't be printed after they were. |
| 4 | The old programs disagreed with the new writer, or didn't answer. Nothing was saved. |

## The input
It's a JSON list like [example/requests.json](example/requests.json). Each entry has an `order` id,
its `current` lines as the warehouse holds them, and all the `requested` lines that it should have.
A line has a `sku` and a `quantity`, and a bundle also has `components`, whose quantities are the
total units to pick. Each current item and component has to say how many are `picked`.

The [record's fields](legacy/records.py) allow 999 lines in an order (counting components),
quantities from 1 to 999,999, and ids of 12 and SKUs of 20 ASCII characters with no spaces.

## How sure it is
**Proved**
- Once lines are matched, every edit has the right position: making the edits one after another
  gives exactly the planned lines.
- An order whose requested goods are the ones it holds gets no records, and nor does a refused one.
- No edit that passes the writer's check cancels a picked unit, leaves a component without its
  bundle, or puts it under another.

**Checked on every run,** before anything is saved
- Each amendment's edits pass that check, and give exactly the requested items and quantities. It's
  proved that no amendment can skip this. If one failed, the program would panic (exit code 101).
- The old reader, given the very records that will be saved, reaches the same lines with no picks
  canceled. For an accepted request, the old writer's records give the same goods.

**Only tested**
- That a request is refused only when it has to be, and that the edits are the fewest. A model
  that tries every match agrees on generated orders.
- Deciding whether two orders hold the same goods, which the proofs and checks above rely on.
- Reading the JSON, spelling the records, the report, and all of the Python.
- That a crash leaves the records file either as it was or complete.

An order of 999 lines that all have one SKU takes under a second. A file of 100,000 six-line orders
takes about a minute and 600 MB.

## The code
legacy/ has the old writer, the old reader and the record layout, which src/legacy.py calls in a
sandbox. In src/, a request goes through input, matching (which line becomes which), plan (positions
and sequence), amendment (the check), records, comparison and report.
