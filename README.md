# amend
Writes a warehouse's order amendments as position-based fixed records. It replaces a Python writer
that cancels and resends every line: `amend` makes the fewest edits that give the requested goods,
and refuses a request that would cancel picked units. It also runs the old writer, and has the old
reader apply both writers' records, so that you can compare the final orders.

## Running it
Building needs Python 3.11 or later and a C compiler. Keep the whole out/ folder together.

    stet release -o out/amend
    out/amend example/requests.json --out records.txt

That saves the records in records.txt, and prints [a report](example/report.txt), which begins:

    Order A100: amended
      A100        0001D001LJAM                 000001
      A100        0002Q001LTEA                 000004
      A100        0003I004CSPOON               000002
      New writer: 3 records, 0 picked units canceled
      Old writer: 8 records, 5 picked units canceled
      Final orders: the same items and quantities

    Order A101: refused
      Line 1, TEA: can't be lowered to 2, with 3 of 5 picked

No number in the report has a separator, so its last line may begin `1200 orders: 1200 amended`.

Without `--out`, it only reports. `-` reads the requests from standard input. `--out` can't
lead to the same place as standard output, where the report goes, unless that's /dev/null.

Nor can it be the file of requests, under any name or link, even if that's standard input and some of it
was already read. But **`--out` can replace requests that were changed on their way through a pipe,** as
in `sed s/A100/Z100/ in.json | amend - --out in.json`, since those can't be traced to their file.

| Exit code | Meaning |
|-|-|
| 0 | Every request was accepted. |
| 1 | Some were refused, as in the example, or partial. The records of all but the refused ones were saved. |
| 2 | The command line or the input is wrong, or help was asked for beside `--out`. Nothing was saved. |
| 3 | The records couldn't be saved. |
| 4 | The old programs disagreed with the new writer, crashed or didn't answer. Nothing was saved. |
| 5 | The report couldn't be printed. Any records were saved, and some requests may have been refused or partial. |
| 101 | A bug. |

**In a script, send the `--out` file after exit code 0, 1 or 5, and never otherwise.** It then holds
just this run's records. After 2, 3 or 4 it's as it was, so it may hold records that you've already sent.
That promise covers only an ordinary file that nothing else writes to. `--out` may also be a pipe, or
where standard error goes, but a pipe keeps what it took before a failure, and an error message can
land among the records.

`--help` and `-h` print the help and save nothing. They exit with 2 if any argument is `--out` or begins
with `--out=`, and otherwise with 0.

## Getting as near as the picks allow
With `--nearest`, a request that would be refused is **partial**, and gets records for the nearest order.
That holds every unit that you requested, and otherwise only picked units, which are to come back as a
return. If an order holds TEA 5 (3 picked), JAM 1 and TV 1, a request for TEA 2 and JAM 4 gives:

    Order A1: partial
      A1          0001D003LTV                  000001
      A1          0002Q001LTEA                 000003
      A1          0003Q002LJAM                 000004
      To come back: TEA x1

The comparison follows, with the old writer given your original request, and the totals count the
partial orders too. One makes the exit code 1, even if it has no records. A request is still refused if
its nearest order would pass 999 lines, or 999,999 on a line. Its refused changes are then followed by:

      No nearest order: it would pass 999 lines, or 999999 on a line

[NOTES.md](NOTES.md#the-nearest-order) has the rules for repeated SKUs and for bundles.

A return from a bundle names that bundle. If the order has more than one bundle of that SKU once this
run's records have been applied, picked or not, it also gives the position of the bundle's own line then:

      To come back: MUG x1 from bundle KIT at line 3 of the amended order

**A bundle that's kept only for its picks keeps its quantity.** Canceling KIT x5, with one MUG picked,
leaves KIT x5 (MUG x1), and only the mug is listed to come back.

Where one SKU is both a bundle and a loose item, a request that you send again after a partial order may
be wrong input. The partial order can keep a picked bundle and delete a loose line, so that the same
request now has fewer bundle lines and more loose lines (see below). Its whole file then exits with 2,
so take that request out. It would have got no more records.

## The input
It's a JSON list like [example/requests.json](example/requests.json). Each entry has an `order` id,
its `current` lines as the warehouse holds them, and all the `requested` lines that it should have.
A line has a `sku` and a `quantity`, and a bundle also has `components`, whose quantities are the
total units to pick. Each current item and component has to say how many are `picked`.

A requested quantity of 0 means that the line isn't wanted, and the request goes just as if you'd left
that line out. If an order holds TEA 5 and JAM 1, a request for TEA 5 and JAM 0 deletes JAM. A 0 says
nothing about any other line, so a wanted bundle whose components are all at 0 stays, with no components.
**To drop a bundle, put its components at 0 too,** or leave them out. A component above 0 is still wanted
and can't be without its bundle, so under a bundle at 0 it's wrong input.

A request is also wrong if, for any SKU, it has both fewer bundle lines and more loose item lines than its
current order, as when a bundle's `components` is forgotten or `null`. So really turning a bundle
into a loose item takes two runs: one that removes the bundle, and then one that adds the item.

The [record's fields](legacy/records.py) allow 999 lines in an order (counting components),
quantities from 1 to 999,999, and ids of 12 and SKUs of 20 ASCII characters with no spaces.
Requested lines at 0 don't count as lines, here or in the rule above, but still need a valid SKU.

## How sure it is
**Proved,** for every order and request

The proofs cover the work from the decoded request to the edits, which are the insertions, deletions and
new quantities that the records spell. They take the current order and its picks as they were read.
Reading the file, spelling the records and printing the report are only tested.

Your request
- Both writers get just your lines above 0, in your sequence, with your SKUs and quantities, and each
  component in its own bundle.
- A request with a component above 0 under a bundle at 0 reaches neither writer.

Amendments
- An accepted amendment's edits, made one after another, give exactly the requested items and quantities,
  with each component in the requested bundle. No other way of matching the lines takes fewer edits.
- No edit cancels a picked unit or moves it to another line, with or without `--nearest`.
- No edit leaves a component without its bundle or puts it under another, with or without `--nearest`.
- An unchanged order gets no records. Two orders count as the same just when each item, and each bundle
  with its components, is in one as often as in the other.
- No saved amendment leaves its order with both fewer bundle lines and more loose item lines of a SKU.

Refusals
- A request is refused only if no series of edits could meet it without canceling picks or breaking
  up a bundle on the way. Its order then gets no records.
- A refusal lists just the lines whose picks would be canceled by one way of meeting the request.
  No other way of matching the lines would list fewer.

With `--nearest`
- Only a request that would have been refused is decided any differently.
- A partial order holds every requested unit of each loose SKU. Any other loose units are picked, and
  are just those listed to come back.
- It holds the requested units of each component's SKU, plus those listed to come back, and no more are
  listed than are picked. This is proved of the total over all bundles, and only tested for each bundle.
- It has at least the requested quantity of each SKU's bundles.
- Each return from a bundle is tied to one bundle's own line in the amended order, and that bundle holds
  that many picked units of its SKU. Putting that into the report's words is only tested.

The run
- Deciding a request always ends. Neither that nor writing its records can crash, short of running out
  of memory or stack. This doesn't cover the old Python programs.
- The exit code is 3 just when saving the records fails, and 0, 1 or 5 if it works. With `--out`, saving
  is skipped only on exit code 2 or 4, even for `--help`. What saving leaves in the file is only tested.

The proofs take an edit to do what `edited` in src/edits.stet says, and to be allowed when `is_allowed`
says so. That the warehouse's reader agrees is checked or tested, as below.

**Checked on every run,** before anything is saved. It's proved that no order skips this.
- The old reader, given the records that are to be saved, reaches just the lines that the new writer
  meant, with no picks canceled. For a partial order, those lines are the nearest order.
- For an accepted request, the old writer's records give the same goods.

**Only tested**
- Decoding the JSON, and reading each order's id, current lines and picks from it. Both writers and the
  old reader start from what was read, so the check above wouldn't notice a mistake there.
- That a valid file isn't rejected as wrong input.
- That a request with lines at 0 gets the same report, records and exit code as one with them left out,
  that they don't count toward the 999, and that no record spells a quantity of 0.
- That no records delete a bundle and insert a loose item of its SKU, and that the message for such a
  request names the right order and SKU.
- That a partial order is the nearest one: which SKUs get their requested lines, which lines give up or
  take units, how bundles are paired, and that each bundle has its own requested components and returns.
  These are compared with a model that tries every pairing.
- That a return gives its bundle's line just when several have that SKU, and that taking the returns from
  where the report says leaves each requested bundle with just its requested units.
- That `--nearest` refuses only at the limits, and that once a partial order's records have been applied,
  the same request gets no more.
- That the old reader takes an edit with no picks canceled just when it's allowed.
- Where a new line goes among the others, and that deletions come first.
- Spelling the records, copying them into the file, the report, the choice among exit codes 0, 1 and 5
  or between 2 and 4, and all of the Python.
- That `--out` doesn't replace the requests or the report, and isn't mixed with the report.
- That a crash leaves the records file either as it was or complete, and that the exit code says which
  when a call of the disk fails.

An order of 999 lines that all have one SKU takes up to about two seconds, or five with `--nearest`. A file
of 100,000 six-line orders takes up to a minute, and about 600 MB, or 800 MB if half are partial.

## The code
legacy/ has the old writer, the old reader and the record layout, which src/legacy.py calls in a
sandbox. In src/, a request goes through input (which drops the lines at 0), matching (which line
becomes which, as solved by assignment), plan (positions and sequence), amendment (the check), records,
comparison and report. With `--nearest`, a refused one also goes through pairing (which bundle becomes
which), nearest (each line's quantity, and what's to come back) and partial (the check).

The rules are claimed in input.stet, amendment.stet and partial.stet, in the terms that edits.stet,
contents.stet and score.stet define. The lemmas are in src/proofs/, and proofs/found/ holds the prover's
longer searches.
