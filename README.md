# amend
`amend` writes the records that tell a warehouse how to change an order. You give it each order as it
stands and as you want it. It makes the fewest edits that give the requested goods, and refuses a request
that would cancel units that have already been picked.

It replaces a Python program, the old writer, which cancels every line and sends it again. `amend` runs
that too, and has the warehouse's old reader apply both writers' records, so that you can compare them.

## An example
Build the program, which needs Python 3.11 or later and a C compiler. If you move it, keep the whole out/
folder together.

```sh
stet release -o out/amend
```

Order A1 holds one jam and five teas, and three of the teas have been picked. The customer now wants four
teas and two mugs.

```sh
cat > requests.json <<'END'
[{
  "order": "A1",
  "current": [{"sku": "JAM", "quantity": 1, "picked": 0}, {"sku": "TEA", "quantity": 5, "picked": 3}],
  "requested": [{"sku": "TEA", "quantity": 4}, {"sku": "MUG", "quantity": 2}]
}]
END
out/amend requests.json --out records.txt
```

That prints this report, and saves its three records in records.txt, for you to send to the warehouse.

```text
Order A1: amended
  A1          0001D001LJAM                 000001
  A1          0002Q001LTEA                 000004
  A1          0003I002LMUG                 000002
  New writer: 3 records, 0 picked units canceled
  Old writer: 4 records, 3 picked units canceled
  Final orders: the same items and quantities

1 order: 1 amended, 0 unchanged, 0 refused
```

Without `--out`, it only prints the report. With `-` in place of the file's name, it reads the requests
from standard input. [example/requests.json](example/requests.json) is a longer example, with a bundle and
a refusal, and [example/report.txt](example/report.txt) is its report.

## Reading a record
Each record makes one edit. These are the fields of `A1          0002Q001LTEA                 000004`.

| Columns | Here | Meaning |
|-|-|-|
| 1-12 | `A1` | The order's id, padded with spaces. |
| 13-16 | `0002` | The record's number among that order's records. |
| 17 | `Q` | `I` inserts a line, `D` deletes one, and `Q` sets its quantity. |
| 18-20 | `001` | The line's position, from 1, in the order as the earlier records left it. |
| 21 | `L` | `L` is a loose item, `B` a bundle, and `C` a component of the nearest bundle above it. |
| 22-41 | `TEA` | The SKU, which is the product's code, padded with spaces. |
| 42-47 | `000004` | The line's new quantity, or for `D` the quantity that it had. |

The tea was on line 2, but the first record deleted the jam above it, so this one finds it on line 1.

## Reading the report
An order is **amended** if it gets records, and **unchanged** if it already holds the requested goods.
It's **refused** if the request can't be met without canceling picks. It then gets no records at all, and
the report lists the lines that are in the way. The file's other orders go ahead.

    Order A101: refused
      Line 1, TEA: can't be lowered to 2, with 3 of 5 picked

The lines that follow compare the new writer, which is `amend`, with the old one. No number in the report
has a separator, so its last line may begin `1200 orders: 1200 amended`.

## The input
The input is a JSON list. Each entry has an `order` id, its `current` lines as the warehouse holds them,
and all the `requested` lines that it should have. A line has a `sku` and a `quantity`. A bundle also has
a list of `components`, whose quantities are the total units to pick. Each current loose item and
component has to say how many are `picked`.

An order may have 999 lines, counting components, and quantities from 1 to 999,999. An id may have 12
ASCII characters and a SKU 20, with no spaces. If anything in the file is wrong, none of it is amended.

**A requested quantity of 0** means that the line isn't wanted, and the request goes just as if you'd left
that line out. It doesn't count as a line, here or below, but still needs a valid SKU. A 0 says nothing
about any other line, so a wanted bundle whose components are all at 0 stays, with no components. To drop
a bundle, put its components at 0 too, or leave them out. A component above 0 under a bundle at 0 is
wrong input.

**A bundle can't become a loose item in one run.** A request is wrong input if, for any SKU, it has both
fewer bundle lines and more loose item lines than its current order. That catches a bundle whose
`components` is forgotten or `null`. If you do mean it, remove the bundle in one run and add the item in
the next.

A forgotten `components` can still go unnoticed where the order also has a loose item of that SKU. If an
order holds a bundle KIT and a loose KIT, a request for just one line of KIT with no `components` is taken
to mean the loose item, and to drop the bundle.

## Getting as near as the picks allow
With `--nearest`, a request that would be refused is **partial**, and gets records for the nearest order.
That holds every unit that you requested, and otherwise only picked units, which are to come back as a
return. If an order holds TEA 5 (3 picked), JAM 1 and TV 1, a request for TEA 2 and JAM 4 gives:

    Order A1: partial
      A1          0001D003LTV                  000001
      A1          0002Q001LTEA                 000003
      A1          0003Q002LJAM                 000004
      To come back: TEA x1

The comparison follows, with the old writer given your original request, and the totals count the partial
orders too. [NOTES.md](NOTES.md#the-nearest-order) has the rules for repeated SKUs and for bundles.

A request is still refused if its nearest order wouldn't fit the records. Its refused changes are then
followed by:

      No nearest order: it would pass 999 lines, or 999999 on a line

A return from a bundle names that bundle. If the order has more than one bundle of that SKU once this
run's records have been applied, picked or not, it also gives the position of the bundle's own line then:

      To come back: MUG x1 from bundle KIT at line 3 of the amended order

**A bundle that's kept only for its picks keeps its quantity.** Canceling KIT x5, with one MUG picked,
leaves KIT x5 (MUG x1), and only the mug is listed to come back.

Where one SKU is both a bundle and a loose item, a request that you send again after a partial order may
be wrong input. The partial order can keep a picked bundle and delete a loose line, so that the same
request now seems to turn the bundle into a loose item. Take that request out of the file, as it would
have got no more records.

## Running it from a script
| Exit code | Meaning |
|-|-|
| 0 | Every request was accepted, so each order is amended or unchanged. |
| 1 | Some orders were refused, or are partial, even with no records. The records of all but the refused ones were saved. |
| 2 | The command line or the input is wrong, or help was asked for beside `--out`. Nothing was saved. |
| 3 | The records couldn't be saved. |
| 4 | The old programs disagreed with the new writer, crashed or didn't answer. Nothing was saved. |
| 5 | The report couldn't be printed. Any records were saved, and some orders may be refused or partial. |
| 101 | The program has a bug. |
| 102 | The run ran out of memory. If that happens while it's calling the old programs, it exits with 4. |

**Send the `--out` file after exit code 0, 1 or 5, and never otherwise.** It then holds just this run's
records. After 2, 3 or 4 it's as it was, so it may hold records that you've already sent. That promise
covers only an ordinary file that nothing else writes to. `--out` may also be a pipe, or where standard
error goes, but a pipe keeps what it took before a failure, and an error message can land among the
records.

`--out` can't lead to the same place as standard output, where the report goes, unless that's /dev/null.
Nor can it be the file of requests, under any name or link, even if that's standard input and some of it
was already read. But **`--out` can replace requests that were changed on their way through a pipe,** as
in `sed s/A100/Z100/ in.json | amend - --out in.json`, since those can't be traced to their file.

`--help` and `-h` print the help and save nothing. They exit with 2 if any argument is `--out` or begins
with `--out=`, and otherwise with 0.

An order of 999 lines that all have one SKU takes up to about two seconds, or five with `--nearest`. A file
of 100,000 six-line orders takes up to a minute, and about 600 MB, or 800 MB if half are partial.

## What is proved, and what is only tested
### Proved
The proofs cover the work from a decoded request to its edits, for every order and request. They take the
current order and its picks as they were read, and an edit to work as src/edits.stet says.

- Both writers get just your requested lines above 0, with each component in its own bundle.
- An accepted request's edits give exactly the requested items and quantities. No other way of matching
  the lines takes fewer edits, and an unchanged order gets none.
- No edit cancels a picked unit, moves it to another line, or parts a component from its bundle, with or
  without `--nearest`.
- No saved amendment leaves its order with both fewer bundles and more loose lines of a SKU.
- A request is refused only if no series of safe edits could meet it, and its order then gets no records.
  The refusal lists the lines in the way of one matching, and no other matching would list fewer.
- `--nearest` only changes the decision on a request that would have been refused.
- A partial order holds at least the requested units of each SKU. Any other loose or component units are
  picked, and are just those listed to come back. For components, this is proved of the total over all
  bundles. Each return from a bundle points to a bundle that holds those picks.
- Deciding a request always ends, and can't crash unless memory or stack runs out.
- Unless a run crashes, it exits with 3 just when saving fails, and with 0, 1 or 5 when saving works. With
  `--out`, it skips saving only on exit code 2 or 4.

### Checked on every run
Before anything is saved, the old reader has to reach just the order that the new writer meant, with no
picks canceled. For an accepted request, the old writer's records have to give the same goods. It's proved
that no order skips this check.

### Only tested
- Reading the JSON is only tested, and so is that a valid file is never rejected. The check above starts
  from what was read, so it wouldn't notice a mistake there.
- Spelling the records, the report and the messages is only tested, as are the sequence of the records,
  where a new line goes, and the choice among exit codes 0, 1 and 5, or between 2 and 4.
- Tests show that a request with lines at 0 gets the same answer as one with them left out.
- Tests compare partial orders with a model that tries every pairing of bundles. They alone show that a
  partial order is the nearest one, that each bundle has its own requested components, that `--nearest`
  refuses only at the limits, and that the same request then gets no more records.
- What happens to files is only tested: that `--out` spares the requests and the report, that it gets the
  right records, and that a crash or a failing disk leaves it either as it was or complete.
- All of the Python is only tested, including that the old reader agrees about which edits are safe.

## The code
A request goes through these modules in src/, which main.stet runs.

| Module | Its job |
|-|-|
| input | It reads the JSON, and drops the lines at 0. |
| matching, assignment | They decide which current line becomes which requested line. |
| plan | It works out the positions, and a safe sequence for the edits. |
| amendment | It accepts or refuses the request, and tries the edits on a copy of the order. |
| pairing, nearest, partial | With `--nearest`, they pair the bundles, find each line's quantity and the returns, and try those edits. |
| records | It spells the edits as records. |
| comparison | It calls the old writer and the old reader, which are in legacy/, through src/legacy.py in a sandbox. |
| out_file, report | They check and save the `--out` file, and word the report. |

The rules are claimed in input.stet, amendment.stet, partial.stet, comparison.stet and main.stet, in the
terms that order.stet, edits.stet, contents.stet and score.stet define. The lemmas are in src/proofs/, and
proofs/found/ holds the prover's longer searches. `stet prove` proves the claims.

`stet test --scripts` runs the tests. Most modules have theirs beside them, and src/main.tests and
src/end_to_end/ run the whole command on a simulated machine. The scripts in test/ are for what only a
real machine shows, and each begins by saying what belongs in it.
