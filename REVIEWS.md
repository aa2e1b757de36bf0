# Reviews

## 2027-01-09, of 88f08fe (a second review, where the first didn't look)
**One bug was found.** It loses data, but takes an unlikely command. No wrong record or report was found.

### The bug
**`--out` replaces the file of requests, if that's standard input and some of it was already read.**

    echo '# export' > in.json
    echo '[{"order":"A1","current":[],"requested":[{"sku":"TEA","quantity":1}]}]' >> in.json
    { read -r header; tmp/main - --out in.json; } < in.json

- **Right answer:** exit code 2, "--out is the file of requests", and in.json as it was, as happens for
  `- --out in.json < in.json` with no header. NOTES.md says that `--out` "can't be the input file". Its one
  exception is for requests that come through a pipe, but here standard input is the file itself.
- **What it did:** exited with 0 and no warning. in.json held only A1's record, and the requests were gone.

### What else was tried, on a release build
- The report, on 24,000 random orders of up to 25 items and bundles, with and without `--nearest`. A separate
  script checked the refusals' line numbers, names and picks, both writers' counts, the "Only with" lines,
  the totals and the sequence of the records. For the half with no repeated SKUs, it also checked where new
  lines go and the list of returns. Reversing a file changed no order's answer. Some 12,800 partial orders,
  sent again, got no records and the same total to come back.
- The command line and its surroundings: 35 odd sets of arguments, hostile Python modules and variables, an
  empty environment, and the program moved, linked or without its folder. `--out` with hard, dangling and
  looping links, `..` after a link, and descriptors that weren't passed.
- Python or the command stopped for 70 s, kills during a save, non-blocking pipes, and readers that come late
  or leave early. The records file was always as it was or complete.
- JSON with escapes in names and values, control characters, UTF-16, a bundle in a bundle, a million
  brackets, and a SKU or a number of 20 MB.
- `--nearest` on each side of both limits, ten shapes of order with up to 999 bundles of one SKU (1.7 s at
  most), and 400,000 orders (18 s, 1 GB, in proportion to 100,000).

### For the owner to decide
These come after the six below. None breaks a written rule.
1. **A return doesn't say which of two like bundles it's from.** With KIT (MUG 2, 2 picked) and KIT (MUG 2,
   1 picked), a request for one KIT (MUG 2) with `--nearest` says "To come back: MUG x1 from bundle KIT".
   Taking it from the first would leave both bundles incomplete.
2. **A bundle that's kept only for its picks keeps its whole quantity.** With `--nearest`, canceling KIT x5
   (MUG 5 with 1 picked, TEA 10) leaves KIT x5 (MUG 1), and lists just the mug to come back. That matters if
   the bundle's own line is what's billed.
3. **The last line spells thousands in two ways,** as in "30,000 orders: 30000 amended, 0 unchanged, 0 refused".
   A script that reads the first number could work on small files, and go wrong from 1,000 orders up.

## 2027-01-09, of e01b6a6 (a requested quantity of 0)
**No bug was found.**

### What was tried, on the built program
- The 23 given cases, and about 59,000 random small orders with repeated SKUs, bundles, picks and zeros,
  with and without `--nearest`. A separate reader replayed the saved records, and a model that tries every
  pairing gave the same goods, returns and numbers of records and refusals. Taking the zeros out changed
  nothing. Some 17,000 partial orders were sent again, and none got more records.
- Odd JSON: `-0`, `0.0`, exponents, huge numbers, nulls, repeated and misspelled fields, punctuation in a
  SKU, a byte-order mark, and a file that's empty, cut short or doubled.
- `--out` as a link, a pipe, a folder, a full device, the input, and a file replaced during the run. Six
  runs at once, closed streams, the program piped into itself, signals, a killed Python, and too little
  memory or too few descriptors. No run that failed before saving exited with 0, 1 or 5.
- The edges of 999 lines and 999,999 units, 999 ties, 300 orders of 999 lines (7 s), and 100,000 orders
  (19 s, 650 MB). The slowest order took 4.7 s with `--nearest`, where README.md said a second or two: one
  bundle of 998 lines of a SKU, each of n + 2 units with n + 1 picked, for n from 998 down to 1, and a
  request for 1 to 998 units.

### For the owner to decide
Each of these is as README.md or NOTES.md says, but could hurt. The likeliest comes first.
1. **A bundle at 0 with a component above 0 holds up its whole file,** with exit code 2. If the shop zeroes
   only the bundle's line, the ticket's trouble remains for bundles. This is NOTES.md's open question.
2. **Requests that are filtered through a pipe can be overwritten.** `sed s/A100/Z100/ in.json | amend -
   --out in.json` replaces in.json with the records, with no warning.
3. **Old records can be in the file after exit code 0 or 1,** so that a script would send them twice.
   `--help` beside `--out` exits with 0 and leaves them. If `link` leads to records.txt, `--out link
   2>>records.txt` adds the new records after the old ones, though `--out records.txt` there replaces them.
4. **A forgotten `components` isn't caught if the order also has a loose item of that SKU.** With a bundle
   KIT (MUG 2) and a loose KIT 3, a request for KIT 1, meant as the bundle, and KIT 0, meant as the loose
   item, deletes the bundle and lowers the loose item to 1. It exits with 0.
5. **A bundle can be lowered though all of it is picked.** KIT x2 with MUG 2 (2 picked) becomes KIT x1 with
   MUG 2, if the request keeps the component's total. It exits with 0, and nothing is to come back.
6. **`--nearest` doesn't say when a limit made it refuse.** With three lines of TEA 2 (1 picked), a request
   for TEA 999,999 and TEA 9 only gets "Line 2, TEA: can't be removed". The three lines could hold those
   units, but the rule puts all the extra ones on the last.
