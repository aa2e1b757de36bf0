# Reviews

## 2027-01-09, of e01b6a6 (a requested quantity of 0)
**No bug was found.**

### What was tried, on the built program
- The 23 given cases, and about 59,000 random small orders with repeated SKUs, bundles, picks and zeros,
  with and without `--nearest`. A separate reader replayed the saved records, and a model that tries every
  pairing gave the same goods, returns and numbers of records and refusals. Taking the zeros out changed
  nothing. Some 17,000 partial orders were sent again, and none got more records.
- Odd JSON: `-0`, `0.0`, exponents, huge numbers, nulls, repeated and misspelled fields, punctuation in a
  SKU, a byte-order mark, and a file that's empty, cut short or doubled.
- `--out` as a link, a pipe, a folder, a full device, the input, and a file replaced during the run. Six
  runs at once, closed streams, the program piped into itself, signals, a killed Python, and too little
  memory or too few descriptors. No run that failed before saving exited with 0, 1 or 5.
- The edges of 999 lines and 999,999 units, 999 ties, 300 orders of 999 lines (7 s), and 100,000 orders
  (19 s, 650 MB). The slowest order took 4.7 s with `--nearest`, where README.md said a second or two: one
  bundle of 998 lines of a SKU, each of n + 2 units with n + 1 picked, for n from 998 down to 1, and a
  request for 1 to 998 units.

### For the owner to decide
Each of these is as README.md or NOTES.md says, but could hurt. The likeliest comes first.
1. **A bundle at 0 with a component above 0 holds up its whole file,** with exit code 2. If the shop zeroes
   only the bundle's line, the ticket's trouble remains for bundles. This is NOTES.md's open question.
2. **Requests that are filtered through a pipe can be overwritten.** `sed s/A100/Z100/ in.json | amend -
   --out in.json` replaces in.json with the records, with no warning.
3. **Old records can be in the file after exit code 0 or 1,** so that a script would send them twice.
   `--help` beside `--out` exits with 0 and leaves them. If `link` leads to records.txt, `--out link
   2>>records.txt` adds the new records after the old ones, though `--out records.txt` there replaces them.
4. **A forgotten `components` isn't caught if the order also has a loose item of that SKU.** With a bundle
   KIT (MUG 2) and a loose KIT 3, a request for KIT 1, meant as the bundle, and KIT 0, meant as the loose
   item, deletes the bundle and lowers the loose item to 1. It exits with 0.
5. **A bundle can be lowered though all of it is picked.** KIT x2 with MUG 2 (2 picked) becomes KIT x1 with
   MUG 2, if the request keeps the component's total. It exits with 0, and nothing is to come back.
6. **`--nearest` doesn't say when a limit made it refuse.** With three lines of TEA 2 (1 picked), a request
   for TEA 999,999 and TEA 9 only gets "Line 2, TEA: can't be removed". The three lines could hold those
   units, but the rule puts all the extra ones on the last.
