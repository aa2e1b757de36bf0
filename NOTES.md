# Notes

## Rules that always hold
1. Applying an accepted amendment gives exactly the items and quantities that I requested.
2. Units that are already picked are never canceled, with or without `--nearest`.
3. No step leaves a component without its bundle, or puts it under another bundle, with or without
   `--nearest`.
4. An order that I didn't change gets no records.
5. A request is refused only if there's no way to meet it without canceling picked units, and then
   the order gets no records.
6. No record goes out until the old reader has confirmed every order in the file. For an accepted order
   it must get the same goods from both writers' records, and for a partial one it must reach the
   nearest order from the new writer's.
7. No run replaces a bundle with a new loose line of the same SKU.
8. When a run exits with 0 or 1, the records haven't replaced the report or been mixed with it.
9. After exit code 0, 1 or 5, my `--out` file holds just this run's records, with no exception for help.
   After 2, 3 or 4, the run hasn't changed it. This covers only an ordinary file that nothing else
   writes to.
10. A partial order holds every unit that I requested. Its only other units are already picked, and
    are just those listed to come back. Each return from a bundle points to just one bundle in the
    amended order, and that bundle holds those picked units.
11. Once a partial order's records have been applied, the same request gets no more records.
12. A line that I request at 0 adds nothing to the order, and no record has a quantity of 0.

## Other rules
- The widths of a record's fields are the program's only limits on size.
- The sequence of lines is no part of a request, so one that only rearranges lines is unchanged.
- Picks never pass between lines. Merging two picked lines of one SKU, or moving a picked component out
  of its bundle, is refused.
- Changing a bundle's quantity doesn't change its components'. So lowering KIT x2 to x1 is accepted,
  picked or not, when the request keeps the components' totals.
- Lines that stay keep their sequence. A new line goes after the line before it in the request, or
  after the whole bundle if that's a bundle.
- Deletions come first, from the bottom up, and then insertions and new quantities, from the top down.
- A line only matches one with the same SKU and kind, and a component only within its own bundle.
  SKUs are compared exactly, including their case.
- Two lines with one SKU stay two lines. The match that cancels picks on the fewest lines is chosen,
  and a refusal lists those lines, numbered as in the current order. Where matches are equally good,
  the choice is arbitrary, but the same on every run.
- A bundle has no picks of its own, and may have no components.
- An empty `requested` list cancels the whole order. A missing one is an error.
- A file is wrong input if it has an unknown field, or lists an order twice.
- In the rule against a bundle that would become a loose item, picks make no difference, components
  aren't loose items, and `"components": []` is a bundle. The message names the first such order, and
  the first such SKU among its requested loose items.
- The message for a bundle at 0 with a component above 0 names the order, its first such bundle, and
  that bundle's first such component.
- `--out` replaces its file, even with nothing if there are no records. A file with the same bytes as
  the input counts as the file of requests.
- `--out` is compared with standard output before the requests are read. /dev/tty counts as standard
  output whenever that's a terminal, and any name or link for /dev/null counts as /dev/null. If
  standard output was itself opened as /dev/tty, the terminal's own name isn't recognized.
- If the disk fails once the new records are in `--out`, as their folder is synced, they count as saved.
  The run goes on, and warns that a power cut could undo the save. If the file can't even be read
  back then, the run can't tell that it was replaced, and exits with 3.
- A run that's killed as it saves may leave a hidden, partial `.FILE.….saving~` beside the records.
- Each call of the old writer or reader gets 60 seconds, and the run fails if one takes longer.

## The nearest order
- Each loose SKU is taken by itself. If its requested lines can be had without canceling picks, it gets
  them. Otherwise its current lines stay, and their total becomes the larger of its requested and picked
  totals. Units come off from the last line up, never below a line's picks, and a line that reaches 0 is
  deleted. Extra units go on the last line. What's picked beyond the requested total is to come back.
- The bundles of each SKU are taken together. If they can't be had as requested, as many as possible are
  paired with requested ones, so as to leave the fewest units to come back, and then the fewest records.
  A tie goes the same way on every run, without regard to the limits on lines and units.
- A paired bundle takes the requested quantity, and each SKU among its components goes as a loose one
  does. A leftover requested bundle is inserted. A leftover current bundle is deleted if it has no picks.
  Otherwise it keeps only its picked units, which all come back.
- Picked units count only where they are: among the loose items, or in their own bundle.
- If a new line's neighbor in the request is of a SKU that keeps its current lines, the new line goes
  where it would if that SKU's lines had been matched as requested.
- The report lists what's to come back in the sequence of each SKU's first line in the current order,
  among the loose items or in that bundle, even if that line is deleted.
