# Notes

## Open questions about the spec
There are none.

## Rules that must always hold
1. A breeding from an earlier lactation never counts toward this one, and none from this one is lost.
2. A treatment holds her milk from its first dose through the last day of withholding, whether or not
   she calves meanwhile. One with days after calving holds it without a break until both its periods
   have run out, and only a calving ends its wait. Neither holds it any longer, and no dry-off or loss
   ever changes a hold.
3. A query that mixes up dates, durations and counts is rejected before anything runs, and I'm shown
   where. One that's accepted never meets a value of the wrong type.
4. No record and no line of a query is ever lost in silence. That holds however the line before it ends,
   and for a row with a date that's joined to its header. If a file that's needed is missing, a file
   can't be read, or a row or a header is wrong, I'm told where, and get no lists at all. A wrong row or
   header is reported at the line where it begins.
5. A list is never left without its `where` because a `let` took it.
6. A day's lists count only what had happened by that day.
7. No list is ever made from records in which a cow has two calvings 1 to 30 days apart.
8. A cow that has calved is either milking or dry, never both. A dry-off from an earlier lactation
   never makes her dry in this one.
9. A pregnancy that a cow has lost never counts as found pregnant, and no breeding is ever both found
   pregnant and found open. A loss changes no other breeding and starts no lactation, and a dry cow
   stays dry.

## Other rules
### Files
- A file needs its header even if it has no rows, and can't have one of its own columns twice, even an
  optional one. A file with no header, or just empty lines, is reported at line 1.
- A row needs as many cells as the header, unless they're all blank. Spaces around a cell are dropped.
- A CR alone, U+0085, U+2028 and U+2029 count as line breaks. A quoted cell may have line breaks or
  commas, but is refused if it has both, even in a header. Outside quotes, a CR alone is refused, and so
  are the other three if a comma follows in their row.
- A file that isn't UTF-8 is reported with no line. One that another program is still writing is read as
  it stands, with no warning.
- A record file can't be a link that leads out of its folder, though the folder may be a link. A
  dryoffs.csv that's a link to nowhere is a file that can't be read.
- `dry`, `milking` or `dried_off` in a comment or in quotes doesn't make dryoffs.csv needed.

### Records
- Tags are matched without regard to case, and 7 and 007 are different tags. A tag can't be used for two
  cows, even if one has left.
- A calving, a breeding, a dry-off or a first dose is refused if it's before the cow's birth or after
  she left, and so is a calving on the day of her birth.
- A `left` that's yet to come isn't warned of.
- Each row of breedings.csv is a breeding of its own, with its own check and loss, even if it repeats
  another. A loss stays in its breeding's lactation, and may come after a later breeding or calving.
- Of two breedings or treatments on one day, the one that's lower in its file is the later.
- A treatment is refused if either period runs past the year 9999, whatever the day of the lists. While
  the records have no calving for it, its days after calving are counted from its first dose for this.
- If cows.csv has a wrong row, the other files' problems aren't reported until it's mended.
- A row that's refused for its tag, its date or its cells doesn't make another calving too close, and
  isn't its lactation's first dry-off. A calving that's only too close itself still counts. Each dry-off
  in lactation 0 is reported once, as having no earlier calving.

### Queries
- A query file is checked whole, even with `--list`, and one mistake is reported at a time. It needs at
  least one list, and no two may have the same title. Titles are matched without regard to case.
- If `--list` is given twice, the last one counts.
- A `let` has to come above its uses, and can't reuse a name.
- A number with a comma in it, such as 1,000, is a mistake. Two numbers are written as `1, 2`.
- Texts that only look alike aren't equal, as when one has a no-break space or an invisible character.
- Text sorts without regard to case, and digits at its end sort as a number: 9, 10, B9, B10.
- Sorting by a quoted text sorts by that text, and not by the column with that heading, so it changes
  nothing.
- A dot on a series leaves out missing values, and has each record once. The sum of nothing is zero.
- A dot on `lactations` joins each one's values as they are. So after `let drugs = treatments.drug`,
  `lactations.drugs` has a treatment that carried over twice, and `lactations.treatments.drug` once.
- To protect the stack, an expression is refused if it nests about 200 deep or chains about 1,000
  operators, and a run stops if definitions lead through about 2,000 levels.
