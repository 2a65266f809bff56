# Notes

## Open questions about the spec
- **Is a vertical tab or a form feed a line break?** They aren't among those that the owner named, so
  we say no. If an editor shows one as the end of a line, a comment or a cell still runs on past it.

## Rules that must always hold
1. A breeding from an earlier lactation never counts toward this one, and none from this one is lost.
2. A treated cow is on hold from her first dose through the last day of withholding, and no longer,
   whether or not she calves meanwhile.
3. A query that mixes up dates, durations and counts is rejected before anything runs, and I'm shown
   where. One that's accepted never meets a value of the wrong type.
4. A record is never dropped in silence. If a file is missing or a row is wrong, I'm told where, and
   get no lists at all.
5. A day's lists count only what had happened by that day.
6. No line of a query and no row of my records is lost in silence because of how the line before it
   ends.
7. No list is ever made from records in which a cow has two calvings 1 to 30 days apart.

## Other rules
- All four files have to exist, with each of their columns once, even if they have no rows.
- A row needs as many cells as the header, unless they're all blank.
- Tags and titles are matched without regard to case, and spaces around a cell are dropped. 7 and 007
  are different tags. A tag can't be used for two cows, even if one has left.
- A calving, a breeding or a first dose is refused if it's before the cow's birth or after she left,
  and so is a calving on the day of her birth.
- A quoted cell may have line breaks or commas, but is refused if it has both, even in a header. A CR
  alone, U+0085, U+2028 and U+2029 count as line breaks.
- Outside quotes, a CR alone is refused. So are the other three, if a comma follows in their row.
- If cows.csv has a wrong row, the other files' problems aren't reported until it's mended.
- Of two breedings or treatments on one day, the one that's lower in its file is the later.
- A calving row that's refused for its tag, its date or its cells doesn't make another too close. One
  that's only too close itself does.
- Text sorts without regard to case, and digits at its end sort as a number: 9, 10, B9, B10.
- A dot on a series leaves out missing values, and has each record once. The sum of nothing is zero.
- A dot on `lactations` joins each one's values as they are. So after `let drugs = treatments.drug`,
  `lactations.drugs` has a treatment that carried over twice, and `lactations.treatments.drug` once.
- A record file can't be a link that leads out of its folder, though the folder may be a link.
- A query file is checked whole, even with `--list`, and one mistake is reported at a time. It needs at
  least one list, and no two may have the same title.
- A number with a comma in it, such as 1,000, is a mistake. Two numbers are written as `1, 2`.
- A `let` has to come above its uses, and can't reuse a name.
- To protect the stack, an expression is refused if it nests about 200 deep or chains about 1,000
  operators, and a run stops if definitions lead through about 2,000 levels.
