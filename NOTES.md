# Notes

## Open questions about the spec
- **Does an impossible date in a heading, such as 2027-02-30, count as a date?** We say that it doesn't,
  as everywhere else, so a heading such as `lot 1234-56-78` is accepted. A row that's joined to its
  header goes unnoticed if all its dates are impossible.

## Rules that must always hold
1. A breeding from an earlier lactation never counts toward this one, and none from this one is lost.
2. A treatment holds her milk from its first dose through the last day of withholding, whether or not
   she calves meanwhile. One with days after calving holds it without a break until both its periods
   have run out. Neither holds it any longer, and no dry-off ever changes a hold.
3. A query that mixes up dates, durations and counts is rejected before anything runs, and I'm shown
   where. One that's accepted never meets a value of the wrong type.
4. A record is never dropped in silence. If a file that's needed is missing, a file can't be read or a
   row is wrong, I'm told where, and get no lists at all.
5. A day's lists count only what had happened by that day.
6. No line of a query and no row of my records is lost in silence because of how the line before it
   ends. A row with a date is never lost in silence by being joined to its header.
7. No list is ever made from records in which a cow has two calvings 1 to 30 days apart.
8. A cow that has calved is either milking or dry, never both. A dry-off from an earlier lactation
   never makes her dry in this one.
9. A pregnancy that a cow has lost never counts as found pregnant, and no breeding is ever both found
   pregnant and found open.
10. A loss changes no other breeding, and no hold. It starts no lactation, and a dry cow stays dry.
11. Only a calving ends a treatment's wait, and a `lost` date doesn't. If a cow comes into milk after
    losing her calf, I enter that day as a calving too.
12. A list is never left without its `where` because a `let` took it.
13. A wrong row or header is always reported at the line where it begins.

## Other rules
- Every file but dryoffs.csv has to exist. A file needs its header even if it has no rows, and can't
  have one of its own columns twice, even an optional one. A file with no header, or just
  empty lines, is reported at line 1.
- A row needs as many cells as the header, unless they're all blank.
- Tags and titles are matched without regard to case, and spaces around a cell are dropped. 7 and 007
  are different tags. A tag can't be used for two cows, even if one has left.
- A calving, a breeding, a dry-off or a first dose is refused if it's before the cow's birth or after
  she left, and so is a calving on the day of her birth.
- A loss doesn't count on the lists of a day before it: the breeding is `found_pregnant`, `lost` is
  missing, and the loss is warned of. A `left` that's yet to come isn't warned of.
- Each row of breedings.csv is a breeding of its own, with its own check and loss, even if it repeats
  another.
- A loss stays with its breeding, in that breeding's lactation. It isn't refused for coming after a
  later breeding or calving.
- A treatment is refused if either period runs past the year 9999, whatever the day of the lists. While
  the records have no calving for it, its days after calving are counted from its first dose for this.
- A quoted cell may have line breaks or commas, but is refused if it has both, even in a header. A CR
  alone, U+0085, U+2028 and U+2029 count as line breaks.
- Outside quotes, a CR alone is refused. So are the other three, if a comma follows in their row.
- A vertical tab or a form feed isn't a line break, so a comment or a cell runs on past one.
- If cows.csv has a wrong row, the other files' problems aren't reported until it's mended.
- Of two breedings or treatments on one day, the one that's lower in its file is the later.
- A calving row that's refused for its tag, its date or its cells doesn't make another too close. One
  that's only too close itself does.
- A dry-off row that's refused for its tag, its date or its cells isn't its lactation's first. Each
  dry-off in lactation 0 is reported once, as having no earlier calving.
- `dry`, `milking` or `dried_off` in a comment or in quotes doesn't make dryoffs.csv needed. A link of
  that file's name that leads nowhere is a file that can't be read.
- A file that isn't UTF-8 is reported with no line. One that another program is still writing is read as
  it stands, with no warning.
- Texts that only look alike aren't equal, as when one has a no-break space or an invisible character.
- Sorting by a quoted text sorts by that text, and not by the column with that heading, so it changes
  nothing.
- If `--list` is given twice, the last one counts.
- Text sorts without regard to case, and digits at its end sort as a number: 9, 10, B9, B10.
- A dot on a series leaves out missing values, and has each record once. The sum of nothing is zero.
- A dot on `lactations` joins each one's values as they are. So after `let drugs = treatments.drug`,
  `lactations.drugs` has a treatment that carried over twice, and `lactations.treatments.drug` once.
- A record file can't be a link that leads out of its folder, though the folder may be a link.
- A query file is checked whole, even with `--list`, and one mistake is reported at a time. It needs at
  least one list, and no two may have the same title.
- A number with a comma in it, such as 1,000, is a mistake. Two numbers are written as `1, 2`.
- A `let` has to come above its uses, and can't reuse a name.
- To protect the stack, an expression is refused if it nests about 200 deep or chains about 1,000
  operators, and a run stops if definitions lead through about 2,000 levels.
