# herd

`herd` is a terminal command for a dairy herd's manager. It reads the herd's calving, breeding,
treatment and dry-off records, and prints lists of the cows that need attention, such as those that
are due for a pregnancy check or whose milk has to be dumped. You write the lists in a small query
language, and a query that mixes up dates, durations and counts is rejected before it runs.

The rules for lactations and held milk are proved, and so is that check of a query. Reading your files
and putting the lists together are only tested. [The last section](#whats-proved-and-whats-tested) says
just which is which.

## Printing the morning lists
The folder example/ has a query file and a small herd's records. From the top of this checkout, build
the program and print one of the lists:

    stet build
    tmp/main run example/morning.herd example/records --on 2027-01-06 --list "Dump milk"

The second command runs this query from example/morning.herd:

    list "Dump milk"
      where on_hold and milking
      show holds.drug as "drugs", milk_clear_on as "sell again on"
      sort by milk_clear_on

It prints this list:

    Lists for 2027-01-06, with 8 cows in the herd

    Dump milk: 2 cows
    cow  drugs          sell again on
    104  mastitis tube  2027-01-10
    101  dry cow tube   2027-01-14

Without `--list` it prints every list in the file, and without `--on` it uses today's local date. To
look for mistakes in a query file without reading any records, run:

    tmp/main check example/morning.herd

For your own herd, copy tmp/main to somewhere on your PATH as `herd`, and copy example/ to start from.
Put your own rows in its records, and run `herd run morning.herd records` in that folder each morning.

The command exits with 1 for a mistake in a query or a record, 2 for a wrong option or a file that it
can't read, and 3 if its output was lost. It never changes a file.

## Records
A **lactation** is the stretch from one calving to the next. Lactation 0 starts at a cow's birth, and
each calving starts the next one. A breeding from an earlier lactation never counts toward this one.

A **hold** is the time in which a treatment keeps her milk from being sold. It runs from the first dose
through the treatment's withholding period, which is the number of days after the last dose that you
enter. With a last dose on January 1 and 4 days, her milk can be sold on January 6. Calving doesn't end
a hold.

A **dry-off** is the day of her last milking in a lactation. She's dry from the next day until she
calves again.

### The files
The records are a folder of five CSV files in UTF-8, each with a header row. Rows and columns may be in
any order, and other columns are ignored. Lines end with LF or CR LF. Dates are written as 2027-01-06.

| File | Columns | May be blank |
|-|-|-|
| cows.csv | `cow` (her tag), `born`, `left` (her last day in the herd) | `left` |
| calvings.csv | `cow`, `date` | |
| breedings.csv | `cow`, `date`, `sire`, `checked` (a date), `result` (`pregnant` or `open`), `lost` (a date) | `sire`, `lost`, and `checked` with `result` |
| treatments.csv | `cow`, `drug`, `first_dose`, `last_dose`, `withholding_days`, `after_calving_days` | `after_calving_days` |
| dryoffs.csv | `cow`, `date` (the day of her last milking) | |

A wrong row or header is reported at the line where it begins, and then no lists are printed. Events
after the day of the lists are left out, with a warning in case a date is mistyped.

### Treatments
- **Enter the planned last dose** for a course of treatment that's under way.
- **Some labels have days after calving.** For one of "49 days after treatment, and 4 days after
  calving", enter 49 in `withholding_days` and 4 in `after_calving_days`. With a number there, even 0,
  the treatment waits for her first calving on or after the day of its first dose, and she stays on hold
  until that has happened. Milk is held through the later of `withholding_days` after the last dose and
  `after_calving_days` after that calving. A dry-off never changes a hold.
- **Only a calving ends a treatment's wait, and a `lost` date doesn't.** If a cow comes into milk after
  losing her calf, enter that day as a calving too. The breeding is then last lactation's, so look for
  losses in `lactations.breedings`, as the example does.
- **A treatment is in each lactation whose milk it holds,** and the day of a calving is the new one's.
  For just those that began in this one, write `treatments where first_dose >= started`.

### Breedings
- **Put a pregnancy check on the row of her latest breeding.** A breeding has one check, so a recheck
  replaces it, which changes the lists of earlier days.
- **When a cow loses her calf,** leave `result` as `pregnant`, and put the date in `lost`. From that day
  on, the breeding is `found_open` and isn't `found_pregnant`. The lists of earlier days don't change.
  The row is refused if `result` isn't `pregnant`, or if `lost` is before `checked` or after she left. A
  loss isn't a calving: it starts no lactation, and a dry cow stays dry.

### Calvings and dry-offs
- **A breeding or a dry-off on the day of a calving** belongs to the lactation that ends.
- **Twins go under one date,** even if they're born either side of midnight. A cow's calving rows of
  one day count as one calving. Two that are 1 to 30 days apart are refused, whatever the day of the
  lists, and the later is reported. At 31 days or more, they're two calvings.
- **A lactation has at most one dry-off,** and lactation 0 has none. Any other is refused, whatever the
  day of the lists. Of several, the first by date and then by line is the one that isn't reported.
  These two checks are skipped while calvings.csv has a wrong row.

### What may be left out
A folder may lack dryoffs.csv, unless any list or definition in the query file uses `dried_off`, `dry`
or `milking`, even with `--list`. If it's there but can't be read, that's always reported. With
dryoffs.csv, treatments.csv has to have `after_calving_days`. In a folder without dryoffs.csv, that
column is optional and counts if it's there. breedings.csv may always leave out `lost`.

If a file lacks its optional column, and has other headings that are ignored, one of those may be that
column, misspelt. So whenever lists are printed, the file gets a warning on standard error, which names
each ignored heading that isn't blank. The lists and the exit code are as they'd be without it. Adding
the column, even empty, ends the warning.

### Rare slips
If quotes make a row or a header run over several lines, and one of them is wrong on a later line, the
message gives that line too.

A file needn't end with a line break, so one that's cut short goes unnoticed if what's left is valid, as
when a last `49` days becomes `4`.

A row that's added to a header with no line break becomes part of the header. Every row has a date, so a
header is refused if any heading has a date anywhere in it, written as YYYY-MM-DD. An impossible date
isn't a date, so the heading `lot 1234-56-78` is accepted. A joined row with no date in that form goes
unnoticed, as when its only date is `1/5/2027` or the impossible `2027-02-30`.

## Queries
A query file has lists and definitions. They may be spread over lines as you like, and `#` starts a
comment that runs to the end of its line.

    let pregnant = last(breedings).found_pregnant

    list "Slower to settle than last time"
      where lactation >= 1 and not pregnant and count(breedings) > count(previous.breedings)
      show today - calved as "in milk", breedings.sire, previous.pregnant
      sort by count(breedings) descending, calved

`where`, `show` and `sort by` are each optional, and go in that order. The tag is always shown, and
breaks ties in the sorting.

### Types
| Type | Written as | Arithmetic |
|-|-|-|
| date | `2027-01-06` | date ± duration is a date, and date − date is a duration |
| duration | `32 days`, `3 weeks` | duration ± duration, and duration × count |
| count | `3` | `+`, `-` and `*` |
| text | `"Atlas"` | None. It's compared with `=` and `!=`, ignoring case |

Only values of the same type can be compared. Anything else is rejected, before any record is read:

    wrong.herd:1:19: can't compare a duration with a count
      | list "Late" where today - calved > 60
      |                   ^^^^^^^^^^^^^^^^^^^
      A duration has a unit, as in `30 days`, and a count has none.

From loosest to tightest, the operators are `where`; `or`; `and`; `not`; `= != < <= > >=`, `is missing`
and `is not missing`; `else`; `+ -`; `*`; and the dot.

### Names
| Of | Name | Meaning |
|-|-|-|
| the cow | `cow`, `born`, `age`, `today` | her tag, birth date and age, and the day of the lists |
| | `dry` | true from the day after a dry-off through the day before she next calves |
| | `milking` | whether she has calved and isn't dry. A heifer is neither |
| | `on_hold`, `holds` | whether her milk is held today, and the treatments that hold it |
| | `milk_clear_on` | the first day after all her holds so far, which may be past. Missing while any of them waits for her to calve |
| | `lactations`, `current` | all her lactations, and this one |
| a lactation | `lactation` | its number, which is how many recorded calvings came before it |
| | `started`, `calved` | the day it began. `calved` is missing for lactation 0 |
| | `dried_off` | its dry-off's date. Missing if there's none by today |
| | `ended`, `length` | the next calving, and the time until then or until today |
| | `breedings`, `treatments`, `previous` | its records, and the lactation before it |
| a breeding | `date`, `sire` | |
| | `checked`, `found_pregnant`, `found_open` | the date of its pregnancy check, and the result. A pregnancy that's been lost is found open |
| | `lost` | the date of its loss. Missing if there's none by today |
| a treatment | `drug`, `first_dose`, `last_dose`, `withholding` | |
| | `after_calving` | its days after calving, as a duration. Missing for a blank |
| | `clear_on` | the first day that it no longer holds her milk. Missing while it waits for her to calve |

**Use `on_hold` or `holds` to find held milk. `clear_on > today` misses a hold that's waiting for a
calving,** since a comparison with a missing date is false. So do `milk_clear_on > today` and
`max(holds.clear_on)`. And `last_dose + withholding` leaves out the days after calving.

A lactation's names mean the current one, unless they follow a dot, as in `previous.breedings`, or are
in the test of a `lactations where`. So to compare last lactation's breedings with its calving, write
`previous.breedings where date - previous.calved < 60 days`. A name that you define with `let` works
just like a lactation's, as in `previous.pregnant` or `lactations where pregnant`.

### Series
`lactations`, `breedings`, `treatments` and `holds` are series, oldest first.
- `where` picks from one, as in `treatments where drug = "penicillin"`.
- A dot takes a field from each record. `holds.drug` is a series of texts, and `lactations.breedings`
  is every breeding of her life.
- `count(…)`, `any(…)`, `first(…)`, `last(…)`, `min(…)`, `max(…)` and `sum(…)` give one value, as in
  `max(lactations.length)`.

### Missing values
A heifer has no `calved`, and a cow that hasn't been bred has no `last(breedings)`. Arithmetic on a
missing value is missing, and **every comparison with one is false**, even `!=`. A missing record's
tests are false and its series are empty. Ask with `calved is missing`, or put in another value with
`calved else born`. A missing value is shown as `-`, and sorted last.

### Slips in a query
A `where` that's written after `show` belongs to the last column, and doesn't pick the list's cows.

From a list that has no `where` of its own, up to the next list or the end of the file, it's a mistake
for a `let` to have a `where` outside parentheses, since that could be meant for the list. Move the `let`
above the list, or put its value in parentheses, as in `let tubes = (treatments where drug = "tube")`.

Lines end with LF or CR LF. Any other line break (a CR alone, U+0085, U+2028 or U+2029) is a mistake,
even in a comment or in quotes. A vertical tab or a form feed isn't a line break, here or in the records.

## What's proved, and what's tested
The proofs cover what's worked out about each cow, and the types in a query. **Reading your files, and
making a list from those parts, are only tested.** So each rule below is about the records and the
queries as the program has read them.

These rules are proved for any records and any day:
- **Calvings.** No list is made if a cow has two calvings 1 to 30 days apart. Every run checks this, and
  the check objects to no other cow.
- **Dry-offs.** No list is made if a cow has a dry-off in lactation 0, or two in one lactation. Every run
  checks this too, and the check objects to no other cow.
- **Milking or dry.** A cow that has calved is one or the other, never both, and a heifer is neither. A
  dry-off from an earlier lactation never makes her dry in this one.
- **Lactations.** Each calving ends one and starts the next, and nothing else does. Each has just its own
  dry-off, its own breedings and the treatments that have held its milk, oldest first. No breeding
  counts twice, and no breeding or treatment is left out, unless it's after the day of the lists.
- **Holds.** `on_hold` is true just when a treatment holds her milk, even one from before she calved.
  `holds` has just those treatments, and they're among this lactation's `treatments`.
- **When milk is clear.** `clear_on` and `milk_clear_on` are neither early nor late for the treatments
  that have begun. They're missing just while a treatment waits for a calving. `milk_clear_on` is also
  missing if no treatment has begun.
- **Days after calving.** A treatment that has them waits for her first calving on or after its first
  dose. It holds her milk without a break until both its periods have run out, and no longer, whatever
  her dry-offs. That it keeps the days that you entered, once its calving is found, is only tested.
- **Losses.** From the day of its loss, a pregnancy is found open and never found pregnant. No breeding
  is ever both. A loss changes no other breeding and no hold, starts no lactation, and doesn't change
  whether she's milking or dry.
- **Names.** Each built-in name means what the table of names says (src/meanings.stet). A pregnancy
  check or a loss counts only from its date on.
- **Arithmetic.** When arithmetic or a function such as `sum` gives an answer, it's exact. So is a
  comparison of dates, durations or counts.
- **A dot on a series** gives every value that isn't missing, and no other, and puts records oldest
  first. How often each value appears is only tested, as is the order of values that aren't records.
  `sum(treatments.withholding)` and `last(breedings.date)` rely on those.

These are proved for any query file:
- **A misuse is rejected.** A file is accepted only if all of it keeps the type rules (src/typing.stet).
  They allow just the arithmetic that makes sense for dates, durations and counts, and never a
  comparison of two different types. An expression that keeps them passes the check of types, unless
  it's too deep.
- **An accepted query never meets a value of the wrong type.** Working out an expression can't crash,
  unless the stack or memory runs out.
- **A refusal stops the run.** No record is read until the query file has been accepted, and no list is
  printed once the query file or the records have been refused.

The proofs assume that Stet's libraries do what they claim, as for sorting.

These jobs are only tested:
- Reading the records: that no row is dropped in silence, that each cow gets the dates and numbers that
  you entered, which rows and headers are reported, at what line and in what words, and the warnings. So
  is when dryoffs.csv and `after_calving_days` are needed.
- Reading a query file: that no line is lost, that no `let` takes a list's `where`, that it's understood
  as you wrote it, that a file with no mistake is accepted, and each mistake's words and place.
- The answers of `and`, `or`, `not`, `else`, `is missing`, `where` and `let`, and which lactation,
  breeding or treatment a name is read from. Only their types are proved.
- Comparing texts, or yes-or-no values.
- Which day it is, which cows are in the herd and on each list, sorting and printing.

The tests compare the whole command with a day-by-day model, on generated calvings, breedings,
pregnancy checks, losses, treatments and dry-offs, with a cow that comes and goes. They also run every
operator on every type of value, and a herd of 50,000 cows.

Two things are checked as the program runs. A number or a date that goes out of range stops the run, and
the message names the cow. The depth of an expression, or of a chain of definitions, is limited too.

To check the proofs and run the tests, run `stet prove --thorough` and `stet test --thorough --scripts`.
