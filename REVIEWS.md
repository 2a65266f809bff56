# Reviews
Nothing below is still open. The three bugs are mended, question 2's heading is now warned of, and
question 10's `let` is a mistake. The owner settled the other questions as built.

## 2027-01-06, at 3a6fd28
Two bugs, both in reading a header. No wrong answer was found for records that were read whole.

### What was tried
All of it was run on the built program.
- 16,000 random cows against a new day-by-day model, with shuffled rows and many same-day events:
  lactations, dry-offs, holds, days after calving and losses. None differed.
- Each edge of the rules for `lost`, and a loss together with a dry-off, a waiting tube, a calving or a sale.
- Odd files: stray quotes, byte-order marks, blank and joined rows, control characters, odd dates,
  numbers and tags, a file cut short, links, a pipe, and the program's own output as a query file.
- Misused types, precedence, numbers out of range, 200,000 operators, 50,000 definitions, time zones, a
  full disk and 50,000 cows. Nothing crashed, or took more than a few seconds.

### Bugs
**1. A row that's added to a header with no line break is lost in silence, and held milk is missed.**
Cow 1 was born on 2022-01-01 and calved on 2026-01-01, and has no other records. Her farm's first
treatment is added to a file that has just its header, which the program accepts as it stands:

    printf 'cow,drug,first_dose,last_dose,withholding_days,after_calving_days,notes' > farm/treatments.csv
    echo '1,penicillin,2027-01-05,2027-01-05,4,,' >> farm/treatments.csv
    herd run example/morning.herd farm --on 2027-01-06 --list "Dump milk"

- Right answer: treatments.csv:1 is reported, and there are no lists. NOTES.md's rule 6 says that no row
  is lost in silence because of how the line before it ends, and rule 4 that no record is dropped in
  silence. With the line break, she's listed, to be sold again on 2027-01-10.
- What it did: printed `Dump milk: 0 cows`, with no warning, and exited with 0.
- The same happens in a breedings.csv with just the usual header, `cow,date,sire,checked,result,lost`.
  After adding `1,2026-04-10,B,2026-05-20,pregnant,`, she's "Ready to breed" with 0 tries, and isn't due.
- It's narrow: it only hits a file's first row, and the file is refused once a second row is added.

**2. A wrong header is reported at line 1, wherever it is.** This is slight. Blank lines above a header
are accepted. Give dryoffs.csv two blank lines and then `cow,day`.
- Right answer: `dryoffs.csv:3`, since README.md says that a wrong row is reported with its line.
- What it did: ``dryoffs.csv:1: there's no `date` column``, which points to a blank line.

### For the owner to decide
These follow README.md or NOTES.md, or break no rule in them, but could hurt. Each was seen with
`--on 2027-01-06`, and none gives a warning unless it says so.

Held milk that's missed:
1. **Should a last row with no line break be warned of?** `1,tube,2026-11-15,2026-11-15,49,4`, cut short
   by its last character, is valid. A cow that calved on 2027-01-05 is then off "Dump milk" 4 days early.
2. **Should a heading that's nearly right be refused?** With no dryoffs.csv, and the heading
   `after calving days`, that same cow isn't `on_hold`. And with `loss` for `lost`, a cow that lost her
   calf stays on "Dry off" and "Due to calve", and isn't among the losses.
3. **Should a query that misses a waiting hold be refused?** For a cow with a waiting tube, and penicillin
   that clears on 2027-01-08, `where milk_clear_on > today` leaves her out, and `max(holds.clear_on)` is
   2027-01-08.
4. **Is a warning enough for a dose that's dated next year?** With 2027-12-30 typed for 2026-12-30, and 14
   days, she's off "Dump milk". The warning is only on standard error, and the exit code is 0.

Losses:

5. **Should a loss that's after her next calving be refused?** She was bred on 2025-03-25, calved on
   2026-01-01, and was bred on 2026-04-10 and found pregnant. Her loss of 2026-12-28 is put on the 2025
   row by mistake. She's then among the losses, and also on "Dry off" and "Due to calve".
6. **What if two rows record one pregnancy?** She was bred on 2026-04-10 and 2026-04-11, and both rows say
   `pregnant`. With `lost` on just the first, she's on those same three lists, and isn't offered for breeding.
7. **Are the example's lists what you want after a loss?** "Ready to breed" offers a dry cow, as 370 days
   in milk, and never offers a heifer. The list of losses leaves out a cow that has since been sold.

Others:

8. **Should `--list` be allowed twice?** `--list "Dump milk" --list "Dry off"` prints only "Dry off".
9. **Should a `0` in `after_calving_days` hold a milking cow until she next calves?** Penicillin on
   2026-03-01, with 4 days and a `0` that was meant as "none", still has her on "Dump milk".

## 2027-01-06, a second review, at c18f617
One slight bug, in where a wrong row is reported. No query gave an answer that README.md rules out. The
code hasn't changed since the review above, whose bugs and questions stand, and the numbers go on from it.

### What was tried
That review was mostly of the records, so this one was mostly of the queries, on the built program.
- 20,000 random lists, with definitions and every name, operator and function, against a new model of the
  language. The whole output was compared, with its sorting and layout. None differed.
- 20,000 damaged query files, and the edge of each limit on depth. Nothing crashed, and each line, column
  and underline that was checked was right.
- 5,000 files with one damaged row, to see which line is blamed. No row was lost, but this found bug 3.
- Rows entered twice, text that only looks alike, wide characters, other encodings, odd options and folder
  names, one farm's folder inside another's, and a file that's saved during a run.
- On 50,000 cows: many ties, nested `where`s, 50 lists, and 900 tags joined by `or`. The slowest took 8 s.

### Bugs
**3. A stray quote is blamed on a later row that's right, and the wrong row is never named.** Cow 1 was
born on 2022-01-01 and calved on 2026-01-01. Line 2 of treatments.csv has a ditto mark for a note:

    cow,drug,first_dose,last_dose,withholding_days,after_calving_days,notes
    1,penicillin,2026-03-01,2026-03-01,4,,"
    1,penicillin,2026-06-01,2026-06-01,4,,
    1,tube,2027-01-05,2027-01-05,4,,"left, rear"

- Right answer: treatments.csv:2 is named, as it is if line 4 has no note. README.md says that a wrong row
  is reported with its line, and NOTES.md's rule 4 that I'm told where. Without the ditto mark, the file
  is accepted.
- What it did: printed only `treatments.csv:4: there's text after a cell's closing quote`. With 2,000 more
  rows between the two notes, it names line 2004.
- No wrong list is printed, but there are no lists until she finds the quote for herself.

### For the owner to decide
Each was seen for 2027-01-06. All but the last exit with 0, and give no warning.

Held milk that's missed:

10. **Should a `let` be able to take a list's `where`?** With the example's records, this lists all 8 cows,
    even 101 and 104, whose milk is held. The `where` is read as part of the definition. With the `let`
    above the list, it has the right 4.

        list "OK for the tank"
          let given = treatments
          where milking and not on_hold

11. **Should a file that's only just been changed be warned of?** While another program wrote
    treatments.csv in place, over and over, 36 of 300 runs printed `Dump milk: 0 cows` for 3 held cows.
    A file that's cut at the end of a row is valid, so question 1's warning wouldn't be enough. Saving by
    renaming a new file was always safe.
12. **Should texts that look the same be equal?** `holds where drug = "dry cow tube"` misses a cell with a
    no-break space between its words, or an invisible U+200B or U+200E at its end, as pasted text may have.

Breedings:

13. **Should a lactation's name be refused in a test of other lactations' breedings?** It means the current
    lactation, as README.md says, so last lactation's breedings can seem to be this one's. The example's
    cow 103 is in lactation 2 and hasn't been bred in it, but
    `count(lactations.breedings where lactation = 2)` is 2.
14. **Should a breeding that's entered twice be refused?** Two rows with the same cow, date and sire are 2
    tries. If just the upper one says `pregnant`, she's off "Dry off" and "Due to calve", and back on
    "Pregnancy check".

Others:

15. **Should sorting by a quoted text be refused?** `show milk_clear_on as "sell again on" sort by "sell
    again on"` is accepted and sorts by tag, so the example's 2027-01-14 comes before its 2027-01-10.
16. **Should a series show a `-` for each missing value?** Without one, columns don't pair up. "Held, not
    milking" shows `penicillin, tube` beside just `4 days`, which is the tube's.
17. **Is leaving an event to warn of?** README.md promises a warning for events after the day of the
    lists. A birth gets one, but with 2027-12-30 typed for 2026-12-30 in `left`, a sold cow stays listed.
18. **Should a file that isn't UTF-8 be reported with a line?** One `é` in a note, saved as Windows-1252,
    stops every list with just `treatments.csv: it isn't UTF-8 text`.
