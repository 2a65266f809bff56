# Reviews

## 2027-01-06, at 3a6fd28
Two bugs, both in reading a header. No wrong answer was found for records that were read whole.

### What was tried
All of it was run on the built program.
- 16,000 random cows against a new day-by-day model, with shuffled rows and many same-day events:
  lactations, dry-offs, holds, days after calving and losses. None differed.
- Each edge of the rules for `lost`, and a loss together with a dry-off, a waiting tube, a calving or a sale.
- Odd files: stray quotes, byte-order marks, blank and joined rows, control characters, odd dates,
  numbers and tags, a file cut short, links, a pipe, and the program's own output as a query file.
- Misused types, precedence, numbers out of range, 200,000 operators, 50,000 definitions, time zones, a
  full disk and 50,000 cows. Nothing crashed, or took more than a few seconds.

### Bugs
**1. A row that's added to a header with no line break is lost in silence, and held milk is missed.**
Cow 1 was born on 2022-01-01 and calved on 2026-01-01, and has no other records. Her farm's first
treatment is added to a file that has just its header, which the program accepts as it stands:

    printf 'cow,drug,first_dose,last_dose,withholding_days,after_calving_days,notes' > farm/treatments.csv
    echo '1,penicillin,2027-01-05,2027-01-05,4,,' >> farm/treatments.csv
    herd run example/morning.herd farm --on 2027-01-06 --list "Dump milk"

- Right answer: treatments.csv:1 is reported, and there are no lists. NOTES.md's rule 6 says that no row
  is lost in silence because of how the line before it ends, and rule 4 that no record is dropped in
  silence. With the line break, she's listed, to be sold again on 2027-01-10.
- What it did: printed `Dump milk: 0 cows`, with no warning, and exited with 0.
- The same happens in a breedings.csv with just the usual header, `cow,date,sire,checked,result,lost`.
  After adding `1,2026-04-10,B,2026-05-20,pregnant,`, she's "Ready to breed" with 0 tries, and isn't due.
- It's narrow: it only hits a file's first row, and the file is refused once a second row is added.

**2. A wrong header is reported at line 1, wherever it is.** This is slight. Blank lines above a header
are accepted. Give dryoffs.csv two blank lines and then `cow,day`.
- Right answer: `dryoffs.csv:3`, since README.md says that a wrong row is reported with its line.
- What it did: ``dryoffs.csv:1: there's no `date` column``, which points to a blank line.

### For the owner to decide
These follow README.md or NOTES.md, or break no rule in them, but could hurt. Each was seen with
`--on 2027-01-06`, and none gives a warning unless it says so.

Held milk that's missed:
1. **Should a last row with no line break be warned of?** `1,tube,2026-11-15,2026-11-15,49,4`, cut short
   by its last character, is valid. A cow that calved on 2027-01-05 is then off "Dump milk" 4 days early.
2. **Should a heading that's nearly right be refused?** With no dryoffs.csv, and the heading
   `after calving days`, that same cow isn't `on_hold`. And with `loss` for `lost`, a cow that lost her
   calf stays on "Dry off" and "Due to calve", and isn't among the losses.
3. **Should a query that misses a waiting hold be refused?** For a cow with a waiting tube, and penicillin
   that clears on 2027-01-08, `where milk_clear_on > today` leaves her out, and `max(holds.clear_on)` is
   2027-01-08.
4. **Is a warning enough for a dose that's dated next year?** With 2027-12-30 typed for 2026-12-30, and 14
   days, she's off "Dump milk". The warning is only on standard error, and the exit code is 0.

Losses:

5. **Should a loss that's after her next calving be refused?** She was bred on 2025-03-25, calved on
   2026-01-01, and was bred on 2026-04-10 and found pregnant. Her loss of 2026-12-28 is put on the 2025
   row by mistake. She's then among the losses, and also on "Dry off" and "Due to calve".
6. **What if two rows record one pregnancy?** She was bred on 2026-04-10 and 2026-04-11, and both rows say
   `pregnant`. With `lost` on just the first, she's on those same three lists, and isn't offered for breeding.
7. **Are the example's lists what you want after a loss?** "Ready to breed" offers a dry cow, as 370 days
   in milk, and never offers a heifer. The list of losses leaves out a cow that has since been sold.

Others:

8. **Should `--list` be allowed twice?** `--list "Dump milk" --list "Dry off"` prints only "Dry off".
9. **Should a `0` in `after_calving_days` hold a milking cow until she next calves?** Penicillin on
   2026-03-01, with 4 days and a `0` that was meant as "none", still has her on "Dump milk".
