#!/bin/sh
# Runs the example's lists over 50,000 cows with five calvings each, which is 1,300,000 rows.
set -eu

mkdir farm
awk 'BEGIN {
  cows = "farm/cows.csv"; calvings = "farm/calvings.csv"
  breedings = "farm/breedings.csv"; treatments = "farm/treatments.csv"; dryoffs = "farm/dryoffs.csv"
  print "cow,born,left" > cows
  print "cow,date" > calvings
  print "cow,date,sire,checked,result,lost" > breedings
  print "cow,drug,first_dose,last_dose,withholding_days,after_calving_days" > treatments
  print "cow,date" > dryoffs
  for (cow = 1; cow <= 50000; cow++) {
    print cow ",2021-01-01," > cows
    for (year = 2022; year <= 2026; year++) {
      print cow "," year "-03-01,Atlas,,," > breedings
      # One cow in five loses each calf, and comes into milk that day.
      print cow "," year "-03-22,Bolt," year "-04-25,pregnant," (cow % 5 ? "" : year "-12-28") > breedings
      # The longer period ends on January 6 of the next year, and the shorter a day before.
      print cow ",dry cow tube," year "-11-01," year "-11-01," (cow % 10 ? 65 : 66) ",4" > treatments
      print cow "," year "-12-28" > calvings
      if (year > 2022) print cow "," year "-11-01" > dryoffs
    }
    # One cow in four is dry, and the rest have their last milking today.
    print cow ",2027-01-0" (cow % 4 ? 6 : 5) > dryoffs
  }
}'

"$PROGRAM" run "$(dirname "$0")/../example/morning.herd" farm --on 2027-01-06 > out
grep ': ' out > totals
diff - totals <<END
Dump milk: 2,500 cows
Held, not milking: 2,500 cows
Back in the tank today: 35,000 cows
Pregnancy check: 0 cows
Ready to breed: 0 cows
Dry off: 0 cows
Due to calve within 3 weeks: 0 cows
Losses in the last 30 days: 10,000 cows
END

# One cow's 200,000 dry-offs and tubes aren't each compared with her 200,000 rows of one calving.
mkdir crowded
repeat() {
  { cat "farm/$1"; awk -v row="$2" 'BEGIN { for (n = 0; n < 200000; n++) print row }'; } > "crowded/$1"
}
cp farm/cows.csv farm/breedings.csv crowded
repeat calvings.csv 1,2026-12-28
repeat dryoffs.csv 1,2026-11-02
repeat treatments.csv 1,tube,2026-12-29,2026-12-29,49,4
code=0
"$PROGRAM" run "$(dirname "$0")/../example/morning.herd" crowded --on 2027-01-06 > out 2> err || code=$?
[ "$code" = 1 ]
[ ! -s out ]
[ "$(grep -c 'cow 1 was already dried off in this lactation, on 2026-11-01' err)" = 200000 ]

# Comparing each of one cow's 200,000 calvings with every other would take minutes.
awk 'BEGIN { for (n = 0; n < 100000; n++) print "1,2026-12-29\n1,2026-12-28" }' >> farm/calvings.csv
code=0
"$PROGRAM" run "$(dirname "$0")/../example/morning.herd" farm --on 2027-01-06 > out 2> err || code=$?
[ "$code" = 1 ]
[ ! -s out ]
[ "$(grep -c 'cow 1 also calved on 2026-12-28' err)" = 100000 ]
