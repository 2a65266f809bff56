# The morning lists. The numbers of days are only examples, so set your own with your vet.

let days_in_milk = today - calved
let service = last(breedings)
let due = service.date + 280 days

list "Dump milk"
  where on_hold and milking
  show holds.drug as "drugs", milk_clear_on as "sell again on"
  sort by milk_clear_on

# If one of these calved overnight, her milk has to be dumped too.
list "Held, not milking"
  where on_hold and not milking
  show holds.drug as "drugs", dry, dried_off as "dried off", holds.after_calving as "after calving"

list "Back in the tank today"
  where milk_clear_on = today and milking

list "Pregnancy check"
  where today - service.date >= 32 days and service.checked is missing
  show service.date as "bred", service.sire as "sire", today - service.date as "since"
  sort by service.date

list "Ready to breed"
  where days_in_milk >= 50 days and (service is missing or service.found_open)
  show days_in_milk, count(breedings) as "tries", count(previous.breedings) as "tries last time"
  sort by days_in_milk descending

list "Dry off"
  where milking and service.found_pregnant and due <= today + 60 days
  show due
  sort by due

list "Due to calve within 3 weeks"
  where service.found_pregnant and due <= today + 3 weeks
  show due

# This looks in every lactation, since a cow that came into milk after her loss has started another.
let losses = lactations.breedings where today - lost <= 30 days

list "Losses in the last 30 days"
  where any(losses)
  show losses.lost as "lost on", losses.date as "bred", losses.sire as "sire"
  sort by max(losses.lost)
