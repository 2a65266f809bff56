# The morning lists. The numbers of days are only examples, so set your own with your vet.

let days_in_milk = today - calved
let service = last(breedings)

list "Dump milk"
  where on_hold
  show holds.drug as "drugs", milk_clear_on as "sell again on"
  sort by milk_clear_on

list "Back in the tank today"
  where milk_clear_on = today

list "Pregnancy check"
  where today - service.date >= 32 days and service.checked is missing
  show service.date as "bred", service.sire as "sire", today - service.date as "since"
  sort by service.date

list "Ready to breed"
  where days_in_milk >= 50 days and (service is missing or service.found_open)
  show days_in_milk, count(breedings) as "tries", count(previous.breedings) as "tries last time"
  sort by days_in_milk descending

list "Due to calve within 3 weeks"
  where service.found_pregnant and service.date + 280 days <= today + 3 weeks
  show service.date + 280 days as "due"
