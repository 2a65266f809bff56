cow,drug,first_dose,last_dose,withholding_days,after_calving_days
98,penicillin,2026-12-20,2026-12-24,20,
101,dry cow tube,2026-11-25,2026-11-25,49,4
102,penicillin,2026-12-30,2027-01-01,4,
104,mastitis tube,2027-01-04,2027-01-06,3,
105,penicillin,2026-12-30,2027-01-01,4,
106,dry cow tube,2026-11-11,2026-11-11,49,4
