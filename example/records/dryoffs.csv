cow,date
101,2026-11-25
102,2026-07-07
103,2026-08-29
106,2026-11-11
