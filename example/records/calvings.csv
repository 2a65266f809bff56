cow,date
98,2026-06-01
101,2025-01-10
101,2027-01-02
102,2025-08-19
102,2026-09-05
103,2025-10-01
103,2026-10-28
104,2026-11-30
106,2026-01-15
107,2026-03-02
108,2026-07-20
