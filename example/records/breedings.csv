cow,date,sire,checked,result,lost
101,2026-04-03,Atlas,2026-05-08,pregnant,
102,2025-11-29,Atlas,2026-01-05,pregnant,
102,2026-11-08,Bolt,,,
102,2026-11-29,Bolt,,,
103,2025-12-10,Bolt,2026-01-14,open,
103,2026-01-21,Atlas,,,
105,2026-04-12,Cedar,2026-05-20,pregnant,
106,2026-04-05,Bolt,2026-05-08,pregnant,
107,2026-05-28,Cedar,2026-07-02,pregnant,
108,2026-09-25,Cedar,2026-10-30,pregnant,2026-12-22
