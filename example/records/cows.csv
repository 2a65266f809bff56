cow,born,left
98,2021-02-11,2026-12-30
101,2022-09-14,
102,2022-10-02,
103,2023-01-20,
104,2023-11-08,
105,2025-01-15,
106,2023-02-01,
107,2023-12-12,
108,2024-06-05,
