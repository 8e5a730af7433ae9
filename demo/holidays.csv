date,holiday
2022-04-15,Easter
2022-04-16,Easter
2022-04-17,Easter
2023-04-07,Easter
2023-04-08,Easter
2023-04-09,Easter
2024-03-29,Easter
2024-03-30,Easter
2024-03-31,Easter
2025-04-18,Easter
2025-04-19,Easter
2025-04-20,Easter
2026-04-03,Easter
2026-04-04,Easter
2026-04-05,Easter
2025-03-26,Boat Show
2026-04-15,Boat Show
