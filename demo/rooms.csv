hotel,from,rooms
Central Hotel,2022-01-01,240
Central Hotel,2026-04-06,140
Central Hotel,2026-04-13,240
Harbor Inn,2022-01-01,120
Harbor Inn,2026-04-13,0
Harbor Inn,2026-04-15,120
