2026-12-31 23:59:58.100 query id=41
2026-12-31 23:59:58.140 result id=41
2026-12-31 23:59:59.500 query id=42
2027-01-01 00:00:01.500 timeout id=42
  at checkout.py:88
2027-01-01 00:00:02.010 health check failed
