2027-01-01 00:00:41.300 link down
