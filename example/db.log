Jan  1 00:00:03.110 start id=41
Jan  1 00:00:03.130 done id=41
Jan  1 00:00:04.512 start id=42
Jan  1 00:00:05.900 disk full
Jan  1 00:00:07.005 shutting down
