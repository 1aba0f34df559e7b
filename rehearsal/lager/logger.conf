every 60s
