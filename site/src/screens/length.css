b { white-space: nowrap; }
