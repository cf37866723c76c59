# Broken Arcade Repair Bench

A repair trainer that plants a fault in an invented arcade board, for you to diagnose.
