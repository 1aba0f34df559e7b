glycol 2C
