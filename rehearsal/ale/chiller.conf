glycol 12C
