glycol 0C
