target 1C
rehearse hang commit
