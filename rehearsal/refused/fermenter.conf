target 10C
