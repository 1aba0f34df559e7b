target 19C
