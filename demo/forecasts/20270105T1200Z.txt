11
