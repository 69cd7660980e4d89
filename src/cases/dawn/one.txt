15 15
16 15
14 15
