76 14
20 16
47 20
30 48
