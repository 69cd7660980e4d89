15 15
44 20
23 47
52 56
34 33
