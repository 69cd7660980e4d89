15 15
44 20
71 14
23 47
52 56
79 42
