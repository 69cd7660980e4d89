15 15
47 20
23 47
71 45
