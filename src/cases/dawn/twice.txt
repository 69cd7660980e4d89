15 15
47 20
21 15
23 47
48 21
71 45
