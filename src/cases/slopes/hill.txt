15 17
44 20
71 15
27 48
51 53
81 50
