21.2 16.1
46.4 20.3
77.1 17.4
25.3 49.2
55.1 58.4
77.3 44.2
