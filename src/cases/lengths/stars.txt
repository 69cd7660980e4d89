13.2 15.1
45.0 13.3
28.3 28.0
