19.2 16.1
48.4 20.3
77.1 15.4
25.3 51.2
53.1 56.4
79.3 46.2
