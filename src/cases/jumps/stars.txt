25.2 24.1
81.0 27.3
48.3 71.0
