17 15
50 17
84 19
150 18
21 50
52 52
83 48
151 51
21 114
50 114
85 114
153 115
