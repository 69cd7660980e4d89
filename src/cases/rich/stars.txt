32 31
80 33
117 33
158 34
24 73
72 87
127 74
154 91
37 125
74 141
114 139
168 130
