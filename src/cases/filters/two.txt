[L]
77 16
21 18
48 22
31 50
57 53
[Ha]
76 14
20 16
