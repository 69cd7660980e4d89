# For any filter without a section
77 16
21 18
48 22
31 50
57 53

[OIII]
[Ha]
76 14
20 16
47 20
79 45
30 48
