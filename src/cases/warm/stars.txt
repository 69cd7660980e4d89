42 51
82 44
118 47
150 50
47 84
77 80
119 83
148 79
39 115
79 118
117 117
154 113
