time,rower,force
0,Ann,0
0,Bo,0
1,Ann,400
1,Bo,200
2,Ann,0
2,Bo,0
3,Ann,0
3,Bo,0
4,Ann,400
4,Bo,200
5,Ann,0
5,Bo,0
6,Ann,0
6,Bo,0
7,Ann,400
7,Bo,200
8,Ann,0
8,Bo,0
9,Ann,0
9,Bo,0
10,Ann,400
10,Bo,200
11,Ann,0
11,Bo,0
12,Ann,0
12,Bo,0
13,Ann,400
13,Bo,200
14,Ann,0
14,Bo,0
15,Ann,0
15,Bo,0
16,Ann,0
16,Bo,0
17,Ann,0
17,Bo,0
18,Ann,0
18,Bo,0
19,Ann,0
19,Bo,0
20,Ann,0
20,Bo,0
21,Ann,0
21,Bo,0
22,Ann,0
22,Bo,0
23,Ann,0
23,Bo,0
24,Ann,0
24,Bo,0
25,Ann,0
25,Bo,200
26,Ann,0
26,Bo,0
27,Ann,0
27,Bo,0
28,Ann,0
28,Bo,0
29,Ann,0
29,Bo,0
30,Ann,0
30,Bo,0
31,Ann,0
31,Bo,0
32,Ann,0
32,Bo,0
33,Ann,0
33,Bo,0
34,Ann,0
34,Bo,0
35,Ann,0
35,Bo,0
36,Ann,0
36,Bo,0
37,Ann,0
37,Bo,0
38,Ann,500
38,Bo,600
39,Ann,0
39,Bo,0
40,Ann,500
40,Bo,600
41,Ann,0
41,Bo,0
42,Ann,500
42,Bo,600
43,Ann,0
43,Bo,0
44,Ann,500
44,Bo,600
45,Ann,0
45,Bo,0
46,Ann,500
46,Bo,0
47,Ann,0
47,Bo,0
