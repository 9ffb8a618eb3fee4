time,rower,force
0.0,Ann,398.6
0.0,Bo,326.3
0.1,Ann,493.1
0.1,Bo,431.0
0.2,Ann,523.8
0.2,Bo,472.8
0.3,Ann,466.6
0.3,Bo,429.7
0.4,Ann,328.6
0.4,Bo,330.9
0.5,Ann,165.3
0.5,Bo,196.1
0.6,Ann,36.3
0.6,Bo,65.8
0.7,Ann,3.6
0.7,Bo,15.6
0.8,Ann,6.0
0.8,Bo,-11.2
0.9,Ann,1.4
0.9,Bo,-4.4
1.0,Ann,-3.6
1.0,Bo,9.1
1.1,Ann,-1.6
1.1,Bo,-13.7
1.2,Ann,2.2
1.2,Bo,-2.0
1.3,Ann,-8.2
1.3,Bo,-6.4
1.4,Ann,-4.4
1.4,Bo,-0.2
1.5,Ann,-3.0
1.5,Bo,0.5
1.6,Ann,12.9
1.6,Bo,-5.6
1.7,Ann,-5.7
1.7,Bo,-1.7
1.8,Ann,7.7
1.8,Bo,-4.9
1.9,Ann,10.0
1.9,Bo,-9.2
2.0,Ann,-7.2
2.0,Bo,-0.4
2.1,Ann,-6.0
2.1,Bo,-4.3
2.2,Ann,37.9
2.2,Bo,13.1
2.3,Ann,171.5
2.3,Bo,111.0
2.4,Ann,337.6
2.4,Bo,257.7
2.5,Ann,454.1
2.5,Bo,390.9
2.6,Ann,511.0
2.6,Bo,459.6
2.7,Ann,500.9
2.7,Bo,462.2
2.8,Ann,394.3
2.8,Bo,395.2
2.9,Ann,246.5
2.9,Bo,264.8
3.0,Ann,89.1
3.0,Bo,135.6
3.1,Ann,-3.8
3.1,Bo,22.7
3.2,Ann,2.7
3.2,Bo,-1.8
3.3,Ann,4.7
3.3,Bo,1.9
3.4,Ann,0.9
3.4,Bo,-9.6
3.5,Ann,0.5
3.5,Bo,6.3
3.6,Ann,3.4
3.6,Bo,7.0
3.7,Ann,10.4
3.7,Bo,2.9
3.8,Ann,13.8
3.8,Bo,-10.6
3.9,Ann,-1.7
3.9,Bo,-17.7
4.0,Ann,5.7
4.0,Bo,0.7
4.1,Ann,11.8
4.1,Bo,-2.6
4.2,Ann,-14.2
4.2,Bo,8.9
4.3,Ann,-9.4
4.3,Bo,-8.9
4.4,Ann,-1.2
4.4,Bo,4.4
4.5,Ann,-3.6
4.5,Bo,1.3
4.6,Ann,-13.2
4.6,Bo,12.1
4.7,Ann,95.7
4.7,Bo,52.5
4.8,Ann,254.4
4.8,Bo,184.1
4.9,Ann,399.7
4.9,Bo,316.6
5.0,Ann,495.5
5.1,Ann,520.4
5.2,Ann,463.0
5.2,Bo,435.1
5.3,Ann,328.8
5.3,Bo,338.2
5.4,Ann,174.7
5.4,Bo,198.8
5.5,Ann,33.0
5.5,Bo,59.3
5.6,Ann,7.9
5.6,Bo,2.1
5.7,Ann,0.1
5.7,Bo,24.3
5.8,Ann,6.2
5.8,Bo,6.0
5.9,Ann,1.1
5.9,Bo,-7.1
6.0,Ann,8.0
6.0,Bo,-0.6
6.1,Ann,0.4
6.1,Bo,7.2
6.2,Ann,7.1
6.2,Bo,1.7
6.3,Ann,0.1
6.3,Bo,14.7
6.4,Ann,4.0
6.4,Bo,-7.2
6.5,Ann,5.3
6.5,Bo,1.1
6.6,Ann,0.2
6.6,Bo,4.8
6.7,Ann,1.6
6.7,Bo,14.0
6.8,Ann,1.4
6.8,Bo,1.8
6.9,Ann,8.1
6.9,Bo,-3.9
7.0,Ann,7.1
7.0,Bo,-0.4
7.1,Ann,43.0
7.1,Bo,2.0
7.2,Ann,173.7
7.2,Bo,101.7
7.3,Ann,325.1
7.3,Bo,255.0
7.4,Ann,459.2
7.4,Bo,396.2
7.5,Ann,530.2
7.5,Bo,449.0
7.6,Ann,491.0
7.6,Bo,471.0
7.7,Ann,401.4
7.7,Bo,383.2
7.8,Ann,253.7
7.8,Bo,261.1
7.9,Ann,90.2
7.9,Bo,117.7
8.0,Ann,-1.8
8.0,Bo,30.4
8.1,Ann,2.6
8.1,Bo,-0.7
8.2,Ann,17.6
8.2,Bo,-3.2
8.3,Ann,-1.0
8.3,Bo,-1.8
8.4,Ann,2.9
8.4,Bo,-2.2
8.5,Ann,10.2
8.5,Bo,-2.0
8.6,Ann,3.9
8.6,Bo,1.6
8.7,Ann,-6.0
8.7,Bo,-6.8
8.8,Ann,-0.4
8.8,Bo,-16.0
8.9,Ann,0.1
8.9,Bo,0.6
9.0,Ann,1.0
9.0,Bo,-0.5
9.1,Ann,2.5
9.1,Bo,-2.4
9.2,Ann,4.5
9.2,Bo,-11.4
9.3,Ann,6.4
9.3,Bo,-6.1
9.4,Ann,3.4
9.4,Bo,-3.2
9.5,Ann,-3.0
9.5,Bo,-5.5
9.6,Ann,105.6
9.6,Bo,44.1
9.7,Ann,241.9
9.7,Bo,184.4
9.8,Ann,400.1
9.8,Bo,323.4
9.9,Ann,489.6
9.9,Bo,424.0
10.0,Ann,523.7
10.0,Bo,462.7
10.1,Ann,460.0
10.1,Bo,441.0
10.2,Ann,329.1
10.2,Bo,327.3
10.3,Ann,184.1
10.3,Bo,198.2
10.4,Ann,36.1
10.4,Bo,60.2
10.5,Ann,-6.6
10.5,Bo,-1.8
10.6,Ann,1.4
10.6,Bo,-5.9
10.7,Ann,0.8
10.7,Bo,8.0
10.8,Ann,3.1
10.8,Bo,-0.7
10.9,Ann,7.3
10.9,Bo,6.4
11.0,Ann,6.3
11.0,Bo,-5.5
11.1,Ann,-12.7
11.1,Bo,5.6
