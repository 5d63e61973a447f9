c0,c1,c2,c3,c4,c5,c6,c7,c8,c9,c10,c11,c12,c13,c14,c15,c16,c17,c18,c19,c20,c21,c22,c23,c24,c25,c26,c27,c28,c29,c30,c31
S,1,0,0,1,0,0,1,2,2,1,0,1,0,1,2,2,2,1,0,1,1,0,0,0,0,0,0,0,1,1,0
N,2,2,1,2,0,2,0,0,2,0,1,0,1,1,2,2,1,2,1,1,2,2,1,0,1,0,0,0,1,3,0
E,2,1,1,2,2,1,0,1,0,1,1,2,1,1,1,0,0,2,2,2,0,1,2,0,2,1,0,1,0,0,0
S,6,2,2,2,2,0,0,2,2,0,2,0,2,1,2,0,0,0,0,2,0,1,2,2,1,1,1,2,1,2,0
S,6,2,2,2,2,0,0,2,2,0,2,0,2,1,2,0,0,0,0,2,0,1,2,2,1,1,1,2,1,3,0
S,4,1,2,2,0,1,0,1,0,0,1,1,2,1,0,1,2,0,2,2,2,1,2,0,2,1,2,2,0,0,0
S,6,2,2,2,2,0,0,2,2,0,2,0,2,1,2,0,0,0,0,2,0,1,2,2,1,1,1,2,1,1,0
N,4,2,0,2,2,0,2,2,1,1,0,0,1,2,1,0,1,0,1,0,0,1,1,1,0,0,2,2,0,1,1
E,3,2,1,2,2,0,0,2,1,1,2,0,1,0,0,1,2,2,0,2,1,1,0,0,0,2,0,1,2,2,0
W,5,1,0,1,1,2,2,2,1,0,0,1,1,1,1,1,0,0,2,2,2,1,1,0,2,1,0,1,0,0,0
E,5,2,1,2,2,0,0,2,1,2,2,2,1,2,1,0,0,2,1,0,0,0,0,2,2,0,1,2,0,2,0
N,3,0,1,2,1,2,1,1,2,1,2,1,2,2,1,2,0,1,2,0,1,2,2,2,0,2,1,2,2,1,0
S,2,0,2,0,2,2,1,1,0,1,0,1,1,2,1,2,1,1,1,0,1,1,0,0,2,0,2,2,1,3,0
W,5,1,0,1,1,2,2,2,1,0,0,1,1,1,1,1,0,0,2,2,2,1,1,0,2,1,0,1,0,3,0
S,4,1,2,2,0,1,0,1,0,0,1,1,2,1,0,1,2,0,2,2,2,1,2,0,2,1,2,2,0,0,0
S,4,1,2,2,0,1,0,1,0,0,1,1,2,1,0,1,2,0,2,2,2,1,2,0,2,1,2,2,0,2,0
E,5,2,1,2,2,0,0,2,1,2,2,2,1,2,1,0,0,2,1,0,0,0,0,2,2,0,1,2,0,1,0
E,2,1,1,2,2,1,0,1,0,1,1,2,1,1,1,0,0,2,2,2,0,1,2,0,2,1,0,1,0,2,0
N,5,1,2,2,1,2,1,2,0,0,1,0,0,0,2,2,0,0,1,1,2,1,0,2,0,1,1,1,0,1,0
E,6,0,1,2,0,0,2,1,0,2,0,2,2,1,0,2,0,1,0,1,2,1,0,1,0,0,0,2,0,1,0
W,1,1,2,1,0,1,2,0,1,2,0,1,2,2,2,2,2,2,1,0,2,1,0,0,0,1,2,1,2,1,0
S,5,2,2,0,1,0,0,1,0,2,0,2,0,2,1,0,0,1,0,0,0,2,1,2,1,2,1,0,0,3,0
N,3,0,1,2,1,2,1,1,2,1,2,1,2,2,1,2,0,1,2,0,1,2,2,2,0,2,1,2,2,3,0
N,5,1,2,2,1,2,1,2,0,0,1,0,0,0,2,2,0,0,1,1,2,1,0,2,0,1,1,1,0,2,0
S,2,0,2,0,2,2,1,1,0,1,0,1,1,2,1,2,1,1,1,0,1,1,0,0,2,0,2,2,1,1,0
S,2,0,2,0,2,2,1,1,0,1,0,1,1,2,1,2,1,1,1,0,1,1,0,0,2,0,2,2,1,3,0
E,4,0,1,1,2,0,2,1,2,0,1,1,2,1,1,1,2,1,1,1,2,1,0,1,0,0,0,1,2,3,0
N,3,0,1,2,1,2,1,1,2,1,2,1,2,2,1,2,0,1,2,0,1,2,2,2,0,2,1,2,2,3,0
E,1,1,0,1,2,2,2,0,0,2,2,1,1,1,2,1,2,2,1,2,1,0,2,0,2,0,1,1,2,3,0
N,2,2,1,2,0,2,0,0,2,0,1,0,1,1,2,2,1,2,1,1,2,2,1,0,1,0,0,0,1,0,0
N,4,2,0,2,2,0,2,2,1,1,0,0,1,2,1,0,1,0,1,0,0,1,1,1,0,0,2,2,0,2,0
E,6,0,1,2,0,0,2,1,0,2,0,2,2,1,0,2,0,1,0,1,2,1,0,1,0,0,0,2,0,0,0
E,1,1,0,1,2,2,2,0,0,2,2,1,1,1,2,1,2,2,1,2,1,0,2,0,2,0,1,1,2,1,0
S,5,2,2,0,1,0,0,1,0,2,0,2,0,2,1,0,0,1,0,0,0,2,1,2,1,2,1,0,0,0,0
S,1,0,0,1,0,0,1,2,2,1,0,1,0,1,2,2,2,1,0,1,1,0,0,0,0,0,0,0,1,0,0
W,4,0,2,2,2,0,0,1,0,0,1,0,0,2,2,2,0,1,0,0,1,0,1,0,2,0,0,0,1,1,0
W,5,1,0,1,1,2,2,2,1,0,0,1,1,1,1,1,0,0,2,2,2,1,1,0,2,1,0,1,0,2,0
E,5,2,1,2,2,0,0,2,1,2,2,2,1,2,1,0,0,2,1,0,0,0,0,2,2,0,1,2,0,0,0
W,2,2,1,2,2,0,0,1,0,0,2,2,1,0,2,2,1,2,2,1,2,2,2,1,0,1,0,1,1,3,0
N,2,2,1,2,0,2,0,0,2,0,1,0,1,1,2,2,1,2,1,1,2,2,1,0,1,0,0,0,1,0,0
E,6,0,1,2,0,0,2,1,0,2,0,2,2,1,0,2,0,1,0,1,2,1,0,1,0,0,0,2,0,1,0
W,6,2,1,0,1,2,1,0,2,2,1,2,1,1,1,2,2,2,2,1,0,1,2,2,2,2,0,2,1,1,0
N,4,2,0,2,2,0,2,2,1,1,0,0,1,2,1,0,1,0,1,0,0,1,1,1,0,0,2,2,0,2,0
S,3,0,2,0,0,1,1,2,2,2,1,2,0,2,1,0,1,2,1,2,1,1,2,1,1,0,0,0,2,3,0
S,5,2,2,0,1,0,0,1,0,2,0,2,0,2,1,0,0,1,0,0,0,2,1,2,1,2,1,0,0,3,0
S,2,0,2,0,2,2,1,1,0,1,0,1,1,2,1,2,1,1,1,0,1,1,0,0,2,0,2,2,1,0,0
W,4,0,2,2,2,0,0,1,0,0,1,0,0,2,2,2,0,1,0,0,1,0,1,0,2,0,0,0,1,2,0
N,3,0,1,2,1,2,1,1,2,1,2,1,2,2,1,2,0,1,2,0,1,2,2,2,0,2,1,2,2,3,0
S,5,2,2,0,1,0,0,1,0,2,0,2,0,2,1,0,0,1,0,0,0,2,1,2,1,2,1,0,0,1,0
S,2,0,2,0,2,2,1,1,0,1,0,1,1,2,1,2,1,1,1,0,1,1,0,0,2,0,2,2,1,2,0
S,5,2,2,0,1,0,0,1,0,2,0,2,0,2,1,0,0,1,0,0,0,2,1,2,1,2,1,0,0,1,0
E,4,0,1,1,2,0,2,1,2,0,1,1,2,1,1,1,2,1,1,1,2,1,0,1,0,0,0,1,2,0,0
W,6,2,1,0,1,2,1,0,2,2,1,2,1,1,1,2,2,2,2,1,0,1,2,2,2,2,0,2,1,3,0
N,4,2,0,2,2,0,2,2,1,1,0,0,1,2,1,0,1,0,1,0,0,1,1,1,0,0,2,2,0,2,0
S,3,0,2,0,0,1,1,2,2,2,1,2,0,2,1,0,1,2,1,2,1,1,2,1,1,0,0,0,2,3,0
W,3,1,0,0,2,1,0,1,1,0,1,2,1,2,2,0,1,2,2,2,0,1,2,0,1,2,0,1,0,3,0
W,2,2,1,2,2,0,0,1,0,0,2,2,1,0,2,2,1,2,2,1,2,2,2,1,0,1,0,1,1,0,0
S,2,0,2,0,2,2,1,1,0,1,0,1,1,2,1,2,1,1,1,0,1,1,0,0,2,0,2,2,1,1,0
N,5,1,2,2,1,2,1,2,0,0,1,0,0,0,2,2,0,0,1,1,2,1,0,2,0,1,1,1,0,1,0
N,5,1,2,2,1,2,1,2,0,0,1,0,0,0,2,2,0,0,1,1,2,1,0,2,0,1,1,1,0,3,0
W,3,1,0,0,2,1,0,1,1,0,1,2,1,2,2,0,1,2,2,2,0,1,2,0,1,2,0,1,0,2,0
E,3,2,1,2,2,0,0,2,1,1,2,0,1,0,0,1,2,2,0,2,1,1,0,0,0,2,0,1,2,3,0
E,2,1,1,2,2,1,0,1,0,1,1,2,1,1,1,0,0,2,2,2,0,1,2,0,2,1,0,1,0,2,0
W,3,1,0,0,2,1,0,1,1,0,1,2,1,2,2,0,1,2,2,2,0,1,2,0,1,2,0,1,0,1,0
E,5,2,1,2,2,0,0,2,1,2,2,2,1,2,1,0,0,2,1,0,0,0,0,2,2,0,1,2,0,3,0
E,4,0,1,1,2,0,2,1,2,0,1,1,2,1,1,1,2,1,1,1,2,1,0,1,0,0,0,1,2,2,0
W,2,2,1,2,2,0,0,1,0,0,2,2,1,0,2,2,1,2,2,1,2,2,2,1,0,1,0,1,1,3,0
E,2,1,1,2,2,1,0,1,0,1,1,2,1,1,1,0,0,2,2,2,0,1,2,0,2,1,0,1,0,3,0
W,4,0,2,2,2,0,0,1,0,0,1,0,0,2,2,2,0,1,0,0,1,0,1,0,2,0,0,0,1,1,0
E,2,1,1,2,2,1,0,1,0,1,1,2,1,1,1,0,0,2,2,2,0,1,2,0,2,1,0,1,0,2,0
E,6,0,1,2,0,0,2,1,0,2,0,2,2,1,0,2,0,1,0,1,2,1,0,1,0,0,0,2,0,2,0
S,1,0,0,1,0,0,1,2,2,1,0,1,0,1,2,2,2,1,0,1,1,0,0,0,0,0,0,0,1,2,0
S,5,2,2,0,1,0,0,1,0,2,0,2,0,2,1,0,0,1,0,0,0,2,1,2,1,2,1,0,0,0,0
W,4,0,2,2,2,0,0,1,0,0,1,0,0,2,2,2,0,1,0,0,1,0,1,0,2,0,0,0,1,3,0
S,5,2,2,0,1,0,0,1,0,2,0,2,0,2,1,0,0,1,0,0,0,2,1,2,1,2,1,0,0,2,0
N,1,0,2,2,0,1,2,1,2,2,0,2,0,1,1,2,0,0,2,1,2,2,1,1,2,0,0,2,0,2,0
N,5,1,2,2,1,2,1,2,0,0,1,0,0,0,2,2,0,0,1,1,2,1,0,2,0,1,1,1,0,2,0
S,4,1,2,2,0,1,0,1,0,0,1,1,2,1,0,1,2,0,2,2,2,1,2,0,2,1,2,2,0,1,0
N,3,0,1,2,1,2,1,1,2,1,2,1,2,2,1,2,0,1,2,0,1,2,2,2,0,2,1,2,2,0,0
W,1,1,2,1,0,1,2,0,1,2,0,1,2,2,2,2,2,2,1,0,2,1,0,0,0,1,2,1,2,0,0
N,6,1,1,1,2,1,2,2,2,2,0,2,2,1,1,2,2,2,0,1,1,1,2,1,2,1,0,1,2,1,0
N,5,1,2,2,1,2,1,2,0,0,1,0,0,0,2,2,0,0,1,1,2,1,0,2,0,1,1,1,0,1,0
S,4,1,2,2,0,1,0,1,0,0,1,1,2,1,0,1,2,0,2,2,2,1,2,0,2,1,2,2,0,0,0
N,5,1,2,2,1,2,1,2,0,0,1,0,0,0,2,2,0,0,1,1,2,1,0,2,0,1,1,1,0,1,0
W,1,1,2,1,0,1,2,0,1,2,0,1,2,2,2,2,2,2,1,0,2,1,0,0,0,1,2,1,2,0,0
N,6,1,1,1,2,1,2,2,2,2,0,2,2,1,1,2,2,2,0,1,1,1,2,1,2,1,0,1,2,0,0
W,2,2,1,2,2,0,0,1,0,0,2,2,1,0,2,2,1,2,2,1,2,2,2,1,0,1,0,1,1,1,0
W,5,1,0,1,1,2,2,2,1,0,0,1,1,1,1,1,0,0,2,2,2,1,1,0,2,1,0,1,0,3,0
W,5,1,0,1,1,2,2,2,1,0,0,1,1,1,1,1,0,0,2,2,2,1,1,0,2,1,0,1,0,2,0
N,3,0,1,2,1,2,1,1,2,1,2,1,2,2,1,2,0,1,2,0,1,2,2,2,0,2,1,2,2,2,0
E,1,1,0,1,2,2,2,0,0,2,2,1,1,1,2,1,2,2,1,2,1,0,2,0,2,0,1,1,2,0,0
S,4,1,2,2,0,1,0,1,0,0,1,1,2,1,0,1,2,0,2,2,2,1,2,0,2,1,2,2,0,3,0
N,4,2,0,2,2,0,2,2,1,1,0,0,1,2,1,0,1,0,1,0,0,1,1,1,0,0,2,2,0,1,0
E,6,0,1,2,0,0,2,1,0,2,0,2,2,1,0,2,0,1,0,1,2,1,0,1,0,0,0,2,0,1,0
N,3,0,1,2,1,2,1,1,2,1,2,1,2,2,1,2,0,1,2,0,1,2,2,2,0,2,1,2,2,0,0
W,5,1,0,1,1,2,2,2,1,0,0,1,1,1,1,1,0,0,2,2,2,1,1,0,2,1,0,1,0,2,0
N,1,0,2,2,0,1,2,1,2,2,0,2,0,1,1,2,0,0,2,1,2,2,1,1,2,0,0,2,0,3,0
S,3,0,2,0,0,1,1,2,2,2,1,2,0,2,1,0,1,2,1,2,1,1,2,1,1,0,0,0,2,2,0
S,1,0,0,1,0,0,1,2,2,1,0,1,0,1,2,2,2,1,0,1,1,0,0,0,0,0,0,0,1,0,0
E,6,0,1,2,0,0,2,1,0,2,0,2,2,1,0,2,0,1,0,1,2,1,0,1,0,0,0,2,0,0,0
N,1,0,2,2,0,1,2,1,2,2,0,2,0,1,1,2,0,0,2,1,2,2,1,1,2,0,0,2,0,3,0
E,3,2,1,2,2,0,0,2,1,1,2,0,1,0,0,1,2,2,0,2,1,1,0,0,0,2,0,1,2,2,0
E,2,1,1,2,2,1,0,1,0,1,1,2,1,1,1,0,0,2,2,2,0,1,2,0,2,1,0,1,0,2,0
E,3,2,1,2,2,0,0,2,1,1,2,0,1,0,0,1,2,2,0,2,1,1,0,0,0,2,0,1,2,1,0
S,5,2,2,0,1,0,0,1,0,2,0,2,0,2,1,0,0,1,0,0,0,2,1,2,1,2,1,0,0,3,0
N,2,2,1,2,0,2,0,0,2,0,1,0,1,1,2,2,1,2,1,1,2,2,1,0,1,0,0,0,1,3,0
W,3,1,0,0,2,1,0,1,1,0,1,2,1,2,2,0,1,2,2,2,0,1,2,0,1,2,0,1,0,2,0
W,1,1,2,1,0,1,2,0,1,2,0,1,2,2,2,2,2,2,1,0,2,1,0,0,0,1,2,1,2,2,0
N,1,0,2,2,0,1,2,1,2,2,0,2,0,1,1,2,0,0,2,1,2,2,1,1,2,0,0,2,0,0,0
N,2,2,1,2,0,2,0,0,2,0,1,0,1,1,2,2,1,2,1,1,2,2,1,0,1,0,0,0,1,0,0
W,6,2,1,0,1,2,1,0,2,2,1,2,1,1,1,2,2,2,2,1,0,1,2,2,2,2,0,2,1,3,0
W,6,2,1,0,1,2,1,0,2,2,1,2,1,1,1,2,2,2,2,1,0,1,2,2,2,2,0,2,1,0,0
N,5,1,2,2,1,2,1,2,0,0,1,0,0,0,2,2,0,0,1,1,2,1,0,2,0,1,1,1,0,1,0
N,2,2,1,2,0,2,0,0,2,0,1,0,1,1,2,2,1,2,1,1,2,2,1,0,1,0,0,0,1,1,0
N,5,1,2,2,1,2,1,2,0,0,1,0,0,0,2,2,0,0,1,1,2,1,0,2,0,1,1,1,0,1,0
S,5,2,2,0,1,0,0,1,0,2,0,2,0,2,1,0,0,1,0,0,0,2,1,2,1,2,1,0,0,3,0
N,6,1,1,1,2,1,2,2,2,2,0,2,2,1,1,2,2,2,0,1,1,1,2,1,2,1,0,1,2,2,0
E,2,1,1,2,2,1,0,1,0,1,1,2,1,1,1,0,0,2,2,2,0,1,2,0,2,1,0,1,0,1,0
W,1,1,2,1,0,1,2,0,1,2,0,1,2,2,2,2,2,2,1,0,2,1,0,0,0,1,2,1,2,2,0
E,4,0,1,1,2,0,2,1,2,0,1,1,2,1,1,1,2,1,1,1,2,1,0,1,0,0,0,1,2,0,0
W,3,1,0,0,2,1,0,1,1,0,1,2,1,2,2,0,1,2,2,2,0,1,2,0,1,2,0,1,0,1,0
S,5,2,2,0,1,0,0,1,0,2,0,2,0,2,1,0,0,1,0,0,0,2,1,2,1,2,1,0,0,0,0
E,4,0,1,1,2,0,2,1,2,0,1,1,2,1,1,1,2,1,1,1,2,1,0,1,0,0,0,1,2,0,0
E,6,0,1,2,0,0,2,1,0,2,0,2,2,1,0,2,0,1,0,1,2,1,0,1,0,0,0,2,0,3,0
N,2,2,1,2,0,2,0,0,2,0,1,0,1,1,2,2,1,2,1,1,2,2,1,0,1,0,0,0,1,0,0
W,3,1,0,0,2,1,0,1,1,0,1,2,1,2,2,0,1,2,2,2,0,1,2,0,1,2,0,1,0,3,0
N,6,1,1,1,2,1,2,2,2,2,0,2,2,1,1,2,2,2,0,1,1,1,2,1,2,1,0,1,2,3,0
E,6,0,1,2,0,0,2,1,0,2,0,2,2,1,0,2,0,1,0,1,2,1,0,1,0,0,0,2,0,3,0
N,1,0,2,2,0,1,2,1,2,2,0,2,0,1,1,2,0,0,2,1,2,2,1,1,2,0,0,2,0,2,0
E,5,2,1,2,2,0,0,2,1,2,2,2,1,2,1,0,0,2,1,0,0,0,0,2,2,0,1,2,0,1,0
S,5,2,2,0,1,0,0,1,0,2,0,2,0,2,1,0,0,1,0,0,0,2,1,2,1,2,1,0,0,2,0
E,5,2,1,2,2,0,0,2,1,2,2,2,1,2,1,0,0,2,1,0,0,0,0,2,2,0,1,2,0,1,0
E,5,2,1,2,2,0,0,2,1,2,2,2,1,2,1,0,0,2,1,0,0,0,0,2,2,0,1,2,0,0,0
N,1,0,2,2,0,1,2,1,2,2,0,2,0,1,1,2,0,0,2,1,2,2,1,1,2,0,0,2,0,1,0
E,1,1,0,1,2,2,2,0,0,2,2,1,1,1,2,1,2,2,1,2,1,0,2,0,2,0,1,1,2,0,0
W,3,1,0,0,2,1,0,1,1,0,1,2,1,2,2,0,1,2,2,2,0,1,2,0,1,2,0,1,0,3,0
E,5,2,1,2,2,0,0,2,1,2,2,2,1,2,1,0,0,2,1,0,0,0,0,2,2,0,1,2,0,2,0
E,3,2,1,2,2,0,0,2,1,1,2,0,1,0,0,1,2,2,0,2,1,1,0,0,0,2,0,1,2,3,0
E,4,0,1,1,2,0,2,1,2,0,1,1,2,1,1,1,2,1,1,1,2,1,0,1,0,0,0,1,2,3,0
W,6,2,1,0,1,2,1,0,2,2,1,2,1,1,1,2,2,2,2,1,0,1,2,2,2,2,0,2,1,2,0
W,2,2,1,2,2,0,0,1,0,0,2,2,1,0,2,2,1,2,2,1,2,2,2,1,0,1,0,1,1,2,1
E,1,1,0,1,2,2,2,0,0,2,2,1,1,1,2,1,2,2,1,2,1,0,2,0,2,0,1,1,2,3,0
E,3,2,1,2,2,0,0,2,1,1,2,0,1,0,0,1,2,2,0,2,1,1,0,0,0,2,0,1,2,2,0
W,3,1,0,0,2,1,0,1,1,0,1,2,1,2,2,0,1,2,2,2,0,1,2,0,1,2,0,1,0,1,0
S,1,0,0,1,0,0,1,2,2,1,0,1,0,1,2,2,2,1,0,1,1,0,0,0,0,0,0,0,1,2,0
N,4,2,0,2,2,0,2,2,1,1,0,0,1,2,1,0,1,0,1,0,0,1,1,1,0,0,2,2,0,1,0
N,1,0,2,2,0,1,2,1,2,2,0,2,0,1,1,2,0,0,2,1,2,2,1,1,2,0,0,2,0,0,0
S,3,0,2,0,0,1,1,2,2,2,1,2,0,2,1,0,1,2,1,2,1,1,2,1,1,0,0,0,2,3,0
S,1,0,0,1,0,0,1,2,2,1,0,1,0,1,2,2,2,1,0,1,1,0,0,0,0,0,0,0,1,3,0
S,4,1,2,2,0,1,0,1,0,0,1,1,2,1,0,1,2,0,2,2,2,1,2,0,2,1,2,2,0,1,0
N,4,2,0,2,2,0,2,2,1,1,0,0,1,2,1,0,1,0,1,0,0,1,1,1,0,0,2,2,0,3,0
S,3,0,2,0,0,1,1,2,2,2,1,2,0,2,1,0,1,2,1,2,1,1,2,1,1,0,0,0,2,2,0
E,5,2,1,2,2,0,0,2,1,2,2,2,1,2,1,0,0,2,1,0,0,0,0,2,2,0,1,2,0,0,0
N,5,1,2,2,1,2,1,2,0,0,1,0,0,0,2,2,0,0,1,1,2,1,0,2,0,1,1,1,0,2,0
W,3,1,0,0,2,1,0,1,1,0,1,2,1,2,2,0,1,2,2,2,0,1,2,0,1,2,0,1,0,0,0
E,4,0,1,1,2,0,2,1,2,0,1,1,2,1,1,1,2,1,1,1,2,1,0,1,0,0,0,1,2,3,0
E,2,1,1,2,2,1,0,1,0,1,1,2,1,1,1,0,0,2,2,2,0,1,2,0,2,1,0,1,0,1,0
N,1,0,2,2,0,1,2,1,2,2,0,2,0,1,1,2,0,0,2,1,2,2,1,1,2,0,0,2,0,2,0
S,6,2,2,2,2,0,0,2,2,0,2,0,2,1,2,0,0,0,0,2,0,1,2,2,1,1,1,2,1,2,0
N,6,1,1,1,2,1,2,2,2,2,0,2,2,1,1,2,2,2,0,1,1,1,2,1,2,1,0,1,2,0,0
N,1,0,2,2,0,1,2,1,2,2,0,2,0,1,1,2,0,0,2,1,2,2,1,1,2,0,0,2,0,3,0
E,6,0,1,2,0,0,2,1,0,2,0,2,2,1,0,2,0,1,0,1,2,1,0,1,0,0,0,2,0,0,0
W,4,0,2,2,2,0,0,1,0,0,1,0,0,2,2,2,0,1,0,0,1,0,1,0,2,0,0,0,1,2,0
W,4,0,2,2,2,0,0,1,0,0,1,0,0,2,2,2,0,1,0,0,1,0,1,0,2,0,0,0,1,0,0
N,6,1,1,1,2,1,2,2,2,2,0,2,2,1,1,2,2,2,0,1,1,1,2,1,2,1,0,1,2,3,0
E,4,0,1,1,2,0,2,1,2,0,1,1,2,1,1,1,2,1,1,1,2,1,0,1,0,0,0,1,2,3,0
N,5,1,2,2,1,2,1,2,0,0,1,0,0,0,2,2,0,0,1,1,2,1,0,2,0,1,1,1,0,1,0
E,2,1,1,2,2,1,0,1,0,1,1,2,1,1,1,0,0,2,2,2,0,1,2,0,2,1,0,1,0,2,0
N,3,0,1,2,1,2,1,1,2,1,2,1,2,2,1,2,0,1,2,0,1,2,2,2,0,2,1,2,2,2,0
W,4,0,2,2,2,0,0,1,0,0,1,0,0,2,2,2,0,1,0,0,1,0,1,0,2,0,0,0,1,1,0
S,3,0,2,0,0,1,1,2,2,2,1,2,0,2,1,0,1,2,1,2,1,1,2,1,1,0,0,0,2,3,0
W,2,2,1,2,2,0,0,1,0,0,2,2,1,0,2,2,1,2,2,1,2,2,2,1,0,1,0,1,1,3,0
E,1,1,0,1,2,2,2,0,0,2,2,1,1,1,2,1,2,2,1,2,1,0,2,0,2,0,1,1,2,2,0
W,6,2,1,0,1,2,1,0,2,2,1,2,1,1,1,2,2,2,2,1,0,1,2,2,2,2,0,2,1,0,0
W,5,1,0,1,1,2,2,2,1,0,0,1,1,1,1,1,0,0,2,2,2,1,1,0,2,1,0,1,0,2,0
W,1,1,2,1,0,1,2,0,1,2,0,1,2,2,2,2,2,2,1,0,2,1,0,0,0,1,2,1,2,1,0
W,6,2,1,0,1,2,1,0,2,2,1,2,1,1,1,2,2,2,2,1,0,1,2,2,2,2,0,2,1,0,0
E,6,0,1,2,0,0,2,1,0,2,0,2,2,1,0,2,0,1,0,1,2,1,0,1,0,0,0,2,0,2,0
S,2,0,2,0,2,2,1,1,0,1,0,1,1,2,1,2,1,1,1,0,1,1,0,0,2,0,2,2,1,2,0
N,1,0,2,2,0,1,2,1,2,2,0,2,0,1,1,2,0,0,2,1,2,2,1,1,2,0,0,2,0,3,0
E,3,2,1,2,2,0,0,2,1,1,2,0,1,0,0,1,2,2,0,2,1,1,0,0,0,2,0,1,2,2,0
W,6,2,1,0,1,2,1,0,2,2,1,2,1,1,1,2,2,2,2,1,0,1,2,2,2,2,0,2,1,0,0
E,2,1,1,2,2,1,0,1,0,1,1,2,1,1,1,0,0,2,2,2,0,1,2,0,2,1,0,1,0,1,0
N,2,2,1,2,0,2,0,0,2,0,1,0,1,1,2,2,1,2,1,1,2,2,1,0,1,0,0,0,1,3,0
E,5,2,1,2,2,0,0,2,1,2,2,2,1,2,1,0,0,2,1,0,0,0,0,2,2,0,1,2,0,2,0
N,3,0,1,2,1,2,1,1,2,1,2,1,2,2,1,2,0,1,2,0,1,2,2,2,0,2,1,2,2,3,0
S,3,0,2,0,0,1,1,2,2,2,1,2,0,2,1,0,1,2,1,2,1,1,2,1,1,0,0,0,2,0,0
N,3,0,1,2,1,2,1,1,2,1,2,1,2,2,1,2,0,1,2,0,1,2,2,2,0,2,1,2,2,3,0
S,5,2,2,0,1,0,0,1,0,2,0,2,0,2,1,0,0,1,0,0,0,2,1,2,1,2,1,0,0,1,0
N,1,0,2,2,0,1,2,1,2,2,0,2,0,1,1,2,0,0,2,1,2,2,1,1,2,0,0,2,0,1,0
S,1,0,0,1,0,0,1,2,2,1,0,1,0,1,2,2,2,1,0,1,1,0,0,0,0,0,0,0,1,0,0
E,6,0,1,2,0,0,2,1,0,2,0,2,2,1,0,2,0,1,0,1,2,1,0,1,0,0,0,2,0,0,0
N,5,1,2,2,1,2,1,2,0,0,1,0,0,0,2,2,0,0,1,1,2,1,0,2,0,1,1,1,0,0,0
S,1,0,0,1,0,0,1,2,2,1,0,1,0,1,2,2,2,1,0,1,1,0,0,0,0,0,0,0,1,0,0
E,2,1,1,2,2,1,0,1,0,1,1,2,1,1,1,0,0,2,2,2,0,1,2,0,2,1,0,1,0,2,0
W,4,0,2,2,2,0,0,1,0,0,1,0,0,2,2,2,0,1,0,0,1,0,1,0,2,0,0,0,1,0,0
W,1,1,2,1,0,1,2,0,1,2,0,1,2,2,2,2,2,2,1,0,2,1,0,0,0,1,2,1,2,3,0
E,3,2,1,2,2,0,0,2,1,1,2,0,1,0,0,1,2,2,0,2,1,1,0,0,0,2,0,1,2,2,0
E,6,0,1,2,0,0,2,1,0,2,0,2,2,1,0,2,0,1,0,1,2,1,0,1,0,0,0,2,0,3,0
E,3,2,1,2,2,0,0,2,1,1,2,0,1,0,0,1,2,2,0,2,1,1,0,0,0,2,0,1,2,3,0
S,4,1,2,2,0,1,0,1,0,0,1,1,2,1,0,1,2,0,2,2,2,1,2,0,2,1,2,2,0,2,0
E,4,0,1,1,2,0,2,1,2,0,1,1,2,1,1,1,2,1,1,1,2,1,0,1,0,0,0,1,2,2,0
W,1,1,2,1,0,1,2,0,1,2,0,1,2,2,2,2,2,2,1,0,2,1,0,0,0,1,2,1,2,0,0
S,4,1,2,2,0,1,0,1,0,0,1,1,2,1,0,1,2,0,2,2,2,1,2,0,2,1,2,2,0,1,0
E,4,0,1,1,2,0,2,1,2,0,1,1,2,1,1,1,2,1,1,1,2,1,0,1,0,0,0,1,2,1,0
W,5,1,0,1,1,2,2,2,1,0,0,1,1,1,1,1,0,0,2,2,2,1,1,0,2,1,0,1,0,3,0
N,5,1,2,2,1,2,1,2,0,0,1,0,0,0,2,2,0,0,1,1,2,1,0,2,0,1,1,1,0,1,0
E,4,0,1,1,2,0,2,1,2,0,1,1,2,1,1,1,2,1,1,1,2,1,0,1,0,0,0,1,2,1,0
S,1,0,0,1,0,0,1,2,2,1,0,1,0,1,2,2,2,1,0,1,1,0,0,0,0,0,0,0,1,1,0
S,2,0,2,0,2,2,1,1,0,1,0,1,1,2,1,2,1,1,1,0,1,1,0,0,2,0,2,2,1,1,0
S,1,0,0,1,0,0,1,2,2,1,0,1,0,1,2,2,2,1,0,1,1,0,0,0,0,0,0,0,1,3,0
W,1,1,2,1,0,1,2,0,1,2,0,1,2,2,2,2,2,2,1,0,2,1,0,0,0,1,2,1,2,3,0
E,4,0,1,1,2,0,2,1,2,0,1,1,2,1,1,1,2,1,1,1,2,1,0,1,0,0,0,1,2,0,0
W,3,1,0,0,2,1,0,1,1,0,1,2,1,2,2,0,1,2,2,2,0,1,2,0,1,2,0,1,0,1,0
W,3,1,0,0,2,1,0,1,1,0,1,2,1,2,2,0,1,2,2,2,0,1,2,0,1,2,0,1,0,3,0
E,4,0,1,1,2,0,2,1,2,0,1,1,2,1,1,1,2,1,1,1,2,1,0,1,0,0,0,1,2,0,0
W,5,1,0,1,1,2,2,2,1,0,0,1,1,1,1,1,0,0,2,2,2,1,1,0,2,1,0,1,0,1,0
E,3,2,1,2,2,0,0,2,1,1,2,0,1,0,0,1,2,2,0,2,1,1,0,0,0,2,0,1,2,1,0
N,5,1,2,2,1,2,1,2,0,0,1,0,0,0,2,2,0,0,1,1,2,1,0,2,0,1,1,1,0,2,0
W,2,2,1,2,2,0,0,1,0,0,2,2,1,0,2,2,1,2,2,1,2,2,2,1,0,1,0,1,1,1,0
E,5,2,1,2,2,0,0,2,1,2,2,2,1,2,1,0,0,2,1,0,0,0,0,2,2,0,1,2,0,1,0
E,5,2,1,2,2,0,0,2,1,2,2,2,1,2,1,0,0,2,1,0,0,0,0,2,2,0,1,2,0,1,0
S,5,2,2,0,1,0,0,1,0,2,0,2,0,2,1,0,0,1,0,0,0,2,1,2,1,2,1,0,0,0,0
E,3,2,1,2,2,0,0,2,1,1,2,0,1,0,0,1,2,2,0,2,1,1,0,0,0,2,0,1,2,1,0
W,2,2,1,2,2,0,0,1,0,0,2,2,1,0,2,2,1,2,2,1,2,2,2,1,0,1,0,1,1,1,0
S,1,0,0,1,0,0,1,2,2,1,0,1,0,1,2,2,2,1,0,1,1,0,0,0,0,0,0,0,1,3,0
W,1,1,2,1,0,1,2,0,1,2,0,1,2,2,2,2,2,2,1,0,2,1,0,0,0,1,2,1,2,0,0
W,4,0,2,2,2,0,0,1,0,0,1,0,0,2,2,2,0,1,0,0,1,0,1,0,2,0,0,0,1,3,0
S,5,2,2,0,1,0,0,1,0,2,0,2,0,2,1,0,0,1,0,0,0,2,1,2,1,2,1,0,0,3,0
W,5,1,0,1,1,2,2,2,1,0,0,1,1,1,1,1,0,0,2,2,2,1,1,0,2,1,0,1,0,1,0
N,2,2,1,2,0,2,0,0,2,0,1,0,1,1,2,2,1,2,1,1,2,2,1,0,1,0,0,0,1,0,0
N,5,1,2,2,1,2,1,2,0,0,1,0,0,0,2,2,0,0,1,1,2,1,0,2,0,1,1,1,0,2,0
W,1,1,2,1,0,1,2,0,1,2,0,1,2,2,2,2,2,2,1,0,2,1,0,0,0,1,2,1,2,0,0
W,2,2,1,2,2,0,0,1,0,0,2,2,1,0,2,2,1,2,2,1,2,2,2,1,0,1,0,1,1,1,0
N,3,0,1,2,1,2,1,1,2,1,2,1,2,2,1,2,0,1,2,0,1,2,2,2,0,2,1,2,2,0,0
S,5,2,2,0,1,0,0,1,0,2,0,2,0,2,1,0,0,1,0,0,0,2,1,2,1,2,1,0,0,1,0
S,4,1,2,2,0,1,0,1,0,0,1,1,2,1,0,1,2,0,2,2,2,1,2,0,2,1,2,2,0,2,0
E,2,1,1,2,2,1,0,1,0,1,1,2,1,1,1,0,0,2,2,2,0,1,2,0,2,1,0,1,0,1,0
S,3,0,2,0,0,1,1,2,2,2,1,2,0,2,1,0,1,2,1,2,1,1,2,1,1,0,0,0,2,3,0
W,2,2,1,2,2,0,0,1,0,0,2,2,1,0,2,2,1,2,2,1,2,2,2,1,0,1,0,1,1,2,0
N,2,2,1,2,0,2,0,0,2,0,1,0,1,1,2,2,1,2,1,1,2,2,1,0,1,0,0,0,1,0,0
S,3,0,2,0,0,1,1,2,2,2,1,2,0,2,1,0,1,2,1,2,1,1,2,1,1,0,0,0,2,1,0
N,2,2,1,2,0,2,0,0,2,0,1,0,1,1,2,2,1,2,1,1,2,2,1,0,1,0,0,0,1,0,0
E,6,0,1,2,0,0,2,1,0,2,0,2,2,1,0,2,0,1,0,1,2,1,0,1,0,0,0,2,0,2,0
W,3,1,0,0,2,1,0,1,1,0,1,2,1,2,2,0,1,2,2,2,0,1,2,0,1,2,0,1,0,1,0
S,4,1,2,2,0,1,0,1,0,0,1,1,2,1,0,1,2,0,2,2,2,1,2,0,2,1,2,2,0,3,0
W,6,2,1,0,1,2,1,0,2,2,1,2,1,1,1,2,2,2,2,1,0,1,2,2,2,2,0,2,1,1,0
N,1,0,2,2,0,1,2,1,2,2,0,2,0,1,1,2,0,0,2,1,2,2,1,1,2,0,0,2,0,0,0
N,5,1,2,2,1,2,1,2,0,0,1,0,0,0,2,2,0,0,1,1,2,1,0,2,0,1,1,1,0,2,0
W,1,1,2,1,0,1,2,0,1,2,0,1,2,2,2,2,2,2,1,0,2,1,0,0,0,1,2,1,2,3,0
W,4,0,2,2,9,0,0,1,0,0,1,0,0,2,2,2,0,1,0,0,1,0,1,0,2,0,0,0,1,0,0
E,3,2,1,2,2,0,0,2,1,1,2,0,1,0,0,1,2,2,0,2,1,1,0,0,0,2,0,1,2,2,0
E,2,1,1,2,2,1,0,1,0,1,1,2,1,1,1,0,0,2,2,2,0,1,2,0,2,1,0,1,0,3,0
E,5,2,1,2,2,0,0,2,1,2,2,2,1,2,1,0,0,2,1,0,0,0,0,2,2,0,1,2,0,0,0
W,2,2,1,2,2,0,0,1,0,0,2,2,1,0,2,2,1,2,2,1,2,2,2,1,0,1,0,1,1,2,0
N,6,1,1,1,2,1,2,2,2,2,0,2,2,1,1,2,2,2,0,1,1,1,2,1,2,1,0,1,2,3,0
S,5,2,2,0,1,0,0,1,0,2,0,2,0,2,1,0,0,1,0,0,0,2,1,2,1,2,1,0,0,3,0
W,6,2,1,0,1,2,1,0,2,2,1,2,1,1,1,2,2,2,2,1,0,1,2,2,2,2,0,2,1,3,0
W,5,1,0,1,1,2,2,2,1,0,0,1,1,1,1,1,0,0,2,2,2,1,1,0,2,1,0,1,0,2,0
N,4,2,0,2,2,0,2,2,1,1,0,0,1,2,1,0,1,0,1,0,0,1,1,1,0,0,2,2,0,3,0
W,6,2,1,0,1,2,1,0,2,2,1,2,1,1,1,2,2,2,2,1,0,1,2,2,2,2,0,2,1,1,0
N,3,0,1,2,1,2,1,1,2,1,2,1,2,2,1,2,0,1,2,0,1,2,2,2,0,2,1,2,2,3,0
E,1,1,0,1,2,2,2,0,0,2,2,1,1,1,2,1,2,2,1,2,1,0,2,0,2,0,1,1,2,3,0
N,6,1,1,1,2,1,2,2,2,2,0,2,2,1,1,2,2,2,0,1,1,1,2,1,2,1,0,1,2,1,0
W,3,1,0,0,2,1,0,1,1,0,1,2,1,2,2,0,1,2,2,2,0,1,2,0,1,2,0,1,0,2,0
S,1,0,0,1,0,0,1,2,2,1,0,1,0,1,2,2,2,1,0,1,1,0,0,0,0,0,0,0,1,1,0
S,1,0,0,1,0,0,1,2,2,1,0,1,0,1,2,2,2,1,0,1,1,0,0,0,0,0,0,0,1,2,0
W,4,0,2,2,2,0,0,1,0,0,1,0,0,2,2,2,0,1,0,0,1,0,1,0,2,0,0,0,1,1,0
E,2,1,1,2,2,1,0,1,0,1,1,2,1,1,1,0,0,2,2,2,0,1,2,0,2,1,0,1,0,2,0
W,4,0,2,2,2,0,0,1,0,0,1,0,0,2,2,2,0,1,0,0,1,0,1,0,2,0,0,0,1,2,0
W,1,1,2,1,0,1,2,0,1,2,0,1,2,2,2,2,2,2,1,0,2,1,0,0,0,1,2,1,2,1,0
E,6,0,1,2,0,0,2,1,0,2,0,2,2,1,0,2,0,1,0,1,2,1,0,1,0,0,0,2,0,1,0
S,3,0,2,0,0,1,1,2,2,2,1,2,0,2,1,0,1,2,1,2,1,1,2,1,1,0,0,0,2,0,0
N,1,0,2,2,0,1,2,1,2,2,0,2,0,1,1,2,0,0,2,1,2,2,1,1,2,0,0,2,0,0,0
W,2,2,1,2,2,0,0,1,0,0,2,2,1,0,2,2,1,2,2,1,2,2,2,1,0,1,0,1,1,3,0
S,3,0,2,0,0,1,1,2,2,2,1,2,0,2,1,0,1,2,1,2,1,1,2,1,1,0,0,0,2,1,0
W,3,1,0,0,2,1,0,1,1,0,1,2,1,2,2,0,1,2,2,2,0,1,2,0,1,2,0,1,0,0,0
N,3,0,1,2,1,2,1,1,2,1,2,1,2,2,1,2,0,1,2,0,1,2,2,2,0,2,1,2,2,0,0
W,5,1,0,1,1,2,2,2,1,0,0,1,1,1,1,1,0,0,2,2,2,1,1,0,2,1,0,1,0,1,0
E,1,1,0,1,2,2,2,0,0,2,2,1,1,1,2,1,2,2,1,2,1,0,2,0,2,0,1,1,2,0,0
N,3,0,1,2,1,2,1,1,2,1,2,1,2,2,1,2,0,1,2,0,1,2,2,2,0,2,1,2,2,3,0
E,4,0,1,1,2,0,2,1,2,0,1,1,2,1,1,1,2,1,1,1,2,1,0,1,0,0,0,1,2,2,0
W,2,2,1,2,2,0,0,1,0,0,2,2,1,0,2,2,1,2,2,1,2,2,2,1,0,1,0,1,1,2,0
S,5,2,2,0,1,0,0,1,0,2,0,2,0,2,1,0,0,1,0,0,0,2,1,2,1,2,1,0,0,0,0
N,3,0,1,2,1,2,1,1,2,1,2,1,2,2,1,2,0,1,2,0,1,2,2,2,0,2,1,2,2,3,0
E,6,0,1,2,0,0,2,1,0,2,0,2,2,1,0,2,0,1,0,1,2,1,0,1,0,0,0,2,0,3,0
S,5,2,2,0,1,0,0,1,0,2,0,2,0,2,1,0,0,1,0,0,0,2,1,2,1,2,1,0,0,2,0
S,5,2,2,0,1,0,0,1,0,2,0,2,0,2,1,0,0,1,0,0,0,2,1,2,1,2,1,0,0,1,0
E,4,0,1,1,2,0,2,1,2,0,1,1,2,1,1,1,2,1,1,1,2,1,0,1,0,0,0,1,2,1,0
S,4,1,2,2,0,1,0,1,0,0,1,1,2,1,0,1,2,0,2,2,2,1,2,0,2,1,2,2,0,2,0
W,1,1,2,1,0,1,2,0,1,2,0,1,2,2,2,2,2,2,1,0,2,1,0,0,0,1,2,1,2,3,0
E,2,1,1,2,2,1,0,1,0,1,1,2,1,1,1,0,0,2,2,2,0,1,2,0,2,1,0,1,0,2,0
W,5,1,0,1,1,2,2,2,1,0,0,1,1,1,1,1,0,0,2,2,2,1,1,0,2,1,0,1,0,2,0
E,5,2,1,2,2,0,0,2,1,2,2,2,1,2,1,0,0,2,1,0,0,0,0,2,2,0,1,2,0,2,0
E,4,0,1,1,2,0,2,1,2,0,1,1,2,1,1,1,2,1,1,1,2,1,0,1,0,0,0,1,2,2,0
N,3,0,1,2,1,2,1,1,2,1,2,1,2,2,1,2,0,1,2,0,1,2,2,2,0,2,1,2,2,2,0
N,1,0,2,2,0,1,2,1,2,2,0,2,0,1,1,2,0,0,2,1,2,2,1,1,2,0,0,2,0,2,0
E,2,1,1,2,2,1,0,1,0,1,1,2,1,1,1,0,0,2,2,2,0,1,2,0,2,1,0,1,0,2,0
S,4,1,2,2,0,1,0,1,0,0,1,1,2,1,0,1,2,0,2,2,2,1,2,0,2,1,2,2,0,2,0
E,3,2,1,2,2,0,0,2,1,1,2,0,1,0,0,1,2,2,0,2,1,1,0,0,0,2,0,1,2,1,1
