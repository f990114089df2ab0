0
SECTION
2
BLOCKS
0
BLOCK
8
1
2
HEAD-BAND_S
70
0
10
0
20
0
0
TEXT
8
1
10
0
20
0
40
5
1
Piece Name: HEAD-BAND
0
TEXT
8
1
10
0
20
0
40
5
1
Size: S
0
POLYLINE
8
1
66
1
70
1
0
VERTEX
8
1
10
0
20
0
0
VERTEX
8
1
10
420
20
0
0
VERTEX
8
1
10
420
20
80
0
VERTEX
8
1
10
0
20
80
0
SEQEND
0
POINT
8
2
10
0
20
0
0
POINT
8
2
10
420
20
0
0
POINT
8
2
10
420
20
80
0
POINT
8
2
10
0
20
80
0
POINT
8
4
10
420
20
40
0
POINT
8
4
10
0
20
40
0
LINE
8
7
10
200
20
20
11
200
21
60
0
ENDBLK
0
BLOCK
8
1
2
HEAD-BAND_M
70
0
10
0
20
0
0
TEXT
8
1
10
0
20
0
40
5
1
Piece Name: HEAD-BAND
0
TEXT
8
1
10
0
20
0
40
5
1
Size: M
0
POLYLINE
8
1
66
1
70
1
0
VERTEX
8
1
10
0
20
0
0
VERTEX
8
1
10
440
20
0
0
VERTEX
8
1
10
440
20
80
0
VERTEX
8
1
10
0
20
80
0
SEQEND
0
POINT
8
2
10
0
20
0
0
POINT
8
2
10
440
20
0
0
POINT
8
2
10
440
20
80
0
POINT
8
2
10
0
20
80
0
POINT
8
4
10
440
20
40
0
POINT
8
4
10
0
20
40
0
LINE
8
7
10
200
20
20
11
200
21
60
0
ENDBLK
0
BLOCK
8
1
2
HEAD-BAND_XL
70
0
10
0
20
0
0
TEXT
8
1
10
0
20
0
40
5
1
Piece Name: HEAD-BAND
0
TEXT
8
1
10
0
20
0
40
5
1
Size: XL
0
POLYLINE
8
1
66
1
70
1
0
VERTEX
8
1
10
0
20
0
0
VERTEX
8
1
10
480
20
0
0
VERTEX
8
1
10
480
20
80
0
VERTEX
8
1
10
0
20
80
0
SEQEND
0
POINT
8
2
10
0
20
0
0
POINT
8
2
10
480
20
0
0
POINT
8
2
10
480
20
80
0
POINT
8
2
10
0
20
80
0
POINT
8
4
10
480
20
40
0
POINT
8
4
10
0
20
40
0
LINE
8
7
10
200
20
20
11
200
21
60
0
ENDBLK
0
BLOCK
8
1
2
LABEL_OS
70
0
10
0
20
0
0
TEXT
8
1
10
0
20
0
40
5
1
Piece Name: LABEL
0
TEXT
8
1
10
0
20
0
40
5
1
Size: OS
0
POLYLINE
8
1
66
1
70
1
0
VERTEX
8
1
10
0
20
0
0
VERTEX
8
1
10
30
20
0
0
VERTEX
8
1
10
30
20
20
0
VERTEX
8
1
10
0
20
20
0
SEQEND
0
POINT
8
2
10
0
20
0
0
POINT
8
2
10
30
20
0
0
POINT
8
2
10
30
20
20
0
POINT
8
2
10
0
20
20
0
ENDBLK
0
ENDSEC
0
SECTION
2
ENTITIES
0
INSERT
8
1
2
HEAD-BAND_S
10
0
20
0
0
INSERT
8
1
2
HEAD-BAND_M
10
0
20
0
0
INSERT
8
1
2
HEAD-BAND_XL
10
0
20
0
0
INSERT
8
1
2
LABEL_OS
10
0
20
0
0
TEXT
8
1
10
0
20
0
40
5
1
Units: METRIC
0
ENDSEC
0
EOF
