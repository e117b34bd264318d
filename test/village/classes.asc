ncols 16
nrows 9
xllcorner 0
yllcorner 0
cellsize 1
1 1 1 1 0 0 0 0 0 0 3 3 3 3 3 0
1 1 1 1 0 0 0 1 0 0 3 3 3 3 3 0
1 1 1 1 0 0 0 0 0 1 3 3 3 3 0 0
0 2 2 0 0 0 0 0 0 0 0 3 3 0 0 0
0 2 0 0 0 0 0 0 0 0 0 3 0 0 0 0
0 0 0 0 0 0 0 0 0 0 0 0 0 0 0 0
0 0 0 0 0 0 0 0 0 0 0 0 0 0 0 0
0 0 0 0 0 0 0 0 0 0 0 1 1 0 0 0
0 0 0 0 0 0 0 0 0 3 0 1 1 0 0 0
