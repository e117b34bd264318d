ncols 16
nrows 9
xllcorner 0
yllcorner 0
cellsize 1
   20    20    20    20    10    16    16    16    10    19    19    19    10    15    15    10
   20    20    20    20    10    16    16    16    10    19    19    19    10    15    15    10
   20    20    20    20    10    16    16    16    10    19    19    19    10    15    15    10
   10    10    10    10    10    10    10    10    10    10    10    10    10    10    10    10
   10    10    10    10    10    10    10    10    10    10    10    10    10    10    10    10
   10    10    10    10    10    10    10    10    10    10    10    10    10    10    10    10
   10    10    10    10    10    10    10    10    10    10    10    10    10    10    10    10
   10    10    10    10    10    14    14    14    10    10    10    10    10    10    10    10
   10    10    10    10    10    14    14    14    10    10    10    10    10    10    10    10
