ncols 16
nrows 9
xllcorner 0
yllcorner 0
cellsize 1
   15    14    15    16    12    18    18    18    12    21 -9999 -9999 -9999 -9999 -9999    12
   14    15    15    15    12    18    18    16    12    21 -9999 -9999 -9999 -9999 -9999    12
   15    15    14    15    12    18    18    18    12    17 -9999 -9999 -9999 -9999    17    12
   12    14    14    12    12    12    12    12    12    12    12 -9999 -9999    12    12    12
   12    13    12    12    12    12    12    12    12    12    12 -9999    12    12    12    12
   12    12    12    12    12    12    12    12    12    12    12    12    12    12    12    12
   12    12    12    12    12    12    12    12    12    12    12    12    12    12    12    12
   12    12    12    12    12  15.5    16  16.5    12    12    12    11    11    12    12    12
   12    12    12    12    12    16  15.5    16    12 -9999    12    11    11    12    12    12
