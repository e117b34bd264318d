Offset removed: 2 m (stable patches that agree: 2 of 3)
Combined survey error: 0.5 m

Stable patches to check: 1
Patch  Offset
Bank      1 m

Buildings by lost volume: 3
Rank  Building  Status            Lost m3  Gained m3  Seen  At
   1  School    likely collapsed       86          0  100%  2,8
   2  Clinic    unseen                  4          0   33%  11,8
   3  Bakery    damaged                 2          0  100%  7,8

Unseen buildings: 2
Building  Seen  At
Clinic     33%  11,8
Mill       16%  14,8

Streets too narrow: 1
Street       Width left  Too narrow for  Unknown for  Open to  Near
West Street         2 m  truck           -            quad     2,5

Unseen streets: 1
Street       Width left  Too narrow for  Unknown for  Open to  Near
East Street  2 m to 4 m  -               truck        quad     12,5

Streets open to every vehicle: 1 of 3

Joins to check: 1
Join                       Width left  Too narrow for  Unknown for  Open to  Near
High Street / East Street         2 m  truck           -            quad     9,4

Unseen areas of 10 m2 or more: 1
Area m2  South-west  North-east
     17  10,4        15,9

Unseen in all: 18 of 144 m2

Intact buildings: 1
Building  Seen  At
Chapel    100%  7,1
