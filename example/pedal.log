# A motif, and then a higher try under the pedal, in which the log lost a release.

0:01.000 on E4 64
0:01.450 off E4
0:01.500 on G4 70
0:01.950 off G4
0:02.000 on A4 72
0:02.450 off A4
0:02.500 on C5 80
0:03.400 off C5

1:10.100 pedal 127
1:10.250 on 66 80  # try it higher
1:10.700 on 66 0
1:10.750 on 69 72
1:11.250 on 71 75
1:11.700 on 71 0
1:11.750 on 74 90
1:12.650 on 74 0
1:13.500 pedal 0
