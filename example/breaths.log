# A false start and three takes of "Jasmine Flower", with only a breath between them.

0:01.000 on E4
0:01.450 off E4
0:01.500 on E4
0:01.725 off E4
0:01.750 on G4
0:01.975 off G4
0:02.000 on A4
0:02.225 off A4

0:02.950 on E4
0:03.400 off E4
0:03.450 on E4
0:03.675 off E4
0:03.700 on G4
0:03.925 off G4
0:03.950 on A4
0:04.175 off A4
0:04.200 on C5
0:04.425 off C5
0:04.450 on C5
0:04.675 off C5
0:04.700 on A4
0:04.925 off A4
0:04.950 on G4
0:05.400 off G4
0:05.450 on G4
0:05.675 off G4
0:05.700 on A4
0:05.925 off A4
0:05.950 on G4
0:06.850 off G4

0:07.650 on F#4
0:08.100 off F#4
0:08.150 on F#4
0:08.375 off F#4
0:08.400 on A4
0:08.625 off A4
0:08.650 on B4
0:08.875 off B4
0:08.900 on D5
0:09.125 off D5
0:09.150 on D5
0:09.375 off D5
0:09.400 on B4
0:09.625 off B4
0:09.650 on A4
0:10.100 off A4
0:10.150 on A4
0:10.375 off A4
0:10.400 on B4
0:10.625 off B4
0:10.650 on A4
0:11.550 off A4

0:12.350 on F#4
0:12.710 off F#4
0:12.750 on F#4
0:12.930 off F#4
0:12.950 on A4
0:13.130 off A4
0:13.150 on B4
0:13.330 off B4
0:13.350 on D5
0:13.530 off D5
0:13.550 on D5
0:13.730 off D5
0:13.750 on B4
0:13.930 off B4
0:13.950 on A4
0:14.310 off A4
0:14.350 on A4
0:14.530 off A4
0:14.550 on B4
0:14.730 off B4
0:14.750 on A4
0:15.470 off A4
