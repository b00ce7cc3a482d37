# A few minutes of sketching, on "Jasmine Flower" and one other tune.

0:03.000 on E4
0:03.540 off E4
0:03.600 on E4
0:03.870 off E4
0:03.900 on G4
0:04.170 off G4
0:04.200 on A4
0:04.470 off A4

0:08.000 on E4
0:08.540 off E4
0:08.600 on E4
0:08.870 off E4
0:08.900 on G4
0:09.170 off G4
0:09.200 on A4
0:09.470 off A4
0:09.500 on C5
0:09.770 off C5
0:09.800 on C5
0:10.070 off C5
0:10.100 on A4
0:10.370 off A4
0:10.400 on G4
0:10.940 off G4
0:11.000 on G4
0:11.270 off G4
0:11.300 on A4
0:11.570 off A4
0:11.600 on G4
0:12.680 off G4

0:17.000 on F#4
0:17.432 off F#4
0:17.480 on F#4
0:17.696 off F#4
0:17.720 on A4
0:17.936 off A4
0:17.960 on B4
0:18.176 off B4
0:18.200 on D5
0:18.440 on D5
0:18.656 off D5
0:18.680 on B4
0:18.896 off B4
0:18.920 on A4
0:19.352 off A4
0:19.400 on A4
0:19.616 off A4
0:19.640 on B4
0:19.856 off B4
0:19.880 on A4
0:20.744 off A4

0:40.000 pedal down
0:40.000 on D5
0:40.810 off D5
0:40.900 on C5
0:41.170 off C5
0:41.200 on A4
0:41.740 off A4
0:41.800 on G4
0:43.000 off G4
0:46.600 on E4
0:46.870 off E4
0:46.900 on G4
0:47.170 off G4
0:47.200 on D4
0:47.740 off D4
0:47.800 on C4
0:48.340 off C4
0:48.400 on D4
0:49.480 off D4
0:49.600 pedal up

2:10.000 on A4
2:10.432 off A4
2:10.480 on A4
2:10.696 off A4
2:10.720 on C5
2:10.936 off C5
2:10.960 on D5
2:11.176 off D5
2:11.200 on F5
2:11.308 off F5
2:11.320 on G5
2:11.428 off G5
2:11.440 on F5
2:11.656 off F5
2:11.680 on D5
2:11.896 off D5
2:11.920 on C5
2:12.352 off C5
2:12.400 on C5
2:12.616 off C5
2:12.640 on D5
2:12.856 off D5
2:12.880 on A4
2:13.744 off A4
