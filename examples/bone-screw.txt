Cortical bone screw, 32 mm
Sizes are in millimeters.

PASS: overall length (tip to crown)
  + op 40  tip v1 from underhead v1    27.000  ±0.050
  + op 60  crown v2 from underhead v1   5.000  ±0.020
  2 shared steps cancel.
  worst case  31.930 to 32.070
  allowed     31.900 to 32.100
  It has 0.030 to spare.

PASS: neck length (neck to underhead)
  + op 20  neck v1 from crown v1       9.400  ±0.030
  - op 20  underhead v1 from crown v1  5.400  ±0.050
  1 shared step cancels.
  worst case  3.920 to 4.080
  allowed     3.900 to 4.100
  It has 0.020 to spare.

EXCEEDS: socket depth (socket to crown)
  + op 30  socket v1 from crown v1     3.200  ±0.030
  - op 20  underhead v1 from crown v1  5.400  ±0.050
  + op 60  crown v2 from underhead v1  5.000  ±0.020
  1 shared step cancels.
  worst case  2.700 to 2.900
  allowed     2.750 to 2.850
  It could be 0.050 short or 0.050 long.

EXCEEDS: plain shank (runout to neck)
  - op 50  runout v1 from tip v1       20.000  ±0.100
  + op 40  tip v1 from underhead v1    27.000  ±0.050
  + op 20  underhead v1 from crown v1   5.400  ±0.050
  - op 20  neck v1 from crown v1        9.400  ±0.030
  1 shared step cancels.
  worst case  2.770 to 3.230
  allowed     2.800 to 3.300
  It could be 0.030 short.

NO CHAIN: depth mark (tip to mark)
  + op 40  tip v1 from underhead v1    27.000  ±0.050
  + op 20  underhead v1 from crown v1   5.400  ±0.050
  - op 10  crown v1 from tip v0        33.000  ±0.100
  allowed     9.500 to 10.500
  Nothing ties tip v0 to mark v0.

5 requirements: 2 passing, 2 exceeding, 1 with no chain.
