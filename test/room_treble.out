Areas are in m², and decays in seconds. Stacks read from room to wall, in mm.

#    Total  Area  Depth  Cost  Stack
1  3304.80  1944     10  1.70  w2:10
2  3353.40  1863     10  1.80  w3:10
3  3385.80  1782     10  1.90  w4:10
4  3408.00  1704     10  2.00  w5:10

  Hz   Now  Goal  #1    #2    #3    #4
1000  1.50  1.00  0.88  0.89  0.90  0.91
1250  1.50  1.00  0.85  0.85  0.86  0.87
1600  1.50  1.00  0.82  0.82  0.82  0.83
2000  1.50  1.00  0.80  0.79  0.79  0.80
2500  1.50  1.00  0.77  0.77  0.77  0.77
3150  1.50  0.90  0.75  0.75  0.75  0.75
4000  1.50  0.80  0.72  0.72  0.72  0.72
5000  1.50  0.70  0.70  0.70  0.70  0.70
Areas are in m², and decays in seconds. Stacks read from room to wall, in mm.

#  Total  Area  Depth  Cost  Stack
1  33.00    22     10  1.50  w0:10
2  33.60    21     10  1.60  w1:10
3  34.00    20     10  1.70  w2:10
4  34.20    18     10  1.90  w4:10

  Hz   Now  Goal  #1    #2    #3    #4
1000  1.50  1.00  0.87  0.87  0.87  0.90
1250  1.50  1.00  0.84  0.84  0.84  0.85
1600  1.50  1.00  0.81  0.81  0.81  0.82
2000  1.50  1.00  0.79  0.79  0.79  0.79
2500  1.50  1.00  0.76  0.76  0.76  0.77
3150  1.50  0.90  0.74  0.74  0.74  0.74
4000  1.50  0.80  0.71  0.71  0.71  0.72
5000  1.50  0.70  0.69  0.69  0.69  0.70
absorber: no plan fits: within the other limits, the room needs 1004 m² of wall.
exit code 1
Areas are in m², and decays in seconds. Stacks read from room to wall, in mm.

#    Total  Area  Depth  Cost  Stack
1  4299.40  1295     20  3.32  w8:20
2  4300.80  1280     20  3.36  w9:20
3  4301.00  1265     20  3.40  w10:20
4  4306.88  1252     20  3.44  w11:20

  Hz   Now  Goal  #1    #2    #3    #4
1000  1.50  1.00  0.87  0.87  0.87  0.87
1250  1.50  1.00  0.83  0.83  0.83  0.84
1600  1.50  1.00  0.80  0.80  0.80  0.80
2000  1.50  1.00  0.78  0.78  0.78  0.78
2500  1.50  1.00  0.75  0.75  0.75  0.75
3150  1.50  0.90  0.73  0.73  0.73  0.73
4000  1.50  0.80  0.71  0.71  0.71  0.71
5000  1.50  0.70  0.70  0.70  0.70  0.70
Areas are in m², and decays in seconds. Stacks read from room to wall, in mm.

#     Total  Area  Depth   Cost  Stack
1  10584.80  1010     60  10.48  w0:20 + w0:20 + w37:20
2  10776.12  1009     60  10.68  w0:20 + w0:20 + w42:20
3  11007.36  1008     60  10.92  w0:20 + w0:20 + w48:20
4  11399.24  1007     60  11.32  w0:20 + w0:20 + w58:20

  Hz   Now  Goal  #1    #2    #3    #4
1000  1.50  1.00  0.77  0.77  0.77  0.77
1250  1.50  1.00  0.75  0.75  0.75  0.75
1600  1.50  1.00  0.74  0.74  0.74  0.73
2000  1.50  1.00  0.73  0.72  0.72  0.72
2500  1.50  1.00  0.72  0.72  0.72  0.71
3150  1.50  0.90  0.71  0.71  0.71  0.71
4000  1.50  0.80  0.70  0.70  0.70  0.70
5000  1.50  0.70  0.70  0.70  0.70  0.70
