Areas are in m², and decays in seconds. Stacks read from room to wall, in mm.

#   Total  Area  Depth   Cost  Stack
1  209.78    17    100  12.34  dense:40 + wool0:60
2  331.65    15     98  22.11  sheet2:3 + dense:40 + wool0:40 + wool0:15
3  617.12    14     98  44.08  sheet4:3 + dense:40 + wool5:25 + wool0:30

 Hz   Now  Goal  #1    #2    #3
 50  1.60  1.10  1.06  1.10  1.09
 63  1.40  0.90  0.88  0.90  0.90
 80  1.20  0.80  0.73  0.73  0.74
100  1.10  0.70  0.65  0.63  0.65
125  0.90  0.60  0.54  0.52  0.54
160  0.90  0.55  0.52  0.48  0.51
200  0.90  0.50  0.50  0.47  0.50
250  0.90  0.50  0.49  0.47  0.50

Left out, as out of range where the room needs help: foam6, foam7, foam8, foam9.
absorber: no plan fits: within the other limits, the room needs 14 m² of wall. Left out, as out of range where the room needs help: foam6, foam7, foam8, foam9.
exit code 1
Areas are in m², and decays in seconds. Stacks read from room to wall, in mm.

 #    Total  Area  Depth   Cost  Stack
 1  1522.42   163     80   9.34  dense:20 + wool0:60
 2  1584.24   161     85   9.84  dense:20 + wool0:60 + air:5
 3  1614.76   158     90  10.22  dense:20 + air:10 + wool0:60
 4  1636.80   155     99  10.56  dense:20 + wool0:60 + air:19
 5  1697.08   154    100  11.02  dense:20 + air:15 + wool0:60 + air:5
 6  1702.50   150     95  11.35  dense:20 + wool0:60 + wool0:15
 7  1755.18   147    100  11.94  dense:20 + wool0:50 + wool0:30
 8  1797.26   146    100  12.31  dense:20 + wool0:60 + wool3:20
 9  1934.30   145    100  13.34  dense:20 + wool0:40 + wool3:40
10  2388.96   144    100  16.59  dense:20 + wool0:15 + wool2:15 + wool3:30 + dense:20
11  3600.74   143     99  25.18  dense:20 + wool0:40 + sheet8:4 + wool4:15 + wool3:20
12  4667.10   141     97  33.10  sheet7:3 + dense:20 + wool0:30 + sheet8:4 + wool3:40
13  6792.80   140     99  48.52  wool4:20 + sheet9:3 + wool5:25 + sheet4:1 + wool0:50
14  7017.30   138     99  50.85  sheet0:3 + wool5:25 + wool3:20 + sheet4:1 + wool2:50

  Hz   Now  Goal  #1    #2    #3    #4
  63  1.20  1.00  0.95  0.94  0.94  0.94
 125  1.30  0.80  0.79  0.79  0.79  0.78
 250  1.30  0.65  0.65  0.65  0.65  0.65
 500  1.20  0.60  0.56  0.56  0.57  0.57
1000  1.20  0.60  0.54  0.54  0.55  0.56
2000  1.20  0.60  0.55  0.55  0.56  0.56
3000  1.10  0.60  0.51  0.52  0.52  0.53
4000  1.10  0.60  0.51  0.52  0.52  0.53

  Hz   Now  Goal  #5    #6    #7    #8
  63  1.20  1.00  0.94  0.91  0.90  0.90
 125  1.30  0.80  0.78  0.77  0.76  0.76
 250  1.30  0.65  0.65  0.65  0.65  0.65
 500  1.20  0.60  0.57  0.58  0.58  0.58
1000  1.20  0.60  0.55  0.56  0.57  0.57
2000  1.20  0.60  0.56  0.57  0.58  0.58
3000  1.10  0.60  0.53  0.54  0.54  0.55
4000  1.10  0.60  0.53  0.54  0.54  0.54

  Hz   Now  Goal  #9    #10   #11   #12
  63  1.20  1.00  0.91  0.91  0.92  0.94
 125  1.30  0.80  0.76  0.76  0.77  0.79
 250  1.30  0.65  0.65  0.65  0.65  0.65
 500  1.20  0.60  0.58  0.59  0.59  0.59
1000  1.20  0.60  0.58  0.58  0.60  0.59
2000  1.20  0.60  0.58  0.58  0.58  0.57
3000  1.10  0.60  0.55  0.55  0.56  0.57
4000  1.10  0.60  0.54  0.55  0.55  0.59

  Hz   Now  Goal  #13   #14
  63  1.20  1.00  0.96  0.96
 125  1.30  0.80  0.80  0.80
 250  1.30  0.65  0.65  0.65
 500  1.20  0.60  0.60  0.60
1000  1.20  0.60  0.60  0.60
2000  1.20  0.60  0.59  0.59
3000  1.10  0.60  0.58  0.59
4000  1.10  0.60  0.58  0.59

Left out, as out of range where the room needs help: foam6, foam7, foam8, foam9, sheet1, sheet2, sheet5.
absorber: no plan fits: within the other limits, the room needs 15618 m² of wall. Left out, as out of range where the room needs help: foam6, foam7, foam8, foam9, sheet1, sheet2, sheet5.
exit code 1
absorber: no plan fits: within the other limits, the room needs 3220 m² of wall. Left out, as out of range where the room needs help: wool0, wool1, wool2, wool3, wool4, wool5, foam6, foam7, foam8, foam9, dense.
exit code 1
