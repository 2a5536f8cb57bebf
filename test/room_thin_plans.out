Areas are in m², and decays in seconds. Stacks read from room to wall, in mm.

#    Total  Area  Depth  Cost  Stack
1  2671.02  1349     10  1.98  wool3:10

  Hz   Now  Goal  #1
1000  1.50  1.00  0.99
2000  1.50  1.00  0.87
4000  1.50  0.80  0.80

Left out, as out of range where the room needs help: sheet1, sheet2, sheet5.
Areas are in m², and decays in seconds. Stacks read from room to wall, in mm.

#    Total  Area  Depth  Cost  Stack
1  2671.02  1349     10  1.98  wool3:10
2  2838.38  1021     15  2.78  wool4:15
3  2863.08   964     20  2.97  wool3:20
4  3017.88   909     20  3.32  wool4:20

  Hz   Now  Goal  #1    #2    #3    #4
1000  1.50  1.00  0.99  1.00  0.96  0.97
2000  1.50  1.00  0.87  0.88  0.86  0.86
4000  1.50  0.80  0.80  0.80  0.80  0.80

Left out, as out of range where the room needs help: sheet1, sheet2, sheet5.
