Areas are in m², and decays in seconds. Stacks read from room to wall, in mm.

#     Total  Area  Depth   Cost  Stack
1   8665.20   996     70   8.70  w0:10 + air:20 + w1:20 + w13:10 + air:10
2   8855.50   995     70   8.90  w0:10 + air:20 + w2:20 + w13:10 + air:10
3   9144.80   994     80   9.20  w0:10 + air:20 + w3:20 + w12:10 + air:20
4  10823.70   993     80  10.90  w0:10 + air:20 + w2:20 + w9:20 + air:10

  Hz   Now  Goal  #1    #2    #3    #4
1000  1.50  1.00  0.81  0.80  0.78  0.76
2000  1.50  1.00  0.74  0.74  0.73  0.72
4000  1.50  0.80  0.70  0.70  0.70  0.70
5000  1.50  0.70  0.70  0.70  0.70  0.70
