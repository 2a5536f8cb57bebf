Compared 89 stacks of up to 4 pieces in 100 mm, for at most 25.00.
Sound arrives from all angles. Stacks read from room to wall, in mm.

#  Score  Depth   Cost  Stack
1  0.767     81  20.00  board:6 + wool:25 + wool:25 + wool:25
2  0.687    100  18.50  board:6 + wool:25 + wool:25 + air:44
3  0.680    100  18.50  board:6 + wool:25 + air:44 + wool:25

     Hz  #1               #2               #3
     50  0.11  █          0.07  ▋          0.06  ▌
     63  0.17  █▌         0.11  █          0.10  ▉
     80  0.28  ██▌        0.20  █▊         0.18  █▋
>   100  0.44  ████       0.33  ███        0.31  ██▊
    125  0.68  ██████▏    0.56  █████      0.54  ████▉
>   160  0.93  ████████▍  0.87  ███████▊   0.87  ███████▊
    200  0.90  ████████▏  0.90  ████████▏  0.89  ████████
    250  0.66  ██████     0.67  ██████▏    0.64  █████▊
    315  0.43  ███▉       0.43  ███▉       0.39  ███▌
    400  0.27  ██▌        0.26  ██▍        0.24  ██▏
    500  0.18  █▋         0.17  █▌         0.15  █▍
    630  0.11  █          0.11  █          0.10  ▉
    800  0.07  ▋          0.07  ▋          0.07  ▋
   1000  0.05  ▌          0.05  ▍          0.05  ▍
   1250  0.03  ▎          0.03  ▎          0.03  ▎
   1600  0.02  ▎          0.02  ▏          0.02  ▎
   2000  0.01  ▏          0.01  ▏          0.02  ▏
   2500  0.01*            0.01*            0.01*
   3150  0.01*            0.01*            0.01*
   4000  0.00*            0.00*            0.00*
   5000  0.00*            0.00*            0.00*

* Outside a model's stated range. It adds nothing to a score.
  The model of board:6 holds up to 2418.96 Hz.
