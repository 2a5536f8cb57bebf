Sound arrives from all angles. Stacks read from room to wall, in mm.

#  Score   Depth         Cost  Stack
1  0.145*     94        13.50  foam:50 + air:44
2  0.389      66  not stocked  board:6 + wool:60

     Hz  #1               #2
     50  0.04*            0.06  ▋
     63  0.06*            0.10  ▉
>  71.5  0.08*            0.13  █▎
     80  0.10*            0.17  █▌
    100  0.14* ░          0.28  ██▌
>   125  0.19  █▊         0.47  ████▎
    160  0.27  ██▌        0.80  ███████▏
    200  0.36  ███▎       0.95  ████████▋
    250  0.46  ████▏      0.73  ██████▋
    315  0.57  █████▏     0.45  ████▏
    400  0.69  ██████▏    0.27  ██▍
    500  0.78  ███████    0.17  █▌
    630  0.85  ███████▋   0.11  █
    800  0.89  ████████   0.07  ▋
   1000  0.91  ████████▎  0.05  ▍
   1250  0.92  ████████▎  0.03  ▎
   1600  0.91  ████████▎  0.02  ▏
   2000  0.92  ████████▎  0.01  ▏
   2500  0.95  ████████▌  0.01*
   3150  0.95  ████████▋  0.01*
   4000  0.95  ████████▌  0.00*
   5000  0.96  ████████▋  0.00*

* Outside a model's stated range. It adds nothing to a score.
  The model of foam holds from 120 to 12000 Hz.
  The model of board:6 holds up to 2418.96 Hz.
