Compared 69,625,105 stacks of up to 5 pieces in 100 mm.
Sound arrives from all angles. Stacks read from room to wall, in mm.

 #  Score  Depth   Cost  Stack
 1  0.633    100  43.74  sheet2:6 + wool5:50 + wool4:10 + sheet5:4 + wool0:30
 2  0.633    100  43.74  sheet2:6 + wool4:10 + wool5:50 + sheet5:4 + wool0:30
 3  0.632    100  43.48  sheet2:6 + wool5:50 + wool3:10 + sheet5:4 + wool0:30
 4  0.632    100  43.48  sheet2:6 + wool3:10 + wool5:50 + sheet5:4 + wool0:30
 5  0.630    100  43.24  sheet2:6 + wool5:50 + wool0:10 + sheet5:4 + wool0:30
 6  0.630    100  44.63  sheet2:6 + wool5:50 + wool4:10 + sheet5:4 + wool2:30
 7  0.630    100  44.63  sheet2:6 + wool4:10 + wool5:50 + sheet5:4 + wool2:30
 8  0.629    100  43.24  sheet2:6 + wool0:10 + wool5:50 + sheet5:4 + wool0:30
 9  0.629    100  44.37  sheet2:6 + wool5:50 + wool3:10 + sheet5:4 + wool2:30
10  0.629    100  44.37  sheet2:6 + wool3:10 + wool5:50 + sheet5:4 + wool2:30

     Hz  #1               #2               #3              #4
>    50  0.20  █▊         0.19  █▊         0.20  █▊        0.18  █▋
>    63  0.31  ██▊        0.30  ██▊        0.31  ██▊       0.29  ██▋
>    80  0.49  ████▍      0.48  ████▎      0.48  ████▍     0.47  ████▎
>   100  0.70  ██████▍    0.70  ██████▎    0.70  ██████▍   0.70  ██████▎
>   125  0.88  ███████▉   0.88  ███████▉   0.88  ███████▉  0.89  ████████
>   160  0.85  ███████▋   0.85  ███████▊   0.85  ███████▋  0.86  ███████▊
>   200  0.75  ██████▊    0.76  ██████▉    0.75  ██████▊   0.77  ██████▉
>   250  0.90  ████████▏  0.90  ████████▏  0.90  ████████  0.90  ████████▏
    315  0.57  █████▏     0.55  ████▉      0.57  █████▏    0.54  ████▉
    400  0.30  ██▋        0.28  ██▌        0.30  ██▋       0.27  ██▌
    500  0.18  █▋         0.17  █▌         0.18  █▋        0.16  █▌
    630  0.11  █          0.11  █          0.11  █         0.10  ▉
    800  0.07  ▋          0.07  ▋          0.07  ▋         0.06  ▋
   1000  0.05  ▍          0.04  ▍          0.05  ▍         0.04  ▍
   1250  0.03  ▎          0.03  ▎          0.03  ▎         0.03  ▎
   1600  0.02*            0.02*            0.02*           0.02*
   2000  0.01*            0.01*            0.01*           0.01*
   2500  0.01*            0.01*            0.01*           0.01*
   3150  0.01*            0.01*            0.01*           0.01*
   4000  0.00*            0.00*            0.00*           0.00*
   5000  0.00*            0.00*            0.00*           0.00*

     Hz  #5              #6               #7               #8
>    50  0.20  █▊        0.19  █▊         0.18  █▋         0.18  █▋
>    63  0.31  ██▊       0.30  ██▊        0.29  ██▋        0.28  ██▌
>    80  0.49  ████▍     0.49  ████▍      0.48  ████▎      0.46  ████▏
>   100  0.70  ██████▍   0.72  ██████▌    0.71  ██████▍    0.69  ██████▎
>   125  0.88  ███████▉  0.89  ████████   0.90  ████████▏  0.90  ████████
>   160  0.84  ███████▋  0.82  ███████▍   0.83  ███████▌   0.87  ███████▊
>   200  0.73  ██████▋   0.72  ██████▌    0.73  ██████▋    0.77  ██████▉
>   250  0.89  ████████  0.92  ████████▎  0.92  ████████▎  0.90  ████████▏
    315  0.59  █████▎    0.56  █████      0.54  ████▉      0.54  ████▉
    400  0.30  ██▊       0.29  ██▋        0.28  ██▌        0.26  ██▍
    500  0.18  █▋        0.18  █▋         0.17  █▌         0.16  █▍
    630  0.11  █         0.11  █          0.11  █          0.10  ▉
    800  0.07  ▋         0.07  ▋          0.07  ▋          0.06  ▌
   1000  0.05  ▍         0.05  ▍          0.04  ▍          0.04  ▍
   1250  0.03  ▎         0.03  ▎          0.03  ▎          0.03  ▎
   1600  0.02*           0.02*            0.02*            0.02*
   2000  0.01*           0.01*            0.01*            0.01*
   2500  0.01*           0.01*            0.01*            0.01*
   3150  0.01*           0.01*            0.01*            0.01*
   4000  0.00*           0.00*            0.00*            0.00*
   5000  0.00*           0.00*            0.00*            0.00*

     Hz  #9               #10
>    50  0.19  █▊         0.18  █▋
>    63  0.30  ██▊        0.28  ██▋
>    80  0.48  ████▍      0.47  ████▎
>   100  0.72  ██████▌    0.71  ██████▍
>   125  0.89  ████████   0.90  ████████▏
>   160  0.82  ███████▍   0.84  ███████▌
>   200  0.71  ██████▍    0.74  ██████▋
>   250  0.91  ████████▎  0.92  ████████▎
    315  0.56  █████▏     0.53  ████▊
    400  0.30  ██▋        0.27  ██▌
    500  0.18  █▋         0.16  █▌
    630  0.11  █          0.10  ▉
    800  0.07  ▋          0.06  ▋
   1000  0.05  ▍          0.04  ▍
   1250  0.03  ▎          0.03  ▎
   1600  0.02*            0.02*
   2000  0.01*            0.01*
   2500  0.01*            0.01*
   3150  0.01*            0.01*
   4000  0.00*            0.00*
   5000  0.00*            0.00*

* Outside a model's stated range. It adds nothing to a score.
  The model of sheet2:6 holds up to 2418.96 Hz.
  The model of sheet5:4 holds up to 1324.92 Hz.
