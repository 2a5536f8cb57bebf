Compared 214,957,828 stacks of up to 5 pieces in 100 mm, for at most 90.00.
Sound arrives from all angles. Stacks read from room to wall, in mm.

 #  Score  Depth   Cost  Stack
 1  0.656    100  13.92  wool5:50 + wool3:50
 2  0.656    100  14.46  wool5:75 + wool3:25
 3  0.656    100  14.62  wool5:75 + wool4:25
 4  0.656    100  14.77  wool5:75 + wool5:25
 5  0.656    100  14.85  wool5:50 + wool3:20 + wool2:30
 6  0.656    100  15.14  wool5:50 + wool3:30 + wool4:20
 7  0.656    100  15.14  wool5:50 + wool4:20 + wool3:30
 8  0.656    100  15.20  wool5:50 + wool4:20 + wool2:30
 9  0.656    100  15.26  wool5:75 + wool2:15 + wool3:10
10  0.656    100  15.26  wool5:75 + wool3:10 + wool2:15

     Hz  #1               #2               #3               #4
     50  0.17  █▌         0.17  █▋         0.17  █▋         0.17  █▌
>    63  0.24  ██▏        0.24  ██▎        0.24  ██▏        0.24  ██▏
>    80  0.33  ███        0.33  ███        0.33  ███        0.33  ███
>   100  0.42  ███▊       0.42  ███▊       0.42  ███▊       0.42  ███▊
>   125  0.51  ████▋      0.52  ████▋      0.52  ████▋      0.52  ████▋
>   160  0.61  █████▌     0.61  █████▌     0.61  █████▌     0.61  █████▌
>   200  0.69  ██████▎    0.69  ██████▏    0.69  ██████▎    0.69  ██████▎
>   250  0.75  ██████▊    0.75  ██████▊    0.75  ██████▊    0.75  ██████▊
>   315  0.80  ███████▎   0.79  ███████▏   0.80  ███████▏   0.80  ███████▏
>   400  0.84  ███████▌   0.83  ███████▌   0.83  ███████▌   0.83  ███████▌
>   500  0.86  ███████▊   0.86  ███████▊   0.86  ███████▊   0.86  ███████▊
>   630  0.88  ████████   0.88  ███████▉   0.88  ███████▉   0.88  ███████▉
>   800  0.90  ████████▏  0.89  ████████   0.89  ████████   0.89  ████████
>  1000  0.90  ████████▏  0.90  ████████▏  0.90  ████████▏  0.90  ████████▏
>  1250  0.91  ████████▎  0.91  ████████▎  0.91  ████████▎  0.91  ████████▎
>  1600  0.92  ████████▎  0.92  ████████▎  0.92  ████████▎  0.92  ████████▎
>  2000  0.93  ████████▍  0.93  ████████▍  0.93  ████████▍  0.93  ████████▍
>  2500  0.94  ████████▌  0.94  ████████▌  0.94  ████████▌  0.94  ████████▌
>  3150  0.94  ████████▌  0.94  ████████▌  0.94  ████████▌  0.94  ████████▌
>  4000  0.95  ████████▌  0.95  ████████▌  0.95  ████████▌  0.95  ████████▌
   5000  0.95  ████████▋  0.95  ████████▋  0.95  ████████▋  0.95  ████████▋

     Hz  #5               #6               #7               #8
     50  0.17  █▌         0.17  █▌         0.17  █▌         0.17  █▋
>    63  0.24  ██▏        0.24  ██▏        0.24  ██▏        0.24  ██▏
>    80  0.33  ███        0.33  ██▉        0.33  ███        0.33  ███
>   100  0.42  ███▊       0.42  ███▊       0.42  ███▊       0.42  ███▊
>   125  0.51  ████▋      0.51  ████▋      0.51  ████▋      0.51  ████▋
>   160  0.61  █████▌     0.61  █████▌     0.61  █████▌     0.61  █████▌
>   200  0.69  ██████▏    0.69  ██████▎    0.69  ██████▎    0.69  ██████▏
>   250  0.75  ██████▊    0.75  ██████▊    0.75  ██████▊    0.75  ██████▊
>   315  0.80  ███████▏   0.80  ███████▎   0.80  ███████▏   0.80  ███████▏
>   400  0.84  ███████▌   0.84  ███████▌   0.84  ███████▌   0.83  ███████▌
>   500  0.86  ███████▊   0.86  ███████▊   0.86  ███████▊   0.86  ███████▊
>   630  0.88  ████████   0.88  ████████   0.88  ███████▉   0.88  ███████▉
>   800  0.90  ████████▏  0.90  ████████▏  0.89  ████████   0.89  ████████
>  1000  0.90  ████████▏  0.90  ████████▏  0.90  ████████▏  0.90  ████████▏
>  1250  0.91  ████████▎  0.91  ████████▎  0.91  ████████▎  0.91  ████████▎
>  1600  0.92  ████████▎  0.92  ████████▎  0.92  ████████▎  0.92  ████████▎
>  2000  0.93  ████████▍  0.93  ████████▍  0.93  ████████▍  0.93  ████████▍
>  2500  0.94  ████████▌  0.94  ████████▌  0.94  ████████▌  0.94  ████████▌
>  3150  0.94  ████████▌  0.94  ████████▌  0.94  ████████▌  0.94  ████████▌
>  4000  0.95  ████████▌  0.95  ████████▌  0.95  ████████▌  0.95  ████████▌
   5000  0.95  ████████▋  0.95  ████████▋  0.95  ████████▋  0.95  ████████▋

     Hz  #9               #10
     50  0.18  █▋         0.18  █▋
>    63  0.24  ██▎        0.24  ██▎
>    80  0.33  ███        0.33  ███
>   100  0.42  ███▊       0.42  ███▊
>   125  0.51  ████▋      0.51  ████▋
>   160  0.61  █████▌     0.61  █████▌
>   200  0.68  ██████▏    0.68  ██████▏
>   250  0.75  ██████▊    0.74  ██████▊
>   315  0.79  ███████▏   0.79  ███████▏
>   400  0.83  ███████▌   0.83  ███████▌
>   500  0.86  ███████▊   0.86  ███████▊
>   630  0.88  ███████▉   0.88  ███████▉
>   800  0.89  ████████   0.89  ████████
>  1000  0.90  ████████▏  0.90  ████████▏
>  1250  0.91  ████████▎  0.91  ████████▎
>  1600  0.92  ████████▎  0.92  ████████▎
>  2000  0.93  ████████▍  0.93  ████████▍
>  2500  0.94  ████████▌  0.94  ████████▌
>  3150  0.94  ████████▌  0.94  ████████▌
>  4000  0.95  ████████▌  0.95  ████████▌
   5000  0.95  ████████▋  0.95  ████████▋
