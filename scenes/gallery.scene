// The hotel's gallery, where the picture of the gallery never hangs straight.
canvas 1200 900 #1d4e63

// Striped wallpaper
rect 30,0 90,720 #235d73
rect 150,0 210,720 #235d73
rect 270,0 330,720 #235d73
rect 390,0 450,720 #235d73
rect 510,0 570,720 #235d73
rect 630,0 690,720 #235d73
rect 750,0 810,720 #235d73
rect 870,0 930,720 #235d73
rect 990,0 1050,720 #235d73
rect 1110,0 1170,720 #235d73

// The picture rail
rect 0,30 1200,48 #f6ead0
rect 0,48 1200,55 #143847

// Paneling, and the floor with its runner
rect 0,640 1200,790 #f6ead0
rect 0,632 1200,648 #d9c59f
rect 20,672 180,752 #e6d5b2
rect 220,672 380,752 #e6d5b2
rect 420,672 580,752 #e6d5b2
rect 620,672 780,752 #e6d5b2
rect 820,672 980,752 #e6d5b2
rect 1020,672 1180,752 #e6d5b2
rect 0,772 1200,790 #d9c59f
rect 0,790 1200,900 #5a2e1e
rect 0,816 1200,886 #e9b44c
rect 0,822 1200,880 #b3242c
polygon -22,851 0,836 22,851 0,866 #e9b44c
polygon 78,851 100,836 122,851 100,866 #e9b44c
polygon 178,851 200,836 222,851 200,866 #e9b44c
polygon 278,851 300,836 322,851 300,866 #e9b44c
polygon 378,851 400,836 422,851 400,866 #e9b44c
polygon 478,851 500,836 522,851 500,866 #e9b44c
polygon 578,851 600,836 622,851 600,866 #e9b44c
polygon 678,851 700,836 722,851 700,866 #e9b44c
polygon 778,851 800,836 822,851 800,866 #e9b44c
polygon 878,851 900,836 922,851 900,866 #e9b44c
polygon 978,851 1000,836 1022,851 1000,866 #e9b44c
polygon 1078,851 1100,836 1122,851 1100,866 #e9b44c
polygon 1178,851 1200,836 1222,851 1200,866 #e9b44c

// Wall lamps
circle 120,230 66 #36798a
circle 120,230 49 #86b5a0
circle 120,230 33 #fff3b8
polygon 85,252 155,252 129,284 120,346 111,284 #e9b44c
circle 1090,230 66 #36798a
circle 1090,230 49 #86b5a0
circle 1090,230 33 #fff3b8
polygon 1055,252 1125,252 1099,284 1090,346 1081,284 #e9b44c

// The picture's cord and hook
polygon 667,50 482,145 485,149 669,54 #f6ead0
polygon 666,54 823,220 826,216 670,50 #f6ead0
circle 668,52 14 #e9b44c
circle 668,52 6 #b9812b

// Its shadow and its gilt frame
polygon 324,110 990,248 882,770 216,632 #14323f
polygon 314,96 980,234 872,756 206,618 #b9812b
polygon 319,103 973,239 867,749 213,613 #e9b44c
polygon 329,118 958,249 857,734 228,603 #fbe29a
polygon 334,126 950,254 852,726 236,598 #b9812b
polygon 344,141 935,264 842,711 251,588 #14232b
circle 328,117 28 #b9812b
circle 328,117 22 #e9b44c
circle 328,117 10 #b3242c
circle 959,248 28 #b9812b
circle 959,248 22 #e9b44c
circle 959,248 10 #b3242c
circle 858,735 28 #b9812b
circle 858,735 22 #e9b44c
circle 858,735 10 #b3242c
circle 227,604 28 #b9812b
circle 227,604 22 #e9b44c
circle 227,604 10 #b3242c

// The picture. The copy's top corners are the opening's, so the whole gallery just fits.
opening polygon 350,150 926,270 836,702 260,582
copy 350,150 926,270

// A stepladder
front polygon 1062,642 1124,864 1136,860 1074,638 #8a5a2b
front polygon 1003,638 945,860 959,864 1017,642 #c9853f
front rect 990,715 1090,727 #c9853f
front rect 970,790 1110,802 #c9853f
front rect 984,628 1094,646 #e0a35a

// The bellhop, who is trying to put it right
front polygon 1000,490 1066,490 1070,616 1046,616 1034,535 1026,616 1002,616 #101c3c
front polygon 1000,612 1028,612 1028,628 982,628 986,619 #0c1216
front polygon 1044,612 1072,612 1088,619 1092,628 1044,628 #0c1216
front polygon 1002,381 952,373 948,395 998,403 #d92f35
front circle 950,384 11 #d92f35
front polygon 957,376 913,338 899,354 943,392 #d92f35
front circle 898,339 15 white
front polygon 1050,397 1090,443 1106,429 1066,383 #d92f35
front circle 1098,436 10 #d92f35
front polygon 1090,430 1062,470 1078,482 1106,442 #d92f35
front rect 1014,356 1036,380 #e8ae84
front polygon 988,382 1010,372 1042,371 1066,380 1068,496 1034,504 998,496 #d92f35
front rect 1008,367 1042,377 #e9b44c
front rect 997,482 1068,492 #e9b44c
front circle 1066,480 12 white
front circle 1016,402 5 #e9b44c
front circle 1044,402 5 #e9b44c
front circle 1016,430 5 #e9b44c
front circle 1044,430 5 #e9b44c
front circle 1016,458 5 #e9b44c
front circle 1044,458 5 #e9b44c
front circle 1022,332 33 #e8ae84
front circle 1003,330 4 #14232b
front circle 1024,330 4 #14232b
front circle 1012,349 5 #8c2a25
front polygon 1002,274 1054,282 1053,314 996,305 #d92f35
front polygon 998,297 1053,305 1053,314 996,305 #e9b44c

// A cat, which may know how it happened
front polygon 228,854 296,854 296,838 228,838 #101619
front circle 296,846 8 #101619
front polygon 303,850 325,810 311,802 289,842 #101619
front circle 318,806 8 #101619
front circle 190,806 50 #101619
front polygon 144,790 172,712 212,712 236,790 232,856 148,856 #101619
front circle 196,694 36 #101619
front polygon 162,686 166,640 192,662 #101619
front polygon 204,660 232,642 231,690 #101619
front polygon 171,723 216,723 219,733 168,733 #d92f35
front circle 196,738 7 #e9b44c
front circle 188,688 8 #fbe29a
front circle 190,686 4 #101619
front circle 214,688 8 #fbe29a
front circle 216,686 4 #101619
