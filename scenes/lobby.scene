// A hotel lobby whose doorway holds the same lobby. The copies converge at about 450,624.
canvas 900 1200 #17595c

// A sunburst on the wall, around the arch
polygon 450,547 1319,780 1347,625 #1f7070
polygon 450,547 1347,469 1319,314 #1f7070
polygon 450,547 1266,167 1187,31 #1f7070
polygon 450,547 1086,-89 966,-190 #1f7070
polygon 450,547 830,-269 683,-322 #1f7070
polygon 450,547 528,-350 372,-350 #1f7070
polygon 450,547 217,-322 70,-269 #1f7070
polygon 450,547 -66,-190 -186,-89 #1f7070
polygon 450,547 -287,31 -366,167 #1f7070
polygon 450,547 -419,314 -447,469 #1f7070
polygon 450,547 -447,625 -419,780 #1f7070

// Paneling
rect 0,720 900,880 #5a2e1e
rect 0,712 900,724 #b9812b
rect 0,864 900,880 #3a1c13
rect 96,744 184,846 #74402a
rect 716,744 804,846 #74402a

// Columns
rect 14,60 74,880 #f6ead0
rect 28,110 36,820 #d9c59f
rect 52,110 60,820 #d9c59f
rect 6,60 82,92 #e9b44c
rect 6,838 82,880 #e9b44c
rect 826,60 886,880 #f6ead0
rect 840,110 848,820 #d9c59f
rect 864,110 872,820 #d9c59f
rect 818,60 894,92 #e9b44c
rect 818,838 894,880 #e9b44c

// The cornice
rect 0,0 900,48 #14232b
rect 0,48 900,62 #e9b44c

// The sign
polygon 222,160 252,104 648,104 678,160 648,216 252,216 #e9b44c
polygon 233,160 258,113 642,113 667,160 642,207 258,207 #14232b
polygon 284,130 296,130 296,154 320,154 320,130 332,130 332,190 320,190 320,166 296,166 296,190 284,190 #f6ead0
circle 383,160 32 #f6ead0
circle 383,160 20 #14232b
polygon 426,130 478,130 478,142 458,142 458,190 446,190 446,142 426,142 #f6ead0
polygon 498,130 544,130 544,142 510,142 510,154 536,154 536,166 510,166 510,178 544,178 544,190 498,190 #f6ead0
polygon 568,130 580,130 580,178 614,178 614,190 568,190 #f6ead0

// Wall lamps
circle 142,452 50 #3b8a78
circle 142,452 38 #86b583
circle 142,452 27 #fff3b8
polygon 114,470 170,470 149,496 142,548 135,496 #e9b44c
circle 758,452 50 #3b8a78
circle 758,452 38 #86b583
circle 758,452 27 #fff3b8
polygon 730,470 786,470 765,496 758,548 751,496 #e9b44c

// The door's frame and keystone
circle 450,547 246 #b9812b
rect 204,547 696,880 #b9812b
circle 450,547 237 #e9b44c
rect 213,547 687,880 #e9b44c
circle 450,547 212 #14232b
rect 238,547 662,880 #14232b
polygon 416,276 484,276 470,340 430,340 #f6ead0

// The floor. Its tiles and carpet aim at the center, so they run on from one copy to the next.
rect 0,880 900,1200 #f6ead0
polygon -11,880 66,880 -20,938 -114,938 #27383f
polygon 143,880 220,880 168,938 74,938 #27383f
polygon 296,880 373,880 356,938 262,938 #27383f
polygon 604,880 680,880 732,938 638,938 #27383f
polygon 757,880 834,880 920,938 826,938 #27383f
polygon -20,938 74,938 -11,1008 -126,1008 #27383f
polygon 168,938 262,938 220,1008 104,1008 #27383f
polygon 544,938 638,938 680,1008 565,1008 #27383f
polygon 732,938 826,938 911,1008 796,1008 #27383f
polygon -11,1008 104,1008 27,1094 -114,1094 #27383f
polygon 220,1008 335,1008 309,1094 168,1094 #27383f
polygon 680,1008 796,1008 873,1094 732,1094 #27383f
polygon 27,1094 168,1094 104,1200 -68,1200 #27383f
polygon 591,1094 732,1094 796,1200 623,1200 #27383f
polygon 873,1094 1014,1094 1141,1200 968,1200 #27383f
polygon 358,880 542,880 657,1200 243,1200 #b3242c
polygon 368,880 532,880 634,1200 266,1200 #e9b44c
polygon 373,880 527,880 623,1200 277,1200 #b3242c

// A doorstep closes the frame into a ring, which a spiral turns into one long ribbon.
rect 204,880 696,926 #b9812b
rect 213,880 687,917 #e9b44c
rect 238,880 662,890 #14232b

// The doorway
opening polygon 250,880 250,547 252,521 257,495 265,470 277,447 291,425 309,406 328,388 350,374 373,362 398,354 424,349 450,347 476,349 502,354 527,362 550,374 572,388 591,406 609,425 623,447 635,470 643,495 648,521 650,547 650,880

// A palm, which leans across the doorway
front polygon 174,756 188,756 178,860 182,970 158,970 161,858 #b98a4a
front polygon 180,760 154,732 122,716 86,717 54,739 31,776 68,759 96,750 119,745 147,746 #2f9a47
front polygon 180,760 170,718 158,683 140,658 117,646 94,652 105,667 116,682 133,700 156,725 #2f9a47
front polygon 180,760 215,737 245,730 268,730 295,735 331,750 307,715 273,696 236,701 205,724 #2f9a47
front polygon 180,760 194,771 203,787 217,807 237,834 265,869 259,824 245,789 225,766 200,756 #2f9a47
front polygon 180,760 156,750 126,754 99,775 79,810 66,858 99,823 124,798 142,780 158,766 #6cc04f
front polygon 180,760 158,719 133,687 101,670 67,672 40,693 70,696 92,702 116,712 146,730 #6cc04f
front polygon 180,760 207,719 233,690 252,671 265,657 281,645 257,635 230,646 208,673 193,712 #6cc04f
front polygon 180,760 207,760 228,770 249,785 276,807 312,840 295,792 270,759 238,742 206,744 #6cc04f
front polygon 116,975 224,975 206,1076 134,1076 #d0653a
front rect 106,958 234,982 #e98750
front polygon 121,1004 219,1004 216,1018 124,1018 #e9b44c

// A bellhop, who shows the way in
front polygon 648,930 728,930 724,1100 696,1100 688,985 680,1100 652,1100 #22335f
front polygon 650,1096 682,1096 682,1118 626,1118 630,1106 #0c1216
front polygon 694,1096 726,1096 746,1106 750,1118 694,1118 #0c1216
front polygon 646,790 656,826 604,862 548,826 560,804 603,829 #d92f35
front circle 545,808 16 white
front polygon 730,788 752,802 778,948 752,952 726,840 #d92f35
front rect 676,760 700,790 #e8ae84
front polygon 642,792 670,780 706,780 734,790 730,940 688,950 646,940 #d92f35
front rect 670,774 706,785 #e9b44c
front rect 646,920 730,932 #e9b44c
front circle 671,812 6 #e9b44c
front circle 705,812 6 #e9b44c
front circle 671,848 6 #e9b44c
front circle 705,848 6 #e9b44c
front circle 671,884 6 #e9b44c
front circle 705,884 6 #e9b44c
front circle 688,732 39 #e8ae84
front circle 670,730 4 #14232b
front circle 696,730 4 #14232b
front polygon 668,747 698,747 691,757 676,757 #8c2a25
front polygon 660,666 722,672 722,710 654,704 #d92f35
front polygon 656,694 722,700 722,710 654,704 #e9b44c

// His suitcase
front rect 748,956 786,984 #3a1c13
front circle 766,958 15 white
front rect 704,980 844,1078 #c9853f
front rect 724,980 736,1078 #5a2e1e
front rect 812,980 824,1078 #5a2e1e
front circle 774,1030 18 #f6ead0
front circle 774,1030 11 #17595c
