112345 1744653440 12240
212345 1130585054 52071
312345 1701877548 10390
412345 2421895859 16937
512345 2414443088 24349
612345 3018894059 10005
712345 50944562 93471
812345 3450400876 17070
912345 90488111 6886
1012345 600650245 12768
1112345 4135802189 11413
1212345 1050547199 7658
1312345 922988957 10643
1412345 4117831786 11107
1512345 1041953377 53146
1612345 937855693 8426
1712345 3510754704 12367
1812345 4246403091 16731
1912345 849004629 14237
2012345 2535534408 9706
2112345 3918797969 60978
2212345 3963933136 7813
2312345 4039216515 10983
2412345 774456477 29362
2512345 3561797302 7213
2612345 2010236050 8674
2712345 2267084900 23430
2812345 780539250 13501
2912345 2184809256 19518
3012345 1179212081 9737
3112345 436628759 23644
3212345 3321613525 37518
3312345 1426783396 10661
3412345 2397788443 25063
3512345 1228470589 7706
3612345 872322934 22662
3712345 3609529874 14079
3812345 2238537478 8827
3912345 1829416242 11447
4012345 340217432 13382
4112345 800698942 19829
4212345 1862900594 12225
4312345 1123300065 12991
4412345 2126229229 23066
4512345 4066694764 8887
4612345 3330521034 39379
4712345 2413530946 19998
4812345 1455189960 9244
4912345 2951487 8000
5012345 862533462 7750
5112345 3765676439 21580
5212345 1668195062 11882
5312345 3994381493 12282
5412345 4018985148 68324
5512345 1284305722 9226
5612345 414237063 82606
5712345 1318518797 14735
5812345 596369893 6801
5912345 3792542440 8975
6012345 3320364876 37938
6112345 3186410568 7908
6212345 452426789 9915
6312345 4001605330 13905
6412345 204738228 48076
6512345 463119819 14665
6612345 3156221297 11207
6712345 580617564 10559
6812345 2857524628 8378
6912345 2102238346 10851
7012345 1121274408 14897
7112345 1601587486 8080
7212345 2828686916 9518
7312345 829635248 19140
7412345 1335167055 7991
7512345 3803753497 11695
7612345 4106448593 23640
7712345 2742865677 7694
7812345 2147566221 22262
7912345 3327507878 15745
8012345 2515987012 65922
8112345 946270650 9443
8212345 1346796391 16682
8312345 3534167477 23378
8412345 3257506308 8962
8512345 2757513854 8027
8612345 3877385739 19726
8712345 625213004 9539
8812345 2115928782 13576
8912345 2329611152 16292
9012345 268615773 19041
9112345 3118521757 11276
9212345 50746997 10240
9312345 67718050 17169
9412345 409974979 11059
9512345 693146468 9730
9612345 3913446823 16760
9712345 3044243119 8859
9812345 64868519 14478
9912345 220991575 7820
10012345 262078107 10796
10112345 2784068803 8713
10212345 618441339 23931
10312345 1313996313 6557
10412345 2501766275 18648
10512345 828929238 21652
10612345 3342263192 15312
10712345 4265357929 15245
10812345 715056702 9297
10912345 1312691854 24841
11012345 4092984438 11893
11112345 1464650494 8913
11212345 1298008868 16804
11312345 1577714671 11573
11412345 3119513818 21223
11512345 3433331623 14643
11612345 3130879152 7108
11712345 827173704 15302
11812345 1480204648 13760
11912345 872673556 19098
12012345 1692737820 8306
12112345 844007482 28520
12212345 3209447406 15467
12312345 517428867 9227
12412345 497604515 10756
12512345 762323143 11159
12612345 1982431248 10995
12712345 452750513 21242
12812345 3159164578 13266
12912345 2759536963 73984
13012345 3737286014 10276
13112345 4220183065 48220
13212345 2868731728 21085
13312345 3538852291 7980
13412345 1233065917 8824
13512345 1612016971 28339
13612345 4221041007 12573
13712345 2779394727 10237
13812345 12965571 10344
13912345 2050234198 17744
14012345 1066553925 10712
14112345 796290135 17090
14212345 2245831560 13359
14312345 272384391 14323
14412345 1422256405 17184
14512345 1601195350 22664
14612345 260394877 10463
14712345 2100290597 16974
14812345 55635227 11127
14912345 3532152882 13481
15012345 4164538851 9370
15112345 2286429967 13048
15212345 1865944499 7521
15312345 1708978476 12455
15412345 1074097135 15262
15512345 2246480730 8113
15612345 1174703985 25960
15712345 4282788255 13393
15812345 681869531 22443
15912345 2669058840 9287
16012345 1497813194 10013
16112345 344846916 36556
16212345 4058284392 8984
16312345 2478940191 50447
16412345 2583944511 13928
16512345 3510074175 8109
16612345 1592888320 8403
16712345 1337958935 17100
16812345 2394676597 8366
16912345 3787277857 11833
17012345 613303732 8937
17112345 225372032 68565
17212345 7676155 9323
17312345 3834007846 13240
17412345 191087431 9733
17512345 3117794720 9493
17612345 3160277515 11081
17712345 217434704 12956
17812345 1292817488 17638
17912345 1197411622 9077
18012345 1963135347 76245
18112345 2502456459 8077
18212345 2395107748 9309
18312345 3389995953 12283
18412345 268728487 28711
18512345 1688501609 10867
18612345 4254502770 13724
18712345 2498262813 31206
18812345 3393028825 51766
18912345 4200849720 10965
19012345 1181137388 21898
19112345 1746383420 7596
19212345 1157663568 9520
19312345 816691126 16946
19412345 337415789 7889
19512345 3567107190 11451
19612345 2424254358 23938
19712345 1312465652 31615
19812345 3096940761 7485
19912345 1289000709 10159
20012345 2201556070 18644
20112345 3104446654 9713
20212345 3951460465 17895
20312345 4236262811 11118
20412345 3120151171 7940
20512345 1510286380 9391
20612345 1856122531 10247
20712345 3095342597 28943
20812345 3249467794 8115
20912345 699737914 13349
21012345 2750027030 33814
21112345 933477522 8782
21212345 1859304005 44557
21312345 2640023109 14711
21412345 2222948656 19148
21512345 2667006229 10849
21612345 972397546 16647
21712345 1072036784 11123
21812345 2870503157 12045
21912345 623053825 12990
22012345 174683235 36051
22112345 2689446884 9316
22212345 581813331 13336
22312345 2164889503 9300
22412345 187471193 10752
22512345 1434807771 19215
22612345 660517468 17557
22712345 3804247580 7625
22812345 1000815928 11079
22912345 2522380822 19924
23012345 690320279 11303
23112345 209146968 10377
23212345 348809199 15989
23312345 2302980726 7243
23412345 80313349 16009
23512345 564446946 9719
23612345 1931986209 43014
23712345 1597740944 8618
23812345 3100239088 16476
23912345 1183056071 20111
24012345 1532377566 8128
24112345 1620549878 8112
24212345 3776954026 50234
24312345 336417395 7727
24412345 374860722 18095
24512345 333585942 16819
24612345 899999063 10975
24712345 1014791752 8564
24812345 389016851 13470
24912345 2009701368 18622
25012345 2320278266 10362
25112345 1857661128 112708
25212345 420927109 19418
25312345 1018971160 9646
25412345 3361188444 7868
25512345 1539120533 12638
25612345 3480179985 11746
25712345 882745363 9183
25812345 2673266260 9423
25912345 309647342 14491
26012345 2660739056 9049
26112345 1528345704 42975
26212345 1573526215 15986
26312345 296705000 15578
26412345 3619632114 12161
26512345 3347233597 14145
26612345 1579365065 9338
26712345 954757260 10540
26812345 1227975 29081
26912345 3649670731 22382
27012345 341050706 11990
27112345 3431412101 18110
27212345 876783106 7313
27312345 1763075540 11418
27412345 2789311960 15605
27512345 1917804045 29515
27612345 3921668532 16259
27712345 3841588087 11558
27812345 3790922050 18711
27912345 3859869540 9832
28012345 3132173112 19696
28112345 4184281326 12989
28212345 4197321293 7691
28312345 3045073085 11941
28412345 1055879392 9750
28512345 3994790678 41047
28612345 4257744184 8390
28712345 2910521870 14031
28812345 307816087 27933
28912345 3828546680 9880
29012345 4153017712 8658
29112345 741463106 25519
29212345 2704646884 8219
29312345 2800595643 48251
29412345 2622123468 19048
29512345 1822488818 13797
29612345 1870137481 9805
29712345 3931843829 18079
29812345 826056168 15975
29912345 4109153214 7631
30012345 1584305779 12785
30112345 2763532872 7916
30212345 3804665579 8616
30312345 1494649498 25679
30412345 1302529313 23761
30512345 416076000 28262
30612345 3514438722 10941
30712345 2124072556 10209
30812345 2541455132 7558
30912345 3639831780 10842
31012345 3918245797 14205
31112345 2805026063 8034
31212345 2876314418 7993
31312345 542904188 23305
31412345 3782153587 18179
31512345 1263392339 14344
31612345 1266035619 9328
31712345 2254882282 42069
31812345 4186669698 8673
31912345 470780534 21706
32012345 988501504 27208
32112345 3538782996 11660
32212345 3439876186 12317
32312345 1445077370 17430
32412345 1509039937 8381
32512345 861162732 11378
32612345 1190393959 16101
32712345 4174524151 22442
32812345 2300117348 9039
32912345 2471430396 20402
33012345 1576589209 47534
33112345 513769365 8073
33212345 1529045170 25374
33312345 3348161793 14933
33412345 917822639 10090
33512345 2296844879 11188
33612345 329686556 15477
33712345 2852648467 13416
33812345 203355938 15205
33912345 3540582263 9087
34012345 424845493 26151
34112345 2894803260 9097
34212345 2653119406 9993
34312345 2837791222 12694
34412345 1694700928 24057
34512345 1943369713 11110
34612345 3940188094 317056
34712345 3654096535 6707
34812345 1298565640 7428
34912345 2214567158 15234
35012345 1262743742 9293
35112345 3683678191 11742
35212345 1051182753 16526
35312345 158110724 49555
35412345 1073432664 37525
35512345 4056235899 11083
35612345 2244820554 20017
35712345 3405939973 6792
35812345 4014716994 20130
35912345 2334520063 14959
36012345 3008116697 8534
36112345 1581251807 9946
36212345 1727564891 14777
36312345 4118497380 21406
36412345 263769297 8637
36512345 610479463 8123
36612345 3991124371 20611
36712345 3629002871 9369
36812345 3471079355 21667
36912345 3078828383 15029
37012345 983898901 11633
37112345 3109899090 8819
37212345 555074852 29810
37312345 2821764058 7616
37412345 3701270064 11961
37512345 3375632579 14062
37612345 4193743626 43894
37712345 3785627434 8110
37812345 3198566186 49960
37912345 3192089930 7454
38012345 489960703 11657
38112345 4084802499 13760
38212345 477105717 16894
38312345 641369577 10919
38412345 3628495651 10871
38512345 484582559 15730
38612345 2169808303 13578
38712345 1731629773 13769
38812345 1281813877 17548
38912345 401088382 7814
39012345 2205608500 10530
39112345 480948318 10647
39212345 3128648603 11467
39312345 131130068 9094
39412345 820426688 10069
39512345 3720661879 21385
39612345 2553605185 15848
39712345 2556304254 10714
39812345 4214067321 24696
39912345 1166810460 8985
40012345 544096240 13881
