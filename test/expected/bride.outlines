# A gown with a darted bodice, an A-line skirt, a short train and long sleeves, in size 12.
# Fronts and backs are halves. It's traced coarsely, to keep this file short.

piece bodice-front
0 0 landmark centre-waist
69.000 0.000 landmark dart-inner
75.621 37.734
83.762 76.378
92.336 115.844
100.259 155.630 landmark dart-tip
103.336 115.844
105.762 76.378
108.621 37.734
113.000 0.000 landmark dart-outer
223.500 0.000 landmark side-waist
225.957 19.967
229.855 40.276
234.781 60.739
240.325 81.384
246.075 102.207 notch side
251.619 123.172
256.545 144.208
260.443 164.963
262.900 185.550
264.500 206.000 landmark underarm
248.706 207.796
234.689 211.841
222.629 218.147
212.270 226.953
203.791 237.973
197.247 251.435
192.510 267.260
189.652 285.565 notch armhole
188.641 303.139
188.564 320.090
189.308 336.628
190.571 352.752
192.441 368.673
194.619 384.387
197.000 400.000 landmark shoulder
136.750 421.500
76.500 443.000 landmark neck
75.028 420.328
72.037 400.537
67.721 383.521
61.863 369.063
54.756 357.156
46.282 347.582
36.524 340.224
25.568 334.968
13.398 331.798
0.000 330.500 landmark centre-neck
0.000 248.250
0.000 165.829
0.000 81.543

piece bodice-back
0 0 landmark centre-waist
69.000 0.000 landmark dart-inner
74.209 42.832
81.084 86.708
88.144 131.448
93.911 175.955 landmark dart-tip
95.744 131.448
96.084 86.708
96.609 42.832
99.000 0.000 landmark dart-outer
203.500 0.000 landmark side-waist
205.957 19.967
209.855 40.276
214.781 60.739
220.325 81.384
226.075 102.207 notch side
231.619 123.172
236.545 144.208
240.443 164.963
242.900 185.550
244.500 206.000 landmark underarm
232.869 209.187
222.416 215.989
213.498 226.134
205.870 239.354
199.816 255.456
195.419 274.354
192.695 295.537 notch armhole
191.618 311.188
191.247 326.735
191.474 342.284
192.218 357.522
193.463 372.658
195.024 387.484
197.000 402.000 landmark shoulder
136.750 423.500
76.500 445.000 landmark neck
67.089 436.400
54.629 430.600
39.156 427.100
20.951 425.400
0.000 425.000 landmark nape
0.000 340.300
0.000 255.600
0.000 170.766
0.000 83.776

piece skirt-front
0.000 -1130.000 landmark centre-hem
52.520 -1129.500
104.937 -1128.200
157.252 -1125.800
209.466 -1122.500
261.373 -1118.100
312.871 -1112.700
364.168 -1106.200
414.954 -1098.600
465.231 -1089.900
515.000 -1080.000 landmark side-hem
490.000 -992.000
465.000 -904.000
440.000 -816.000
415.000 -728.000
390.000 -640.000 notch knee
365.000 -552.000
340.000 -464.000
315.000 -376.000
290.000 -288.000
265.000 -200.000 landmark side-hip
258.588 -180.800
251.344 -161.400
243.523 -141.900
235.197 -122.400
226.636 -102.900
218.006 -83.400
209.410 -64.200
201.082 -45.100
193.195 -26.400
185.764 -8.000
179.000 10.000 landmark side-waist
150.512 6.500
121.042 3.900
90.871 2.000
60.392 0.800
30.001 0.200
0 0 landmark centre-waist
0.000 -150.714
0.000 -310.964
0.000 -475.696
0.000 -640.429
0.000 -805.161
0.000 -969.893

piece skirt-back
0.000 -1480.000 landmark centre-hem
49.674 -1477.400
98.031 -1469.900
144.774 -1457.700
189.813 -1440.900
232.951 -1420.000
273.991 -1395.000
312.840 -1366.200
349.296 -1334.000
383.264 -1298.500
414.444 -1259.900
442.838 -1218.500
468.144 -1174.600
490.266 -1128.300
509.000 -1080.000 landmark side-hem
484.000 -992.000
459.000 -904.000
434.000 -816.000
409.000 -728.000
384.000 -640.000 notch knee
359.000 -552.000
334.000 -464.000
309.000 -376.000
284.000 -288.000
259.000 -200.000 landmark side-hip
252.588 -180.800
245.344 -161.400
237.523 -141.900
229.197 -122.400
220.636 -102.900
212.006 -83.400
203.410 -64.200
195.082 -45.100
187.195 -26.400
179.764 -8.000
173.000 10.000 landmark side-waist
145.314 6.500
117.041 3.900
88.167 2.000
58.983 0.800
29.593 0.200
0 0 landmark centre-waist
0.000 -156.177
0.000 -322.710
0.000 -493.370
0.000 -663.921
0.000 -834.579
0.000 -1005.130
0.000 -1167.567
0.000 -1323.733

piece sleeve
-111.800 -421.000 landmark back-wrist
-37.267 -421.000
37.267 -421.000
111.800 -421.000 landmark front-wrist
122.116 -350.865
132.334 -280.635
142.650 -210.500 notch front-elbow
152.966 -140.365
163.184 -70.135
173.500 0.000 landmark front-underarm
158.634 4.677
145.488 12.442
133.922 22.919
123.593 36.038
114.394 51.404
105.915 68.724 notch front-cap
98.471 83.853
90.162 97.859
80.887 110.542
70.542 121.705
59.008 131.361
46.279 139.214
32.336 145.276
16.847 149.169
0.000 151.000 landmark top
-16.852 149.265
-32.345 145.470
-46.390 139.807
-59.220 132.254
-70.844 123.104
-81.494 112.238
-91.163 100.058
-99.869 86.454
-107.912 71.726 notch back-cap
-116.667 55.122
-125.970 39.853
-136.013 26.325
-147.096 15.036
-159.551 6.066
-173.500 0.000 landmark back-underarm
-163.184 -70.135
-152.966 -140.365
-142.650 -210.500 notch back-elbow
-132.334 -280.635
-122.116 -350.865
