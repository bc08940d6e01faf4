# A gown with a darted bodice, an A-line skirt, a short train and long sleeves, in size 12.
# Fronts and backs are halves. It's traced coarsely, to keep this file short.

piece bodice-front
0 0 landmark centre-waist
70 0 landmark dart-inner
75.5 37.5
81 75
86.5 112.5
92 150 landmark dart-tip
97.5 112.5
103 75
108.5 37.5
114 0 landmark dart-outer
226 0 landmark side-waist
227.6 20
229.2 40
230.8 60
232.4 80
234 100 notch side
235.6 120
237.2 140
238.8 160
240.4 180
242 200 landmark underarm
227.1 201.2
213.9 204.7
202.6 210.5
193 218.8
185.3 229.3
179.6 242.2
175.8 257.4
174 275 notch armhole
174 291.9
174.9 308.2
176.6 324.1
178.8 339.6
181.6 354.9
184.7 370
188 385 landmark shoulder
130 406.5
72 428 landmark neck
71.2 406
68.8 386.8
65 370.3
59.6 356.3
52.9 344.8
44.8 335.6
35.4 328.6
24.8 323.7
13 320.9
0 320 landmark centre-neck
0 240
0 160
0 80

piece bodice-back
0 0 landmark centre-waist
70 0 landmark dart-inner
73.8 42.5
77.5 85
81.2 127.5
85 170 landmark dart-tip
88.8 127.5
92.5 85
96.2 42.5
100 0 landmark dart-outer
206 0 landmark side-waist
207.6 20
209.2 40
210.8 60
212.4 80
214 100 notch side
215.6 120
217.2 140
218.8 160
220.4 180
222 200 landmark underarm
211.1 202.7
201.4 209
193.3 218.6
186.6 231.2
181.6 246.6
178.4 264.7
177 285 notch armhole
176.9 300
177.5 314.9
178.7 329.8
180.4 344.4
182.6 358.9
185.1 373.1
188 387 landmark shoulder
130 408.5
72 430 landmark neck
63.3 421.4
51.6 415.6
37 412.1
19.8 410.4
0 410 landmark nape
0 328
0 246
0 164
0 82

piece skirt-front
0 -1050 landmark centre-hem
51 -1049.5
101.9 -1048.2
152.7 -1045.8
203.4 -1042.5
253.8 -1038.1
303.8 -1032.7
353.6 -1026.2
402.9 -1018.6
451.7 -1009.9
500 -1000 landmark side-hem
475 -920
450 -840
425 -760
400 -680
375 -600 notch knee
350 -520
325 -440
300 -360
275 -280
250 -200 landmark side-hip
244 -180.8
237.9 -161.4
231.8 -141.9
225.6 -122.4
219.4 -102.9
213.2 -83.4
206.9 -64.2
200.6 -45.1
194.3 -26.4
187.9 -8
181.5 10 landmark side-waist
152.6 6.5
122.7 3.9
92.1 2
61.2 0.8
30.4 0.2
0 0 landmark centre-waist
0 -150
0 -300
0 -450
0 -600
0 -750
0 -900

piece skirt-back
0 -1400 landmark centre-hem
48.6 -1397.4
95.9 -1389.9
141.6 -1377.7
185.6 -1360.9
227.7 -1340
267.7 -1315
305.5 -1286.2
340.9 -1254
373.8 -1218.5
403.9 -1179.9
431.2 -1138.5
455.4 -1094.6
476.4 -1048.3
494 -1000 landmark side-hem
469 -920
444 -840
419 -760
394 -680
369 -600 notch knee
344 -520
319 -440
294 -360
269 -280
244 -200 landmark side-hip
238 -180.8
231.9 -161.4
225.8 -141.9
219.6 -122.4
213.4 -102.9
207.2 -83.4
200.9 -64.2
194.6 -45.1
188.3 -26.4
181.9 -8
175.5 10 landmark side-waist
147.4 6.5
118.7 3.9
89.4 2
59.8 0.8
30 0.2
0 0 landmark centre-waist
0 -155.6
0 -311.1
0 -466.7
0 -622.2
0 -777.8
0 -933.3
0 -1088.9
0 -1244.4

piece sleeve
-105 -440 landmark back-wrist
-35 -440
35 -440
105 -440 landmark front-wrist
114.2 -366.7
123.3 -293.3
132.5 -220 notch front-elbow
141.7 -146.7
150.8 -73.3
160 0 landmark front-underarm
146 4.1
133.7 11.3
123 21.2
113.6 33.7
105.4 48.4
98 65 notch front-cap
91.5 79.5
84.1 92.9
75.7 105
66.2 115.6
55.5 124.7
43.6 132
30.5 137.5
15.9 140.8
0 142 landmark top
-15.9 140.9
-30.5 137.7
-43.7 132.6
-55.7 125.6
-66.5 117
-76.3 106.7
-85.1 95.1
-92.9 82.1
-100 68 notch back-cap
-107.7 52.1
-116 37.5
-125.1 24.6
-135.3 13.9
-146.9 5.5
-160 0 landmark back-underarm
-150.8 -73.3
-141.7 -146.7
-132.5 -220 notch back-elbow
-123.3 -293.3
-114.2 -366.7
