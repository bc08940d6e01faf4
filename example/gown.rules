# How the gown in gown.outlines changes between sizes. Every number is in millimetres.
sizes   8  10  12  14   16   18
bust  800 840 880 920  970 1020
waist 620 660 700 740  790  840
hips  860 900 940 980 1030 1080
base 12

length nape-to-waist   410 bodice-back nape centre-waist
length waist-to-floor 1050 skirt-front centre-waist centre-hem
length arm             580 sleeve top front-wrist

allowance 3

piece bodice-front
  level bust 180
  level waist 0
  lengthen nape-to-waist 20 140
  move centre-waist   0,0        0,0        0,0        0,0        0,0        0,0
  move dart-inner     -8,0       -4,0       0,0        4,0        9,0        14,0
  move dart-tip       -8,-4      -4,-2      0,0        4,2        9,4.5      14,7
  move dart-outer     -8,0       -4,0       0,0        4,0        9,0        14,0
  move side-waist     -20,0      -10,0      0,0        10,0       22.5,0     35,0
  move underarm       -20,-4     -10,-2     0,0        10,2       22.5,4.5   35,7
  move shoulder       -8,-12     -4,-6      0,0        4,6        9,13.5     14,21
  move neck           -4,-12     -2,-6      0,0        2,6        4.5,13.5   7,21
  move centre-neck    0,-8       0,-4       0,0        0,4        0,9        0,14

piece bodice-back
  level bust 180
  level waist 0
  lengthen nape-to-waist 20 140
  move centre-waist   0,0        0,0        0,0        0,0        0,0        0,0
  move dart-inner     -8,0       -4,0       0,0        4,0        9,0        14,0
  move dart-tip       -8,-4      -4,-2      0,0        4,2        9,4.5      14,7
  move dart-outer     -8,0       -4,0       0,0        4,0        9,0        14,0
  move side-waist     -20,0      -10,0      0,0        10,0       22.5,0     35,0
  move underarm       -20,-4     -10,-2     0,0        10,2       22.5,4.5   35,7
  move shoulder       -8,-12     -4,-6      0,0        4,6        9,13.5     14,21
  move neck           -4,-12     -2,-6      0,0        2,6        4.5,13.5   7,21
  move nape           0,-12      0,-6       0,0        0,6        0,13.5     0,21

piece skirt-front
  level waist 10
  level hips -200
  lengthen waist-to-floor -200 -1000
  move centre-hem     0,8        0,4        0,0        0,-4       0,-9       0,-14
  move side-hem       -20,8      -10,4      0,0        10,-4      22.5,-9    35,-14
  move side-hip       -20,0      -10,0      0,0        10,0       22.5,0     35,0
  move side-waist     -20,0      -10,0      0,0        10,0       22.5,0     35,0
  move centre-waist   0,0        0,0        0,0        0,0        0,0        0,0

piece skirt-back
  level waist 10
  level hips -200
  lengthen waist-to-floor -200 -1000
  move centre-hem     0,8        0,4        0,0        0,-4       0,-9       0,-14
  move side-hem       -20,8      -10,4      0,0        10,-4      22.5,-9    35,-14
  move side-hip       -20,0      -10,0      0,0        10,0       22.5,0     35,0
  move side-waist     -20,0      -10,0      0,0        10,0       22.5,0     35,0
  move centre-waist   0,0        0,0        0,0        0,0        0,0        0,0

piece sleeve
  level bust 0
  lengthen arm 0 -440
  move back-wrist     6,4        3,2        0,0        -3,-2      -6.8,-4.5  -10.5,-7
  move front-wrist    -6,4       -3,2       0,0        3,-2       6.8,-4.5   10.5,-7
  move front-underarm -12,0      -6,0       0,0        6,0        13.5,0     21,0
  move top            0,-8       0,-4       0,0        0,4        0,9        0,14
  move back-underarm  12,0       6,0        0,0        -6,0       -13.5,0    -21,0

seam shoulder
  sew  bodice-front shoulder neck
  onto bodice-back shoulder neck

seam bodice-side
  sew  bodice-front side-waist underarm
  onto bodice-back side-waist underarm

seam front-waist
  sew  bodice-front centre-waist dart-inner
  sew  bodice-front dart-outer side-waist
  onto skirt-front side-waist centre-waist

seam back-waist
  sew  bodice-back centre-waist dart-inner
  sew  bodice-back dart-outer side-waist
  onto skirt-back side-waist centre-waist

seam skirt-side
  sew  skirt-front side-hem side-waist
  onto skirt-back side-hem side-waist

seam underarm
  sew  sleeve front-wrist front-underarm
  onto sleeve back-underarm back-wrist

seam armhole
  sew  sleeve front-underarm back-underarm
  onto bodice-front underarm shoulder
  onto bodice-back underarm shoulder
  allowance 25  # The sleeve's cap is eased in.
