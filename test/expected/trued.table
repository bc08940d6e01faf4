bust             970 mm  size 16
waist            690 mm  75% of the way from size 10 to 12
hips            1000 mm  40% of the way from size 14 to 16
nape-to-waist    425 mm  1.5 mm added
waist-to-floor  1130 mm  74 mm added
arm              570 mm  16 mm taken out

seam              sew      onto  difference  as traced  ease  allowance
shoulder      127.942   127.942       0.000      0.000     0          3  ok
bodice-side   210.478   210.478       0.000      0.000     0          3  ok
front-waist   179.500   179.419       0.081      0.087     0          3  ok
back-waist    173.500   173.434       0.066      0.073     0          3  ok
skirt-side   1141.848  1141.848       0.000      0.000     0          3  ok
underarm      432.919   432.919       0.000      0.000     0          3  ok
armhole       474.605   454.634      19.971     20.304    20          3  trued

0 of 7 seams flagged.
armhole: sleeve top moved 0,-7.5
