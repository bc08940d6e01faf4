bust 970
waist 690
hips 1000
nape-to-waist 425
waist-to-floor 1130
arm 570
