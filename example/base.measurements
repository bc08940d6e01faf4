bust 880
waist 700
hips 940
nape-to-waist 410
waist-to-floor 1050
arm 580
