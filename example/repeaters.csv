call sign,frequency,offset,tone,site
W1ABC,146.940,-0.6,100.0,Mt. Tom
W1ABC,444.500,+5,D023,Mt. Tom
K2XYZ,147.000,plus,88.5,Water tower
N3DEF,145.230,,,Hospital
