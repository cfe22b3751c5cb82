# A roof with one tie left out, and one support a millionth out of line, which is all that holds it.
material steel 210 235
material pine 11 21
section s steel tube 60 4
section big steel tube 200 10
section w pine rect 75 150
section r steel rod 16
section t steel rod 6
joint j0_0 1e-06 -1e-06
joint j1_0 1 0
joint j1_1 1 0.3
joint j2_0 2 0
joint j2_1 2 0.6
joint j3_0 3 0
joint j3_1 3 0.3
joint j4_0 4 0
support j0_0 pin
support j4_0 pin
bar m0 j0_0 j1_0 s
bar m1 j0_0 j1_1 big
tie m2 j1_0 j1_1 r
bar m3 j1_0 j2_0 w
bar m4 j1_1 j2_1 s
tie m5 j1_0 j2_1 r
tie m6 j1_1 j2_0 r
tie m7 j2_0 j2_1 r
bar m8 j2_0 j3_0 big
bar m9 j2_1 j3_1 w
tie m11 j2_1 j3_0 t
tie m12 j3_0 j3_1 r
bar m13 j3_0 j4_0 big
bar m14 j3_1 j4_0 s
