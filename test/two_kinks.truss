# Two slight kinks multiply, so this can move while it stretches its members by under a billionth.
material m 210 235
section s0 m custom 562.2701068158344 1e6
section s1 m custom 202659.15549200826 1e6
section s2 m custom 1752.4039195906478 1e6
section s3 m custom 626269.0866771787 1e6
joint j0_0 0 0
joint j0_1 0 1
joint j0_2 0 2
joint j1_0 1 0
joint j1_1 1 1
joint j1_2 1 2
joint j2_0 2 -0.00001
joint j2_1 2 1
joint j2_2 2 1.99999
support j0_0 pin
support j2_0 pin
bar m1 j0_0 j1_0 s2
bar m10 j1_0 j2_1 s0
bar m11 j1_1 j2_0 s2
bar m12 j1_1 j2_1 s3
bar m16 j1_2 j2_2 s2
bar m17 j2_0 j2_1 s1
bar m18 j2_1 j2_2 s2
bar m2 j0_0 j0_1 s3
bar m3 j0_1 j1_1 s2
bar m4 j0_1 j0_2 s0
bar m6 j0_2 j1_1 s3
bar m7 j0_2 j1_2 s1
bar m8 j1_0 j2_0 s1
tie m13 j1_1 j1_2 s2
tie m14 j1_1 j2_2 s2
tie m15 j1_2 j2_1 s3
tie m5 j0_1 j1_2 s1
