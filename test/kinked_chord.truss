# A roof that collapses. Its chord of ties is kinked by a millionth, so floats can't solve what's
# left once the loads are taken off.
material steel 210 235
material pine 11 21
section s steel tube 60 4
section big steel tube 200 10
section w pine rect 75 150
section r steel rod 16
section t steel rod 6
joint j0_0 0 0
joint j1_0 1 0
joint j1_1 1 0.086
joint j2_0 2 0
joint j2_1 2 0.171
joint j3_0 3 0
joint j3_1 3 0.257
joint j4_0 4 0
joint j4_1 4 0.343
joint j5_0 5 0
joint j5_1 5 0.429
joint j6_0 6 0
joint j6_1 6 0.514
joint j7_0 7 0
joint j7_1 7 0.6
joint j8_0 8 0
joint j8_1 8 0.514
joint j9_0 9 0
joint j9_1 9 0.429
joint j10_0 10 0
joint j10_1 10 0.343
joint j11_0 11 0
joint j11_1 11 0.257
joint j12_0 12 0
joint j12_1 12 0.171
joint j13_0 13 0
joint j13_1 13 0.086
joint j14_0 13.999999 -1e-06
support j0_0 pin
support j14_0 pin
load j6_0 0 -0.5
load j9_1 0 -0.5
load j13_0 0 -0.5
tie m0 j0_0 j1_0 r
bar m1 j0_0 j1_1 w
tie m3 j1_0 j2_0 r
bar m4 j1_1 j2_1 w
tie m8 j2_0 j3_0 r
bar m9 j2_1 j3_1 s
tie m13 j3_0 j4_0 t
bar m14 j3_1 j4_1 w
tie m18 j4_0 j5_0 r
bar m19 j4_1 j5_1 w
tie m23 j5_0 j6_0 r
bar m24 j5_1 j6_1 s
tie m26 j5_1 j6_0 r
tie m28 j6_0 j7_0 t
bar m29 j6_1 j7_1 w
tie m30 j6_0 j7_1 r
tie m33 j7_0 j8_0 t
bar m34 j7_1 j8_1 s
tie m36 j7_1 j8_0 t
tie m38 j8_0 j9_0 r
bar m39 j8_1 j9_1 big
tie m40 j8_0 j9_1 t
tie m43 j9_0 j10_0 r
bar m44 j9_1 j10_1 w
tie m46 j9_1 j10_0 t
tie m48 j10_0 j11_0 r
bar m49 j10_1 j11_1 big
tie m50 j10_0 j11_1 t
tie m53 j11_0 j12_0 t
bar m54 j11_1 j12_1 big
tie m56 j11_1 j12_0 t
tie m57 j12_0 j12_1 t
tie m58 j12_0 j13_0 r
bar m59 j12_1 j13_1 s
tie m60 j12_0 j13_1 t
tie m61 j12_1 j13_0 r
tie m62 j13_0 j13_1 r
tie m63 j13_0 j14_0 t
bar m64 j13_1 j14_0 w
