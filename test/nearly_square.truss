# A wall that stands, but is almost a mechanism at one stage of settling its ties.
bar m1 j0_0 j1_0 s2
bar m2 j0_0 j0_1 s2
bar m3 j0_0 j1_1 s3
bar m4 j0_1 j1_1 s1
bar m5 j0_1 j0_2 s1
bar m8 j0_2 j1_2 s0
bar m10 j1_0 j2_0 s1
bar m11 j1_0 j1_1 s2
bar m13 j1_1 j2_1 s3
bar m17 j1_2 j2_2 s1
bar m18 j1_2 j2_1 s1
bar m19 j2_0 j3_0 s0
bar m20 j2_0 j2_1 s2
bar m22 j2_1 j3_1 s1
bar m23 j2_1 j2_2 s0
bar m26 j2_2 j3_2 s0
bar m28 j3_0 j3_1 s1
bar m29 j3_1 j3_2 s3
joint j0_0 -7.40899352552857e-08 -5.2003973718739056e-08
joint j0_1 3.292266232627391e-07 1.000000028523422
joint j0_2 2.175044725029157e-08 2.0000003062999054
joint j1_0 0.9999998632646981 2.1862534864059448e-07
joint j1_1 1.0000002689706327 0.9999998283540618
joint j1_2 1.000000227432774 1.99999975867314
joint j2_0 2.0000001762000434 3.3032538655256704e-07
joint j2_1 2.0000003211404844 0.9999997179680623
joint j2_2 2.0000001415676314 2.0000002716938763
joint j3_0 3.000000041495085 -5.7884286881749035e-09
joint j3_1 3.000000375690399 0.9999997046087233
joint j3_2 3.000000142827281 2.000000364260869
load j2_2 -1 0
load j3_0 1 -2
load j3_2 -1 -5
material m 210 235
section s0 m custom 20.238731508262028 1e6
section s1 m custom 9346.645279908027 1e6
section s2 m custom 8600.98826876396 1e6
section s3 m custom 112.85622805986104 1e6
support j0_0 pin
support j3_0 roller
tie m6 j0_1 j1_2 s1
tie m7 j0_1 j1_0 s1
tie m9 j0_2 j1_1 s3
tie m12 j1_0 j2_1 s1
tie m14 j1_1 j1_2 s3
tie m15 j1_1 j2_2 s2
tie m16 j1_1 j2_0 s1
tie m21 j2_0 j3_1 s1
tie m24 j2_1 j3_2 s2
tie m25 j2_1 j3_0 s1
tie m27 j2_2 j3_1 s1
