# H can sink between its two ties. D is 0.02 mm low, which leaves one of them barely pulling.
material steel 200 250
section s steel custom 500 200000
joint A 0 0
joint B 1 0
joint C 2 0
joint D 3 -0.00002
joint E 4 0
joint F 1 0.3
joint G 2 0.6
joint H 3 0.3
support A pin
support E pin
load C 0 -3
bar AB A B s
bar BC B C s
bar CD C D s
bar DE D E s
bar AF A F s
bar FG F G s
bar GH G H s
bar HE H E s
bar BF B F s
tie CG C G s
tie DH D H s
tie BG B G s
tie FC F C s
tie CH C H s
tie GD G D s
