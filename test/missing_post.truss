# A frame on a 1 in 12 ramp, drawn to the millimeter, with the post under F left out. F can drop by
# a quarter of a meter before the tie BE catches it.
material steel 210 235
section tube steel tube 60 4
section rod steel rod 16
joint A 0 0
joint B 1 0.083
joint C 2 0.167
joint E 0 2.333
joint F 1 2.417
joint G 2 2.5
support A pin
support B pin
support C pin
load G 0.5 0
bar AE A E tube
bar CG C G tube
bar EF E F tube
bar FG F G tube
tie AF A F rod
tie BE B E rod
tie BG B G rod
