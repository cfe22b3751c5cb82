# A timber king-post roof under snow, with a steel rod for its king post.

material pine  11 21
material steel 210 235
section timber pine rect 75 150
section rod    steel rod 12

joint left-eave  0 0
joint middle     4 0
joint right-eave 8 0
joint left       2 1.5
joint right      6 1.5
joint ridge      4 3

support left-eave  pin
support right-eave roller

load left  0 -8
load ridge 0 -8
load right 0 -8

bar left-beam   left-eave middle     timber
bar right-beam  middle    right-eave timber
bar left-lower  left-eave left       timber
bar left-upper  left      ridge      timber
bar right-upper ridge     right      timber
bar right-lower right     right-eave timber
bar left-strut  middle    left       timber
bar right-strut middle    right      timber
tie king-post   middle    ridge      rod
