# A timber roof under its own weight, snow, and a wind that lifts it.

material pine  11 21
material steel 210 235
section timber pine rect 75 150
section rod    steel rod 24

joint left  0 0
joint right 5 0
joint ridge 2.5 1.8
support left  pin
support right roller

bar left-rafter  left  ridge timber
bar right-rafter ridge right timber
bar beam         left  right rod     # as a tie, it would go slack in the gale

weight pine  420  dead
weight steel 7850 dead
load ridge 0 -1.5 dead
load ridge 0 -8   snow
load ridge 0.4 2.4 wind

combination winter 1.35 dead 1.5 snow
combination gale   0.9  dead 1.5 wind
