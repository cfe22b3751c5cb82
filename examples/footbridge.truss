# A 9 m footbridge, with crossed tie rods in its middle panel.
#
#        E-----F
#      / | \ / | \
#     /  | / \ |  \
#    A---B-----C---D

material steel 210 235           # modulus in GPa, yield stress in MPa
section chord steel tube 60 4    # sizes in mm
section rod   steel rod 16

joint A 0 0                      # x and y in m
joint B 3 0
joint C 6 0
joint D 9 0
joint E 3 2
joint F 6 2

support A pin
support D roller

load B 0 -18                     # in kN, so this is 18 kN downward
load C 0 -6

bar AB A B chord
bar BC B C chord
bar CD C D chord
bar AE A E chord
bar EF E F chord
bar FD F D chord
bar BE B E chord
bar CF C F chord
tie BF B F rod
tie CE C E rod
