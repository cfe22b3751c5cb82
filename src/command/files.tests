// What the tests of more than one subject give the command, or expect from it.

// A 3-4-5 gable, small enough to work out by hand.
pub const gable = """
  material steel 200 250
  section tube steel custom 500 200000
  joint A 0 0
  joint B 8 0
  joint C 4 3
  support A pin
  support B roller
  load C 0 -12
  bar left A C tube
  bar right C B tube
  bar base A B tube

  """

// It rises by 20 mm over 2 m, and has no load.
pub const arch = """
  material steel 210 235
  section s steel tube 60 4
  joint A 0 0
  joint B 2 0
  joint C 1 0.02
  support A pin
  support B pin
  bar AC A C s
  bar CB C B s

  """

// A post with a soft guy on either side, and no load.
pub const guyed_post = """
  material steel 210 235
  material rope 2 100
  section s steel tube 60 4
  section guy rope rod 10
  joint F 0 0
  joint T 0 4
  joint A -3 0
  joint B 3 0
  support F pin
  support A pin
  support B pin
  bar post F T s
  tie left A T guy
  tie right B T guy

  """

// A post with a bar for its stay, and no load. The stay buckles under 0.084 kN.
pub const stayed_post = """
  material steel 210 235
  section post steel tube 60 4
  section stay steel rod 12
  joint A 0 0
  joint B 0 3
  joint C 4 0
  support A pin
  support C pin
  bar post A B post
  bar stay B C stay

  """

// The last line for a frame that isn't steady.
pub const unsteady =
  "FAILS: the frame as a whole may snap through or buckle, so these figures can't be trusted.\n"
