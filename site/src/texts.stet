// The words of the chronicle, and the doodles that are already on each leaf when it's first opened.
// Each leaf begins with a word of one letter, which is its initial.

pub const founding = """
  A king named Odo the Small found a country behind his ear. He built a tower by a pond, and a
  road for the snails, who were his only knights. The queen set a vine to climb the castle, and
  ivy to hide the bills. So the lane ran down to the lake, and all were glad, save one goose on
  an island.
  """

pub const founding_doodles = """
  .vvvv.........
  .v............
  .v..........t.
  vv..........t.
  .v............
  .v............
  ..............
  ..............
  ..............
  ..............
  ..............
  ..............
  .t............
  tt......pp....
  tttrrrrppp....
  """

pub const war = """
  O reader, weep, for the snails made war. They took the road at Easter and reached the moat in
  nine years. By then the turret was lost in roses and the castle in briars. So both hosts sat
  by the pool, ate the grapes, and went home by another path, leaving isle and tower to the owls.
  """

pub const war_doodles = """
  ..............
  ..............
  ..............
  ..............
  ..............
  ..............
  ..............
  ..............
  ..............
  ..............
  r.............
  r............t
  rr..........tt
  .rrr........tt
  ...........ppp
  """

pub const damp = """
  A monk sneezed, and it rained for a year. The puddle became a pond, the pond a lake, and the
  lake a sea. Each hill was an island and each hat an isle. The bishop fished from the belfry.
  The king tied his castle to a vine, lest it drift, and a snail was made admiral of the last dry
  road.
  """

pub const damp_doodles = """
  ...........ppp
  ............pT
  .............p
  ..............
  ..............
  ..............
  ..............
  ..............
  ..............
  ..............
  ..............
  ..............
  p.............
  pop...........
  pppp..........
  """

pub const garden = """
  O beware of gifts. The queen was sent one rose, and by morning the garden had eaten the castle.
  Ivy sat upon the throne. The briar held the highway and took tolls from every snail. The vine in
  the spire rang for supper and drank the moat. Most agree that the isle was never better ruled.
  """

pub const garden_doodles = """
  ..........vvv.
  ............v.
  ............vv
  ............v.
  ............t.
  ............t.
  ..............
  ..............
  ..............
  ..............
  ..............
  ..............
  .v............
  .vvv..........
  ..............
  """

pub const cat = """
  I did not see the cat crowned, but I was sat upon soon after. She drank the lake, pushed the
  tower off the island, and slept across the road. Where she trod there grew an isle, with ivy, a
  pool and a turret. Here ends the book. My ink is thin, the snails have my vines, and she wants
  the chair.
  """

pub const cat_doodles = """
  ..............
  t.............
  t.............
  r.............
  r.............
  o.............
  ..............
  ..............
  ..............
  ..............
  ..............
  ..............
  ..............
  ...........oP.
  ..............
  """
