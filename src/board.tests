import ./notation

fn played(map: Str, moves: Str) -> Board {
  var position = notation.parse_map(map)
  for move in notation.parse_moves(moves) { position = position.after(move) }
  position
}

test "walking pushes a disc, hauling pulls it, and turning leaves both in place" {
  expect played("@@ V0 .. []", "e") == played(".. @@ V0 []", "")
  expect played("V0 @@ .. []", "E") == played(".. V0 @@ []", "")
  expect played("V0 @@ .. []", "e") == played("V0 .. @@ []", "")
  expect played("V0 @@ L0 []", "w- e+ e+") == played("V7 @@ L2 []", "")
}

test "nothing is walked, pushed or hauled past the gallery's edge" {
  expect played("@@ []", each("n", "w")) fails Refusal.at_edge
  expect played("V0 @@ []", "w") fails Refusal.at_edge
  expect played("@@ V0 []", "W") fails Refusal.at_edge
}

test "a pillar and a second disc are in the way" {
  expect played(each("@@ ## []", "@@ V0 ## []", "@@ V0 V0 .. []"), "e") fails Refusal.blocked
  expect played(each("V0 @@ ## []", "V0 @@ V0 .. []"), "E") fails Refusal.blocked
}

test "hauling and turning need a disc" {
  expect played(".. @@ .. []", each("E", "e+", "n-")) fails Refusal.no_disc
}

test "nothing goes into open water" {
  expect played("@@ ~~ []", "e") fails Refusal.player_would_fall(Spot { x: 1, y: 0 })
  expect played("@@ V0 ~~ []", "e") fails Refusal.disc_would_fall(Spot { x: 2, y: 0 })
}

const strait = """
  .. L2 ~~ ~~ .. L4 ..
  .. .. ~~ ~~ .. .. ..
  @@ V0 ~~ ~~ .. .. []
  .. L0 ~~ ~~ .. L6 ..
  """

test "a disc on an edge keeps the floor away, until it's moved inside" {
  expect played(strait, "n e e") fails Refusal.player_would_fall(Spot { x: 2, y: 1 })
  expect played(strait, "e e e e e").player == Spot { x: 5, y: 2 }
}

const causeway = """
  .. L2 ~~ ~~ ~~ L4 ..
  .. .. ~~ ~~ ~~ .. ..
  .. @@ v0 ~~ ~~ .. []
  .. L0 ~~ ~~ ~~ L6 ..
  """

test "the floor under the player can't be turned, hauled or interrupted away" {
  expect played(causeway, "n e n w+") fails Refusal.player_would_fall(Spot { x: 2, y: 0 })
  expect played(causeway, "n e n E") fails Refusal.player_would_fall(Spot { x: 3, y: 0 })
  expect played(causeway, "e e e") fails Refusal.player_would_fall(Spot { x: 4, y: 2 })
}

test "nor can the floor under a disc, even from dry land" {
  expect played(causeway, each("s+", "n n-", "w n n e+", "n S")) fails Refusal.disc_would_fall(
    Spot { x: 2, y: 2 }
  )
}

test "once the disc is ashore, the floor can be taken apart" {
  expect played(causeway, "W n e n+").discs[0].first_lip == :south_east
}

const shore = """
  ~~ ~~ L2 ~~ V5
  ~~ ~~ ~~ []
  @@ V0 ~~
  """

test "a disc may be pushed off the shore, but only to complete the floor that holds it up" {
  expect played(shore, "e").discs[2].at == Spot { x: 2, y: 2 }
  expect played(shore, "e+ e") fails Refusal.disc_would_fall(Spot { x: 2, y: 2 })
  expect played(shore, "e e+") fails Refusal.disc_would_fall(Spot { x: 2, y: 2 })
}

test "the gallery is solved when the player reaches the door" {
  expect not played("@@ .. []", "e").is_solved() and played("@@ .. []", "e e").is_solved()
}
