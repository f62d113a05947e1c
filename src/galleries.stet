// The supplied galleries, from the easiest to the hardest. notation.stet explains how to read them.
import ./board { Board, Move }
import ./notation

// `lesson` is shown below the islands, on one line.
pub data Gallery { title: Text, lesson: Text, start: Board, solution: List<Move> }

// Returns none if the map or the solution has a mistake.
fn gallery(title: Str, lesson: Str, map: Str, solution: Str) -> Gallery? {
  Gallery {
    title,
    lesson,
    start: notation.parse_map(map),
    solution: notation.parse_moves(solution),
  } catch _ {
    none
  }
}

// This runs as the program is built, so a mistake stops the build.
pub const all: List<Gallery> =
  written.map(parsed => parsed else panic("a gallery's map or solution has a mistake"))

const written: List<Gallery?> = [
  gallery(
    "Three Notches",
    "Two notches agree. Stand beside the third, turn it, and cross to the door.",
    """
      ~~ ~~ .. .. ~~ ~~ ~~ ~~ ~~ ~~ ~~ ~~ ~~
      ~~ .. .. V3 ~~ ~~ ~~ ~~ ~~ ~~ ~~ ~~ ~~
      ~~ .. .. .. ~~ ~~ ~~ ~~ ~~ .. .. ~~ ~~
      ~~ .. .. ~~ ~~ ~~ ~~ ~~ .. .. .. [] ~~
      ~~ @@ .. ~~ ~~ ~~ ~~ .. .. .. .. .. ~~
      ~~ .. .. L6 ~~ ~~ ~~ V6 .. .. .. ~~ ~~
      ~~ ~~ .. .. ~~ ~~ ~~ .. .. ~~ ~~ ~~ ~~
      """,
    "s e e+ e+ n e e e e e e e e e n",
  ),
  gallery(
    "Four Corners",
    "Four wide notches make a rectangle. Walk into a disc to push it.",
    """
      ~~ ~~ .. .. ~~ ~~ ~~ ~~ ~~ ~~ ~~ ~~ ~~
      ~~ .. L2 .. ~~ ~~ ~~ ~~ ~~ L4 .. ~~ ~~
      ~~ .. .. .. ~~ ~~ ~~ ~~ ~~ .. .. .. ~~
      ~~ @@ .. .. ~~ ~~ ~~ ~~ ~~ ~~ .. [] ~~
      ~~ .. .. L3 ~~ ~~ ~~ ~~ ~~ .. .. .. ~~
      ~~ ~~ ~~ .. ~~ ~~ ~~ ~~ ~~ L6 .. ~~ ~~
      ~~ ~~ ~~ ~~ ~~ ~~ ~~ ~~ ~~ ~~ ~~ ~~ ~~
      """,
    "n n e s e s s s- s- s- n e e e e e e e e",
  ),
  gallery(
    "The Long Haul",
    "If you can't get behind a disc, take hold of it and back away.",
    """
      ~~ ~~ ~~ ~~ ~~ .. L3 .. ~~ ~~ ~~ ~~ ~~
      ~~ V5 ~~ ~~ ~~ ~~ .. ~~ ~~ ~~ ~~ ~~ ~~
      ~~ .. ~~ ~~ ~~ ~~ ~~ ~~ ~~ ~~ ~~ ~~ ~~
      ~~ .. ~~ ~~ ~~ ~~ ~~ ~~ ~~ ~~ .. .. ~~
      .. .. .. .. ~~ ~~ ~~ ~~ ~~ .. V6 .. []
      .. @@ .. .. ~~ ~~ ~~ ~~ ~~ .. .. .. ..
      ~~ .. .. ~~ ~~ ~~ ~~ ~~ ~~ ~~ .. .. ~~
      """,
    "n n n S S S e n E w+ w+ w+ w+ n e e e e e e e e s e",
  ),
  gallery(
    "Interruptions",
    "A pillar or a disc on an edge breaks the shape. Inside, it does no harm.",
    """
      ~~ ~~ .. .. .. ~~ ~~ ~~ ~~ .. .. ~~ ~~
      ~~ .. .. L2 ~~ ~~ ~~ ~~ ~~ .. L4 .. ~~
      .. .. V0 .. ~~ ~~ ~~ ~~ ~~ ~~ .. .. ..
      @@ .. .. ## ~~ ~~ ~~ ## ~~ ~~ .. .. []
      .. .. .. .. ~~ ~~ ~~ ~~ ~~ .. .. .. ..
      ~~ .. .. L0 ~~ ~~ ~~ ~~ ~~ .. L6 .. ~~
      ~~ ~~ .. .. ~~ ~~ ~~ ~~ ~~ ~~ .. ~~ ~~
      """,
    "e n e n W s s s e s W n e e e e e e e e e e e n",
  ),
  gallery(
    "On the Bias",
    "Nobody said that a rectangle has to stand up straight.",
    """
      ~~ ~~ ~~ ~~ ~~ ~~ ~~ L3 ~~ ~~ ~~ ~~ ~~
      ~~ ~~ ~~ ~~ ~~ ~~ ~~ ~~ ~~ ~~ .. .. ~~
      ~~ .. .. ~~ ~~ ~~ ~~ ~~ ~~ L5 .. [] ~~
      .. .. L0 .. ~~ ~~ ~~ ~~ ~~ .. .. .. ~~
      .. @@ .. .. ~~ ~~ ~~ ~~ ~~ ~~ ~~ ~~ ~~
      .. .. .. L2 .. .. ~~ ~~ ~~ ~~ ~~ ~~ ~~
      ~~ .. .. .. .. .. .. ~~ ~~ ~~ ~~ ~~ ~~
      """,
    "n e s e s n S n+ e s E E w- w- w- n n n e e e e n e",
  ),
  gallery(
    "A Borrowed Corner",
    "A disc serves one shape at a time. Step ashore before you take it back.",
    """
      ~~ .. ~~ ~~ ~~ ~~ ~~ ~~ ~~ ~~ .. .. ~~
      .. V3 ~~ ~~ ~~ ~~ ~~ ~~ ~~ ~~ V4 .. ..
      .. .. ~~ ~~ ~~ ~~ ~~ ~~ ~~ ~~ .. .. []
      @@ .. ~~ ~~ ~~ ~~ ~~ ~~ ~~ ~~ ~~ .. ~~
      .. .. ~~ ~~ ~~ .. .. ~~ ~~ ~~ ~~ ~~ ~~
      .. L1 ~~ ~~ .. V6 .. .. ~~ ~~ L6 ~~ ~~
      ~~ ~~ ~~ ~~ .. .. .. ~~ ~~ ~~ ~~ ~~ ~~
      """,
    "e s s- e e e e e s E w+ w+ w+ n e n e n e e e",
  ),
  gallery(
    "Cargo",
    "The far side is one notch short, and floors carry discs too.",
    """
      .. L2 .. ~~ ~~ ~~ L4 .. ~~ ~~ ~~ ~~ ~~
      .. .. .. ~~ ~~ .. .. .. ~~ ~~ ~~ ~~ ~~
      V0 .. .. ~~ ~~ .. .. .. ~~ ~~ ~~ ~~ ~~
      @@ .. .. ~~ ~~ .. .. .. ~~ ~~ ~~ ~~ ~~
      .. L7 .. ~~ ~~ .. L6 .. ~~ ~~ ~~ .. []
      ~~ .. ~~ ~~ ~~ ~~ .. .. ~~ ~~ ~~ .. ..
      ~~ ~~ ~~ ~~ ~~ ~~ .. .. ~~ ~~ ~~ .. V6
      """,
    "e s+ n E E E n w N w s e e e e e+ e+ e+ s s s s e s w+ w+ E n n e e e e",
  ),
  gallery(
    "A Leap of Faith",
    "A floor holds up its own corners, from the moment that they arrive.",
    """
      ~~ ~~ ~~ ~~ ~~ ~~ ~~ ~~ ~~ ~~ .. V4 ..
      ~~ ~~ ~~ ~~ ~~ ~~ ~~ ~~ ~~ ~~ ~~ .. []
      ~~ ~~ .. .. ~~ ~~ ~~ ~~ ~~ ~~ ~~ ~~ ~~
      ~~ .. .. .. .. ~~ ~~ ~~ ~~ ~~ ~~ ~~ ~~
      ~~ @@ .. V6 .. .. .. ~~ ~~ ~~ ~~ ~~ ~~
      ~~ .. .. .. .. .. ~~ ~~ ~~ ~~ ~~ L6 ..
      ~~ ~~ .. .. .. ~~ ~~ ~~ ~~ ~~ ~~ .. ~~
      """,
    "n e e s w s e e e+ e+ e+ e n e e e n e n e n e e",
  ),
  gallery(
    "Return Fare",
    "Deliver a corner, then come back for the crossing that you really want.",
    """
      ~~ .. ~~ ~~ ~~ ~~ ~~ ~~ ~~ ~~ .. V5 ~~
      .. .. ~~ ~~ ~~ ~~ ~~ ~~ ~~ ~~ .. .. ..
      .. V0 ~~ ~~ ~~ ~~ ~~ ~~ ~~ ~~ ~~ .. []
      @@ .. ~~ ~~ ~~ ~~ ~~ ~~ ~~ ~~ ~~ .. ~~
      .. L3 ~~ ~~ .. .. .. ~~ ~~ ~~ ~~ ~~ ~~
      .. L0 ~~ ~~ .. V6 .. .. ~~ ~~ ~~ ~~ ~~
      ~~ ~~ ~~ ~~ .. .. .. ~~ ~~ ~~ ~~ ~~ ~~
      """,
    """
      e n n+ n+ n+ s w s e n e e s E E s n E s w w s e n S W n e e+ e+ e+ e+ N w w n w n w n
      n- e e e e e e e e e e e s
      """,
  ),
  gallery(
    "Second Thoughts",
    "The first floor is too small for the job. Cross it, then build it again.",
    """
      ~~ ~~ ~~ ~~ ~~ .. V4 .. ~~ ~~ ~~ ~~ ~~
      .. .. .. ~~ ~~ .. .. .. ~~ ~~ ~~ ~~ ~~
      L6 .. .. ~~ ~~ ~~ L4 .. ~~ ~~ ~~ .. ..
      @@ .. .. ~~ ~~ ~~ .. ~~ ~~ ~~ ~~ .. []
      .. .. ~~ ~~ ~~ .. .. ~~ ~~ ~~ ~~ V6 ..
      .. L0 ~~ ~~ ~~ .. L6 ~~ ~~ ~~ ~~ ~~ ~~
      ~~ ~~ ~~ ~~ ~~ ~~ ~~ ~~ ~~ ~~ ~~ ~~ ~~
      """,
    """
      e n E w+ w+ w+ w+ e e e e n S S S w s e n e n w w w w e e e s s W n e n n W w w w s e s
      E E E w- w- w- n n e n n w w s e e- e s e e s e e e
      """,
  ),
  gallery(
    "Letting Go",
    "Corners can hang over the water. Mind the order in which you give them up.",
    """
      ~~ ~~ ~~ ~~ ~~ ~~ .. .. ~~ ~~ ~~ ~~ ~~
      .. V5 V6 ~~ ~~ .. .. L6 ~~ ~~ ~~ ~~ ~~
      .. .. L2 ~~ ~~ ~~ .. .. ~~ ~~ ~~ .. ..
      @@ ~~ .. ~~ ~~ ~~ .. .. ~~ ~~ ~~ .. []
      .. .. .. ~~ ~~ ~~ .. ~~ ~~ ~~ ~~ V6 ..
      .. .. ~~ ~~ ~~ .. V6 ~~ ~~ ~~ ~~ ~~ ~~
      ~~ ~~ ~~ ~~ ~~ ~~ ~~ ~~ ~~ ~~ ~~ ~~ ~~
      """,
    """
      s e e n S w w n n e e n- n- n- s s- s- s w s W n n n e e S s w w n n e n- n- n e s s e s
      E w- w- e e n n e n n- n- n- e s e s e e e
      """,
  ),
  gallery(
    "The Last Room",
    "Three triangles from five discs. Each floor pays for the next.",
    """
      .. .. V1 ~~ ~~ ~~ .. .. ~~ ~~ ~~ ~~ ~~
      ## .. .. ~~ ~~ .. .. .. ~~ ~~ ~~ V5 []
      @@ L7 .. ~~ ~~ .. .. ~~ ~~ ~~ ~~ .. ##
      .. .. ~~ ~~ ~~ ~~ ~~ ~~ ~~ ~~ ~~ ~~ ~~
      .. .. ~~ ~~ ~~ ~~ ~~ ~~ ~~ ~~ ~~ ~~ ~~
      ~~ ~~ ~~ ~~ .. .. V6 ~~ ~~ ~~ ~~ ~~ ~~
      ~~ ~~ ~~ ~~ .. .. L6 ~~ ~~ ~~ ~~ ~~ ~~
      """,
    """
      s e S w n n e n e S w n n e s w s s n W s e n n n+ n+ s s s+ s e e e e s s e+ n n w w w
      w N N n S w s s e n w n e n- e e e e s e s s+ s+ n n n n+ n+ e e e e s e n e
      """,
  ),
]
