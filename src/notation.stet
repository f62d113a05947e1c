// Reads the maps and solutions that galleries are written in.
//
// A map has a word for each tile:
//
//     ~~ water    .. land    ## pillar    @@ the player, on land    [] the door, on land
//     V3 a narrow disc on land    L3 a wide one    v3, l3 the same over water
//
// A disc's digit is the heading of its first lip, from 0 for north clockwise to 7 for north-west.
// Tiles that a map leaves out, to the east and south, are water.
//
// A solution has a word for each move. `n`, `e`, `s` and `w` walk, and their capitals haul. `n+`
// turns the disc to the north clockwise, and `n-` turns it back.
import ./board { Board, Ground, Move }
import ./floors { Disc, Notch }
import ./grid { Column, Heading, Row, Side, Spot }

pub type Mistake = unknown_word(Text) | too_large | needs_one_player | needs_one_door

fn parse_disc(word: Str, at: Spot) -> Disc? {
  [letter, digit] = word.lower_ascii().bytes else return none
  notch: Notch = match letter {
    'v' => :narrow
    'l' => :wide
    else => return none
  }

  Disc { at, notch, first_lip: Heading.all[try digit.to_digit(8)] }
}

// Also fails with a Refusal, if something would start over open water.
pub fn parse_map(map: Str) -> Board {
  var land = List<Spot>(), pillars = List<Spot>(), discs = List<Disc>()
  var players = List<Spot>(), doors = List<Spot>()
  for row, line in map.lines() {
    for column, word in line.words().list() {
      x = Column.of(column) else fail Mistake.too_large
      y = Row.of(row) else fail Mistake.too_large
      spot = Spot { x, y }
      match word {
        "~~" | ".." => {}
        "##" => pillars.push(spot)
        "@@" => players.push(spot)
        "[]" => doors.push(spot)
        else => discs.push(parse_disc(word, spot) else fail Mistake.unknown_word(word))
      }

      if word[0] is '.' | '@' | '[' | 'V' | 'L' { land.push(spot) }
    }
  }

  [player] = players else fail Mistake.needs_one_player
  [door] = doors else fail Mistake.needs_one_door
  Board.new(Ground { land, pillars, door }, discs, player)
}

fn parse_move(word: Str) -> Move? {
  letter = try word.get(0)
  side = try Side.all.first_where(each_side => each_side.name[0] == letter.lower_ascii())
  match word.bytes {
    ['a'..='z'] => :walk(side)
    ['A'..='Z'] => :haul(side)
    ['a'..='z', '+'] => :turn(side, :clockwise)
    ['a'..='z', '-'] => :turn(side, :counterclockwise)
    else => none
  }
}

pub fn parse_moves(words: Str) -> List<Move> {
  var moves = List<Move>()
  for word in words.words() {
    moves.push(parse_move(word) else fail Mistake.unknown_word(word))
  }

  moves
}

test "a map gives the ground, the discs and the player" {
  start = parse_map("@@ V3 ~~\n## []")
  expect start.player == Spot { x: 0, y: 0 }
  expect start.discs == [Disc { at: Spot { x: 1, y: 0 }, notch: :narrow, first_lip: :south_east }]
  expect start.ground == Ground {
    land: [Spot { x: 0, y: 0 }, Spot { x: 1, y: 0 }, Spot { x: 1, y: 1 }],
    pillars: [Spot { x: 0, y: 1 }],
    door: Spot { x: 1, y: 1 },
  }
}

expect parse_map("@@ [] L8") fails Mistake.unknown_word("L8")
expect parse_map("@@ [] @@") fails Mistake.needs_one_player
expect parse_map("@@") fails Mistake.needs_one_door
expect parse_map("@@ []" + " ..".repeat(12)) fails Mistake.too_large
expect parse_map("@@ [] l0") fails board.Refusal.disc_would_fall(Spot { x: 2, y: 0 })

expect parse_moves("n W\ne+ s-")
  == [:walk(:north), :haul(:west), :turn(:east, :clockwise), :turn(:south, :counterclockwise)]

expect parse_moves("N+") fails Mistake.unknown_word("N+")
