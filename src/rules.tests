import random
import ./board { square_name }
import ./diagrams { board_of, random_board, random_movement, square_named }
import ./model

const no_marks = Movement.blank()

// A picture with an x on each square that the piece on `from` reaches.
fn reach_of(picture: Str, from: Str, guess: Movement = no_marks) -> Text {
  position = board_of(picture)
  var shown = ""
  for to in 0..square_count {
    if to > 0 and column_of(to) == 0 { shown.add(" ") }
    shown.add(if reaches(position, guess, square_named(from), to) { "x" } else { "." })
  }

  shown
}

test "the known pieces move as in shogi" {
  (letter, expected) = each(
    ("R", "..x.. ..x.. xx.xx ..x.. ..x.."),
    ("B", "x...x .x.x. ..... .x.x. x...x"),
    ("G", "..... .xxx. .x.x. ..x.. ....."),
    ("S", "..... .xxx. ..... .x.x. ....."),
    ("N", ".x.x. ..... ..... ..... ....."),
    ("L", "..x.. ..x.. ..... ..... ....."),
    ("P", "..... ..x.. ..... ..... ....."),
  )

  expect reach_of("..... ..... ..{letter}.. ..... .k...", "3c") == expected
}

test "the king steps in every direction" {
  expect reach_of("..... ..... ..k.. ..... .....", "3c") == "..... .xxx. .x.x. .xxx. ....."
}

test "a defender's table is turned half way round" {
  guess = Movement.from_picture("j.... ..S.. ...s. ..... .....")
  expect reach_of("..... ..... ..?.. ..... .k...", "3c", guess) == "x.x.. ..x.. ...x. ..... ....."
  expect reach_of("..... ..... ..!.. ..... .k...", "3c", guess) == "..... ..... .x... ..x.. ..x.x"
}

test "a slide stops at the first piece, of either side" {
  blocker = each("P", "p")
  expect reach_of("..... ..... {blocker}.... ....k L....", "5e") == "..... ..... x.... x.... ....."
}

test "a jump passes over a piece" {
  guess = Movement.from_picture("..j.. ..... ..... ..... .....")
  expect is_king_attacked(board_of("..k.. ..g.. ..?.. ..... ....."), guess)
}

test "no move wraps round the edge" {
  expect reach_of("..... ..... ....G ..... k....", "1c") == "..... ...xx ...x. ....x ....."
  expect reach_of("..... ..... B.... ..... k....", "5c") == "..x.. .x... ..... .x... ..x.."
}

test "only attackers attack the king" {
  expect is_king_attacked(board_of("k...R ..... ..... ..... ....."), no_marks)
  expect not is_king_attacked(board_of("k...r ..... ..... ..... ....."), no_marks)
  expect not is_king_attacked(board_of("k.p.R ..... ..... ..... ....."), no_marks)
}

// The verdict and then each legal reply, as in "check 5a-4a".
fn outcome(picture: Str, guess: Movement = no_marks) -> Text {
  position = board_of(picture)
  var shown = "{judge(position, guess).name}"
  for reply in legal_replies(position, guess) {
    shown.add(" {square_name(reply.from)}-{square_name(reply.to)}")
  }

  shown
}

test "a gold on the king's head is checkmate only if it's protected" {
  expect outcome("..k.. ..G.. ..P.. ..... .....") == "checkmate"
  expect outcome("..k.. ..G.. ..... ..... .....") == "check 3a-3b"
}

test "the king can't escape along the line of a slide" {
  expect outcome("R..k. R.... ..... ..... .....") == "checkmate"
}

test "another defender may capture or block" {
  expect outcome("R...k R.... ..... ..... r....") == "checkmate"
  expect outcome("R...k R.... ..... ...b. .....") == "check 2d-5a"
  expect outcome("R...k R.... ..P.. ...b. .....") == "checkmate"
  expect outcome("R...k R.g.. ..... ..... .....") == "check 1a-2b 1a-1b 3b-3a"
}

test "a pinned defender can't capture" {
  expect outcome("...gk ....G ....P ..... .....") == "check 2a-1b"
  expect outcome("R..gk ....G ....P ..... .....") == "checkmate"
}

test "one capture doesn't answer a double check" {
  expect outcome("...lk ...p. ...N. ..... ....L") == "checkmate"
}

test "a king that can't move, but isn't attacked, is safe" {
  expect outcome("....k ..G.. ....G ..... .....") == "safe"
}

test "the unknown piece defends by the same table" {
  picture = "..k.! ..?.. .GGG. ..... ....."
  expect outcome(picture, Movement.from_picture("..... .sss. ..... ..... .....")) == "checkmate"
  expect outcome(picture, Movement.from_picture("..... .sssj ..... ..... .....")) == "check 1a-3b"
}

test "verdicts and replies agree with the plain model" {
  var rng = random.new(1), seen = Map<Verdict, Int>()
  for _ in 0..5000 {
    position = random_board(edit rng)
    guess = random_movement(edit rng)
    verdict = judge(position, guess)
    expect verdict.name == model.verdict(position, guess)
    replies: List<(Int, Int)> = legal_replies(position, guess).map(move => (move.from, move.to))
    expect replies == model.replies(position, guess)
    seen.increment(verdict)
  }

  expect Verdict.all.all(verdict => (seen.get(verdict) else 0) >= 200)
}
