import ./diagrams { board_of, square_named }
import ./model

test "a composed board is a small checkmate that depends on the unknown piece" {
  guess =
    Movement.from_picture(each("..... ..s.. ..... ..... .....", "j.... ...S. .s... ..... ..j.."))
  extras = Extras { attackers: each(0, 1), defenders: each(0, 1) }
  var rng = random.new(1), made = 0
  for _ in 0..200 {
    mate = compose_mate(edit rng, guess, extras, 8) else continue
    made += 1
    expect model.verdict(mate, guess) == "checkmate"
    expect model.verdict(mate, Movement.blank()) == "safe"
    expect model.is_legal_position(mate)
    expect mate.squares.count(standing => standing is not none) <= 8
    expect mate.squares.count(standing => standing?.kind == :rook) <= 2
    expect mate.squares.count(standing => standing?.kind == :unknown)
      == 1 + extras.attackers + extras.defenders
  }

  expect made >= 20
}

test "a piece that can't move gives no mate" {
  var rng = random.new(1)
  expect compose_mate(edit rng, Movement.blank(), Extras { attackers: 0, defenders: 0 }, 8) is none
}

test "an idle piece is taken off" {
  gold = Kind.gold.movement(Movement.blank())
  expect without_idle_pieces(board_of("..k.. ..?.. ..P.. ..... N...."), gold)
    == board_of("..k.. ..?.. ..P.. ..... .....")
}

test "pieces stand only where shogi allows" {
  position = board_of("..k.. ..... ..... P.... .....")
  (side, kind, name, is_allowed): (piece.Side, Kind, Str, Bool) = each(
    (:attacker, :pawn, "5b", false),
    (:defender, :pawn, "5b", true),
    (:attacker, :pawn, "4b", true),
    (:attacker, :lance, "4a", false),
    (:defender, :pawn, "4e", false),
    (:attacker, :knight, "4b", false),
    (:defender, :knight, "4c", true),
  )

  expect may_stand(position, Piece { side, kind }, square_named(name)) == is_allowed
}

test "there's no third rook in the box" {
  position = board_of("..k.. R.... r.... B.... .....")
  expect not is_left_in_box(position, :rook) and is_left_in_box(position, :bishop)
}

test "the model knows an illegal position" {
  expect model.is_legal_position(board_of("?.k.. PL... pNGGg ..pg. RrBb!"))
  expect not model.is_legal_position(
    board_of(
      each(
        "P.k.. ..... ..... ..... .....",
        "..k.. ..... ..... ..... l....",
        "..k.. N.... ..... ..... .....",
        "..k.. ..... ..... n.... .....",
        "..k.. p.... ..... p.... .....",
        "..k.. ..... BbB.. ..... .....",
        "..k.. ..... GGggG ..... .....",
      )
    )
  )
}
