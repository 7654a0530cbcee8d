// The pieces of shogi, unpromoted, and the one whose movement is unknown.
import ./movement { Movement }

// Attackers face the top of the board. Defenders, who have the king, face the bottom.
pub type Side = attacker | defender

pub table Kind | letter: Str {
  king         | "K"
  rook         | "R"
  bishop       | "B"
  gold         | "G"
  silver       | "S"
  knight       | "N"
  lance        | "L"
  pawn         | "P"
  unknown      | "?"
}

pub data Piece { side: Side, kind: Kind }

const king_moves = Movement.from_picture("..... .sss. .s.s. .sss. .....")
const rook_moves = Movement.from_picture("..... ..S.. .S.S. ..S.. .....")
const bishop_moves = Movement.from_picture("..... .S.S. ..... .S.S. .....")
const gold_moves = Movement.from_picture("..... .sss. .s.s. ..s.. .....")
const silver_moves = Movement.from_picture("..... .sss. ..... .s.s. .....")
const knight_moves = Movement.from_picture(".j.j. ..... ..... ..... .....")
const lance_moves = Movement.from_picture("..... ..S.. ..... ..... .....")
const pawn_moves = Movement.from_picture("..... ..s.. ..... ..... .....")

// How this kind of piece moves, if the unknown piece moves by `guess`.
pub fn Kind.movement(self, guess: Movement) -> Movement {
  match self {
    :king => king_moves
    :rook => rook_moves
    :bishop => bishop_moves
    :gold => gold_moves
    :silver => silver_moves
    :knight => knight_moves
    :lance => lance_moves
    :pawn => pawn_moves
    :unknown => guess
  }
}

// The laws take each piece's table from here too, so they'd share a slip that altered the player's.
claim every guess: Movement { Kind.unknown.movement(guess) == guess }
