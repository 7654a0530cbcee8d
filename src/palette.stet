// The styles of everything on the screen. No meaning depends on color alone.
import extra/tui { Color, Style }
import ./piece { Side }

pub const plain = Style {}
pub const heading = Style { bold: true }
pub const muted = Style { dim: true }
pub const right = Style { color: :green, bold: true }
pub const wrong = Style { color: :red }
pub const star = Style { color: :yellow, bold: true }

const wood = Color.numbered(223)
const ink = Color.numbered(16)
const indigo = Color.numbered(19)
const vermilion = Color.numbered(160)
const sky = Color.numbered(153)

// On a board or a table.
pub const empty_square = Style { color: :numbered(137), background: wood }
pub const mark = Style { color: vermilion, background: wood, bold: true }
pub const king = Style { color: indigo, background: :numbered(231), bold: true }
pub const known_threat = Style { color: :numbered(137), background: wood }
pub const unknown_threat = Style { color: vermilion, background: :numbered(217), bold: true }
pub const way_out = Style { color: :numbered(22), background: :numbered(151), bold: true }

pub fn known_piece(side: Side) -> Style {
  Style { color: if side is :attacker { ink } else { indigo }, background: wood, bold: true }
}

pub fn unknown_piece(side: Side) -> Style {
  background = if side is :attacker { vermilion } else { indigo }
  Style { color: :numbered(231), background, bold: true }
}

pub fn under_cursor(style: Style) -> Style {
  Style { color: if style == empty_square { ink } else { vermilion }, background: sky, bold: true }
}

pub fn aimed_at(style: Style) -> Style { Style { ..style, background: sky, underline: true } }
