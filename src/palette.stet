// The styles of everything on the screen. No meaning depends on color alone.
import extra/tui { Style }

pub const plain = Style {}
pub const heading = Style { bold: true }
pub const muted = Style { dim: true }

const wood = tui.Color.numbered(223)
const ink = tui.Color.numbered(16)
const vermilion = tui.Color.numbered(160)

// On a board or a table.
pub const empty_square = Style { color: :numbered(137), background: wood }
pub const mark = Style { color: vermilion, background: wood, bold: true }
pub const known_piece = Style { color: ink, background: wood, bold: true }
pub const unknown_piece = Style { color: :numbered(231), background: vermilion, bold: true }

pub fn under_cursor(style: Style) -> Style {
  color = if style == empty_square { ink } else { vermilion }
  Style { color, background: :numbered(153), bold: true }
}
