// The colors of the screen. Whatever a color says, a mark or a word says too.
import extra/tui { Color, Style }

pub const plain = Style {}
pub const strong = Style { bold: true }
pub const muted = Style { dim: true }
pub const current_page = Style { bold: true, underline: true }
pub const good = Style { color: :green }
pub const caution = Style { color: :yellow, bold: true }
pub const broken = Style { color: :red, bold: true }
pub const silenced = Style { color: :red, strike: true }

// Red and yellow are kept for trouble.
const chain_colors: [Color; 6] = [
  :cyan,
  :magenta,
  :green,
  :numbered(69),
  :numbered(180),
  :numbered(147),
]

pub fn of_chain(chain: Size) -> Style { Style { color: chain_colors[chain % chain_colors.size] } }

pub fn selected_if(is_selected: Bool, style: Style) -> Style {
  Style { ..style, reverse: is_selected }
}
