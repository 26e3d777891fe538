// The styles that the screens share. Nothing is told by color alone.
import extra/tui { Color, Style }

pub const plain = Style {}
pub const strong = Style { bold: true }
pub const muted = Style { dim: true }
pub const good = Style { color: :green }
pub const bad = Style { color: :red, bold: true }

// Red is kept for trouble.
const trade_colors: [Color; 8] = [
  :cyan,
  :yellow,
  :magenta,
  :green,
  :numbered(75),
  :numbered(208),
  :numbered(141),
  :numbered(109),
]

// `trades` are all of the plan's.
pub fn for_trade(trades: [Text], trade: Str) -> Style {
  index = trades.find_where(listed => listed == trade) else panic("the trade is in the plan")
  Style { color: trade_colors[index % trade_colors.size] }
}
