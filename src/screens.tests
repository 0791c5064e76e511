// How the other modules' tests read a screen's text.

// The screen with each run of spaces made one, for tests that don't care about columns.
pub fn squeezed(screen: Str) -> Text { screen.words().list().join(" ") }

pub fn without(text: Str, unwanted: Str) -> Text {
  var kept = Text(text)
  for char in unwanted.chars { kept = kept.replace("{char}", "") }
  kept
}

// The boxes that the screen can have.
pub type Panel = details | joints | limb | form

fn Panel.has_title(self, title: Str) -> Bool {
  first_words: List<Text> = match self {
    :details => ["Chain", "Link", "Device"]
    :joints => ["Wires"]
    :limb => ["Limb"]
    :form => ["Edit", "Add"]
  }

  first_words.any(word => title.starts_with(word))
}

// The row and the column of the panel's top left corner, if it's on the screen.
pub fn corner(screen: Str, panel: Panel) -> (Size, Size)? {
  for row, line in screen.lines() {
    var column = 0
    for at, piece in line.split_text("╭ ").list() {
      if at > 0 and panel.has_title(piece) { return (row, column - 2) }
      column += piece.char_count() + 2
    }
  }

  none
}

fn from_column(line: Str, column: Size) -> Str {
  var start = 0, count = 0
  for char in line.chars {
    if count == column { break }
    start += char.utf8_size()
    count += 1
  }

  line[start..]
}

// The rows inside the panel's border, without the scrollbar or what's on either side of the panel.
pub fn panel_rows(screen: Str, panel: Panel) -> List<Text> {
  (top, column) = corner(screen, panel) else return []
  cut = screen.lines()[top + 1..].map(line => from_column(line, column))
  bottom = cut.find_where(row => row.starts_with("╰")) else panic("it has a border")
  cut[..bottom].map(row => {
    Text(row.trim_prefix("│").replace("┃", "│").cut_text("│").0.trim())
  })
}

// The panel's rows that aren't blank, each squeezed.
pub fn squeezed_rows(screen: Str, panel: Panel) -> List<Text> {
  panel_rows(screen, panel).map(row => squeezed(row)).filter(row => row != "")
}

// All that the panel says, as one line.
pub fn panel_text(screen: Str, panel: Panel) -> Text { squeezed_rows(screen, panel).join(" ") }
