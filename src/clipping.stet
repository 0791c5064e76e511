// A canvas silently drops whatever runs past its edge, so that 12 wires could read as 1.
import extra/tui { Frame, Style }

// Like `Frame.put`, but text that doesn't fit ends in an ellipsis.
pub fn put(edit frame: Frame, column: Int, row: Int, text: Str, style: Style) {
  frame.put(column, row, tui.truncate(text, max(frame.columns - column, 0)), style)
}
