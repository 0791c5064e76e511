// What ? shows.
import extra/term_ui as ui
import ./app { App }

const help_text = """
  arrows  select a controller, a link or a device (or h j k l)
  pgdn    scroll the details of what's selected (pgup goes back)
  space   pick a device up, carry it with the arrows, put it down
  e       edit the selected device, chain or limb (or Enter)
  a c     add a device or a limb, add a chain
  d       delete a device, an empty chain or a bare limb
  u U     undo, redo
  s       save the robot and its wiring list
  tab     turn to Chains, Skeleton or Warnings
  q       quit

  ■ controller   ● device   ─2A─ a link, with its current
  ╳ the selected link, as if it broke   ○ what that silences
  ! apart from its group, too slow, short of volts, or over a limit
  """

pub fn show(edit app: App) {
  ui.dialog("help", "Keys and marks", width: :fixed(72), () => {
    for line in help_text.lines() { ui.label(line) }
    if ui.is_pressed(:escape, help: "close") or ui.is_pressed(:char('?')) { app.dialog = none }
    ui.key_help()
  })
}
