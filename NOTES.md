# Notes

## Open questions
None.

## Rules that must always hold
1. Moving devices around never loses one, doubles one or changes one.
2. A link is as long as its way along the limbs, plus a joint's slack each time that it goes through
   one. It goes through just the joints on that way, and their counts have its wires, so a cable that
   doubles back counts twice.
3. Each link carries the total current of everything beyond it, and that is just what its failure
   silences.
4. A chain's update rate is never shown as faster than its cable can deliver.
5. A device's voltage is never shown or listed as higher than would reach it. On a chain with a
   step, that's through the whole of each cable to fit, with its coiled spare.
6. The gauge that's chosen is the thinnest that works, whenever one does.
7. A cable to fit is never shorter than its link, and no shorter cable of that step would do.
8. Devices that must update together are flagged whenever they're on different chains.
9. "No warnings" never shows while a device gets too little or too much, a wire is over its rating,
   or two group names differ only in case, spacing, invisible characters or encoding.
10. What I save is what I saw. A save never loses anything that someone else put in the robot's file
    or the wiring list, unless I chose to overwrite that file.
11. The program never chooses to quit with changes that are in no file, unless I chose to discard
    them. Once a save has written them, q doesn't check that they're still there.
12. A form never shows part of a value as if it were all of it.

## Other rules

### The robot
- Lengths are whole millimeters, and currents have at most three decimals. A number can be at most
  1,000,000, so that no total overflows, and a byte takes 8 to 64 bits.
- Case matters in a name, and a name has no comma or control character.
- A file with an unknown field, or a robot that couldn't be built, is refused with exit code 1.
- A slack of 0, or a step that's left out, isn't written in the robot's file.
- A chain with nothing to send is "idle", and is never too slow.
- A chain with no devices has no lowest voltage. With a supply it gets 28 AWG, unless it names a
  gauge, and with a step its cables to fit total 0 mm.

### Groups and warnings
- Going over a limit, or splitting a group, never stops a move or a save.
- Groups that share a device aren't merged. If A shares a group with B, and B another with C on a
  different chain, B and C are flagged but A isn't.
- A device that lists a group twice is in it once.
- A group with one member is a warning, since it's probably misspelled.
- Look-alike groups get their warning even on one chain, and mark no device. Case follows Unicode's
  default rules, so ß matches SS, but Turkish ı doesn't match I.
- The warnings about supplies come after all the others. A device can get two, for too little and
  for too much, and has one `!` on its lane however many reasons there are. A limit that can't be
  checked, for want of a supply, marks no device.

### Editing
- While a device is being carried, keys that edit, undo, save or turn the page do nothing, nor does q.
- A new device starts with the voltage limits of the one before it, and a new chain with the selected
  one's supply and step. A new joint starts with no slack.
- A gauge that the program chose is never filled in on a form.
- When a limb's length is edited, whatever was at its far end stays at that end. On a limb of
  length 0, everything stays at the start.

### The screen
- On a small screen, whatever is cut short ends in an ellipsis. The Chains page shortens long names
  before figures, and if a gauge would push a lane's other figures off the screen, the speed bars
  shrink to make room. On a very short screen, that page leaves out its panels.
- The Skeleton page's table has every joint, but it may cut figures before names, and its panel stays
  even if that leaves no room for the table or the status line. README.md has both as known limits.
- A link's panel says how much of its length is slack, if any is. It gives its spare even if that's
  0 mm.
- If the joints don't all fit in their panel, it chooses the selected link's first, then overfull
  ones, then the rest. Among the link's own, the overfull come first too. Those chosen are drawn in
  the Skeleton page's order, and "and N more" counts the others.
- Page Down and Page Up never change which limb is selected. A newly selected limb's panel starts at
  its top.
- A field's "…" is at the end of its row, whichever end of the value is out of sight. On a very
  narrow screen, its label is shortened to leave it four columns.
- On a screen of 80x8 or more, a refused form shows its reason and the field that I'm in, and keeps
  what I typed. Only the fields scroll. If the reason needs more room, the line of keys is left out,
  and if that isn't enough, the names in the reason are cut to 24 columns.

### The wiring list
- The list has its columns for supplies, or for steps, even if the only chain with one has no devices.
- A name that a spreadsheet would run as a formula, such as -x, has a ' before it. Names such as 3-4
  or 007 go in as they are, though a spreadsheet may take them for dates or numbers.
- A save replaces the list unasked only if it's missing or empty, or is exactly what this run last
  wrote there, the list of the robot as it was opened, or the list about to be written. A leading
  byte-order mark makes no difference, there or in recognizing a list.
- A file that doesn't begin with the list's heading, with or without the columns for supplies and
  steps, is left alone, and the screen says so.

### Saving and quitting
- If something else has changed the robot's file, a save asks before it overwrites that.
- If changes fail to save, or are saved without their list, the robot keeps its "(unsaved changes)"
  mark until a save succeeds, even if they're undone. q's wording goes by the last save alone, so if
  a later one doesn't write the robot, q offers to discard again.
- Esc at the question about the list counts as a save whose list failed. Any other answer is about
  the list that's there when the key is pressed, and is good for one save. If the robot's file
  changed while the question was open, the save then asks about that too.
- A save that's begun from q quits once both files are written, whichever questions it had to ask.
  If it kept the old list on the way out, the copy's name is printed, unless it went on to ask about
  the robot's file. README.md has that as a known limit.
- After Ctrl-C or a signal, unsaved changes go in a new NAME-unsaved-N.json in the working folder, or
  are printed if that fails. q's `c` writes the same file, and names it on standard error in the same
  way, but exits with 0. If that copy fails, the program stays open and says why.
- A new list or copy gets the usual permissions, whatever the robot's file has.
- A robot's file or a list in the working folder can't be a link that leads out of that folder.
  Give the path that it leads to.
