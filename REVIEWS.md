# Reviews

## 2027-01-09, of 472ba9a

I found no wrong figure, lost work or panic. There are two small bugs in what the screen shows, and
three things for the owner to decide. Each starts from the sample, and was seen in the built program.

### Bugs

1. **On a short screen, a refused form gives no sign of why.** At 80x15, press `e` on left leg's
   controller, type 0 in "Cable step (mm)" and press Enter. The reason should show, as it does at
   80x24: the ticket says that a bad value is "refused with a reason", and NOTES.md allows for very
   short screens. The form stays open with no message, so Enter seems to do nothing. The same happens
   at 80x14 if the chain is renamed "arms". Page Down brings the reason into view, but nothing says so.
2. **A limb's panel can't be scrolled, so its last devices can't be read there.** Add 16 devices,
   r-tactile-0 to r-tactile-15, on l-hand. On the Skeleton page, select l-hand and press Page Down.
   The rest of its devices should show, since the help says "pgdn scroll the details of what's
   selected". Even at 80x50 the panel stops at "r-tactile-8, …", and Page Down selects r-foot instead.

### For the owner to decide

1. **Should groups that differ only in spacing get a warning?** Mend the sample's two faults. Put all
   of left leg in just "leg step", and all of right leg in the same name with two spaces, a no-break
   space, or a zero-width space at its end. The screen says "No warnings", though devices that were
   meant to update together are on two chains. The last two look just like the first, and can come
   from pasting. NOTES.md covers only case and accents. "IŞIK" and "Işık" pass too, as it says.
2. **Should correcting a limb's length move a device?** Change l-thigh from 400 to 380 mm, and then
   back to 400 in its form. The device l-knee, at 380, is now at 400, and nothing says so. Left leg's
   links 4 and 5 go from 260 and 350 mm to 280 and 330. That follows from NOTES.md's rule that
   whatever is at the far end stays there.
3. **Should voltages count the coiled spare?** They do, as README.md says, but the ticket doesn't
   mention it. With 5 V on right leg, a step of 100 takes r-sole from 4.79 to 4.76 V. I think that's
   right, since otherwise a voltage would be shown as higher than would reach the device.

### What I tried

- 200 random robots, with slack, supplies, gauges, steps, limbs of 0 mm and idle chains. After random
  moves and undos by key, the saved JSON, every cell of the list and the number of warnings matched a
  separate model in exact fractions.
- Bad and oddly written numbers in the file and the form. Files that were empty, cut short, doubled
  or had a repeated field. Names with accents, emoji, quotes, formulas or 5,000 letters, through a
  form and a save. Pasting, and keys that have no use.
- Two runs on one robot. A robot's file that was cut short or removed while in use, and a working
  folder that was removed. A list with notes or semicolons, or edited while its question was open.
  Links, and a folder, a pipe or the robot itself as the list.
- Ctrl-C during a carry and in a form, four signals, Ctrl-Z, and closing the terminal. Unsaved changes
  were kept each time, except for text in an open form, which the owner has accepted.
- Resizing from 1x1 to 300x100, a spine of 20 limbs, and 60,000 devices on one chain. That opened in
  0.3 s, and 20 moves and a save took 1.6 s.

## 2027-01-09, second review, of 8e79de9

The code is the same as above, so I looked where that review didn't. I too found no wrong figure, lost
work or panic. There are four more small bugs in what's shown, and two more things for the owner to
decide. Each starts from the sample as r.json, and was seen in the built program.

### Bugs

1. **A form cuts a value short with no mark, so it can look whole.** Give l-hip-yaw the groups
   "balance control loop", "left cluster" and "left step", and press `e` on it at 80x24. NOTES.md says
   that "whatever is cut short ends in an ellipsis". The field reads `balance control loop, left cluster`,
   with no sign of a third group. At 26 columns, a speed of 100000 reads as `1000`. The design keeps
   the whole value.
2. **The Skeleton page cuts figures before names, and hides an overfull joint's mark.** Rename the limb
   r-shin to right_shin_structure_link, and the joint r-knee to right_knee_pitch_joint. Turn to Skeleton
   at 64x30. The row should keep `400 mm` and `12/8!`, since NOTES.md says that "long names are
   shortened before figures are". It reads
   `· · right_shin_structure_link 400 … right_knee_pitch_jo… 12/… …`. The unchanged sample loses the
   same figures at 40x30.
3. **A save from `q` can keep the old list and quit without printing the copy's name.** Save, delete a
   device, and add a line to r-wiring.csv. Press `q` and `s`. While the question about the list is
   open, add a blank line to r.json. Press `k`, and then `o` at the question about the robot's file.
   It should print "wiring: the old list is in r-wiring-kept-1.csv", as it does if r.json is left
   alone: NOTES.md says "If it kept the old list on the way out, the copy's name is printed". It exits
   with 0 and prints nothing. The copy is made, and the status line names it until `o` is pressed.
4. **On a very short screen, the Skeleton page keeps its panel and drops the table.** Press Tab at 80x9.
   The limbs should show, since NOTES.md says that on a very short screen "the panels are left out",
   and that this page has every joint. There's just the table's heading and the limb's panel, so no
   joint's count can be read. At 80x7 the status line goes too: with `--list no/l.csv`, delete a device
   and press Tab, `q` and `s`. The list fails and the program stays open, with no reason shown.

### For the owner to decide

1. **Should `q` offer to "discard" changes that are already in the robot's file?** Save, delete
   l-hip-yaw, and add a line to r-wiring.csv. Press `q`, `s`, Esc and `q`. It says "Your latest changes
   aren't saved", and offers "d discard". Press `d`, and r.json still has no l-hip-yaw, and the list is
   out of date. That follows from NOTES.md, and the screen did say "The robot is saved" just before. But
   someone who discards to get the old robot back loses it, along with the undo that could restore it.
2. **Should a private robot's copies be private too?** With r.json at mode 600 and a umask of 022, a
   save keeps that mode. But r-wiring.csv, and the r-unsaved-1.json that Ctrl-C writes unasked, are 644.

### What I tried

- 300 runs of up to 40 random form edits, additions, deletions, undos and redos, each sent in one burst
  of keys. Limbs were renamed, resized and hung elsewhere, and about 3,300 changes had to be refused.
  The saved JSON, and the list's lengths, joints, currents and cables to fit, matched a separate model.
- A robot in a parent folder, behind a dangling or absolute link, with a hard link, from a pipe, or
  with a byte-order mark or in UTF-16. File names that were very long, not UTF-8 or began with a dash.
  A file size limit during a save and at Ctrl-C. A list at /dev/null, /dev/stdout or in a missing folder.
- A list whose line ends were changed, which brings the question. One with every cell in quotes is left
  alone as "something other than a list", as NOTES.md allows.
- Scrolling the warnings and a carried device's panel. No color, TERM=dumb, and redirected input or output.
- 500 chains on 500 limbs, a spine of 500, and 2,000 split groups, each in under a second. 1,000 moves
  and their undos among 2,000 devices took 1.3 s and about 570 MB.
