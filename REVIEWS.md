# Reviews

## 2027-01-09, of 472ba9a

I found no wrong figure, lost work or panic. There are two small bugs in what the screen shows, and
three things for the owner to decide. Each starts from the sample, and was seen in the built program.

### Bugs

1. **On a short screen, a refused form gives no sign of why.** At 80x15, press `e` on left leg's
   controller, type 0 in "Cable step (mm)" and press Enter. The reason should show, as it does at
   80x24: the ticket says that a bad value is "refused with a reason", and NOTES.md allows for very
   short screens. The form stays open with no message, so Enter seems to do nothing. The same happens
   at 80x14 if the chain is renamed "arms". Page Down brings the reason into view, but nothing says so.
2. **A limb's panel can't be scrolled, so its last devices can't be read there.** Add 16 devices,
   r-tactile-0 to r-tactile-15, on l-hand. On the Skeleton page, select l-hand and press Page Down.
   The rest of its devices should show, since the help says "pgdn scroll the details of what's
   selected". Even at 80x50 the panel stops at "r-tactile-8, …", and Page Down selects r-foot instead.

### For the owner to decide

1. **Should groups that differ only in spacing get a warning?** Mend the sample's two faults. Put all
   of left leg in just "leg step", and all of right leg in the same name with two spaces, a no-break
   space, or a zero-width space at its end. The screen says "No warnings", though devices that were
   meant to update together are on two chains. The last two look just like the first, and can come
   from pasting. NOTES.md covers only case and accents. "IŞIK" and "Işık" pass too, as it says.
2. **Should correcting a limb's length move a device?** Change l-thigh from 400 to 380 mm, and then
   back to 400 in its form. The device l-knee, at 380, is now at 400, and nothing says so. Left leg's
   links 4 and 5 go from 260 and 350 mm to 280 and 330. That follows from NOTES.md's rule that
   whatever is at the far end stays there.
3. **Should voltages count the coiled spare?** They do, as README.md says, but the ticket doesn't
   mention it. With 5 V on right leg, a step of 100 takes r-sole from 4.79 to 4.76 V. I think that's
   right, since otherwise a voltage would be shown as higher than would reach the device.

### What I tried

- 200 random robots, with slack, supplies, gauges, steps, limbs of 0 mm and idle chains. After random
  moves and undos by key, the saved JSON, every cell of the list and the number of warnings matched a
  separate model in exact fractions.
- Bad and oddly written numbers in the file and the form. Files that were empty, cut short, doubled
  or had a repeated field. Names with accents, emoji, quotes, formulas or 5,000 letters, through a
  form and a save. Pasting, and keys that have no use.
- Two runs on one robot. A robot's file that was cut short or removed while in use, and a working
  folder that was removed. A list with notes or semicolons, or edited while its question was open.
  Links, and a folder, a pipe or the robot itself as the list.
- Ctrl-C during a carry and in a form, four signals, Ctrl-Z, and closing the terminal. Unsaved changes
  were kept each time, except for text in an open form, which the owner has accepted.
- Resizing from 1x1 to 300x100, a spine of 20 limbs, and 60,000 devices on one chain. That opened in
  0.3 s, and 20 moves and a save took 1.6 s.
