# Reviews

## 2027-01-07, at 9a26821

### Bug: a second Ctrl-C, or closing the terminal while leaving, loses all unsaved work

Input: open a plan of 10,000 slots and 100 pieces of equipment, all sunlit. Replace its file with
another plan, as a teammate would. Type `0000`, and wait for "Press w to overwrite it." Press
Ctrl-C, and again 0.1 s after the screen has gone. Or press `q`, and close the terminal 0.1 s after.

Right answer: the edits are in unsaved-plan-1.json, as they are after one Ctrl-C. NOTES.md says "My
plan isn't lost", that an edit is saved "at any exit", and that a plan that's still unsaved is copied.

What it did: it died by the signal, with no copy, no printed plan and no message, in 3 runs of 3 each
way. The same happens in these cases:
- The edits had been saved, the file was then replaced, and Ctrl-C comes twice, 30 ms apart, as from
  a held key. There's no warning at any point.
- Nobody else touches the file, and the last edit is under half a second old. Ctrl-C, SIGTERM or a
  closed terminal just after `q` loses it, and can leave a hidden `.plan.json.….saving~` behind.

The window is short: 0.1 to 0.2 s in the first case, under 30 ms for 5,760 slots and 10 pieces, and
under 20 ms for the example. A slow disk wasn't tried. README.md listed a part of this, the last edit
and a closed terminal, but not Ctrl-C, or that a whole run's edits can go.

### Known gaps that could hurt a user, for the owner to decide
- An export overwrites a note that's typed inside a cell. Change `photo` to `photo (open lens cap
  first)` in timeline.csv and press `x`: the note is gone, with no warning. NOTES.md allows replacing
  hand-edited mode changes, but also says that a timeline with "a note added" is kept.
- Two plans in one folder share timeline.csv, so exporting one replaces the other's timeline.
- Two people open a file. One edits it and leaves with 0, and the other edits it and presses `w`. The
  first one's work is then in no file.
- Open question 1 in NOTES.md. Use three slots of 1 s with 10 W of sun in the second, a load of 1 W in
  the other two, and a full battery of 0.001 Wh. The outlook says "It never runs short", `s` says
  "There's no settled start to use.", and the screen doesn't say why.

### Tried on the built program, with nothing else found
- 800 random plans against a separate slot-by-slot model: the verdict, the first shortage, its
  largest users, the outlook, and the file after `]s`. 209 ran short in a later orbit, and 120 settled.
- 250 runs of 800 random keys, with wide, combining and invisible letters, at sizes from 1 by 1 to
  200 by 60. None crashed, and each file opened again.
- Files that are empty, cut short, doubled, nested, or have unknown, repeated or invalid fields.
  Links, a file deleted while open, two people on one file, and the program piped into itself.
- Odd numbers and pasted lines in forms, names like formulas in the timeline, an export onto the
  plan, and undoing a resize and deletions.
- One SIGTERM, Ctrl-C or closed terminal while the screen is up, and Ctrl-Z before closing it. Each
  kept the edit.
- Orbit 999999999999999, and the largest plan, where an edit takes about 10 ms and an export 0.5 s.
