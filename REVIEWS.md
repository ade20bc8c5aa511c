# Reviews

## 2027-01-07, at 9a26821

### Bug: a second Ctrl-C, or closing the terminal while leaving, loses all unsaved work

Input: open a plan of 10,000 slots and 100 pieces of equipment, all sunlit. Replace its file with
another plan, as a teammate would. Type `0000`, and wait for "Press w to overwrite it." Press
Ctrl-C, and again 0.1 s after the screen has gone. Or press `q`, and close the terminal 0.1 s after.

Right answer: the edits are in unsaved-plan-1.json, as they are after one Ctrl-C. NOTES.md says "My
plan isn't lost", that an edit is saved "at any exit", and that a plan that's still unsaved is copied.

What it did: it died by the signal, with no copy, no printed plan and no message, in 3 runs of 3 each
way. The same happens in these cases:
- The edits had been saved, the file was then replaced, and Ctrl-C comes twice, 30 ms apart, as from
  a held key. There's no warning at any point.
- Nobody else touches the file, and the last edit is under half a second old. Ctrl-C, SIGTERM or a
  closed terminal just after `q` loses it, and can leave a hidden `.plan.json.….saving~` behind.

The window is short: 0.1 to 0.2 s in the first case, under 30 ms for 5,760 slots and 10 pieces, and
under 20 ms for the example. A slow disk wasn't tried. README.md listed a part of this, the last edit
and a closed terminal, but not Ctrl-C, or that a whole run's edits can go.

### Known gaps that could hurt a user, for the owner to decide
- An export overwrites a note that's typed inside a cell. Change `photo` to `photo (open lens cap
  first)` in timeline.csv and press `x`: the note is gone, with no warning. NOTES.md allows replacing
  hand-edited mode changes, but also says that a timeline with "a note added" is kept.
- Two plans in one folder share timeline.csv, so exporting one replaces the other's timeline.
- Two people open a file. One edits it and leaves with 0, and the other edits it and presses `w`. The
  first one's work is then in no file.
- Open question 1 in NOTES.md. Use three slots of 1 s with 10 W of sun in the second, a load of 1 W in
  the other two, and a full battery of 0.001 Wh. The outlook says "It never runs short", `s` says
  "There's no settled start to use.", and the screen doesn't say why.

### Tried on the built program, with nothing else found
- 800 random plans against a separate slot-by-slot model: the verdict, the first shortage, its
  largest users, the outlook, and the file after `]s`. 209 ran short in a later orbit, and 120 settled.
- 250 runs of 800 random keys, with wide, combining and invisible letters, at sizes from 1 by 1 to
  200 by 60. None crashed, and each file opened again.
- Files that are empty, cut short, doubled, nested, or have unknown, repeated or invalid fields.
  Links, a file deleted while open, two people on one file, and the program piped into itself.
- Odd numbers and pasted lines in forms, names like formulas in the timeline, an export onto the
  plan, and undoing a resize and deletions.
- One SIGTERM, Ctrl-C or closed terminal while the screen is up, and Ctrl-Z before closing it. Each
  kept the edit.
- Orbit 999999999999999, and the largest plan, where an edit takes about 10 ms and an export 0.5 s.

## 2027-01-08, at 07b622a

The code is the same as at the review above, so its bug is still open.

### Bug: a run that's suspended while saving freezes the next one, which then loses its edits

Input: in bash, open a plan of 10,000 slots and 100 pieces of equipment. Type `jjj1q`, and press
Ctrl-Z 50 ms later, so that the job stops with a hidden `.plan.json.….saving~` in the folder. Open the
same file in another terminal, and type `jjj2222`. Wait, try `q` and Ctrl-C, and close that terminal.

Right answer: the second run warns that it can't save and goes on taking keys, and its edits end up
in unsaved-plan-1.json. NOTES.md says that "a warning stays up" if a save fails, and that a plan
that's still unsaved at the exit is copied.

What it did: it froze at its first save, with no warning, and ignored every key, Ctrl-C too. It was
still frozen after 20 s. When its terminal was closed, it died 5 s later with no copy, though the
folder could be written, in 3 runs of 3. Resuming the first run with `fg` before then frees it, and
the edits are copied. Nothing on the screen suggests that.

It's rare: the Ctrl-Z has to come 40 to 60 ms after `q` for that plan. The example does the same, but
only a script could time it. The freeze then lasts for as long as the first run stays stopped.

### Bug: the timeline puts a `'` in the middle of some names

Input: in the example, type `ea`, the name `Panels +X,-X`, Enter and `x`.

Right answer: the timeline names it `Panels +X,-X`. README.md only allows a `'` before a name, and
tells a script to take that off.

What it did: it wrote `Panels +X,'-X`, so such a script is left with equipment that isn't in the plan.
`Heater;-Y` became `Heater;'-Y`. The owner may want this guard against formulas, but then README.md
has to describe it.

### Bug: exporting to a folder gives the wrong reason

Input: make a folder `out`, run with `--timeline out`, and press `x`.

Right answer: the notice says that it's a folder, as the error for a plan's path does.

What it did: "Not exported: out: it's a pipe, a socket or a device that can't be used here". No harm
is done.

### Gaps that could hurt a user, for the owner to decide
- Undo's memory has no limit. With 5,760 slots and 10 pieces, a file of 1 MB, typing one row took the
  program from 5 MB to 415 MB, and all ten to 3.8 GB. A key went from 1 ms to 8 ms. With 576 slots and
  20 pieces, the whole grid took 90 MB.
- After the terminal is closed, the program has only 5 s to save, which README.md and NOTES.md don't
  say. With each sync delayed by 7 s, one close left the edits in neither the file nor a copy, and
  left a hidden `.saving~` file. At 3 s they were kept, and `q` waited long enough in both cases.
- A key that arrives in two parts, as over a poor connection, can edit the plan. Home, sent as Esc
  and 80 ms later `[1~`, set the cursor's cell to mode 1, and that was saved with no notice.
- A save splits a hard link, so the file's other name keeps the old plan. The copy of an unsaved plan
  had mode 644, though the plan's own file had 600.

### Tried on the built program, with nothing else found
- Closing the terminal under bash, dash and tmux, also with SIGTERM, and Ctrl-Z followed by `exit` or
  `kill %1`, each with a fresh edit and with a replaced file. All 376 runs kept the edits.
- Syncs that are slow or fail, a limit on file size, a run killed while saving, a locked file, a
  terminal that takes no output, a link pointed elsewhere, and a folder renamed, replaced or deleted.
- 250 random plans of up to 576 slots and 25 pieces, scrolled, in orbits 1 to 60, against a separate
  model: the table, and the gauges and the cell at the cursor.
- 200 timelines, most after deletions, against the saved grid, and 33 odd names exported twice.
- 120 runs of 70 keys, sent at once and one by one. The screens and the files were the same.
- 24 key sequences of other terminals, 29 odd command lines, saving with a form or the help open,
  and two shortages with long names at 80 by 24.

Not tried: a file that the user may not write, since these runs were as root.
