# Notes

## Open questions about the spec
None.

## Rules that must always hold
1. The battery and the memory never hold more than their capacity, or less than nothing.
2. Nothing vanishes: all energy and data is kept, used, sent or reported as lost.
3. Data leaves only while a radio is on during a pass.
4. Data that doesn't fit in the memory is lost, and that's a shortage. Sunlight that a full battery
   can't take is reported as lost too, but isn't a shortage.
5. When the battery runs out, the missing energy is reported, and the rows carry on as if the
   equipment had run as planned. So from the first shortage on, they show what the plan asks for,
   and not what a real satellite would do.
6. Every orbit that I'm shown is exactly what flying the plan that many times, slot by slot, would
   give. Each starts with the charge and data that the one before ended with, also after a
   shortage.
7. A plan is called repeatable only if it has no shortage and ends with no less charge and no less
   free memory. Such a plan can be flown for ever. A plan that `s` has just changed is always
   called repeatable, also when I open its file again.
8. The shortage that I'm shown is the first in any slot of any orbit, and its contributors come
   largest first. I'm told that a plan never runs short only if no orbit ever does.
9. Contributors are counted from when the battery was last full, or the memory last empty, to the
   end of the slot that falls short, across orbits if need be. Using less before then wouldn't have
   helped. If it never was, they're counted from the start of orbit 1.
10. Following the exported timeline puts every piece of equipment in the mode that the grid shows.
11. A command changes only what I asked it to, and undo brings back the plan from before an edit.
    So `s` changes only the charge and the data that the plan starts with, and looking at another
    orbit never changes the plan, its file or the verdict.
12. A movement key that arrives within half a second never changes my plan, wherever it's split.
13. Nobody's work is lost. If the disk works, my edits are in the plan's file or a copy when the
    program ends, whenever Ctrl-C, SIGTERM or a closed terminal comes, and even if another run is
    suspended. After an edit, it never exits with 0 unless the file holds the plan that I last saw.
    A file that it can't read is left alone. Someone else's change is never overwritten by leaving,
    nor by `w` until it has been safely copied, and no copy replaces a file.

    The limit is that after SIGTERM or a closed terminal, the program may be given only five seconds
    to save, and is then killed. A very slow disk can exceed that, as can a terminal that's open but
    takes no output.
14. At 80 columns or more, no amount of energy or data in the table or on a gauge is shown cut
    short.

## Other rules
### The plan and its results
- All slots are the same length. Within one, everything runs at once and at a steady rate, so what
  comes in and goes straight out needs no room in the battery or the memory.
- The battery has no charging losses and no reserve. Reaching exactly zero isn't a shortage, and nor
  is a memory that's exactly full.
- A radio uses its power whether or not there's a pass or anything to send. Several radios add up.
- If power and memory first fall short in the same slot of the same orbit, power is shown first.
- Contributors are counted by equipment. "data at start" comes after any that took as much. A
  percentage is a share of all the contributors, shown or not.
- Every piece of equipment has the mode "off", which uses nothing and can't be changed.
- Two pieces of equipment can't share a name, and nor can two modes of one piece. The two ways to
  encode "é" make two names.
- To keep the arithmetic exact, a plan has at most 10,000 slots of up to an hour, and 100 pieces of
  equipment. Numbers go up to 10,000 W, 1,000,000 Wh and 1,000,000 kB/s, with three decimals, and
  100,000,000 MB, with six.

### The screen and the keys
- The keys that choose an orbit don't work in the equipment list, though its top line still says
  which orbit is up.
- A gauge shows 0% only when it's empty, and 100% only when it's full.
- A figure in the table, or a gauge's capacity in its nine columns, gives up as few decimals as it
  must to fit. It's rounded half up from the exact amount, and keeps its unit. If it doesn't fit
  with no decimals, it's `###`. On a screen of under 80 columns, it's cut instead, and ends in `…`.
  The verdict's figures are never shortened.
- The table heads the two losses "Sun lost" and "Data lost".
- A row shows its modes' numbers if any two modes, in use or not, would have the same cell text at
  the present width. Off is always `·`, so it clashes with a mode named "·" but not with "offline".
  Zoomed-out cells show only the number. A number that doesn't fit is shown as `+`.
- A mode after the ninth is reached with Space.
- A key with Alt runs no command. A key that follows Esc within 50 ms counts as one with Alt.
- An `O` after Esc begins the rest of a key just as `[` does, since some terminals send their
  movement keys that way. Esc, an arrow or a key with Ctrl is never part of a late key, so Ctrl-C
  always works.
- Undo goes back to the start of the run.

### Files
- A plan that isn't repeatable can be exported, and the notice says that it isn't.
- An export replaces an earlier timeline or an empty file, and no other file. A timeline with a
  column or a row of notes added is another file. One that still has only mode changes is replaced,
  even if they were edited by hand.
- An export or a save to a folder, a pipe or a device is refused. A plan can be opened from a pipe.
- An edit is saved about half a second later, and at any exit. If a save fails, a warning stays up
  and it's tried again. An edit that reached the file but couldn't be synced to the disk is unsaved.
- What a failed save left in the file doesn't count as someone else's change, and nor does the very
  text that's being saved.
- A save or an export waits 0.1 s for another run that's writing the same file, and then fails. If
  that's while creating a new plan's file, the program doesn't start.
- If `w` can't write its copy, the reason stays up until the next key, and `w` is still offered.
- After any edit in a run, even one that was undone, the exit reads the file. If it was replaced,
  was deleted or can't be read, the plan is unsaved, and the file is left as it's found. The same
  plan with other spacing counts as saved. The file isn't watched between edits.
- A plan that's unsaved at the exit is printed as JSON, and the exit code is 1, unless a signal
  ended it.
- Either kind of copy takes the first number that's free, skipping the plan's own file and any that
  another run is writing.
- Once the screen has gone, Ctrl-C, SIGTERM and a closed terminal are ignored until the plan has
  been saved, or copied and printed.
