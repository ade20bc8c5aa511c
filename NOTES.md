# Notes

## Open questions about the spec
None.

## Rules that must always hold
1. The battery and the memory never hold more than their capacity, or less than nothing.
2. Nothing vanishes: all energy and data is kept, used, sent or reported as lost.
3. Data leaves only while a radio is on during a pass.
4. A plan is called repeatable only if it has no shortage and ends with no less charge and no less
   free memory. Such a plan can be flown for ever.
5. The shortage that I'm shown is the first one, and its contributors come largest first.
6. Following the exported timeline puts every piece of equipment in the mode that the grid shows.
7. My plan isn't lost, and a file that the program can't read is left alone.
8. Data that doesn't fit in the memory is lost, and that's a shortage. Sunlight that a full battery
   can't take is reported as lost too, but isn't a shortage.
9. When the battery runs out, the missing energy is reported, and the rows carry on as if the
   equipment had run as planned. So from the first shortage on, they show what the plan asks for,
   and not what a real satellite would do.
10. Contributors are counted from when the battery was last full, or the memory last empty, to the
    end of the slot that falls short, across orbits if need be. Using less before then wouldn't have
    helped. If it never was, they're counted from the start of orbit 1.
11. An edit changes only what I asked it to, and undo brings back the plan from before it.
12. If I edited a plan, the program never exits with 0 unless the file holds the plan that I last
    saw.
13. Leaving never overwrites someone else's change.
14. At 80 columns or more, no amount of energy or data in the table or on a gauge is shown cut
    short.
15. Every orbit that I'm shown is exactly what flying the plan that many times, slot by slot, would
    give. Each starts with the charge and data that the one before ended with, also after a
    shortage.
16. The outlook says that a plan never runs short only if no orbit ever does. Otherwise, no slot of
    any orbit runs short before the one that it names.
17. Looking at another orbit never changes the plan, its file or the verdict.
18. Whenever `s` has changed my plan, the verdict is "Repeatable.", also when I open the file again.
19. `s` changes nothing in my plan but the charge and the data that it starts with.
20. If the disk works, my edits are in the plan's file or a copy when the program ends, whenever
    Ctrl-C, SIGTERM or a closed terminal comes, and even if another run is suspended.
21. `w` never overwrites anything that it hasn't first safely copied, and no copy replaces a file.
22. A movement key that arrives within half a second never changes my plan, wherever it's split.

## Other rules
- All slots are the same length. Within one, everything runs at once and at a steady rate, so what
  comes in and goes straight out needs no room in the battery or the memory.
- The battery has no charging losses and no reserve. Reaching exactly zero isn't a shortage, and nor
  is a memory that's exactly full.
- A radio uses its power whether or not there's a pass or anything to send. Several radios add up.
- If power and memory first fall short in the same slot of the same orbit, both are shown, power
  first.
- The keys that choose an orbit work only on the grid. The equipment list keeps "Showing orbit 7" in
  its top line.
- The three largest contributors are shown, by equipment. For memory, the data that was on board at
  the start of orbit 1 counts as one. Equal ones are in the order of the grid, with that data
  last. A percentage is a share of all the contributors, shown or not.
- A gauge shows 0% only when it's empty, and 100% only when it's full.
- A gauge's capacity has nine columns however wide the screen is, so a battery that rounds to
  1,000,000 Wh reads `of ###`. No small satellite has one.
- Where a cell is too narrow for a word, spare sunlight is marked `~` and a shortage `!`. The table
  heads the two losses "Sun lost" and "Data lost".
- At 80 columns or more, a figure in the table or a gauge's capacity that doesn't fit gives up as
  few decimals as it must. It's rounded half up from the exact amount, and keeps its unit. If it
  doesn't fit with no decimals, it's `###`. Under 80 columns, it's cut and ends in `…`. The
  verdict's figures are never shortened.
- Every piece of equipment has the mode "off", which uses nothing and can't be changed. Deleting
  another mode turns its slots off. A mode after the ninth is reached with Space, and is shown as
  `+` when zoomed out.
- If any two modes of a piece, in use or not, would have the same cell text at the present width,
  that row shows each mode's number, a colon and its name, cut to fit. If the number doesn't fit,
  the cell is just `+`. Off is always `·`, so it clashes with a mode named "·" but not with
  "offline". Zoomed-out cells show only the number.
- A key with Alt runs no command. A key that follows Esc within 50 ms counts as one with Alt.
- An `O` after Esc begins the rest of a key just as `[` does, since some terminals send their
  movement keys that way. Esc, an arrow or a key with Ctrl is never part of a late key, so Ctrl-C
  always works.
- Two pieces of equipment can't share a name, and nor can two modes of one piece. Names are compared
  exactly, so "Camera" and "camera" are two names, as are the two ways to encode "é".
- Changing the number of slots drops them from the end, or adds dark ones with everything off.
- The timeline starts with every piece of equipment's mode at time 0. A plan that isn't repeatable
  can be exported, and the notice says that it isn't.
- An export replaces an earlier timeline or an empty file, and no other file. A timeline with a
  column or a row of notes added is another file. One that still has only mode changes is replaced,
  even if they were edited by hand.
- An export or a save to a folder, a pipe or a device is refused. A plan can still be opened from a
  pipe.
- An edit is saved about half a second later, and at any exit. Undo goes back to the start of the run.
- If a save fails, a warning stays up and it's tried again. If something else has changed the file,
  it's overwritten only after `w`. What a failed save left in the file doesn't count as someone
  else's change, and nor does the very text that's being saved.
- A save or an export waits 0.1 s for another run that's writing the same file, and then fails. If
  that's while creating a new plan's file, the program doesn't start. A copy skips a number that
  another run is writing.
- The copy that `w` makes is numbered as an unsaved plan's is, below. If it can't be written, the
  reason stays up until the next key, and `w` is still offered.
- After any edit in a run, even one that was undone, the exit reads the file. If it was replaced,
  was deleted or can't be read, the plan is unsaved, and the file is left as it's found. The same
  plan with other spacing counts as saved. The file isn't watched between edits.
- An edit that reached the file but couldn't be synced to the disk is unsaved.
- A plan that's still unsaved at the exit is printed as JSON, and copied to unsaved-plan-1.json in
  the working folder, or the next number that's free and isn't the plan's own file. The exit code is
  1, unless a signal ended it.
- Once the screen has gone, Ctrl-C, SIGTERM and a closed terminal are ignored until the plan has
  been saved, or copied and printed.
- To keep the arithmetic exact, a plan has at most 10,000 slots of up to an hour, and 100 pieces of
  equipment. Numbers go up to 10,000 W, 1,000,000 Wh and 1,000,000 kB/s, with three decimals, and
  100,000,000 MB, with six.
