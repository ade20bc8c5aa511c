# Notes

## Open questions about the spec
- **Is a full memory a shortage?** Taken as yes: data that doesn't fit is lost, and the plan isn't
  repeatable. Sunlight that a full battery can't take is reported as lost too, but isn't a shortage.
- **What happens after the battery runs out?** The missing energy is reported, and the rows carry on
  as if the equipment had run as planned. So from the first shortage on, they show what the plan
  asks for, and not what a real satellite would do.
- **Over what time are contributors counted?** From when the battery was last full, or the memory
  last empty, to the end of the slot that falls short. Using less before then wouldn't have helped.

## Rules that must always hold
1. The battery and the memory never hold more than their capacity, or less than nothing.
2. Nothing vanishes: all energy and data is kept, used, sent or reported as lost.
3. Data leaves only while a radio is on during a pass.
4. A plan is called repeatable only if it has no shortage and ends with no less charge and no less
   free memory. Such a plan can be flown for ever.
5. The shortage that I'm shown is the first one, and its contributors come largest first.
6. Following the exported timeline puts every piece of equipment in the mode that the grid shows.
7. My plan isn't lost, and a file that the program can't read is left alone.
