# Notes

## Open questions
SPEC.md is a short brief. These are the readings that were chosen, for the owner to confirm.

- **Is the tide's time real time?** Here it's counted in moves, so the player may think for as long as they like, and "fits within the time" doesn't depend on how fast they type.
- **What holds a rope while it's pulled?** A real rope with a loose end can be dragged out of any braid, which would leave no puzzle. Here both ends of every line stay where they are during a pull.
- **What happens when the tide reaches a line?** Here its boat goes adrift and the beach is lost, and the player can take moves back or start again.
- **How hard should a pull look?** Here it removes what rule 3 lists and most other slack, but it isn't a full search, so "every crossing holds" is sometimes said of a tangle that real rope could be worked shorter. The smallest has three lines and six crossings that could be four, and about 1 in 70 new tangles on beaches 5 to 8 has some such slack (beach 7 of seed 16 does). No case is known where that keeps a free line from being coiled. The alternative is to search through every way of sliding the crossings, which would be slower, and would change those seeds' tangles.
- **Should a tangle that's wider than the terminal scroll?** Here the part nearest the boats is hidden until a pull makes room. On the last beaches at 80 columns, that can happen after one crossing. The alternative is keys that move the picture sideways.

## Rules that must always hold
1. When I step over a line, mine lies on top, and when I duck under, it lies beneath. The screen shows it that way.
2. Pulling tight removes only crossings that real rope could slide out of. It never passes one line through another, or moves an end.
3. If I walk a line back the way it came and pull, that crossing goes. So does every loose loop that I can see, where two lines cross twice running with the same one on top and nothing crossing either in between. A line that only lies on top of the others, or only beneath, pulls clear once its end is back in its boat's row, unless lines from either side of that row cross each other.
4. I can coil a line when it has no crossings left, and never before.
5. Every tangle is made by moves that I could make, and reversing them saves every boat before the tide.
6. The tide climbs row by row, and takes a boat only when the time shown for its row has run out. A move that's refused costs me nothing.
7. Taking back gives me exactly the beach that I had before my last move that took time.
8. Watching the old fisher leaves my own work as it was.

## Other rules
- A pull that would remove nothing is refused, so it costs no time.
- An end can only be carried across another line, and not into a row whose line is coiled.
- Nobody can walk into a flooded row. When the water reaches the fisher in an empty row, they step up one for free.
- After a crossing the fisher keeps facing the same way, unless there's only a line to cross on the other side.
- Every tangle starts tight, with every line crossed, and shows whole in 80 columns. The picture widens as the tangle does, and then draws it more tightly. Only when the terminal has no more room, which is past 14 crossings in 80 columns, is the part nearest the boats hidden behind `┄`.
- If 1,000 storms in a row are too wide to show or can't be kept tight, the beach gets a gentle one, with each line hooked once around the one above. No seed is known to need that.
- Taking back also undoes any picking up or putting down since that move.
- Restarting and getting a new tangle don't ask first, and can't be taken back.
- While the old fisher plays, s or Escape goes back and q quits. The game's other keys do nothing.
- In a terminal that's too small for the beach, the game says so and takes no key but q.
- The help opens by itself when the game starts on the first beach.
- After the eighth beach, Enter gives another of the same size. That and n add one to the seed.
- Nothing is saved between runs.
