# Over and Under

A puzzle for the terminal. A storm has braided the boats' lines together across the sand. Walk their free ends over and under each other, pull tight, and coil every line before the tide reaches its boat.

     ◥ Puffin ◤───╮ ╭───╮ ╭────────●  ☺   26m
          ╷     ╭─│─╯ ╭─│─╯
     ◥ Petrel ◤─╯ ╰───╯ ╰──────────●      22m

The unbroken line is on top. To undo the crossing nearest the ends, carry that line back **over** the other, or the other back **under** it, and pull.

## Running it
It needs a UTF-8 terminal of 80 by 24.

    stet build
    tmp/main                        # eight beaches, from two lines to seven
    tmp/main --beach 8 --seed 2     # a seed always gives the same tangles
    tmp/main --tide middling        # ordinary (the default), middling or spring

| Key | What it does | Minutes |
|-|-|-|
| ↑ ↓, or k j | Walk a row. With an end in hand, choose which way to cross | 1 to walk |
| Space | Pick up or put down an end | 0 |
| o, u | Step over or duck under the next line | 1 |
| p | Pull every line tight | 1 |
| c | Coil the line in your row | 1 |
| z, or Backspace | Take back a minute | |
| r, n | Restart this tangle, or get a new one | |
| t | Go to the next tide, and start this tangle afresh | |
| h | Ask the old fisher for a hint | |
| s | Watch the old fisher's best way | |
| Enter | Go on from a beach that's saved | |
| ?, q | Help, quit | |

Time passes only when you move, and each row shows how much it has left. On later beaches, free the lowest boat first, and undo several crossings for each pull.

## The old fisher and the tides
The old fisher coils the lines from the lowest up, and crosses only to undo a crossing that has none left to undo further out on its rows. Saving the beach like that is a *way back*, and his *best way* is one that finishes soonest. The replay plays it from minute 0, and your time is compared with it.

Press h and he looks at your own position, mistakes and all. He names the next move of a best way from there, and leaves the picking up and putting down to you. If he sees no way, he gives the fewest minutes to take back. A hint takes no time, and shows until your next move that takes time, taking back or fresh start.

Every tangle has three tides. The ordinary tide leaves time to spare. The spring tide leaves him none: each row floods in the minute that he coils its line. On the middling tide, each row floods halfway between the two, rounded down. On a few tangles that would leave no way back, so there the water waits a little in some rows (see NOTES.md).

t goes from ordinary to middling to spring, and back to ordinary. r, n and Enter keep the tide that you're on.

## What's proved
These hold of the game's state (src/app.stet), with the tide included. The proofs stop there, so they don't cover which key does what, or what's drawn.

**Moves**
- Until the beach is saved or lost, every legal move is accepted, except a walk into a flooded row. Any other move is refused, and leaves the beach and the clock as they were.
- Carrying a line across another records one crossing, with the carried line on top just if you stepped over.
- A line can be coiled when it has no crossings, and never before, nor once its row has flooded.
- A step, a crossing, a pull and a coil take one minute each. A boat is adrift just when its row's time has run out with its line uncoiled.

**Pulling**
- A pull leaves a tangle that real rope could slide into, with every end where it was. So does every other move but crossing. "Could slide" means that the braid's Dynnikov coordinates are unchanged (src/rope_law.stet). That those tell all braids apart is a published theorem, which is taken on trust.
- A pull leaves no loose loop, where two lines cross twice running with the same one on top and no third line crosses either of them in between. That covers any two such crossings that are laid out side by side in the picture's columns.
- Nor does a pull leave any crossing on a loose line, and it's never refused while there's one to clear. A line is loose if it ends in its boat's row and is on top of all that it crosses, or beneath, and no line from above that row crosses one from below.
- If you cross a line, come straight back on the same side and pull, you have no more crossings than before. If you walk back a tight tangle's latest crossings, latest first, a pull removes exactly those.

**Puzzles**
- Every seed gives a puzzle on every beach, and making it ends without a panic. Its tangle is tight, has every line crossed, and is at most 14 crossings wide.
- The storm's moves, reversed with the pulls and coils put in, are a way back on the ordinary tide. No check at run time is involved.
- A seed has the same tangle on all three tides, and the spring tide floods no row later than the ordinary one.
- The middling tide floods no row sooner than the spring tide, or later than the ordinary one. It's exactly halfway whenever that leaves a way back, and never sooner than halfway. How long it waits otherwise is only tested.
- On every tide, the puzzle's solution is a best way. It's accepted move by move and saves every boat, and no way back finishes sooner. If the search for a spring tide ever failed, the beach would get the ordinary one in place of both the others. That it doesn't is only tested.

**Hints**

"Way back" is defined in src/way_law.stet.
- He says to take back just when no way back is left, and then by the fewest minutes that give one. He says that there's nothing left to do just when the beach is saved. Otherwise he names the first move of a best way that takes time.
- From any position, doing what each hint says saves every boat, and only the first can say to take back.
- Asking changes nothing but the hint, and all of the first point holds of a hint for as long as it shows, even after picking up or putting down. A move clears it just when it takes time.
- These are about the hints that he gives. He would panic if no earlier minute had a way back. Every tangle is proved to have one from minute 0, but that taking back leads to that same tangle and tide is a separate claim (below), and the two aren't joined into a proof that he never panics.

**Taking back and the replay**
- Taking back gives exactly the beach from before the last move that took time, and can be repeated back to minute 0. Restarting gives the same puzzle from its start.
- Your beach changes only by a legal move, by taking back, or by starting a beach afresh. Opening and closing the help leave it alone.
- Going on does nothing until the beach is saved, and then starts the next beach, or the eighth again.
- Restarting, a new tangle and going on keep the tide. Switching tides starts the same beach and seed afresh on the next, in the order above.
- The replay plays the solution, and ends with every boat saved. Nothing that's typed while it runs changes your beach or the moves that you can take back.

The proofs assume that the program doesn't run out of memory or stack. A pull recurses about once for each crossing, and a minute adds at most one.

## What's only tested
- The screen. Tests follow each line across the finished screen, and compare its overs, unders, color and countdown with the beach. They also check that a new tangle shows whole in 80 columns, and that none is cut while the terminal has room for it.
- The keys and the wording. Tests play whole beaches by reading each hint off the screen.
- That the spring tide is the soonest one, by the rule in NOTES.md. On beaches of up to four lines, it's compared with a slow model that tries every tide.
- How long the middling tide waits where halfway leaves no way back. It's compared with a slow model. In 70,000 tangles of beaches 6 to 8, no row waited more than 2 minutes.
- That a seed's ordinary and spring tides are the ones that it has always had, for a few seeds.
- That a hint or a new beach comes within a second. The slowest that was found took under a fifth of one.
- That the order of work matters on later beaches.
- That a pull also slides loops past other lines and their hooks, that a line which is loose before a pull is clear after it, and that a pull never makes two lines cross more often. Which crossings it looks for is defined by its own search (src/slack.stet), and so is "tight" above. It doesn't always reach the fewest crossings possible (see NOTES.md).
