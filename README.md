# Over and Under

A puzzle for the terminal. A storm has braided the boats' lines together across the sand. Walk their free ends over and under each other, pull tight, and coil every line before the tide reaches its boat.

     ◥ Puffin ◤───╮ ╭───╮ ╭────────●  ☺   26m
          ╷     ╭─│─╯ ╭─│─╯
     ◥ Petrel ◤─╯ ╰───╯ ╰──────────●      22m

The unbroken line is on top. To undo the crossing nearest the ends, carry that line back **over** the other, or the other back **under** it, and pull.

## Running it
It needs a UTF-8 terminal of 80 by 24.

    stet build
    tmp/main                        # eight beaches, from two lines to seven
    tmp/main --beach 8 --seed 2     # a seed always gives the same tangles
    tmp/main --tide middling        # ordinary (the default), middling or spring

| Key | What it does | Minutes |
|-|-|-|
| ↑ ↓, or k j | Walk a row. With an end in hand, choose which way to cross | 1 to walk |
| Space | Pick up or put down an end | 0 |
| o, u | Step over or duck under the next line | 1 |
| p | Pull every line tight | 1 |
| c | Coil the line in your row | 1 |
| z, or Backspace | Take back a minute. At minute 0, bring back the beach that you left | |
| r, n | Restart this tangle, or get a new one | |
| t | Go to the next tide, and start this tangle afresh | |
| h | Ask the old fisher for a hint | |
| s | Watch the old fisher's best way | |
| Enter | Go on from a beach that's saved | |
| ?, q | Help, quit | |

Time passes only when you move, and each row shows how much it has left. On later beaches, free the lowest boat first, and undo several crossings for each pull.

If r, n or t leaves a beach that's past minute 0, the game keeps it, and z at minute 0 brings it back with every move that you could take back. Only the latest is kept, until you bring it back or go on by Enter.

## The old fisher and the tides
The old fisher coils the lines from the lowest up, and crosses only to undo a crossing that has none left to undo further out on its rows. Saving the beach like that is a *way back*, and his *best way* is one that finishes soonest. The replay plays it from minute 0, and your time is compared with it.

Press h and he looks at your own position, mistakes and all. He names the next move of a best way from there, and leaves the picking up and putting down to you. If he sees no way, he gives the fewest minutes to take back. A hint takes no time, and shows until your next move that takes time, taking back or fresh start.

Every tangle has three tides. The ordinary tide leaves time to spare. The spring tide leaves him none: each row floods in the minute that he coils its line. On the middling tide, each row floods halfway between the two, rounded down. On a few tangles that would leave no way back, so there the water waits a little in some rows (see NOTES.md).

t goes from ordinary to middling to spring, and back to ordinary. r, n and Enter keep the tide that you're on.

## What's proved
These are proved of the game's state (src/app.stet). Which key does what, and what's drawn, are only tested.

**Moves**
- Until the beach is saved or lost, every legal move is accepted, except a walk into a flooded row. Any other move is refused, and leaves the beach and the clock as they were.
- Carrying a line across another records one crossing, with the carried line on top just if you stepped over.
- A line can be coiled when it has no crossings, and never before, nor once its row has flooded.
- A step, a crossing, a pull and a coil take one minute each. A boat is adrift just when its row's time has run out with its line uncoiled.

**Pulling**

A tangle is *tight* when a pull finds nothing to remove (src/slack.stet). Real rope could sometimes still be worked shorter.
- A pull only slides the lines as real rope could, with every end where it was. Only a crossing can really change the tangle. This rests on a published theorem about braids, which is taken on trust (Dynnikov's coordinates, in src/rope_law.stet).
- A pull leaves no loose loop, where two lines cross twice running with the same one on top and no third line crosses either of them in between. That covers any two such crossings that lie side by side in the picture.
- Nor does a pull leave any crossing on a loose line, and it's never refused while there's one to clear. A line is loose if it ends in its boat's row and is on top of all that it crosses, or beneath, and no line from above that row crosses one from below.
- A trip across any number of lines and straight back on the same sides, with no pull on the way, counts for nothing. The next pull leaves exactly the tangle that it would have left without the trip, whatever you did before it or after.
- However your moves are mixed, a pull leaves no more crossings than you'd get by taking out loose loops one after another, in any order.
- If you walk back a tight tangle's latest crossings, latest first, a pull removes exactly those.

**Puzzles**
- Every seed gives a puzzle on every beach, and making it ends without a panic. Its tangle is tight, has every line crossed, and is at most 14 crossings wide.
- Every tangle can be saved on all three tides, and the replay's moves are a best way: no way back finishes sooner.
- On the ordinary tide, reversing the storm's moves is a way back, once the pulls and coils are put in.
- A seed has the same tangle on all three tides. No row floods sooner on the middling tide than on the spring tide, or later than on the ordinary one.
- The middling tide is exactly halfway whenever that leaves a way back, and never sooner than halfway. How long it waits otherwise is only tested.
- That the spring and middling tides are any harder than the ordinary one is only tested. If the search for a spring tide ever failed, all three would be the ordinary tide.

**Hints**

The old fisher looks only for a way back (src/way_law.stet). You have moves that he doesn't, so a beach can sometimes still be saved when he says to take back.
- He says to take back just when no way back is left, and then by the fewest minutes that give one. He says that there's nothing left to do just when the beach is saved. Otherwise he names the next move of a best way, leaving out picking up and putting down.
- From any position, doing what each hint says saves every boat, and only the first can say to take back.
- Asking changes nothing but the hint, and a hint is right for as long as it shows. That it stays on show when you pick up or put down an end is only tested.
- It's only tested that asking always gets an answer. The game would panic if no earlier minute had a way back, though every tangle is proved to have one from minute 0.

**Taking back and the replay**
- Taking back gives exactly the beach from before the last move that took time, and can be repeated back to minute 0. Restarting gives the same puzzle from its start.
- Restarting, a new tangle and switching tides keep the beach that they leave, if it's past minute 0. Taking back at minute 0 then gives exactly that beach, with its seed, its tide and its moves to take back, and it's no longer kept.
- A kept beach stays as it is until it's brought back, a later one is kept in its place, or you go on from a saved beach, which forgets it.
- Your beach changes only by a legal move, by taking back, by bringing back the kept one, or by starting a beach afresh. Opening and closing the help leave it alone.
- Going on does nothing until the beach is saved, and then starts the next beach. After the eighth, you stay on the eighth.
- Restarting, a new tangle and going on keep the tide. Switching tides starts the same beach and seed afresh on the next: ordinary, middling, spring, and ordinary again.
- The replay ends with every boat saved. Nothing that's typed while it runs changes your beach, the moves that you can take back or the kept beach.

The proofs assume that the program doesn't run out of memory or stack. A pull recurses about once for each crossing, and a minute adds at most one.

## What's only tested
- The screen. Tests follow each line across the finished screen, and compare its overs, unders, color and countdown with the beach. They also check that a new tangle shows whole in 80 columns, that none is cut while the terminal has room for it, and that the fisher is on dry sand until a boat is lost.
- The keys and the wording. Tests play whole beaches by reading each hint off the screen.
- That the spring tide is the soonest one, by the rule in NOTES.md. On beaches of up to four lines, it's compared with a slow model that tries every tide.
- How long the middling tide waits where halfway leaves no way back. It's compared with a slow model. In 70,000 tangles of beaches 6 to 8, no row waited more than 2 minutes.
- That a seed's tangles and its three tides are the ones that it has always had, for ten seeds on each beach.
- That a hint or a new beach comes within a second. The slowest that was found took under a fifth of one.
- That the order of work matters on later beaches.
- That a pull also slides loops past other lines and their hooks, that a line which is loose before a pull is clear after it, and that a pull never makes two lines cross more often.
