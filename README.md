# Over and Under

A puzzle for the terminal. A storm has braided the boats' lines together across the sand. Walk their free ends over and under each other, pull tight, and coil every line before the tide reaches its boat.

     ◥ Puffin ◤───╮ ╭───╮ ╭────────●  ☺   26m
          ╷     ╭─│─╯ ╭─│─╯
     ◥ Petrel ◤─╯ ╰───╯ ╰──────────●      22m

The unbroken line is on top. To undo the crossing nearest the ends, carry that line back **over** the other, or the other back **under** it, and pull.

## Running it
It needs a UTF-8 terminal of 80 by 24.

    stet build
    tmp/main                        # eight beaches, from two lines to seven
    tmp/main --beach 8 --seed 2     # a seed always gives the same tangles

| Key | What it does | Minutes |
|-|-|-|
| ↑ ↓, or k j | Walk a row. With an end in hand, choose which way to cross | 1 to walk |
| Space | Pick up or put down an end | 0 |
| o, u | Step over or duck under the next line | 1 |
| p | Pull every line tight | 1 |
| c | Coil the line in your row | 1 |
| z, or Backspace | Take back a minute | |
| r, n | Restart this tangle, or get a new one | |
| s | Watch the old fisher solve it | |
| Enter | Go on from a beach that's saved | |
| ?, q | Help, quit | |

Time passes only when you move, and each row shows how much it has left. On later beaches, free the lowest boat first, and undo several crossings for each pull.

## What's proved
- Carrying a line across another records one crossing, with the carried line on top just if you stepped over.
- Pulling leaves a tangle that real rope could slide into, with every end where it was. So does every other move but crossing. "Could slide" means that the braid's Dynnikov coordinates are unchanged (src/rope_law.stet). That those tell all braids apart is a published theorem, which is taken on trust.
- If you cross a line, come straight back on the same side and pull, you have no more crossings than before.
- Leaving the tide aside, a line can be coiled when it has no crossings, and never before.
- No line is coiled once its row has flooded.
- A boat is adrift just when its row's time has run out with its line uncoiled. A step, a crossing, a pull and a coil take one minute each, and a move that's refused changes nothing.

## What's checked on every beach
Before a tangle is shown, the reversal of the storm's moves is played against its tide, and has to save every boat. That this check always passes is only tested.

## What's only tested
The picture, the keys, taking moves back, that the tide lets every legal move on dry sand through unchanged, and that the order of work matters on later beaches. So is how much a pull finds: it slides loops past other lines, but isn't promised to reach the fewest crossings possible.
