# Over and Under

Over and Under is a puzzle game for the terminal. A storm has braided the boats' mooring lines together across the sand, and the tide is coming in. You are the fisher. You carry the lines' free ends over and under each other, pull them tight, and try to coil every line before the water reaches its boat. There are eight beaches, which grow from two lines to seven.

## Your first beach
The game needs a UTF-8 terminal of at least 80 by 24. Build it and start it like this:

    stet build
    tmp/main --beach 1 --seed 1

Press Enter to close the help, and you'll see this tangle:

    ◥ Puffin ◤───╮ ╭───╮ ╭───────────────────●  ☺   26m
         ╷     ╭─│─╯ ╭─│─╯
    ◥ Petrel ◤─╯ ╰───╯ ╰─────────────────────●      22m

The boats are on the left, and the free ends are on the right, where you stand as ☺. The number shows how many minutes a row has before it floods. At each crossing, the unbroken line is on top. You undo the crossing nearest the ends by carrying the top line back **over** the other, or the other back **under** it.

1. Press **Space** to pick up the end of Puffin's line.
2. Press **u** to duck under Petrel's line, since Puffin's is beneath at the nearer crossing.
3. Press **o** to step back over it, since Puffin's is on top at the other. The tangle looks worse for now.
4. Press **p** to pull tight, and all four crossings slide free.
5. Press **c** to coil Puffin's line.
6. Press **j** to walk down to Petrel's row.
7. Press **c** to coil her line too.

The game says, "Every line is coiled, in 6 minutes! That beats the old fisher's 7." Press Enter for the next beach, or q to quit.

## How to play
| Key | What it does | Minutes |
|-|-|-|
| ↑ ↓, or k j | Walk a row. With an end in hand, choose which way to cross. | 1 to walk |
| Space | Pick up or put down an end. | 0 |
| o, u | Step over or duck under the next line. | 1 |
| p | Pull every line tight. | 1 |
| c | Coil the line in your row, once it has no crossings. | 1 |
| z, or Backspace | Take back a minute. At minute 0, bring back the beach that you left. | |
| r, n | Restart this tangle, or get a new one. | |
| t | Start this tangle afresh on the next tide. | |
| h | Ask the old fisher for a hint. | |
| s | Watch the old fisher's best way. | |
| Enter | Go on from a beach that's saved. | |
| ?, q | Open the help, or quit. | |

Time passes only when you move, so you can think for as long as you like. If the tide reaches a line that isn't coiled, its boat goes adrift and the beach is lost, but you can take moves back or start again. On later beaches, free the lowest boat first, and undo several crossings for each pull.

If you leave a beach by r, n or t after minute 0, the game keeps it, and z at minute 0 brings it back with all of its moves. Only the latest is kept, until you bring it back or go on by Enter.

You can choose where to start with `--beach` (1 to 8), `--seed` and `--tide` (ordinary, middling or spring). A seed always gives the same tangles. Without these options, you start on beach 1 and the ordinary tide, with a random seed.

### The old fisher
The old fisher coils the lines from the lowest up, and crosses only to undo a crossing that has none left to undo further out on its rows. Saving a beach like that is a *way back*, and his *best way* is one that finishes soonest. His replay shows it from minute 0 on the tide in play, and your time is compared with it.

When you ask for a hint, he looks at your own position, mistakes and all. He names the next move of a best way, and leaves the picking up and putting down to you. If he sees no way back, he gives the fewest minutes to take back. You have moves that he doesn't, so you can sometimes beat him, or save a beach that he has given up on.

### The three tides
The ordinary tide leaves time to spare. The spring tide leaves the old fisher none, since each row floods in the minute that he coils its line. On the middling tide, each row floods halfway between the two, rounded down, or a little later if that would leave no way back. The t key goes from ordinary to middling to spring and round again, while r, n and Enter keep the tide that you're on.

[NOTES.md](NOTES.md) has the finer rules, and [AGENTS.md](AGENTS.md) is a guide to the code.

## What's proved
`stet prove` shows that these hold of the game's state, for every beach, seed and tide.

- **Moves.** A legal move is accepted and takes the time given above, and any other leaves your beach as it was. A crossing records which line is on top. A line can be coiled only when it has no crossings, and a boat is adrift just when its row has flooded with its line uncoiled.
- **Pulling.** A pull only slides the lines as real rope could, with every end held in place. It leaves no loose loop, where two lines cross twice running with the same one on top and nothing crosses either in between. A trip out and straight back, with no pull on the way, never changes what it leaves.
- **Puzzles.** Every tangle starts with every line crossed and nothing to pull out. It can be saved on all three tides, and the replay is a best way. The middling tide lies between the other two, and is exactly halfway whenever that leaves a way back.
- **Hints.** A move that he names is the next of a best way. He says to take back only when no way back is left, and then by the fewest minutes that give one. From any position, doing what each hint says saves every boat.
- **Your work.** Taking back gives exactly the beach from before your last move that took time, and a kept beach comes back exactly as you left it. A hint or a replay never changes your beach.

The proofs take on trust a published theorem about braids, which says what real rope can do (see src/rope_law.stet). They also assume that the program doesn't run out of memory or stack, and that asking for a hint gets an answer.

## What's only tested
`stet test --scripts` tries these on examples and on random games.

- **The screen and the keys.** Tests follow each line across the screen and compare it with the beach, read the game's words, and play whole beaches from the keyboard, including the one above.
- **How hard the tides are.** On small beaches, a slow model confirms that the spring tide is the soonest that leaves a way back. Other tests check how long the middling tide waits when it can't be halfway, and that the order of work matters on later beaches.
- **The rest of a pull.** Tests check that it slides loops past other lines, that it clears a line which lay loose on top or beneath, and that it never makes two lines cross more often.
- **Seeds.** Ten seeds on each beach are checked to give the tangles and tides that they always have.
- **Getting an answer.** Tests check that asking for a hint always gives one, and that a hint or a new beach comes within a second.
