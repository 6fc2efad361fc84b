# Lakes in the Crater

A puzzle in a web page. A collapsed volcano is filling with rain, and before each rainfall you move one block of ash to the next square. Join and split the lakes until every boat floats at its jetty, with each shore at its marked level, and keep the village dry. There are ten craters, each with a par.

Click a pale block to lift it, point at a square beside it to preview the flood, and click to drop it. You can also drag, tap, or use the arrow keys and Enter. There are hints and Undo, and the map can be turned or seen from above. The browser keeps your best scores and the crater that you're on, but not a game in progress.

    stet run --watch    # serves the page, and prints its address (needs Node 22.15 or later)
    stet prove          # proves the claims
    stet test           # runs the tests (the page tests need Chromium)
    stet release        # writes the site to site/dist

It's written in Stet. Stet's pages are experimental, and this one has been tried only in Chromium.

## The rules

- A block is a meter high. Only ash moves, even from under water. It can't go diagonally, out of the crater, above 9 m, or onto a house, a boat or a jetty. There's no passing a turn.
- Water is counted in whole barrels. A barrel is one centimeter on one square. A lake rises by whole centimeters, and keeps the barrels that are left over until they make up another. The water that a crater starts with counts as fallen.
- Rain takes the steepest way down, and crosses a flat to its nearest drop. If two ways or two outlets are equally good, a fixed order decides, and the preview shows which.
- After a rain, a boat sails to its jetty if it has 20 cm of water all the way, and then it stays there.
- You win when every boat is afloat at its jetty and each of those lakes is within 5 cm of its mark, all at once. You lose if a lake covers a house, or the forecast runs out. A stream that passes through the village does no harm.

## What's proved

These hold for any crater and any moves, whenever the calculation finishes.

- **Water is counted exactly.** All that has fallen equals what's in the lakes plus what has gone over the rim. A turn adds just the forecast's rain for each square, and each square gains or loses other water only by recorded flows between neighbors.
- **Every lake is level,** and nothing on its shore is lower than its surface.
- **A lake spills only at its lowest outlet.** Take any lake as it stands after a turn. If water ran from it onto dry land in that turn, the lake is full to that spot, and no spot on its shore is lower.
- **The preview agrees with the move.** Aiming at an allowed square always gives a preview, a preview is never out of date, and dropping the block leaves exactly the game that was previewed.
- A move shifts one block of ash and nothing else, and never buries a house.
- The game is won exactly when the rule above says so, and counts as flooded exactly when a house is under water.

That the leftover barrels lie in a lake, and not on dry ground, is checked on every call.

## What's only tested

- That the water always comes to rest without a panic, and which way it runs where it has a choice. Besides examples, random craters are flooded and compared with a slow model.
- Finding a boat's way to its jetty.
- That each crater can be won in par, and that the hints lead there. Nothing here shows that par can't be beaten.
- Undo, saved scores, the pointer and the keys.
- What's shown, including the drawing of the preview. Tests read back the panel's figures and sample the canvas's pixels. Nothing tests how the sounds sound.

## The code

It's all in site/src/.

| Part | Files |
|-|-|
| The water | `water` states its rules, and `flood` works it out, using `grid` and `reach` |
| The game | `land`, `boats`, `game`, `session` and `hints` |
| The puzzles | `craters`, which `crater` and `chart` read |
| The picture | `scene`, `playback`, `streams`, `signs` and `camera` say what goes where, and `paint/` draws it |
| The page | `play`, `pointer`, `keys`, `viewpoint`, `progress` and `sound` have the state, and the views start at `app` |

The page uses Stet's look, icons, dialog, shortcuts, tooltips and extra/undo. It leaves out extra/zoomable, since the map always fits its frame and a drag on it moves ash.
