# Lakes in the Crater

This is a puzzle game in a web page, for anyone who likes to work out where water will go. A collapsed volcano is filling with rain, and before each rainfall you move one block of ash to the next square. Your aim is to join and split the lakes until every boat floats at its jetty, with each shore at its marked level, while the village stays dry.

There are ten craters, and each has a par, which is the fewest moves that win it. There's also a workshop, where you can build more and share them by a link.

## Run it

The game is written in Stet, and serving it needs Node 22.15 or later. Run this in the project's folder, and open the address that it prints.

    stet run --watch

`stet prove` proves the claims, `stet test` runs the tests, and `stet release` writes the site to site/dist. The page's tests need Chromium. Stet's pages are experimental, and this one has been tried only in Chromium.

## Win a crater

1. Press Craters, and choose The Leak. The panel counts the water as 674 = 674 + 0, which means that 674 barrels have fallen, 674 are in the lakes, and none has gone over the rim.
2. Click the pale block on E6 to lift it. Point at E7 to preview the flood, and click there to drop the block. The rain falls, and the count becomes 1,104 = 700 + 404. The boat, Poppy, is "Aground · jetty is dry".
3. Click E7 and then D7, which plugs the leak. The shore rises to 2.32 m, which is close enough to its mark of 2.30 m, and Poppy sails to its jetty. The count is 1,964 = 1,180 + 784, and a card says "★ Solved in 2 moves, which makes par."

You can also drag a block, tap, or use the arrow keys and Enter. There are hints and Undo, and the map can be turned or seen from above. The page's "How to play" lists all the keys.

## What must always hold

The first three come from SPEC.md. They hold in every made crater, as well as in the ten.

1. Water is counted exactly, and all that has fallen is either in a lake or gone over the outer rim.
2. A lake spills only at its lowest outlet.
3. The flood preview always agrees with the result of the move.
4. Wherever a move makes a lake spill, its preview draws that spill, however small.
5. Every crater that a link opens can be won in its par, and plays exactly as it did for the sender.
6. No link and no edit can crash the page, or change another crater, its score or its game.
7. A crater that's slid or rotated plays just as it did, and keeps its par, best score and saved game, with their moves carried along. Undo and Redo of a slide or a rotation carry them along too, as they now stand. So with no play in between, one Undo leaves them just as they were.
8. Four rotations, or a slide and its opposite, give back the very same settings.

## The rules of the game

- A block is a meter high. Only ash moves, even from under water. It can't go diagonally, out of the crater, above 9 m, or onto a house, a boat or a jetty. There's no passing a turn.
- Water is counted in whole barrels. A barrel is one centimeter on one square. A lake rises by whole centimeters, and keeps the barrels that are left over until they make up another. That centimeter has to cover any dry ground that's level with the lake too. The water that a crater starts with counts as fallen.
- Rain takes the steepest way down the bare ground, so it heads for the lowest bed and not the lowest surface. It crosses a flat to its nearest drop. If two ways or two outlets are equally good, the fixed order below decides.
- After a rain, a boat sails to its jetty if it has 20 cm of water all the way, and then it stays there.
- You win when every boat is afloat at its jetty and each of those lakes is within 5 cm of its mark, all at once. You lose if a lake covers a house, or the forecast runs out. A stream that passes through the village does no harm.

### The order that water moves in

A flat is a patch of squares whose tops are equally high, wet or dry. A drop is a square of it that has a lower neighbor.

1. After a move, each square's water is poured afresh on the bare ground, along with its rain. So between two lakes, rain goes toward the lower bed, whichever lake was higher.
2. The highest water moves first, and of equally high water, the first in reading order. All the water on its flat moves with it.
3. That flat's squares are ranked by their distance from that first water. Equally near ones go by their routes from it, a step at a time: north, then east, south and west.
4. If the flat has drops, each square's water goes to the nearest, or the first in rank of those that are equally near. From there it falls to the lowest neighbor, or the first of north, east, south and west.
5. If it has none, its water gathers at its deepest square, or the first in rank of those. The flat rises until it's level with its lowest shore, and what's left moves on from that square.

This order turns with a crater that's rotated in the workshop. After one rotation, the directions go east, south, west and north, and reading starts at J1 and goes down each column. So a rotated crater may settle a tie differently from one that was painted to look the same.

### What the page shows and keeps

- The map shows its column letters and row numbers however it's turned, and each square's height however deep its water. Play and the workshop each keep their own tilt, and share the map's turn.
- The preview shows each boat where the move will leave it. It draws a spill from the lake's shore until it falls to lower ground, and any other stream that carries more than two squares' rain. A lake that's let out spills too, even if it drains dry. Lakes that a move joins show as one, with no stream inside it.
- From above, no flag, boat, house or lake's level covers a height. A flag or a level sits below its square's height, or in the nearest free place, with a line back to its square if it has had to leave it. If a window is so small that no place is free, it stays on its square, and the heights are written over it.
- The browser keeps your best scores, the crater that you're on, and each crater's game, which its tabs share. A game that's over comes back at its start, with its moves under Redo.
- For half a second after a click or a tap closes a dialog, a click within 10 pixels of it does nothing, and nor does a tap within 40, since each is taken for the second half of a double click. So a slower or a wider double click still reaches what's behind, and a deliberate press that's as quick and as near has to be made again.

## The rules of the workshop

From Craters, start a new crater or a copy of any other. Choose a tool, and press or drag on the map, or use the arrow keys and Enter. The workshop opens from above, where no cliff hides a square.

- A new crater is empty, is called "Untitled" and has one rain of 10 cm. A copy is called "Copy of" the original, cut to 40 characters, and has no story. Spaces round a name are dropped.
- A drag paints the squares that can take the paint, and gives the reason for the last that can't.
- Rock keeps the ash that's on it. A square that's made outside loses its ash and water, but a house, a boat or a jetty has to be removed first.
- Placing a boat or a jetty again moves it. A new jetty's mark is a meter above its ground, or 9.00 m if that's lower.

### Sliding and rotating

Slide moves the whole crater one square north, east, south or west, where north is toward row 1 however the map is viewed. Rotate gives it a quarter turn clockwise about the map's middle, so A1 goes to J1. Their keys are Shift with N, E, S, W or R.

- Rock, ash, starting water, houses, boats and jetties move together, and keep the crater's name, marks and rains.
- A slide that would push rock off the map is refused, and on an empty map neither does anything.
- A moved crater has different settings, so its link doesn't replace the unmoved one. The way that it has been rotated is a setting too, which its copies, its links and later edits all keep.

### Undo

- A drag is one step of Undo, and so is each slide or rotation.
- Z and Ctrl+Z are Undo, and Y, Ctrl+Y and Ctrl+Shift+Z are Redo, with Cmd for Ctrl on a Mac. From the first letter typed in a field until it's entered or left, the ones with Ctrl act only on that field's text. Behind a dialog, none does anything.
- Undo lasts through play and through visits to other craters, but not through a reload. Another tab's edit clears this tab's Undo for that crater.

### Limits

An edit that breaks one is refused, with the reason, and changes nothing.

- The map is 10 by 10. A square is outside, or has at least 1 m of rock with any ash on top, and 9 m at most in all.
- A square holds at most one house, boat or jetty, and only on bare rock. There are up to three boats, each with a jetty and a mark from 1.20 to 9.00 m.
- A square starts with up to 99,999 barrels. A centimeter of drizzle is added, and what overflows before the first move never counts as fallen.
- There are 1 to 12 rains, each of 1 to 100 cm, and a name has 1 to 40 characters, counted as Unicode code points.

### Playing, keeping and sharing

A crater can't be played while it's in several pieces, has a hole, has no boat, has a boat or a jetty without its partner, starts with a house under water, or allows no first move. A hole is an outside square with no way to the map's edge through other outside squares, and corners join nothing. The workshop lists every reason that applies.

A made crater's par is the shortest win that's known for it, and the hints follow that win. Until there's one, the crater can't be shared, and Hint offers only a move that wins at once. A copy starts with the original's par. Any edit except renaming, sliding or rotating clears the par, the best score and the saved game, and undoing it brings them back. An edit that changes nothing clears nothing.

Made craters, playable or not, are kept under "Your craters", each with its own score and game whatever its name. Deleting one asks first. The ten can't be changed, and "of 10 solved" counts only them.

A link holds the crater and its shortest win. Opening it adds the crater, unsolved. If one with the same name and settings is there already, that one opens with its game and score, and takes the shorter par. A link that's unreadable, breaks a rule above or holds moves that don't win gets a message, and changes nothing. The data follows the "#", is about 900 characters long and has a checksum. It leaves the address once it's been opened.

## Known limits

- A new jetty that's dragged into place takes its mark from where the drag began.
- The Share dialog, opened in play, keeps its old link if another link is opened in that tab.
- On a phone, the card at the end of a made crater's game pushes the buttons down.
- Nothing shows that a crater has been rotated.
- Even a new name in another tab clears this tab's Undo.
- Hints follow one known win, or look one move ahead, so they may suggest Undo on a line that still makes par. Nothing says that a game can no longer be won.
- A link with a full stop or a bracket stuck to its end is refused.

## What's proved

A proof covers every input. Apart from asking before a delete, the proofs cover only the rules. They don't cover how a press, a drag or a key becomes a move or an edit, what's saved, or what the page draws.

These hold for any crater that a game can start in, and any moves. A game can start in every made crater.

- **Every turn ends,** and working it out never panics.
- **Water is counted exactly.** All that has fallen equals what's in the lakes plus what has gone over the rim. A turn adds just the forecast's rain for each square, and each square gains or loses other water only by recorded flows between neighbors.
- **Every lake is level,** and nothing on its shore is lower than its surface.
- **No lake hoards its rain.** Leftover barrels lie only in a lake that has no outlet at its level, and are always too few to raise it a centimeter.
- **A lake spills only at its lowest outlet.** Water never runs onto a square while it has a lower way out, or a lower place left to fill. That holds at every moment of a turn, even for a lake that then drains dry or merges.
- **A boat sails to its jetty exactly when** the turn leaves it a way with 20 cm of water from end to end. Otherwise it stays where it was.
- **A move is allowed exactly when** the game is still on and the game's first rule allows it. It shifts one block of ash and no other ground, and never onto a house, a boat or a jetty. The marks, the jetties, the village and the forecast never change.
- **The game is won exactly when** the rule for winning says so. It counts as flooded exactly when a house is under water, and otherwise goes on until the forecast runs out.
- **A block is in hand only if it can be moved,** the squares offered for it are just the allowed ones, and a move empties the hand.
- **The preview agrees with the move.** Aiming at an allowed square always gives a preview, a preview is never out of date, and dropping the block leaves exactly the game that was previewed.
- **Undo brings back the very game that a move left,** and a second Undo the one before that. Redo takes an Undo back exactly, as Undo does a Redo, and lifting or aiming a block affects neither.

These hold for any made crater, and any link.

- **An edit to one square, a mark or the rains never panics, and is refused exactly when** it would break a limit. It keeps the way that the crater has been rotated. Painting a square sets what was asked, and changes no rain and no other square, except the one that a boat or a jetty leaves.
- **A crater with no reasons listed has a first move,** so its game isn't over before it starts.
- **Reading a link never panics.** Whatever it opens has no reasons listed, and its par is a run of allowed moves that wins. That holds because both are checked each time.
- **A link always opens if its crater is playable and its par's moves win.** It gives the very name and settings that were sent, and a par no longer than the sender's.
- **A link changes only a crater with the same name and settings,** and only its par and hints. If there's no such crater, it adds one with no score or game.
- **A win is kept as the best score unless there's a better one,** and never lengthens a par. A win that's shorter than the par lowers it. Moves that don't win in the crater as it now is change nothing.
- **A change to a square, a mark or the rains clears the par, the score and the game, and one Undo brings them all back.** Renaming clears nothing, and nor does an Undo or a Redo that changes only the name.
- **A slide or a rotation never panics, and is refused exactly when** it's a slide toward an edge that has rock on it. One that's refused, or made on an empty map, changes nothing and adds no step of Undo. Any other gives different settings.
- **A slide or a rotation loses nothing.** It carries along all that's on each square and each move of the par and the saved game, and keeps the name, marks, rains and best score. One Undo carries all of that back, with whatever has been played since, and a Redo after that Undo does just what the slide or rotation would.
- **Four rotations, or a slide and its opposite, give back the very same crater,** with its par, score and game.
- **A crater is deleted only after a yes.**

## What's checked at run time

As a game starts, its crater is checked: ash lies only on rock, nothing is above 9 m, the map's corner is open air, and all of its water can be counted. One that fails panics, and so does a chart that's badly written. The tests start all ten.

A link's checksum, limits, reasons and win are checked whenever it's opened. A saved crater's limits are checked as it's read, and one that fails is left out of the list.

## What's only tested

A test covers only the inputs that it tries. In the game, tests check these things.

- Water runs the right way where the proofs leave it a choice, which is to the nearest drop on a flat, and by the order above. A slow model that shares no code with the game has to give the same levels, leftovers and losses in ordinary rains on random ground, and the same levels and losses in random games. Another model checks a deluge.
- Each of the ten can be won in par and no sooner. A test tries every shorter run of moves, from a list of the allowed moves that's proved complete.
- A preview draws every spill. In random games, in the ten and in made craters, each spill that the slow model finds has to have a stream from its lake to its fall.
- The hints lead to a win, from the start and from random positions.
- A crater starts with the right amount of water, and a boat's way is the shortest.
- No crater in play has a hole in its floor. The proofs would count water that fell through one as over the rim.
- A third Undo, and each one after it, brings back the right game. Random sessions are compared with a plain list of games.

In the workshop, they check these.

- A slide or a rotation leaves a crater playing as it did, so that its par still wins. Tests compare the water on every square after every move, for copies of the ten in each rotation, and for random games in random craters. The slow model is run in all four rotations too.
- The workshop lists the right reasons why a crater can't be played. Holes and pieces are compared with a slow model on random maps, and the rest have examples.
- A made crater's game gets its boats, water and rains from its settings, and a copy plays as its original does. Random made craters are played against the slow model of the water.
- A crater's first win gives it a par, and a link never lengthens one.
- A name keeps to its limits, and a new mark or rain is the one that was typed.
- A new name is a step of Undo, and the other Redos and longer runs of Undo and Redo give the right crater. Random runs of edits, play, Undo and Redo are compared with a slow model.

In the page, they check these.

- The example above goes as shown.
- An edit or a link is saved to its own crater and no other, with two tabs too, and older saves and links open.
- No move is lost by a reload or a visit to another crater.
- The rest of the page doesn't panic on a made crater. Tests draw the largest, lay out random ones and press things at random.
- Starting over, saved scores and stars, the pointer and the keys all work, and a double press stops at the dialog that it closes.
- The page shows the right things, including the drawing of the preview. Tests read back the panel's figures and warnings, sample the canvas's pixels, compare each sign from above with all that it could cover, and check the layout at widths from 320 pixels up.

Nothing tests how the sounds sound.

## The code

It's all in site/src/. Longer proofs and lemmas are in its `proofs/`.

| Part | Files |
|-|-|
| The water | `water` states its rules, and `flood` works it out, using `grid` and `reach` |
| The game | `land`, `boats`, `game`, `session`, `bookmark` and `hints` |
| The puzzles | `craters`, which `crater` and `chart` read |
| Made craters | `design` has the limits, `edits` and `faults` the rules, `made` and `bench` the par and Undo, `shifts` the slides and rotations, and `link` the links |
| The picture | `scene`, `playback`, `streams`, `signs`, `room`, `shapes`, `rulers` and `camera` say what goes where, and `paint/` draws it |
| What's saved | `progress` keeps the ten's games and scores, `shelf` keeps made craters, and `place` reads and saves a game in either |
| The page | `current` has the open crater, `visits` changes it, `play` has its game, and `motion`, `viewpoint` and `sound` show it. The views start at `app` |
| The workshop's page | `workshop` and `tools` edit a crater, and `sharing` sends and opens one |
| Input | `surface` hears the pointer, and `board` passes it to `pointer` in play or `strokes` in the workshop. `keys` and `building_keys` share `map_keys`. `typing` says who gets Ctrl+Z, and `double_presses` stops a stray second press |
| The tests' helpers | In `helpers/`, `games` plays without the page, `player` and `maker` work the page, `samples` has craters, and `model` is the slow model of the water. Only `forged` is elsewhere, in link.tests, since it needs a link's private layout |

The page uses Stet's look, icons, dialog, shortcuts, toasts, tooltips and extra/undo. It leaves out extra/zoomable, since the map always fits its frame and a drag on it moves ash or paints. It leaves out tabs, since the tools choose what the map does, and not which panel shows.
