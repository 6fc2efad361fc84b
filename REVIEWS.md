# Reviews

## 2027-01-09, at d15ade6

Three bugs, all in the workshop. None was found in the water, the boats, the preview or the links.

### Bugs, worst first

1. **Redo of a slide or a rotation drops the par and the best score.**
   - Input: copy The Leak, and set Rain 4 to 11, which clears the par. Slide east, and Undo. Play, and win by E6-E7 and E7-D7. Press Build, which shows "Par 2 · Your best 2", and then Redo.
   - Right answer: the crater slides east with par 2 and best 2, as it would by the Slide button. The ticket and README.md say that a moved crater keeps both, and the open question there is only about Undo.
   - Seen: "No par yet", no best score and Share off, with no warning. Sliding back doesn't help. Undo does, but after a reload the win is gone for good. In a copy of The Lock, Rotate, Undo, a win and Redo drop "Your best 4" in the same way.

2. **A double click on a button that closes a dialog also paints the map behind it.**
   - Input: at 1280 by 720, open Craters and double-click Copy under The Leak, with 120 ms between the clicks.
   - Right answer: an exact copy, with par 2, since "a copy starts with the original's par" and nobody aimed at the map.
   - Seen: E5 is raised from 1 m to 5 m, and the copy has "No par yet". The Lock's copy gets a stray rock at E10, and can't be played. It happened in 13 of 15 tries, on five craters at three desktop sizes, and in all three double taps at 390 by 800.
   - It costs more on a crater that's been won. Copy The Leak, win it, press Build and Share, and double-click Close. At 2560 by 1440, 820 by 1180 and 390 by 800, a square is painted, and the par and the best score are cleared. The help's Close does the same at 2560 by 1440. Undo mends it, if it's noticed before a reload.

3. **A new jetty that's dragged into place gets its mark from the wrong square.** This one is small.
   - Input: copy The Leak, and remove the jetty at F4. With the Jetty tool, press on D3, which is 2 m high, and let go on D4, which is 1 m.
   - Right answer: a mark of 2.00 m. README.md says that a new jetty's mark is a meter above its ground, and that a drag is one step.
   - Seen: the jetty is at D4, with a mark of 3.00 m.

### For the owner to decide

README.md names each of these, so they aren't counted as bugs. Each was tried, and could hurt a user.

- **Undo of a slide drops a later win** (open question 2). Copy The Leak, set Rain 4 to 11, slide east, win by F6-F7 and F7-E7, and Undo in the workshop: "No par yet". One more slide turns Redo off, and the win is gone. Undoing a new name keeps such a win. This is best settled along with bug 1.
- **Nothing shows that a crater has been rotated** (open question 1). In Two Harbors rotated once, G5-F5 and E5-F5 win with Poppy's lake at 2.37 m. In a crater with the same squares that was never rotated, they leave it at 2.47 m and don't win. The preview is right in both, but a maker can't see why they differ.
- **Even a new name in another tab clears this tab's Undo.** Win a copy of The Leak, change a rain, and rename the crater in a second tab. Now neither tab can bring back the par or the score.

### What was tried

All of it was on the built page, in Chromium, by mouse, keys and emulated touch.

- 311 random made craters, up to 10 by 10 with 99,999 barrels on a square and 12 rains, in all four rotations. A separate model, written from README.md's rules, agreed on the count of the water and each jetty's level after 1,474 moves and in their previews, and on every ending.
- The 24 of those that were won were slid and rotated at random, and shared. In another browser, the hints won each with the same figures.
- A link and a game in progress from the build before Slide and Rotate, which both opened as they were.
- Marks, rains and names outside their limits, odd text in a name, and leaving a field half typed.
- Forty quick rotations and forty Undos with a second tab playing, keys behind a dialog, Caps Lock, and a drag that ends off the map.
- Pictures of the workshop at 1280 by 720, 320 by 640 and 844 by 390.

### What the claims permit

In a scratch copy, these four slips together still passed `stet prove` on their files. The committed code has none of them.

- `record_win` never sets a crater's first par, since an empty win counts as no longer than any other.
- `receive` replaces a kept crater's par with a link's longer one.
- `rename` adds no step, so that Undo takes back the edit before it.
- `stroked`, which every press on the workshop's map goes through, forgets the crater's rotation.

## 2027-01-09, a second look, at af80378

Three small bugs, all in what the page shows. None loses data or changes a game's result. The code for the three bugs above hasn't changed, and they weren't tried again.

### Bugs, worst first

1. **The preview doesn't always draw where a lake spills.**
   - Input: in The Moat, look from above, and play G4-G5. Then lift G5, and aim at G4. The upper lake fills to 3.00 m, where it has equally low outlets at G4 and C6, and 12 barrels spill by G4 into the lower lake.
   - Right answer: a stream out by G4. README.md says that the preview draws where a lake spills, and its limit of two squares' rain is only for other streams. The help says that if two outlets are equally low, "the preview shows which it takes".
   - Seen: "2.74 → 3.00", and no stream anywhere. Nor is there one for C6-B6 and then B6-C6, where 2 barrels spill by G4.
   - A search of every game of up to three moves found spills with no stream in six of the ten craters. Those that were looked at are small, such as 15 barrels from D5 by D6 in The Watershed, after D5-C5, E6-E5 and G9-H9.

2. **From above, a jetty's flag hides the height of the next square.**
   - Input: at 1280 by 720, open The Moat, and press "Look from above".
   - Right answer: a 2 on C4, and a 3 on I6. README.md says that the map shows each square's height, and this is the view in which no cliff hides one.
   - Seen: the flags "2.40" and "2.00" cover both numbers, though I6 is a block that the hints move. The boat that's aground on D8 covers that square's number too. In The Caldera at 320 by 640, flags cover the heights of G3, C7 and I9. Pointing at a square still gives its height in words.

3. **The Share dialog stays open over another crater, with the old crater's link.**
   - Input: copy The Moat, and press Play and then Share. Leave the dialog open, and paste another crater's link into that tab's address bar.
   - Right answer: the dialog closes, as it does if Share was pressed in the workshop.
   - Seen: the other crater opens behind "Share this crater", which says that the link holds the crater as it is now. It's still The Moat's link.

### For the owner to decide

- **Ctrl+Z in the workshop takes back the wrong edit.** Copy The Leak, set Rain 1 to 33, paint a square, and press Ctrl+Z. The paint stays, and the browser puts Rain 1 back to 10, which the next click saves as a new edit. The help lists only Z, but many makers will try Ctrl+Z first.
- **On a phone, the card at the end of a made crater's game pushes the map and its buttons down.** In a copy of The First Notch, Undo moves 52 pixels at 390 by 800, and 127 at 320 by 640, which takes it off the screen. The card comes when the move has played out, so a tap can miss. In the original, nothing moves.

### What was tried

All but the search for spills was on the built page, in Chromium, by mouse, keys and emulated touch. These found nothing more.

- 1,200 damaged links with correct checksums, and ten odd addresses, such as "#%" and one with 500,000 letters. Nothing crashed, and the hints won each link that opened in its par.
- 523 random steps of play, slides, Undo, visits and reloads, shared between a desktop tab and a phone tab. The tabs agreed, no reload lost a move, and no step changed another crater.
- A tab that was frozen, or left and brought back by Back, while another tab edited its crater. Back and Forward after a link.
- A reload at the instant of a move in a made crater. The browser warns first, and the move is lost only if the warning is overruled.
- A double click on Delete, with the question's own Delete under the pointer. It's ignored at 80 to 300 ms, though a second tap after 500 ms does delete. The other craters keep their own pictures afterward.
- Shortcut letters and Shift with an arrow inside the name, and a name that's half typed before Share or a drag.
- Five 10 by 10 craters with ash on most squares and up to 32 lakes. Hint took under 0.2 s, and the map drew at 47 frames a second or more. Craters opened in about a second with 69 made ones.
