# Reviews

The ticket "Sand for the wrong town, and four more faults" has since fixed the bugs in these two reviews, and answered their questions. README.md has the rules as they are today.

## 2027-01-08, at 96780d1
Places are in meters from the map's west end, and then from its seaward edge. Cards are for Upton, Middlewick, Netherby and Last Haven.

### Bug: undoing sand digs up another drag's beach, on the far side of a wall
**Input.**
1. On the opening page, pause at day 360.
2. Drag with "Pink sand" from (200, 340) to (402, 340), west of Upton's wall, and let the six trucks tip.
3. Drag with "Pink sand" from (450, 360) to (652, 360), east of the wall, and let those six tip.
4. Play for two years, about 24 seconds, and pause. The cards read +34, +4, −2, 0. The wall has kept the two lots apart, with 36,000 m³ on each side.
5. Undo once.

**The right answer.** The pink east of the wall goes, and Upton's stays, so the cards read +34, −11, −3, 0. They do if step 3 uses violet. TICKET.md has undo take away the sand that the trucks "of that click or drag" tipped, and README.md says that it takes back "nothing else". README.md does say that the nearest sand of that color is taken, but it only allows for taking another lot's where the two "have mixed", and these haven't.

**What it did.** The cards read +28, −8, −2, 0. About 10,000 m³ of Upton's pink is dug away, which opens water beside the wall, and as much of the undone drag's stays at Middlewick and Netherby. The notice says "the pink sand is sent back", and there's no redo. Upton loses 1 m if the undo comes after three months, 3 m after a year and 12 m after four.

The same happens in two other ways, which were seen on the world without the page:
- **To a story's sand,** though "a story's own works and trucks can't be undone". On "Sand instead of stone", let the trucks tip in a pause, drag a wall from (420, 510) to (420, 180), and drag pink from (450, 360) to (650, 360). Play for two years, and undo. A third of the story's pink goes, and Upton drops from +25 to +18.
- **From the map's other end.** On "An untouched coast", drag pink from (1,800, 460) to (1,920, 420), and play for two years. Click with pink at (50, 360), play for a year, and undo. About 5,000 of that load's 6,000 m³ stay on Upton's beach, and the quarry is paid with what the first drag lost past the east end.

### For the owner to decide
- **Should an undo be able to knock down homes?** This bears on README.md's open question about old sand. On the opening page, pause in year 13, and drag pink twice from (450, 400) to (750, 400), letting each lot tip. Play for two years, pause, and undo twice. The second undo fells one home in Middlewick and two in Netherby at once, for good, with no warning.
- **Should notices keep clear of the cards and the coast?** For its five seconds, one notice covers Last Haven's name on its card at 960×600. Three cover most of that card at 390×800, and part of Netherby's figure at 844×390.
- **Should a small phone on its side be promised a clear view?** At 667×375, which README.md leaves out, the hint and the tools cover part of Last Haven's card. At 320×568 the cards are clear.

### Tried, with nothing wrong
- **On the page, in Chromium:** Z and Ctrl+Z with the focus on the slider, the switch and buttons. Z in Help, in the menu, in the middle of a drag and while the GPU is lost, and the usual keys for redo. Drags that start on the land or end by a card, an inquiry after undos, a seawall left for 25 years, and 150 random steps.
- **Forty random games on the world,** with every story, gestures off the map, storms, the dial and undos. The total held, and the ghost matched a game with no deeds. Twelve slips in a pause, all undone, left the coast and the suspects as they were. Undoing everything restored the quarry and the works.
- **Long and large:** each story ran for 60 years with no panic. Ten years with 40 walls, and then all 40 reruns, took 94 seconds on one core in an optimized native test. That wasn't timed in a browser.

## 2027-01-08, second review, at 64d8756
This one looked where the first didn't: the map's ends, where trucks go, the inquiry's workers and long sittings. Places and cards are given as above. Steps were seen on the page in Chromium, unless they say "on the world", which is without the page.

### Bug: a work that touches an end of the map shelters as if it ran on forever
**Input.**
1. Pause, and start over with "An untouched coast".
2. Click with "Barrier" at (70, 100). That builds one of 140 m, which just touches the west end.
3. Play for ten years.

**The right answer.** The swell comes from the west, so it should get round the barrier's west end, and the shadow should fall to the east. The cards should be near those for a click 20 m further east, at (90, 100), which are +5, −15, −4, −1. README.md says that "shadows fall in the right places", and nothing there has a work go on past the map.

**What it did.** The cards read −27, −29, −5, −1, so Upton's gain becomes a large loss. All the water from the barrier to the beach is calm, along the map's end. At (50, 330) it has 11% of the open sea's waves, against 76% for the other click. A 2560×960 window shows the sea past that end. There a barrier of 70 m has flat water and no surf all the way to the window's edge, on the side that the swell comes from, where there are no rocks.

On the world, after ten years:
- **A stub does as much.** A barrier of 31 m, from (0, 100) eastward, gives −37, −20, −3, −1. Begun at (20, 100), it gives −1, −2, −1, −1. A wall in the same two places costs Upton 41 m and 1 m.
- **So does the east end,** with the swell at 32° from the east. A click with "Barrier" at (1,850, 200) costs Last Haven 43 m, and one at (1,830, 200) costs it 25 m.

### Bug: sand that's sent to one side of a wall is tipped on the other, for the wrong town
**Input.**
1. Start over with "Upton builds a wall", play for ten years, and pause. The cards read +58, −46, −16, −1.
2. Drag with "Pink sand" from (460, 290) to (660, 290). That's in the sea in front of Middlewick, and all of it is east of the wall.
3. Let the six trucks tip.

**The right answer.** All six loads go to Middlewick, and Upton stays at +58. Someone who points at the starved side of a wall doesn't mean to feed the town that starved it. README.md keeps a load "on its truck's side of a wall", which is no help if the truck goes to the wrong side.

**What it did.** The cards read +67, −36, −16, −1. About half the sand is on Upton's beach, west of the wall, and no notice says so. A single click at (500, 290), 80 m east of the wall, gives its whole load to Upton, which goes to +61. Clicks on Middlewick's own shoreline do feed Middlewick.

- **It needs no waiting.** On the world, at the opening page's day 360, a click at (460, 290) takes Upton from +5 to +9, and leaves Middlewick at −3. By year 15 it happens to some clicks more than 200 m east of the wall.
- **Trucks also stop far from the water,** beside a wall that the beach has grown along. After 15 years of that story, click with "Pink sand" at (350, 360), on Upton's beach. The truck tips only 1,938 of its 6,000 m³, and the notice says that it had no room, though Upton's whole shore is open.

### Small bug: the quarry's last part load is said to have had no room
**Input.** On the world, make that click at (350, 360), which leaves a part load of pink in the quarry. Send 59 more pink trucks to open shore, which leaves about 4,000 m³. Then click with pink at (100, 300).

**The right answer.** No notice, or one that says that the quarry has run out.

**What it did.** The truck tips all that's left, and the quarry has no pink. Yet the notice is "A truck had no room to tip all its sand, so the rest goes back to the quarry."

### Tried, with nothing wrong
- **The built site's workers, in real time.** With their script dropped, missing or refused, the inquiry closes and says so, and asking again works. So does asking again while the script is slow. Forty inquiries that were closed within half a second left no worker running, and the next one's columns added up.
- **A long sitting.** Memory stayed level through 60 uses of "Start over", and nearly so through 74 years of "Three towns build walls". That inquiry's three reruns then took 38 seconds in the browser.
- **Keys and windows.** Keys after the focused button is dimmed, a capital P, Ctrl+F, W in Help and beside the strip, turning the window in the middle of a drag, and starting over from the strip and asking at once.
- **Homes, on the world.** Eight coasts ran for 60 years, with swells from 50° east to 50° west, and seven with walls on or near Middlewick's seafront ran for 40. At five checks in each run, no home stood in the water. In the eight, none fell that's beyond the map's last row.
