# Reviews

## 2027-01-08, at 96780d1
Places are in meters from the map's west end, and then from its seaward edge. Cards are for Upton, Middlewick, Netherby and Last Haven.

### Bug: undoing sand digs up another drag's beach, on the far side of a wall
**Input.**
1. On the opening page, pause at day 360.
2. Drag with "Pink sand" from (200, 340) to (402, 340), west of Upton's wall, and let the six trucks tip.
3. Drag with "Pink sand" from (450, 360) to (652, 360), east of the wall, and let those six tip.
4. Play for two years, about 24 seconds, and pause. The cards read +34, +4, −2, 0. The wall has kept the two lots apart, with 36,000 m³ on each side.
5. Undo once.

**The right answer.** The pink east of the wall goes, and Upton's stays, so the cards read +34, −11, −3, 0. They do if step 3 uses violet. TICKET.md has undo take away the sand that the trucks "of that click or drag" tipped, and README.md says that it takes back "nothing else". README.md does say that the nearest sand of that color is taken, but it only allows for taking another lot's where the two "have mixed", and these haven't.

**What it did.** The cards read +28, −8, −2, 0. About 10,000 m³ of Upton's pink is dug away, which opens water beside the wall, and as much of the undone drag's stays at Middlewick and Netherby. The notice says "the pink sand is sent back", and there's no redo. Upton loses 1 m if the undo comes after three months, 3 m after a year and 12 m after four.

The same happens in two other ways, which were seen on the world without the page:
- **To a story's sand,** though "a story's own works and trucks can't be undone". On "Sand instead of stone", let the trucks tip in a pause, drag a wall from (420, 510) to (420, 180), and drag pink from (450, 360) to (650, 360). Play for two years, and undo. A third of the story's pink goes, and Upton drops from +25 to +18.
- **From the map's other end.** On "An untouched coast", drag pink from (1,800, 460) to (1,920, 420), and play for two years. Click with pink at (50, 360), play for a year, and undo. About 5,000 of that load's 6,000 m³ stay on Upton's beach, and the quarry is paid with what the first drag lost past the east end.

### For the owner to decide
- **Should an undo be able to knock down homes?** This bears on README.md's open question about old sand. On the opening page, pause in year 13, and drag pink twice from (450, 400) to (750, 400), letting each lot tip. Play for two years, pause, and undo twice. The second undo fells one home in Middlewick and two in Netherby at once, for good, with no warning.
- **Should notices keep clear of the cards and the coast?** For its five seconds, one notice covers Last Haven's name on its card at 960×600. Three cover most of that card at 390×800, and part of Netherby's figure at 844×390.
- **Should a small phone on its side be promised a clear view?** At 667×375, which README.md leaves out, the hint and the tools cover part of Last Haven's card. At 320×568 the cards are clear.

### Tried, with nothing wrong
- **On the page, in Chromium:** Z and Ctrl+Z with the focus on the slider, the switch and buttons. Z in Help, in the menu, in the middle of a drag and while the GPU is lost, and the usual keys for redo. Drags that start on the land or end by a card, an inquiry after undos, a seawall left for 25 years, and 150 random steps.
- **Forty random games on the world,** with every story, gestures off the map, storms, the dial and undos. The total held, and the ghost matched a game with no deeds. Twelve slips in a pause, all undone, left the coast and the suspects as they were. Undoing everything restored the quarry and the works.
- **Long and large:** each story ran for 60 years with no panic. Ten years with 40 walls, and then all 40 reruns, took 94 seconds on one core in an optimized native test. That wasn't timed in a browser.
