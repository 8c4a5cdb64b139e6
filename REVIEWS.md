# Reviews

## 2027-01-09, at 9dd4329
Two bugs were found, and both are small. Nothing panicked, and no proved rule was seen to fail.

**Tried.** The foreman alone played 7,500 winters, the first and last among them, and served every village in each. About 25,000 more were played with random lines, undos, floods, rests, favorites and least loads, looking for panics, doubled stretches and land roads over water. In Chromium: U after the slider, the switch and the help; the disabled button's tip; a new winter with a card open; the winter ending behind "Leave this winter?"; odd addresses; and the map and the report at 390 pixels. Nothing ran on a real GPU.

Positions are the map's, lines are straight, and the window is 960 by 600.

### Bugs
1. **Letting go of the mouse lays the keyboard's line, and carries it on to where the mouse is.**
   - *Input:* Open `/` and pause, with "Crew: 88 hours". On the map press Enter, and Up ten times. The hint says "10 km, for 17 hours of the crew's work". Press the mouse on the crates panel, as if to select its text, and let go over Wick Harbor, at (970, 650).
   - *Right answer:* Nothing is laid. README.md says that Enter lays the keyboard's line, and this drag didn't begin at the depot or a road.
   - *What it did:* It laid the line, and a second leg east across the lake toward Wick Harbor, which no draft or hint had shown. That left "Crew: 4 hours", with "The crew ran out of hours". Letting go away from any road lays just the 17-hour line.
2. **One straight line can lay the same stretch twice, and charge for both.**
   - *Input:* Open `/?winter=2&day=20` and pause. Drag from (588, 438) to (512, 382), which leaves 104 hours, and then from (496, 439) to (478, 283).
   - *Right answer:* At most one stretch joins (491, 394) to (512, 382), which leaves 96 hours. README.md says that a new road "isn't laid along another".
   - *What it did:* It laid that stretch out and back, as numbers 105 and 106, and left 95 hours. They look like one road, but each has its own 20.3 t of ice and its own wear. It's rare: 4 of the 25,000 random winters had such a pair, and 2 more had a stretch that lay wholly along others.

### For the owner to decide
These look deliberate, and README.md names them or gives the rule behind them. Each was tried, and could hurt a player.
- **A truck can block an undo that the ticket allows.** In winter 1, lay case 4's road to Marten Cove and let the game run. The button is disabled from 04:00 on day 3 until the 48 hours are up, so the last six are lost. The ticket makes no exception, but the spec says that every truck keeps its way back.
- **Trucks that meet where two stretches join aren't weighed together.** In `/?winter=2`, left to the foreman, trucks of 10.6 t and 5 t are both at (338, 710) at 03:00 on day 3. The stretches that they drive onto bear 13.8 t and 11.6 t. It happens twice in each of winters 1 and 2. Roads that cross with no junction aren't added up either, though that's rare: in `/?winter=3&day=20`, drag from (650, 690) to (690, 570).
- **The dispatcher can miss a second road, even when there are only two.** Given a quick ice road that bears 6.5 t and a slower one that bears 8.9 t, it sends nothing, though with the slower one alone it sends 3 crates of fuel. In winter 4, draw from the depot to Loon's End at the start, and wait for 8 crates. Up to early on day 30, trucks wait for about a day with "No road was found", while a trip of 8 could be booked.
- **A late truck keeps a timely one at home.** On day 5, a village with one crate of fuel due on day 12 has a sign for day 7. With a least load of 6, nothing is sent over an open road that takes 2 crates. Without the late crate, those 2 leave at once.
- **A line that's wholly on land can get ice in it,** by joining an ice road that it passes, and then it's cut in the thaw. In `/?winter=1&day=20`, drag from Marten Cove, at (690, 310), to (610, 470). The hint doesn't mention it. That befell about 2% of the dry lines that were tried from the depot and the villages.

### What's called proved
- Rule 5 said too much. No claim ties a stretch's opening to its plow. In a scratch copy, game.stet still proved with every road open at once, and also with the plowing time left out of the ice's test.
- survey.stet still proved when it called every piece land. Its claim only says that ice isn't rated below a current that was read.
- Rule 6 included how often a spring is warmed, and what the forecast shows, which no claim covers.

## 2027-01-09, at c33000f
A second review of the same code, which looked where the first didn't. One more bug was found. Nothing panicked, and no proved rule was seen to fail.

**Tried.** About 18,000 curved lines in 400 winters, each of which joined its two ends, and every straight line between two sites in the springs of winters 1 to 12. In 300 winters of random lines, undos and rests, the weight on the ice, the count of crates and the signs were checked at every tick. The cabins were counted in 300 winters, and the dispatcher's choice of route was checked against the villages' needs in 410. The built page gave the same figures as the native code in 40 winters. In Chromium: a finger held down as the winter ends; the help, Escape, Enter and the right button during a drag; letting go over a sign; keys behind a dialog; a scribble of 1,800 moves; sorting the report; building and undoing after the end, and with the GPU lost; memory over twelve new winters; and small and sideways windows. Nothing ran on a real GPU or a real phone.

Positions, lines and the window are as above.

### Bug
1. **A line that follows a melted road is laid with open water in it, and nothing says so.**
   - *Input:* Open `/?winter=2&day=36` and pause. Drag from the depot, at (290, 750), to Little Ember, at (530, 670). The line crosses an inlet, where the foreman's road has melted.
   - *Right answer:* The hint warns of the water. README.md says that it "warns of any thin ice or open water on the line". An earlier ticket (ec3b175) excuses a line that only traces a road, but this one lays four stretches.
   - *What it did:* The hint said just "11 km, for 34 hours of the crew's work". Letting go took those hours, gave no message, and sent a plow out on the far side of the inlet. The link at (332, 716) is "Open water", so no crate ever gets through. A line that goes well south of the inlet still delivers 11. On days 28 to 38 of winters 1 to 12, 36 of the 2,193 lines between sites that were laid with no warning left no way through that bore an empty truck.
   - *It also befalls a line that's wholly on land,* which is how a player would get around a melted road. In `/?winter=24&day=36`, drag from the depot, at (310, 830), to Pike's Rest, at (390, 510). That takes 21 hours, again with no warning or message, and the new road begins in open water at (313, 693). The first review's dry line was cut later, by the thaw. This one is cut as it's laid.

### For the owner to decide
Each was seen, and could hurt a player, but breaks no rule that's written down.
- **The dispatcher can send a needed load by a route that's too slow, when another would be in time.** In winter 1, drag from the depot to Loon's End, at (730, 850), at the start, and let the game run. At 10:40 on day 14 it sends Pike's Rest 12 crates, which arrive at 05:50 on day 17, so day 16 is a hard night there. It had also found a safe trip with 5 fuel and 4 flour, due at 17:00 on day 16. That happened 7 times in 210 winters with one line of the player's, and never in 200 with the foreman alone. README.md's limits don't name it.
- **A road that's drawn in short drags opens much sooner, for the same hours.** Each drag gets its own plow at once, even where no plow has yet come. In winter 1, at the start, one drag from the depot to (190, 330) opens at 18:20 on day 2. Five drags of 100 units along that line put out five plows, and it opens at 18:20 on day 1. Both take 64 hours.
- **On a small phone that's held sideways, the panels hide most of the map.** At 740 by 360, with a touch screen, they leave a strip 81 pixels high. The hint says to drag from the depot, which is under the toolbar. Tap a stretch, and its card covers that strip too. 667 by 375 is much the same.
