# Reviews

## 2027-01-09, at 9dd4329
Two bugs were found, and both are small. Nothing panicked, and no proved rule was seen to fail.

**Tried.** The foreman alone played 7,500 winters, the first and last among them, and served every village in each. About 25,000 more were played with random lines, undos, floods, rests, favorites and least loads, looking for panics, doubled stretches and land roads over water. In Chromium: U after the slider, the switch and the help; the disabled button's tip; a new winter with a card open; the winter ending behind "Leave this winter?"; odd addresses; and the map and the report at 390 pixels. Nothing ran on a real GPU.

Positions are the map's, lines are straight, and the window is 960 by 600.

### Bugs
1. **Letting go of the mouse lays the keyboard's line, and carries it on to where the mouse is.**
   - *Input:* Open `/` and pause, with "Crew: 88 hours". On the map press Enter, and Up ten times. The hint says "10 km, for 17 hours of the crew's work". Press the mouse on the crates panel, as if to select its text, and let go over Wick Harbor, at (970, 650).
   - *Right answer:* Nothing is laid. README.md says that Enter lays the keyboard's line, and this drag didn't begin at the depot or a road.
   - *What it did:* It laid the line, and a second leg east across the lake toward Wick Harbor, which no draft or hint had shown. That left "Crew: 4 hours", with "The crew ran out of hours". Letting go away from any road lays just the 17-hour line.
2. **One straight line can lay the same stretch twice, and charge for both.**
   - *Input:* Open `/?winter=2&day=20` and pause. Drag from (588, 438) to (512, 382), which leaves 104 hours, and then from (496, 439) to (478, 283).
   - *Right answer:* At most one stretch joins (491, 394) to (512, 382), which leaves 96 hours. README.md says that a new road "isn't laid along another".
   - *What it did:* It laid that stretch out and back, as numbers 105 and 106, and left 95 hours. They look like one road, but each has its own 20.3 t of ice and its own wear. It's rare: 4 of the 25,000 random winters had such a pair, and 2 more had a stretch that lay wholly along others.

### For the owner to decide
These look deliberate, and README.md names them or gives the rule behind them. Each was tried, and could hurt a player.
- **A truck can block an undo that the ticket allows.** In winter 1, lay case 4's road to Marten Cove and let the game run. The button is disabled from 04:00 on day 3 until the 48 hours are up, so the last six are lost. The ticket makes no exception, but the spec says that every truck keeps its way back.
- **Trucks that meet where two stretches join aren't weighed together.** In `/?winter=2`, left to the foreman, trucks of 10.6 t and 5 t are both at (338, 710) at 03:00 on day 3. The stretches that they drive onto bear 13.8 t and 11.6 t. It happens twice in each of winters 1 and 2. Roads that cross with no junction aren't added up either, though that's rare: in `/?winter=3&day=20`, drag from (650, 690) to (690, 570).
- **The dispatcher can miss a second road, even when there are only two.** Given a quick ice road that bears 6.5 t and a slower one that bears 8.9 t, it sends nothing, though with the slower one alone it sends 3 crates of fuel. In winter 4, draw from the depot to Loon's End at the start, and wait for 8 crates. Up to early on day 30, trucks wait for about a day with "No road was found", while a trip of 8 could be booked.
- **A late truck keeps a timely one at home.** On day 5, a village with one crate of fuel due on day 12 has a sign for day 7. With a least load of 6, nothing is sent over an open road that takes 2 crates. Without the late crate, those 2 leave at once.
- **A line that's wholly on land can get ice in it,** by joining an ice road that it passes, and then it's cut in the thaw. In `/?winter=1&day=20`, drag from Marten Cove, at (690, 310), to (610, 470). The hint doesn't mention it. That befell about 2% of the dry lines that were tried from the depot and the villages.

### What's called proved
- Rule 5 said too much. No claim ties a stretch's opening to its plow. In a scratch copy, game.stet still proved with every road open at once, and also with the plowing time left out of the ice's test.
- survey.stet still proved when it called every piece land. Its claim only says that ice isn't rated below a current that was read.
- Rule 6 included how often a spring is warmed, and what the forecast shows, which no claim covers.
