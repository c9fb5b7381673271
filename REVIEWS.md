# Reviews

## 2027-01-08, after standing orders (77631db)

I found one bug, which needs two tabs, and none in the rules or the money.

**Tried in Chromium:** eight lawns and 55 staff with every switch on, from autumn to the next summer, which ended just as in the native rules; eight complaints in one evening; a game in its sixteenth year, on a phone's screen; double presses on hiring, selling, signing, buying hay and giving up; going back to spring twice; shortcuts under a dialog; full storage; a save cut short; and two tabs. **Tried natively:** losing every client in one night, and 3,000 random teams with their shelters moved daily, none of which got stuck.

### Bug: "Start over" erases a company that the question wasn't about

- **Input.** In tab A, press Handbook and then Start a new company, and leave the question open. In tab B, start a new company and play it to Summer 3. Go back to A, where the old question still shows, and press Start over.
- **Right answer.** B's company survives. The question says "This company and its books will be lost", and was asked about a company that has already gone. README.md says that the other tab "pauses and follows", and the question about giving up a client does go when the company is replaced.
- **What it did.** B's company (Summer 3, $151.80) was replaced in both tabs by a third (Spring 1, $60). No copy was left in storage.
- The notice of a folded company does the same. Leave its question open in A, press Go back to last spring in B and play on, and A's Start over erases the rescued game.

### For the owner to decide

README.md allows each of these, but they could hurt a player. I set the cash by hand for the first three.

1. **In winter, the forecast leaves out refunds that fall due at the thaw.** On Winter 7, with $500 in cash and $1,368.84 owed, it said "Your cash covers it, with $423 to spare." The next morning the cash was $0. Should the Winter desk mention what's owed?
2. **A standing order that can't be paid for is skipped without a word.** On that same morning, Student House kept five tall squares in reach with its switch on, and nothing said why. Should its panel say so?
3. **Last spring may be past saving.** A company with no clients and 13 staff reached Spring 1 with a tab of $5.20, and folded on Spring 4. Going back returns to that morning, with nothing to sell and no way to sign anyone, though the foreman still says "Shelters can be sold". Should an earlier spring be kept too?
4. **A standing order goes on shearing a lawn where nobody works.** With all staff in the shed, eight lawns cost $793 in 13 mornings, and earned nothing. Should it wait for a team?
5. **The winter bill can double during autumn.** With 55 idle staff eating from the loft, it went from $1,562 on Autumn 1 to $3,267 on Autumn 7. The page says that it can rise, but not by how much. Is that enough?

## 2027-01-08, a second look at the same code (22f3fed)

I looked where the review above didn't: at the foreman's advice, at real gestures, and at upgrades. I found one small bug, and no lost data or wrong sums. The bug above is still open.

**Tried in Chromium, on the built site and in real time:** dragging staff with the clock running, and as the renewals open; moving them by keys and by taps; double presses that open or close a dialog; screens from 320 pixels wide, and a phone on its side; about 4,000 random clicks, taps, drags, keys and reloads, with no error; 25 reloads of a paused game, each of which kept the same company; blocked storage; dark mode and reduced motion; and over a year at 8× with 56 staff. Games saved by builds of 3107fff and 970af92 loaded with the same date, cash and winter bill, and an old build's tab that was left open didn't overwrite the new one's save. **Tried natively:** reading the foreman's advice each morning, in the first autumn of eight games.

### Bug: with a full loft, the foreman says that hay would shrink the winter bill

- **Input.** Buy all the hay that's needed in summer, as he advises, and be short of the winter bill in autumn. The thrifty manager of balance.tests gets there on Autumn 1 with seeds 2, 3, 4 and 5. With seed 2, the Winter desk shows "110 helpings in store, of the 104 needed", and $0 for hay that isn't in the loft.
- **Right answer.** He doesn't suggest hay. The bill is all cucumbers, so a bale can't shrink it, and only takes cash from a company that's already short. Hay can't be sold back.
- **What it did.** He said "We're $315.30 short of the winter bill. Hay would shrink it, and new mouths would swell it." I bought three bales at $13. The bill stayed at $369.20, the shortfall grew to $354.30, and he gave the same advice after each.

### For the owner to decide

1. **In winter, the foreman doesn't warn that the company is about to fold.** The reckless manager (seed 1) had $33.90 on Winter 3, with a $170 breakfast to come, and he said "Nothing to do but eat." It folded next morning. He mentions selling shelters only once there's a tab, and a large staff goes from no tab to past $40 in one breakfast. The Winter desk does show the shortfall. In autumn, one lawn with no team also silences his warning. Should it come first?
2. **On a phone on its side, a swipe to scroll buys or moves the shelter in hand.** At 844 by 390 the canvas is taller than the screen. After pressing Hutch, I swiped to reach the top rows, and paid $30 for a hutch where my finger lifted. After picking up an igloo in the top row, I swiped to reach Sell, and that moved the igloo and let go of it. Should the canvas fit the screen's height?
3. **Staff who are dropped on a lawn's picture go to whichever team is level with the pointer.** Pip & Wheek, dragged from Teams onto the middle of Rose Cottage's picture, went to Number 14, which I'd given spare pens. The board does show the gap there. Should a drop outside the board do nothing?
4. **Two refusals are badly explained.** A tap on a grayed shelter button shows no reason on a touch screen, though a mouse or the keyboard gets a tip. And when full pens refuse a move by keys, the text for screen readers still says "Dropped Pip & Wheek, 1 of 3 in Number 14", beside the toast that says there's no room.
