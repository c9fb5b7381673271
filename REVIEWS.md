# Reviews

## 2027-01-08, after standing orders (77631db)

I found one bug, which needs two tabs, and none in the rules or the money.

**Tried in Chromium:** eight lawns and 55 staff with every switch on, from autumn to the next summer, which ended just as in the native rules; eight complaints in one evening; a game in its sixteenth year, on a phone's screen; double presses on hiring, selling, signing, buying hay and giving up; going back to spring twice; shortcuts under a dialog; full storage; a save cut short; and two tabs. **Tried natively:** losing every client in one night, and 3,000 random teams with their shelters moved daily, none of which got stuck.

### Bug: "Start over" erases a company that the question wasn't about

- **Input.** In tab A, press Handbook and then Start a new company, and leave the question open. In tab B, start a new company and play it to Summer 3. Go back to A, where the old question still shows, and press Start over.
- **Right answer.** B's company survives. The question says "This company and its books will be lost", and was asked about a company that has already gone. README.md says that the other tab "pauses and follows", and the question about giving up a client does go when the company is replaced.
- **What it did.** B's company (Summer 3, $151.80) was replaced in both tabs by a third (Spring 1, $60). No copy was left in storage.
- The notice of a folded company does the same. Leave its question open in A, press Go back to last spring in B and play on, and A's Start over erases the rescued game.

### For the owner to decide

README.md allows each of these, but they could hurt a player. I set the cash by hand for the first three.

1. **In winter, the forecast leaves out refunds that fall due at the thaw.** On Winter 7, with $500 in cash and $1,368.84 owed, it said "Your cash covers it, with $423 to spare." The next morning the cash was $0. Should the Winter desk mention what's owed?
2. **A standing order that can't be paid for is skipped without a word.** On that same morning, Student House kept five tall squares in reach with its switch on, and nothing said why. Should its panel say so?
3. **Last spring may be past saving.** A company with no clients and 13 staff reached Spring 1 with a tab of $5.20, and folded on Spring 4. Going back returns to that morning, with nothing to sell and no way to sign anyone, though the foreman still says "Shelters can be sold". Should an earlier spring be kept too?
4. **A standing order goes on shearing a lawn where nobody works.** With all staff in the shed, eight lawns cost $793 in 13 mornings, and earned nothing. Should it wait for a team?
5. **The winter bill can double during autumn.** With 55 idle staff eating from the loft, it went from $1,562 on Autumn 1 to $3,267 on Autumn 7. The page says that it can rise, but not by how much. Is that enough?
