# The Guinea Pig Lawn Company

A game in a web page. You run a mowing business whose staff eat the job, work only beside their friends, and come running whenever someone opens a refrigerator. Work your way from Rose Cottage up to the Palace and its Royal Warrant, without going broke in the snow.

It's written in Stet, whose pages are experimental. It has only been tried in Chromium.

    stet run --watch    # serves it at http://127.0.0.1:8080, and needs Node 22.15 or later
    stet prove          # proves the claims
    stet test           # runs the tests, of which the page's need Chromium
    stet release        # writes the site to site/dist

## How to play

Press **Play**. A day takes twenty seconds, a season seven days, and you can give orders at any time. Pip, the foreman, says what's most worth doing next, and the **?** opens the handbook.

- **Shelters** are bought under the canvas, where a grayed button says why when it's pressed. Drag one to move it, or click it to pick it up or sell it. The arrow keys and Enter do the same. On a touch screen, a swipe up or down scrolls the page, and only a tap puts down the shelter in hand. A finger drags one by setting off sideways.
- **Shear** the tall patches, or switch on **Shear every morning** to have it done for you.
- **Hire** staff who get along, and drag them between **Teams**. A pen holds four.
- New **Clients** call as your count of squares grows.
- Keep each client's promise, and choose next year's terms in winter, under **Clients**.
- Buy hay in summer, and keep enough cash for the **Winter** bill.

The game is saved in the browser each morning and evening, and at every order and pause. If it's open in two tabs, the one that saved last takes over, and the other pauses and follows it. A tab that missed that save catches up when it would next have saved, and drops whatever it did meanwhile. When a tab takes up another's save, any question that it was asking goes away unanswered.

## Contracts

A contract promises a share of the lawn's squares an evening, rounded up. The client pays for each evening's exact count, at the contract's rate.

| Terms | Promise | Share of the client's usual rate |
|-|-|-|
| Trial | 30% | 100% |
| Tidy | 30% | 60% |
| Smart | 60% | 100% |
| Immaculate | 80% | 120% |

- **Trial.** Every new contract is on Trial until the next winter begins, when it becomes Tidy.
- **Renewals.** On winter's first morning the clock pauses and the renewals are shown. In winter, and only then, a contract that isn't on Trial can be switched among the other three terms, and any contract can be given up, after a question.
- **Reviews.** After the last inspection of spring, summer and autumn, each client compares the season's count with seven times the promise, unless it's the season of signing. Reaching it clears any complaint. Falling short brings a complaint, and a refund of the contract's rate for each missing square.
- **Refunds** are paid each morning after breakfast, as far as the cash goes, and never in winter. The rest stays owed, even to a former client. It's no part of the food tab, and blocks no order.
- **Losing a client.** A second complaint running ends the contract that night. Whether it's lost or given up, its team goes to the shed, its shelters are sold for half, and its pens are gone. The client can be signed afresh once a whole spring, summer or autumn has passed without us. Reputation and the Warrant stay.
- **An older save** loads as if every client had been signed that day, so its season's count starts from nothing.

These details weren't specified:

- A lost client's shelters are sold on the old day's page, so the money is there for breakfast, and then for refunds.
- Until winter begins, the forecast sets aside every refund that's owed. That includes Autumn 7, though what's owed then isn't paid before the thaw.
- A client is falling behind if the promised count, on each evening that's left, would no longer satisfy the review. The foreman says so ahead of his other advice, and not in place of it.
- The hay reminder comes first on Summer 1 and Summer 7, unless work has stopped or there's a tab. On other days it waits until there's nothing else to say.
- The renewals can be read in any season, and come back if the page is reloaded before winter's first day has begun to play.

## Standing orders

Each client's lawn has a switch, **Shear every morning**. It's off for a new contract and in an older save, lasts through winter and any change of terms, and ends with the contract. Turning it on or off is free in any season, and cuts nothing.

Each morning, after the night's growth and before the first bite, a lawn whose switch is on is sheared just as the Shear button would do it: every tall square in reach goes to 6 cm, for 50 cents, under Other in the books. That happens at most once a day. The lawn's panel says what was cut for the rest of that day, and **Clients** shows which lawns have it on.

The ticket didn't say what happens when cash is short, so the older rules decide:

- Breakfast comes first, then refunds, and then the shears. Shearing never goes on the tab, so it can't fold the company that morning.
- Like the button, a standing order shears the whole lawn or none of it. A lawn that the cash won't cover is left until the next morning, with its switch still on, and its panel says nothing of shearing.
- Lawns take their turns in the order of their tabs, which is the order of signing. One that's left doesn't hold up a cheaper one after it.
- The winter bill is still just food, and leaves out any shearing at the thaw.

## The foreman and winter

- **A shortfall.** Throughout autumn and winter, if the Winter desk shows one, he gives that figure. In autumn it follows any client who is falling behind and any stopped work, of which he names the first lawn, as he does in other seasons. In winter he adds that shelters can be sold and, if it's over $40, that the company will fold.
- **A tab.** His warning about a tab takes the place of both the shortfall and the stopped work.
- **Hay** is suggested only if one more bale would take more off the winter bill than it costs. Any amount can still be bought.
- **Selling shelters** is suggested only if there's one to sell, on any lawn.

## The rules, and how each is checked

A company changes in just two ways. A *tick* is one step of the clock (`Company.advance`), and an *order* is something that the player does, such as hiring or shearing (`Company.carry_out`). The proofs below are about those two, and so cover every lawn and every team. The gaps that several rules share are listed after the table.

| Rule | Proved | Only tested |
|-|-|-|
| Bonded companions are never sent to different lawns. | Wherever a guinea pig is, in any season, its companion is too. Those who are hired together are bonded, and no bond ever changes. Sending a pair or a single to another team moves them, and nobody else. | That Teams and the lawn's crew list show this. |
| Every animal is fed daily, before other spending. | A day opens with breakfast. Any refund comes after it, then any standing order's shearing, and nothing else is bought. Every guinea pig gets a cucumber. Any who took no bite yesterday gets hay too, and in winter all do. The hay comes from the loft while it lasts, and breakfast costs exactly the price of the rest and of the cucumbers. No order takes a breakfast back, puts the company in debt, or adds to its debt. Newcomers and the founders count as fed on their first day, at no cost. | That from the last evening of autumn, the winter bill is what winter then costs. |
| Each grazes the tastiest patch within reach of shelter. | A square is grazed only by one of that lawn's team who is standing on it. Each bite takes a centimeter, and nobody takes two in a tick. A square that's bitten was in reach and not tall, and nothing tastier is left in reach when the tick ends. In working hours, with the kitchen quiet, anyone with a friend on the team makes for such a square, and chews if the friend stays beside it. Otherwise only shears and the seasons shorten grass. | How far each design of shelter reaches, the pace of eating, and that a team does in the end eat it all. |
| They work only beside their friends. | No bite is taken unless a friend at the same lawn is within one step, as the tick begins or as it ends. Friendship is mutual, companions are always friends, and otherwise it goes by the tempers. | That a rival halves the pace. |
| They come running for the fridge, and for a squeal. | While either is heard at a lawn, nothing is grazed there, and everyone there is at the door or gets nearer to it with each tick. The order to open the fridge opens it, and each noise lasts its full time, unless the day ends or the fridge is opened afresh. A squeal comes only from someone chatty who is grazing at the kitchen end, and a lawn has at most one a day. Each morning starts quiet. | When clients open their fridges, that anyone does squeal, where the door is, and that the team gets there in time. |
| Clients pay for the exact count of squares at their height. | Within a day, the clock changes the cash only at the evening's inspection, and by each contract's rate times the count of squares at the height that this client asks for. No client is signed twice, and none pays in winter. Cash always equals what the books add up to. | That a fresh lawn has its garden's squares. |
| A client is refunded for exactly the missing squares, once, and never ahead of breakfast or with borrowed money. | Each inspection adds its count to the season's, which starts from nothing each season, and no order changes it. What's owed grows only at a review, and by each contract's rate times the squares by which the season fell short of its promise. The season of signing isn't reviewed. What's owed falls only in the morning, outside winter, by as much as the cash after breakfast covers, and the cash falls by the same. No order pays or forgives any. | That what's owed blocks no order, the winter forecast, and the past counts that the renewals show. |
| Terms change only in winter, and a contract ends only by two complaints running or by choice in winter. | A client who is signed starts on Trial with no complaint, and a Trial becomes Tidy as winter begins. Otherwise only a renewal changes terms, in winter, and neither to Trial nor from it. Only a review brings or clears a complaint. A contract ends on the night of its second complaint running, and otherwise only if it's given up in winter. | That the page asks before giving up a client, how long a former client stays away, and how Rose Cottage and an older save's clients start. |
| Losing a client never loses a guinea pig, parts companions or skips a meal. | The rules above on companions and breakfast hold through it. The client's whole team goes to the shed, which has room for all, and nobody else moves. A lost client's shelters bring in half their price. | What the shelters bring in when a client is given up, and that reputation and the Warrant outlast a lost client. |
| A standing order cuts only squares that the Shear button would, and exactly those are paid for. | In the morning a lawn is either just as the night's growth left it, or has every tall square in reach at 6 cm and the rest untouched, which is also what the button does. The books have 50 cents under Other that day for each square that was cut, and the cash falls by the same. A standing order never spends on credit, while a refund is owed, or in winter. A lawn whose switch is on starts the day with tall squares in reach only if the cash that's left wouldn't cover them. | Which lawn goes first when cash is short, and what the panel and Clients show. |
| A standing order shears a lawn at most once a day, and never one whose switch is off. | It shears only between one day and the next, and only where the switch was on as the night began. Only the player moves the switch, and doing so cuts nothing. A client who is signed starts with it off. The count of squares sheared that morning stays the same all day. | That the switch is free and allowed in any season, that the shed has none, that it's saved, and that it's off for the first Rose Cottage and in an older save. |

It's also proved that:

- An order takes exactly its price from the cash, and a refused one changes nothing. No order changes who counts as having grazed, and only buying hay adds to the loft.
- Everyone belongs to the shed or to a current client's team. No team is larger than its pens hold.
- Nobody is let go. Once a company has folded, the clock changes nothing.
- The books have one line for each day.
- In autumn and winter, until the company folds, the foreman's words give any tab, or else any shortfall in the winter forecast. The forecast itself, the way that dollars are written, the rest of his advice and that the page shows it are only tested.
- The page asks for a save after every order that's carried out, and only its clock plays ticks.
- **Start a new company** erases the game only after the player has said yes to a question. That the question goes when another tab's game takes this one's place is only tested.
- **Go back to last spring** works only once the company has folded.

**Where the proofs stop.** These are only tested:

- That each button, switch and drag gives the right order, for the right lawn, that scrolling gives none, and that a grayed button gives its reason. Touch has been tried only on Chromium's emulated screen.
- Which orders are allowed and which are refused. The proofs say what an order does once it's allowed.
- The prices of food and of each order, including what the Shear button charges, and each client's usual rate and height.
- How many a pen holds, and the debt at which a company folds.
- That a shelter or a pen that's paid for arrives and stays, and that a shelter that's sold goes.
- How fast grass regrows, the weather, the calendar, reputation and the Royal Warrant.
- That a save is really written, and never over a game that this tab hasn't seen, and that going back restores the right spring.

The page also replaces the whole company without asking, when another tab saves or a save can't be read, and no proof says when that's right. The proofs say nothing about a tick or an order that crashes, and those about the page rest on Stet's experimental model of one. A new plain function in company.stet could change a company in a third way, though no other module can.

**Checked at run time.** A save is tested against the claims on the company, its roster and its books as it's read. One that breaks any is set aside, and the player is told so and gets a new company. So a lawn set to the wrong height, a missing position or a posting to an unsigned client is refused, but a save that's been edited within the rules, say to mow a lawn, is taken up. Guards check that each garden fits in 99 squares a side, and that no count or sum overflows, which only an edited save could bring about.

**The browser.** What the page draws isn't proved. Its tests read back the figures, the lists and some of the canvas's colors. The sound is run by the tests, but nobody has listened to it. Whole games are played too, in which a thrifty manager wins within four years, whether or not they renew on better terms, and a reckless one folds.

The proofs are about the source, and players get JavaScript, which Stet 56 can get wrong. There, `x == some(:first)` gives the wrong answer if `:first` is the first case of a variant whose other cases hold values. So a script refuses that form, and runs all of the rules' tests as JavaScript. Page tests also give every kind of order in Chromium, let time pass, and check that the whole company is the same as in the native rules.

## What the brief left open

- **Food is never refused.** When the cash runs out it goes on a tab, and nothing else can be bought. If the tab passes $40 the company folds, after that breakfast, and you can go back to the last first morning of spring that it survived.
- **The commitment** is the contract's promise (see Contracts), and the staff, of whom nobody is ever let go.
- **A newcomer's first breakfast is free,** since they were fed at the rescue.
- **The winter bill uses today's loft,** and the page says so. Idle staff may eat some of that hay before the snow.
- **Edited saves** that keep the rules are taken up, and need nothing more.
- **Tastiest** means dandelion, clover, ryegrass, then fescue. Staff stop at the client's height, but take one bite too many of clover when there's nothing else. Grass is tall at 8 cm, and shears bring it back to 6.
- **A rival on the team** halves a guinea pig's pace. The four tempers decide who is a friend and who a rival.
- **A squeal** is a false alarm from someone chatty who is grazing in the two columns nearest the kitchen. A team falls for one a day.
- **In winter** the grass dies back, so no square is paid for, and the staff live in the shed. Every lawn starts afresh in spring.

## The code

| Folder | What it has |
|-|-|
| site/src/rules | The game, with no vars or views. Start at company.stet, then grazing.stet and orders.stet. The five files of promises state the rules for the prover, apart from the code. |
| site/src/art | Painting on the canvas. Start at scene.stet. |
| site/src/ui | The state and the views. Start at game.stet. |
| test | The script that tries the rules as JavaScript, which `stet test --scripts` runs. |
| saved | The layout of a saved game. Run `stet accept` after changing it. |

The page uses Stet's look, icons, tabs, dialogs, toasts, tooltips, shortcuts, extra/sortable and extra/data_table. It leaves out extra/zoomable, since a garden always fits and a drag on it moves a shelter; extra/panes, since the canvas has a fixed shape and the office takes the rest; and menus, since its one choice is a short plain list. The renewals aren't a data table, since each choice of terms is one button.
