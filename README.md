# The Guinea Pig Lawn Company

This is a game in a web page. You run a mowing business whose staff eat the job, work only beside their friends, and come running whenever someone opens a refrigerator. The aim is to work your way from Rose Cottage up to the Palace and its Royal Warrant, without going broke in the snow.

## Running it

The game is written in Stet, whose pages are experimental, and it has only been tried in Chromium. Run these commands from this folder.

    stet run --watch    # serves it at http://127.0.0.1:8080, and needs Node 22.15 or later
    stet prove          # proves the claims
    stet test           # runs the tests, of which the page's need Chromium
    stet release        # writes the site to site/dist

## Your first day

You begin with $60, two guinea pigs and one client. The staff only graze near shelter, and their igloo reaches 21 of the lawn's 43 squares.

1. Press **Hutch**, under the garden, and click the third square of the third row. That leaves $30, and the Lawn desk says "36 of 43 squares are within reach of shelter."
2. Press **Play**. A day takes twenty seconds, and you can give orders at any time.
3. In the evening the client pays $0.60 for each square that's exactly 3 cm high. The count is usually about 20, and varies with when she opens her fridge.
4. When the date turns to Spring 2, press **Pause** and open **Books**. Breakfast has cost $0.80.

After that, **Shear** the tall patches, **Hire** staff who get along, drag them between **Teams**, and sign the **Clients** who call. Buy hay in summer, and keep enough cash for the **Winter** bill. Pip, the foreman, says what's most worth doing next, and the **?** opens the handbook.

## The rules

A company changes in just two ways. A *tick* is one step of the clock, and an *order* is something that the player does. What's proved below holds for every tick and every order, on every lawn. Everything else is only tested.

### Staff

These rules are proved.

- Those who are hired together are bonded for good, and are always in the same place. Sending a pair or a single to another team moves nobody else.
- Nobody is let go. Everyone belongs to the shed or to a current client's team, and no team is larger than its pens hold.
- Friendship is mutual. Companions are always friends, and for others it goes by their tempers.

It's only tested that a pen holds four, that a rival on the team halves a guinea pig's pace, and that the staff spend the winter in the shed.

### Grazing

These rules are proved.

- A guinea pig bites only the square that it's standing on, at its own lawn, with a friend within one step as the tick begins or ends. It takes at most one bite a tick, of one centimeter.
- A square that's bitten was within reach of shelter and not yet tall, which is 8 cm. Nothing tastier is left in reach when the tick ends.
- Dandelion is the tastiest, then clover, ryegrass and fescue. Staff stop at the client's height, but take one bite too many of clover when there's nothing else.
- In working hours, with the kitchen quiet, anyone with a friend on the team makes for a tastiest square, and chews if the friend stays beside it.
- Otherwise only shears and the seasons shorten grass. It dies back in winter, and starts afresh in spring.
- While a fridge or a squeal is heard at a lawn, nothing is grazed there, and the whole team is at the door or getting nearer. The order to open the fridge opens it. Each noise lasts its full time, unless the day ends or the fridge is opened afresh.
- A squeal is a false alarm from someone chatty who is grazing in the two columns nearest the kitchen. A lawn has at most one a day, and each morning starts quiet.

How far each shelter reaches, how fast grass is eaten and regrows, and that a team does eat it all are only tested. So are the gardens' layouts, when fridges open, that anyone does squeal, and that the team reaches the door in time.

### Food and money

These rules are proved.

- A day opens with breakfast. Refunds come next, then standing orders, and nothing else is bought.
- Every guinea pig gets a cucumber. Any who took no bite yesterday gets hay too, as all do in winter. Hay comes from the loft while it lasts, and breakfast costs exactly the price of the rest. The founders and any newcomer count as fed on their first day, at no cost.
- Food is never refused, so when the cash runs out it goes on a tab. No order starts a tab, adds to one, or takes a breakfast back.
- An order takes exactly its price, and a refused one changes nothing. No order changes who has grazed, and only buying hay adds to the loft.
- Each evening, a client pays the contract's rate for every square at exactly the height that they ask for. Within a day, the clock changes the cash in no other way. No client is signed twice, and none pays in winter.
- The books have one line for each day, and always add up to the cash.
- Once a company has folded, the clock changes nothing. Only then does **Go back to last spring** work.

These rules are only tested.

- While there's a tab, nothing else can be bought. If a breakfast takes it past $40, the company folds.
- Going back restores the last first morning of spring that the company survived. That spring may itself be past saving.
- The winter bill is the cost of food from the first snow to the thaw, without any shearing. It goes by today's loft, so idle staff who eat that hay can double it during autumn. From autumn's last evening it's exact.
- Until winter begins, the forecast also sets aside every refund that's owed, even on Autumn 7. In winter, it leaves out the refunds that fall due at the thaw.

### Contracts

A contract promises a share of the lawn's squares each evening, rounded up. A season is seven days.

| Terms | Promise | Share of the client's usual rate |
|-|-|-|
| Trial | 30% | 100% |
| Tidy | 30% | 60% |
| Smart | 60% | 100% |
| Immaculate | 80% | 120% |

These rules are proved.

- A client who is signed starts on Trial, with no complaint. A Trial becomes Tidy when the next winter begins.
- Otherwise terms change only by a renewal, in winter, and neither to Trial nor from it.
- Each evening's count is added to the season's, which starts from nothing, and which no order changes.
- After the last count of spring, summer and autumn, the client reviews the season, unless it's the season of signing. A total of seven times the promise clears any complaint. Less brings a complaint, and a refund of the contract's rate for each missing square.
- Only a review brings or clears a complaint, or adds to the refunds that are owed.
- Refunds are paid each morning, as far as the cash goes, and never in winter. The rest stays owed, even to a former client, and no order pays or forgives any.
- A contract ends on the night of its second complaint running, and otherwise only if it's given up in winter. Its whole team goes to the shed, which has room for all, and nobody else moves.
- A lost client's shelters are sold for half on the old day's page, so the money is there for breakfast.

These rules are only tested.

- Rose Cottage starts on Trial too. Other clients call as your reputation grows, which counts every square that's been paid for. Nine squares in ten at the Palace win the Royal Warrant.
- On winter's first morning the clock pauses and the renewals are shown, with the year's counts. They come back on a reload until that day has begun to play, and can be read under **Clients** in any season.
- The page asks before it gives up a client, whose shelters are then sold for half too.
- What's owed in refunds is no part of the tab, and blocks no order.
- A former client can be signed afresh once a whole spring, summer or autumn has passed. Its pens are gone, but your reputation and any Warrant stay.

### Shearing

Each client's lawn has a **Shear** button, and a switch for a standing order, **Shear every morning**. These rules are proved.

- Shearing brings every tall square in reach to 6 cm, and touches no other.
- A standing order shears at most once a day, between the night's growth and the first bite, and only if its switch was on as the night began. It shears the whole lawn or none of it.
- It costs 50 cents for each square that's cut, under Other in that day's books. It never spends on credit, while a refund is owed, or in winter.
- A lawn whose switch is on is left only if the cash won't cover it, so a standing order goes on shearing where nobody works.
- The switch is off when a client is signed, and only the player moves it, so it outlasts winter and any change of terms. Moving it cuts nothing.
- The count of squares that were sheared that morning stays the same all day.

These rules are only tested.

- The button costs 50 cents a square too. The switch is free in any season, and is off at first for Rose Cottage. The shed has none.
- When cash is short, lawns take their turns in the order of signing, and one that's left doesn't hold up a cheaper one.
- The lawn's panel says what was cut that morning, and says nothing of a lawn that was left. **Clients** shows which switches are on.

### The foreman

It's proved that in autumn and winter, until the company folds, his words give any tab, or else any shortfall in the winter forecast. The forecast itself, the way that dollars are written and these rules are only tested.

- He begins with any client who is falling behind, and goes on to his other advice. A client is behind if the promised count, on each evening that's left, would no longer satisfy the review.
- A warning about a tab takes the place of that other advice. Otherwise he names the first lawn where work has stopped, and in autumn follows that with any shortfall. In winter he says if the shortfall will fold the company.
- His reminder about hay comes next on Summer 1 and Summer 7. On summer's other days it waits until there's nothing else to say.
- He suggests hay only if one more bale would take more off the winter bill than it costs, though any amount can be bought. He suggests selling a shelter only to meet a tab or a shortfall that's left in winter, and only if there's one to sell.

### Controls

These rules are only tested, and touch has been tried only on Chromium's emulated screen.

- Drag a shelter to move it, or click it to pick it up or sell it. The arrow keys and Enter do the same.
- On a touch screen, a swipe up or down scrolls the page, and only a tap puts down the shelter in hand. A finger drags one by setting off sideways.
- A grayed button says why when it's pressed. An offer that can't be signed gives its reason underneath.
- Staff who are dropped outside the board go to the team that's level with the pointer. A move that's refused is still read out as "Dropped" by a screen reader.

### Saving

It's proved that the page asks for a save after every order that's carried out, and that **Start a new company** erases the game only after the player has said yes. These rules are only tested.

- The game is also saved in the browser each morning and evening, and at every pause.
- If it's open in two tabs, the one that saved last takes over. The other pauses and follows, and any question that it was asking goes unanswered.
- A tab never writes over a game that it hasn't seen. If it missed a save, it catches up when it would next have saved, and drops whatever it did meanwhile.
- A save from before contracts loads as if every client had been signed that day, and one from before standing orders has every switch off.

Each save is checked as it's read, against the claims on the company, its roster and its books. One that breaks any is set aside, and the player is told so and gets a new company. A save that's been edited within the rules, say to mow a lawn, is taken up.

## Where the proofs stop

The proofs say what an order does once it's allowed. Which orders are refused, and that each control gives the right order, are only tested. So are the prices, each client's rate and height, the weather, the calendar, the Royal Warrant, and that a shelter or a pen that's bought or sold really comes or goes.

It's proved that only the page's clock plays ticks. The page replaces the company without asking when another tab saves or a save can't be read, and no proof says when that's right. The proofs about the page rest on Stet's experimental model of one, and none says what it draws. The tests read back its figures, its lists and some of the canvas's colors. They run the sound, but nobody has listened to it. They also play whole games, in which a thrifty manager wins within four years, with or without better terms, and a reckless one folds.

No proof covers a tick or an order that crashes. Checks at run time see that each garden fits in 99 squares a side and that no sum overflows, which only an edited save could bring about.

The proofs are about the source, and players get JavaScript, which Stet 56 can get wrong. There, `x == some(:first)` gives the wrong answer if `:first` is the first case of a variant whose other cases hold values. So a script refuses that form, and runs the rules' tests as JavaScript. Other tests give every kind of order in the page, and check that the company comes out the same as in the native rules.

## The code

| Folder | What it has |
|-|-|
| site/src/rules | This is the game, with no vars or views. Start at company.stet, read a day in company_day.stet, and go on to grazing.stet and orders.stet. |
| site/src/rules/specs | These state the rules for the prover. They're kept apart from the code that they check, so that one slip can't be in both. |
| site/src/art | This paints the canvas. Start at scene.stet. |
| site/src/ui | This has the page's state and views. Start at game.stet, which holds the company in play. save.stet guards its save, and clock.stet runs it. |
| test | This has the script that tries the rules as JavaScript, which `stet test --scripts` runs. |
| saved | This records the layout of a saved game. Run `stet accept` after changing it. |

A new plain function in company.stet or one of its two parts could change a company in a third way, though no other module can.

Each test is in the .tests file that's named for its subject. In site/src/rules, scenes.tests has the companies that tests start from, helpers.tests has the steps that they take, and company.tests sets a company's fields directly. The steps in a browser tab are in site/src/driver.tests.

The page uses Stet's look, icons, tabs, dialogs, toasts, tooltips, shortcuts, extra/sortable and extra/data_table. It leaves out extra/zoomable, since a garden always fits and a drag on it moves a shelter; extra/panes, since the canvas has a fixed shape and the office takes the rest; and menus, since its one choice is a short plain list. The renewals aren't a data table, since each choice of terms is one button.
