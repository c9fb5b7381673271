# The Guinea Pig Lawn Company

A game in a web page. You run a mowing business whose staff eat the job, work only beside their friends, and come running whenever someone opens a refrigerator. Work your way from Rose Cottage up to the Palace and its Royal Warrant, without going broke in the snow.

It's written in Stet, whose pages are experimental. It has only been tried in Chromium.

    stet run --watch    # serves it at http://127.0.0.1:8080, and needs Node 22.15 or later
    stet prove          # proves the claims
    stet test           # runs the tests, of which the page's need Chromium
    stet release        # writes the site to site/dist

## How to play

Press **Play**. A day takes twenty seconds, a season seven days, and you can give orders at any time. Pip, the foreman, says what's most worth doing next, and the **?** opens the handbook.

- **Shelters** are bought under the canvas. Drag one to move it, or click it to pick it up or sell it. The arrow keys and Enter do the same.
- **Hire** staff who get along, and drag them between **Teams**. A pen holds four.
- New **Clients** call as your count of squares grows.
- Buy hay in summer, and keep enough cash for the **Winter** bill.

The game is saved in the browser each morning and evening, and at every order and pause. If it's open in two tabs, the one that saved last takes over.

## The rules, and how each is checked

| Rule | Proved | Only tested |
|-|-|-|
| Bonded companions are never sent to different lawns. | No roster parts them, and wherever a guinea pig is, in any season, its companion is too. | That the board and the lawn's crew list show this. |
| Every animal is fed daily, before other spending. | In every state of the company, everyone is marked as fed today. A day opens by paying for breakfast, with at least a cucumber's price for each, and with nothing else bought. No order puts the company in debt or adds to its debt. | Who needs hay, and that the winter bill is what winter then costs. |
| Each grazes the tastiest patch within reach of shelter. | In a guinea pig's turn, the only change to the grass's height is a centimeter off the square it's on, which is in reach and as tasty as any that is. Tall squares have no taste. One with a friend on the team always aims for such a square, if there is one. | Which squares a shelter reaches, and that a team does in the end eat them all. |
| They work only beside their friends. | No bite is taken unless a friend is within one step. Friendship is mutual, and companions are always friends. | Which tempers agree, how steps are counted, and that each lawn's turns are given to the right team. |
| They come running for the fridge. | In a tick of a team's work with the fridge open, nothing is grazed, and each of them is at the door or gets nearer to it. | When fridges open, and squeals. |
| Clients pay for the exact count of squares at their height. | Within a day, the clock changes the cash only at inspection, and by each client's rate times that count. Cash always equals what the books add up to. | That each lawn is set to its client's height. |

It's also proved that an order costs exactly its price, and that a refused one changes nothing. The prices themselves, which orders are refused, regrowth and the seasons are only tested. A proof covers calls that return, and says nothing about one that panics.

Nothing about the page itself is proved. Its tests read back the figures, the lists and some of the canvas's colors, and check that days played in the browser come out the same as in the rules. Whole games are played too, in which a thrifty manager wins and a reckless one folds. The sound is run by the tests, but nobody has listened to it.

## What the brief left open

- **Food is never refused.** When the cash runs out it goes on a tab, and nothing else can be bought. If the tab passes $40 the company folds, after that breakfast, and you can go back to that year's first morning.
- **The commitment is the staff.** Nobody is ever let go, and no contract is canceled.
- **Tastiest** means dandelion, clover, ryegrass, then fescue. Staff stop at the client's height, but take one bite too many of clover when there's nothing else. Grass is tall at 8 cm, and shears bring it back to 6.
- **A rival on the team** halves a guinea pig's pace. The four tempers decide who is a friend and who a rival.
- **A squeal** is a false alarm from someone chatty who is grazing in the two columns nearest the kitchen. A team falls for one a day.
- **In winter** the grass dies back, so no square is paid for, and the staff live in the shed. Every lawn starts afresh in spring.

## The code

| Folder | What it has |
|-|-|
| site/src/rules | The game, with no vars or views. Start at company.stet, then grazing.stet and orders.stet. |
| site/src/art | Painting on the canvas. Start at scene.stet. |
| site/src/ui | The state and the views. Start at game.stet. |
| saved | The layout of a saved game. Run `stet accept` after changing it. |

The page uses Stet's look, icons, tabs, dialogs, toasts, tooltips, shortcuts, extra/sortable and extra/data_table. It leaves out extra/zoomable, since a garden always fits and a drag on it moves a shelter; extra/panes, since the canvas has a fixed shape and the office takes the rest; and menus, since its one choice is a short plain list.
