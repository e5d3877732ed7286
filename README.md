# Ripe by Saturday

Ripe by Saturday is a terminal game about a fruit stall where neighbors ripen each other. You buy
fruit green, arrange it in trays, bowls, paper bags and a cooler, and try to have it just right on
the day that each customer comes. You win by keeping the neighborhood's goodwill for four ever
busier weeks, while you stay ahead of the flies.

    stet build
    tmp/main              # a new season
    tmp/main --seed 7     # the same weather, customers and wholesale fruit each time

It needs 80 columns by 24 rows, and looks best in full color. A season isn't saved. `q` asks before
it ends one, but Ctrl-C quits without asking.

## How to play
**The days.** A week runs from Sunday to Saturday, and a day from 8:00 to 8:00. Time passes only
when you run the clock, and the clock stops each morning so that you can rearrange the stall. The
week's books open after Saturday night, and your stock carries over.

**Orders.** Each Sunday, the week's orders are posted beside the stall. "Tue 1 peach 25-45" means
that someone will come on Tuesday for one peach with a ripeness from 25 to 45, ends included. That
day's customers come as soon as you start the clock, in the order listed, before anything ripens
further. They see only the trays and bowls, which are on display. Each takes the pieces that are
closest to the middle of the range, and won't take one that's rotten or has three flies.

**Goodwill.** The hearts at the top are your goodwill, which starts at 7 and can reach 10. A filled
order adds 1, a partly filled one costs 1, and one that gets nothing costs 2. A morning's changes
are added up first, and if that leaves you at 0, the stall shuts. If you last all four weeks, you're
ranked by how many of the 36 orders you filled, with a better rank at 24, at 30 and at 36.

**Money.** You start with $40, of which $13 has gone on five opening pieces. Three passers-by come
each day, each for one piece from 40 to 80, and they don't affect goodwill. An order pays $2 a piece
more than they do, and pays for each piece that it gets even if it isn't filled.

**Ripeness.** Ripeness runs from 0 to 100, which is rotten, and never goes back. New fruit arrives
between 4 and 12. Each kind has its own pace, and warmth hurries them all. The weather sets one
temperature for the whole day, but the sunny tray is 4° warmer, and the cooler is always 7°.

**Gas.** Bananas give off the most gas, then apples, and then peaches and avocados. They give off
more as they ripen, until they rot. Gas hurries the fruit that's in it, kiwis and avocados most and
lemons hardly at all. It rolls along the trays, pools in the bowls and builds up in the bags. The
bags and the cooler share none with other containers. A piece that you move, sell or compost leaves
its gas behind.

**Flies.** Flies breed in fruit from 80 up, even in the cooler. They spread to fruit from 40 up
that's in the same container or on display. They never leave a piece, and three of them ruin it, so
compost what you don't need. A `*` on a piece is a fly, and `()` is eggs, which customers ignore.

| Key | What it does |
|-|-|
| Arrows or `hjkl` | Move the cursor |
| `1` to `6` | Buy a banana, apple, peach, avocado, kiwi or lemon, into the cursor's slot or its container's next free one |
| Enter | Pick a piece up, or put it down, swapping with what's there. Esc puts it back |
| `c` | Compost a piece |
| `u` | Take back your latest change, or put back the piece in your hand |
| Space | Run the clock until tomorrow morning, or pause it. `n` skips straight there |
| `f` | Open the cursor's container's fittings: `1` to `4` buys one, `s` sells it, Esc goes back |
| `g` | Show the gas overlay: who gives gas off, and how much it hurries each piece |
| `b` | Open the weekly books, where the arrows or `hjkl` scroll and change weeks |
| `?` | Show the guide |
| `q` | Quit, after asking. Ctrl-C quits at once |

## A first order
Run `tmp/main --seed 7`, and press Enter to leave the guide. It's Sunday, you have $27, and the
first order has no fruit yet:

    Tue 1 peach   25-45 buy 1

Type `jlll` to move to the blue bowl, and `3` to buy a peach there. The order now says "on track".
Under the stall is the ripeness that the piece at the cursor will have on each coming morning, and
a tick means that it will suit an order that day:

    Mon 24° 21   Tue 22° 42✓  Wed 24° sold Thu 21° sold Fri 20° sold Sat 23° sold

Type `nnn` to skip to Wednesday morning. Priya came on Tuesday and took the peach, so you have 8
goodwill. With what a passer-by paid for a banana, you also have $35.

    Tue 1 peach   25-45 ✓ $7

By now the spotted banana that you started with has rotted, and its flies have ruined your apple.
Next time, compost it sooner, and see to the other orders too.

## Outlooks
Beside each order is its outlook, which says how it will go if you move nothing.

| Outlook | What to do |
|-|-|
| on track | Nothing |
| buy 2 | Buy that many more |
| too slow | Try the sunny tray, or a bag with a banana |
| too fast | Move it away from the gas, or rest it in the cooler |
| hidden, put out! | It's right, but in a bag or the cooler. Put it on display that morning |
| 2 short | It lacks that many, and new ones would be too late. Have any others on display that morning |
| poached | A passer-by will buy it first. Hide it, or stock a spare |
| flies | Compost whatever is spotted, rotten or ruined, and keep ripe pieces apart |

## Taking back a slip
At the stall, `u` takes back your latest change: a piece bought, moved or composted, or a fitting
bought or sold. Press it again for the one before. It's free, the books and the wholesaler forget
the change, and the news says what was taken back. There's no redo.

A change is final once the clock has moved on by an hour, since fruit never gets less ripe. So every
change leaves the clock paused, even after `u`, until you press Space or `n`. A refused purchase, or
`c` on an empty slot, doesn't pause it.

## Fittings
A fitting changes the conditions in one container. Press `f` at the stall to buy or sell one.

| Key | Fitting | Price | Upkeep a day | Fits | In that container |
|-|-|-|-|-|-|
| `1` | Gas filter | $10 | none | any container | Half of the gas escapes each hour, in place of the usual leak |
| `2` | Heat lamp | $16 | $1 | any but the cooler | It's 6° warmer |
| `3` | Fly trap | $20 | none | any container | No piece gets flies from another, or gives any, inside or out. Fruit from 80 up still breeds its own |
| `4` | Ice bed | $24 | $2 | a tray or a bowl | It's 10° colder, but never below 7° |

A container holds one fitting, which is named on its rim and can't be moved. It works from the
moment that you buy it, carries over from week to week, and sells for half its price.

The price covers the first day. After that, upkeep is taken as each morning comes, container by
container in reading order. A fitting that the till can't pay for in full is charged nothing, and
says "off" until the next morning, even if money comes in. The forecast and the outlooks allow for
that, though they know nothing of next week's orders or what those will pay.

## The fine print
A piece is too late for an order if it would still be too green after every remaining hour in your
warmest container, with every lamp on and every ice bed off, and 99 ppm of gas whatever filters you
own. A new one is taken to arrive at 12. Yours will seldom do that well, so "buy" and "too slow"
don't promise that there's time. Part of an order is still worth saving, so "poached", "too slow",
"too fast" or "flies" about its other pieces is shown in place of "short".

"Hidden" and "put out!" are judged as if the bags and the cooler were on display that morning, and
on no earlier one, with every piece in its own slot, and the customers chose in turn. A "hidden"
order would then be filled, and a "put out!" order would get more than it will as things stand. An
earlier customer may take what you put out, so you may have to put out more pieces than the order
needs.

The outlooks have limits:
- An order says "hidden" or "put out!" only if a hidden piece suits that order. It doesn't when
  putting a piece out would only draw an earlier customer away from one that suits it.
- "Short" doesn't try sharing the fruit differently among the orders, so a move and a purchase may
  still save the order.
- "Too fast" doesn't promise that the cooler will be enough.
- Where you put a piece out can decide a tie, since a customer takes the first in reading order.

The degrees beside each coming morning, and in the morning's news, are the day's weather. Those
shown for a container or a slot are its own temperature, which counts its fitting.

Eggs mean that a piece has no whole fly yet, but enough to spread them to ripe fruit in the same
container, unless that has a trap. The line under the stall says "eggs" too.

## What's proved
The proofs are about the game's rules. They don't cover the keys, the screen, or the forecast and
its outlooks.

Fruit and flies:
- Every piece bought is in exactly one place: in stock, sold or composted.
- Nothing makes a piece less ripe, or takes flies off it.
- Each hour, each unsold piece stays in its slot and ripens at exactly the pace for its kind, its
  gas and its container's temperature, until it's rotten. That pace is above zero, and more warmth
  or more gas never lowers it.
- The rule for flies always breeds some on a piece from 80 up, and gives none to one under 40. A
  piece in between gets them only from another, and only from its own container unless it's on
  display. It gets none if either container has a trap, or if no other piece has flies or eggs.
  That the game follows this rule each hour, and what a trap does for a piece from 80 up, are only
  tested.

Customers and the clock:
- A customer takes the closest acceptable pieces on display, judged in whole points. A tie goes to
  the first in reading order. They pay their price for each, and leave short only if none is left.
- Each order's customer comes once, in the first hour of its day, in the order listed, for as long
  as the game lasts. Only they and the passers-by buy fruit.
- Orders pay $2 a piece more than passers-by, who each want one piece from 40 to 80.
- Only orders change goodwill, and a morning's changes are added up before it's capped. The game
  ends exactly when goodwill reaches 0 or 28 days are up.
- Only the running clock, or skipping to morning, passes time. The clock stops each morning before
  that day's first hour, and never runs with a piece in hand or after the game has ended.

Your changes:
- Buying works whenever you have the money and the cursor's container has room. It puts the chosen
  kind, at a ripeness from 4 to 12, in the cursor's slot or the next free one.
- A move exchanges two slots, flies and all, and composting removes the chosen piece. Buying, moving
  and composting touch no other fruit, and no gas.
- Buying, moving or composting a piece, or buying or selling a fitting, leaves the clock stopped
  until you start it. A refused purchase of fruit, or composting an empty slot, leaves it as it was.
- Every change since the last hour passed can be taken back, latest first, and no earlier one can.
  The game is then exactly as it was before the change, wholesaler and all. The clock, the cursor
  and the overlay are left alone.
- With a piece in hand, taking back only puts that piece back. Once the season has ended, it does
  nothing.
- Nothing else brings back a piece that's gone, or alters a past record. Nothing at all undoes a
  sale of fruit.

Fittings:
- You can buy a fitting exactly when the container has none, it fits and you have the money. You can
  sell any that you own. Neither takes time or touches fruit or gas, and a refusal changes nothing.
- While you own a fitting, it's on for exactly the days that its price or upkeep has paid for, or
  for every day if it has no upkeep.
- Upkeep is taken only as a new morning comes, in reading order, for each fitting that the till can
  then pay for in full.
- A lamp that's on adds 6° to its container, and an ice bed that's on takes off 10°, down to 7°. No
  fitting changes any other temperature.

The till and the books:
- The till holds the opening cash, plus fruit and fittings sold, less those bought and upkeep. It
  never goes below zero.
- The books count every sale, disappointment, composted piece and payment for a fitting once, in its
  own week. The weeks' profits add up to the change in the till.
- In the books, each week starts with the stock that the last one left, and what this week has left
  is what's on the shelves.

Crashes:
- No index, number range or arithmetic in the game's own code can crash it. Six other assumptions
  are checked as it runs, each by a `panic` call. The proof doesn't cover the libraries, or rule out
  a hang.

## What's only tested
These have tests, but no proof:
- The keys: which does what, that `u` works only at the stall, that other pages pause the clock,
  that `q` asks first, and that you can't play on once the season has ended.
- All that's drawn, including the news, the flies and eggs, and the pages of the books, with their
  separate totals for fittings and upkeep.
- The forecast and its outlooks.
- How gas is given off and spreads, and what a filter does.
- The figures: each kind's pace, how many flies come, the prices of fruit and fittings, the rates of
  upkeep, the opening stock and goodwill, and the ranks.
- What's ordered, when orders are posted, and that three people pass by each day.

The tests also play whole seasons without fittings, which a careful keeper usually survives and a
careless one doesn't. No test or proof shows that all of a season's orders can be filled together.

## The code
src/stall.stet holds the stock and the fittings, on top of fruit, layout, fitting, climate, air,
flies and customer. src/game.stet runs a season on it, and the books and the forecast only read
that. src/forecast.stet plays the coming days on a copy, and src/outlook.stet has the rules that
turn the result into advice.

src/app.stet is the interface's state. It makes each of the player's changes by `App.make_change`,
which keeps one of src/undo.stet's steps to take back. src/view.stet has the keys, except that the
terminal library reads Ctrl-C, and the arrows that scroll the books. src/news.stet words the news,
and src/screen/ draws it all.

Claims stand beside the code that they're about. Three files are only for proofs: src/trade.stet is
a plain model of selling, src/history.stet says what can never be undone, and src/proofs/books.stet
adds up the weeks.

A module's tests are beside it, and src/setups.tests builds small games for them. The tests in
src/play/ type keys and read the screen, with a file for each topic. src/outlook_models.tests and
src/app.tests check the outlooks and `u` against plain models, which have to stay apart from the
code that they check. src/keeper.tests plays whole seasons, and test/run.stet runs the built game.
