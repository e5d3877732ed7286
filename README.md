# Ripe by Saturday

A terminal game about a fruit stall where neighbors ripen each other. Buy fruit green, arrange it
in trays, bowls, paper bags and a cooler, and have it just right on the day that each customer
comes. Keep the neighborhood's goodwill for four ever busier weeks, and stay ahead of the flies.

    stet build
    tmp/main              # a new season
    tmp/main --seed 7     # the same season each time

It needs 80 columns by 24 rows, and looks best in full color. A season isn't saved.

| Key | What it does |
|-|-|
| Arrows or `hjkl` | Move the cursor |
| `1` to `6` | Buy a banana, apple, peach, avocado, kiwi or lemon |
| Enter | Pick a piece up, or put it down, swapping with what's there. Esc puts it back |
| `c` | Compost a piece |
| Space | Run the clock until tomorrow morning, or pause it. `n` skips straight there |
| `g` | Show the gas overlay: who gives gas off, and how much it hurries each piece |
| `b` | Open the weekly books |
| `?`, `q` | Help, quit |

Ripeness runs from 0 to 100. Under the stall is the ripeness that the piece at the cursor will have
on each coming morning, and beside each order is how it will go if you move nothing:

| Outlook | What to do |
|-|-|
| on track | Nothing |
| buy 2 | Buy that many more |
| too slow | Try the sunny tray, or a bag with a banana |
| too fast | Move it away from the gas, or rest it in the cooler |
| hidden, put out! | It's right, but in a bag or the cooler. Put it on display that morning |
| poached | A passer-by will buy it first. Hide it, or stock a spare |
| flies | Compost whatever is spotted or rotten |

## What's proved
- Buying, moving, composting, selling and passing an hour never make a piece in stock less ripe.
- In an hour, each piece gains exactly the pace for its kind, temperature and gas, until it's rotten.
  That pace is above zero, and more warmth or more gas never lowers it.
- Each piece that a customer takes is acceptable and on display, and no other such piece is closer
  to their wish, in the whole points shown. They leave short only if no such piece is left.
- Every piece bought is in exactly one place: in stock, sold or composted.
- The till holds the opening cash, plus sales, less purchases, and never goes below zero.

## What's only tested
The temperature of each container, how gas spreads, how flies breed, which customers come and when,
goodwill, the books, the forecast, and the screen and its keys. The tests also play whole seasons,
which a careful keeper usually survives and a careless one doesn't. Nothing shows that all of a
season's orders can be filled together. Number ranges and indexes are checked at run time wherever
the compiler couldn't prove them.

## The code
src/stall.stet holds the stock and most of the claims, on top of fruit, layout, air, flies and
customer. src/game.stet runs a season on it, and books and forecast only read that. src/app.stet is
the interface's state, src/view.stet has its keys, and src/screen/ draws it.
