# Reviews

## 2027-01-08, at de9cd7a
I found two bugs, both in the outlooks, and none in `u`, the till or the books.

### What I tried
- The built game in an 80 by 24 terminal: `u` after each kind of change, 52 times in a row, with a
  piece in hand, on a lamp that was off, around starting and stopping the clock, and after the end.
  Also an empty till, long books that `u` then shortens, windows down to 1 by 1, pasted text, odd
  keys and the lowest seed.
- 30,000 short random games on 100 seeds, with fittings and `u`, mostly within week 1. After each
  action I played the rest of the week untouched. The forecast ripeness and "on track" always came
  true. I also compared the other outlooks with what was in the bags and the cooler.
- 20 seasons with traps and a lamp, 12 of which lasted four weeks. Each morning I made some changes
  and took them back. The stall always came back the same, and no line on the screen was cut off.

### Bugs
Each begins at the stall of a new season. Spaces between keys are only for reading.

**1. An order says "1 short" while the right piece is in a bag, and obeying the outlooks loses it.**
On seed 253, type `jj6 klll33 nnnn khhhh`. It's Thursday at 8:00. Saturday has an order for two
lemons at 22-42, and one for a lemon at 45-65. The only lemon is in the big bag, at 35, and will be
52 on Saturday.

- Right answer: "buy 2" and "hidden". README.md says that "hidden" means that the piece is right
  but in a bag, and "short" that it's too late to buy or ripen that many. It isn't too late for
  either order: type `66 nn`, put the bagged lemon out, and both are filled. That leaves $51 and
  4 goodwill.
- What it did: "buy 1" and "1 short". After `6`, they say "too fast" and "1 short". Rest the bagged
  lemon in the cooler, as README.md advises, and put it out on Saturday. Omar, who wanted the one at
  45-65, leaves with nothing. That leaves $47 and 1 goodwill.

NOTES.md says that an order doesn't count on another order's piece, but as it lies this lemon suits
only the order that's called short. `jj6 nnnn` also gives a wrong "1 short" on seeds 85, 252 and 263.

**2. An order says "too fast" of a piece that's already alone in the cooler.** This one is rare, and
out by one point. On seed 51, type `llllc lc lc lljc k1 nnn`, Enter, `jjllll`, Enter. It's Wednesday
at 8:00. The only banana is at 58, alone in the cooler in 0 ppm of gas, and its forecast for Saturday
is 61. Saturday has an order for a banana at 40-60.

- Right answer: "buy 1". NOTES.md says that an order doesn't count on a piece "that would be too
  ripe by the day even in the cooler".
- What it did: "too fast", for which README.md's advice is to move it away from the gas or rest it
  in the cooler. Both are already done. A $10 filter in the cooler would hold it to 60, but none is
  owned, and a new banana costs $2.

### For the owner to decide
- **`u` can't take back a slip that's made while the clock runs.** On seed 7, type `llllll`, Space
  and `c`, and then `u` a third of a second later. The news says that there's nothing to take back,
  and the avocado is gone. So it is after `c` and `n`. README.md and NOTES.md both say so, but it's
  the slip that the ticket opens with, and the ticket says that a slip followed at once by `u`
  leaves no trace.
- **"Buy" can still waste money.** On seed 85, after `jj6 nnnn`, Friday's lemons at 22-42 say
  "buy 1". `j6` buys one into the sunny tray, which arrives at 4 and will be 15 on Friday. README.md
  gives this limit, as an earlier ticket asked.
- **Ctrl-C ends an unfinished season without asking,** and it isn't saved. That's usual in a
  terminal, but `c` is the key for composting, and only `q` asks first.

## 2027-01-08, a second review, at 4faf52c
I found one more bug, a rare one in the outlooks. The code hasn't changed, so the two above stand.

### What I tried
- 40 whole seasons in the built game, with fittings bought and sold. All reached week 3, and eight
  were won. Each morning I compared the fruit, temperatures, gas overlay, flies, goodwill and till
  with a model, and each week the books' figures and their number of entries. All agreed. The model
  took its formulas from the code, so this checks the keys and the screen, and not the balance.
- The terminal: bad arguments, no terminal, pipes, Ctrl-Z and `fg`, SIGTERM, a closed window and
  `NO_COLOR`. Also a held key and a resize while the clock runs, and scrolling and changing weeks in
  the books after the end.
- Orders that compete for the same pieces, in random first weeks on several hundred seeds, and then
  in a search of Saturdays whose peach orders overlap. I asked whether obeying "hidden" fills an
  order, and whether a move could fill one that's "short". I didn't check later weeks' outlooks.

### Bugs
Each case below begins at the stall of a new season. Spaces between keys are only for reading.

**3. An order says "hidden" and then "put out!", but putting the piece out can't fill it.** On seed
8976, type `hhhc n j1 nnn llll3 n`, Enter, `hhh`, Enter, `hhh3`. It's Friday at 8:00. On Saturday,
Sven wants a peach at 25-45, and then Mabel wants one at 42-62. The peach in the blue bowl will be
25, and the one in the small bag will be 42.

- Right answer: a warning that Mabel's order needs more than putting out, such as "buy 1". Once the
  42 is on display, Sven takes it as his closest match, and the 25 doesn't suit Mabel. README.md says
  that all that "hidden" needs is to put the piece on display that morning, and NOTES.md that an
  order doesn't count on another order's piece. There's still time on Friday: type `3 n ll`, Enter,
  `h`, Enter, `n`, and both are filled. That leaves $49 and 7 goodwill.
- What it did: "on track" and "hidden". After `n`, they say "on track" and "put out!". Put it out
  with `lll`, Enter, `h`, Enter, and only then does Mabel's say "1 short". After `n`, she has left
  with nothing. That leaves $45 and 4 goodwill.

It also happens with the two ranges in the other order: on seed 737, type
`hhhc n hh1 nn ll3 n lll3 n`, Enter, `jhh`, Enter. Random play didn't turn it up, only the search.

### For the owner to decide
- **"Short" can give up on an order that a move and a $1 lemon would fill.** On seed 866, type
  `hhhc hh1 n jllll6 nnn`. Saturday's lemon at 22-42 says "hidden", and the one at 45-65 says
  "1 short". Obeying that leaves $52 and 1 goodwill. Enter, `kl`, Enter, `6` puts both on track, and
  leaves $56 and 4. Unlike in bug 1, the lemon does suit the first order as it lies, so this follows
  NOTES.md. But README.md tells the player that it's "too late to buy or ripen that many".
- **One `n` too many at the quit question plays a whole day.** On seed 7, after `jj3 nn`, Tuesday's
  peach says "put out!". Type `qnn`: the first `n` keeps playing, and the second skips to Wednesday.
  The order and 2 goodwill are lost, and `u` can't take that back.
