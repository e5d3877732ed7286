# Reviews

## 2027-01-08, at de9cd7a
I found two bugs, both in the outlooks, and none in `u`, the till or the books.

### What I tried
- The built game in an 80 by 24 terminal: `u` after each kind of change, 52 times in a row, with a
  piece in hand, on a lamp that was off, around starting and stopping the clock, and after the end.
  Also an empty till, long books that `u` then shortens, windows down to 1 by 1, pasted text, odd
  keys and the lowest seed.
- 30,000 short random games on 100 seeds, with fittings and `u`, mostly within week 1. After each
  action I played the rest of the week untouched. The forecast ripeness and "on track" always came
  true. I also compared the other outlooks with what was in the bags and the cooler.
- 20 seasons with traps and a lamp, 12 of which lasted four weeks. Each morning I made some changes
  and took them back. The stall always came back the same, and no line on the screen was cut off.

### Bugs
Each begins at the stall of a new season. Spaces between keys are only for reading.

**1. An order says "1 short" while the right piece is in a bag, and obeying the outlooks loses it.**
On seed 253, type `jj6 klll33 nnnn khhhh`. It's Thursday at 8:00. Saturday has an order for two
lemons at 22-42, and one for a lemon at 45-65. The only lemon is in the big bag, at 35, and will be
52 on Saturday.

- Right answer: "buy 2" and "hidden". README.md says that "hidden" means that the piece is right
  but in a bag, and "short" that it's too late to buy or ripen that many. It isn't too late for
  either order: type `66 nn`, put the bagged lemon out, and both are filled. That leaves $51 and
  4 goodwill.
- What it did: "buy 1" and "1 short". After `6`, they say "too fast" and "1 short". Rest the bagged
  lemon in the cooler, as README.md advises, and put it out on Saturday. Omar, who wanted the one at
  45-65, leaves with nothing. That leaves $47 and 1 goodwill.

NOTES.md says that an order doesn't count on another order's piece, but as it lies this lemon suits
only the order that's called short. `jj6 nnnn` also gives a wrong "1 short" on seeds 85, 252 and 263.

**2. An order says "too fast" of a piece that's already alone in the cooler.** This one is rare, and
out by one point. On seed 51, type `llllc lc lc lljc k1 nnn`, Enter, `jjllll`, Enter. It's Wednesday
at 8:00. The only banana is at 58, alone in the cooler in 0 ppm of gas, and its forecast for Saturday
is 61. Saturday has an order for a banana at 40-60.

- Right answer: "buy 1". NOTES.md says that an order doesn't count on a piece "that would be too
  ripe by the day even in the cooler".
- What it did: "too fast", for which README.md's advice is to move it away from the gas or rest it
  in the cooler. Both are already done. A $10 filter in the cooler would hold it to 60, but none is
  owned, and a new banana costs $2.

### For the owner to decide
- **`u` can't take back a slip that's made while the clock runs.** On seed 7, type `llllll`, Space
  and `c`, and then `u` a third of a second later. The news says that there's nothing to take back,
  and the avocado is gone. So it is after `c` and `n`. README.md and NOTES.md both say so, but it's
  the slip that the ticket opens with, and the ticket says that a slip followed at once by `u`
  leaves no trace.
- **"Buy" can still waste money.** On seed 85, after `jj6 nnnn`, Friday's lemons at 22-42 say
  "buy 1". `j6` buys one into the sunny tray, which arrives at 4 and will be 15 on Friday. README.md
  gives this limit, as an earlier ticket asked.
- **Ctrl-C ends an unfinished season without asking,** and it isn't saved. That's usual in a
  terminal, but `c` is the key for composting, and only `q` asks first.
