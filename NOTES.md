# Notes

## Rules that must always hold
1. My fruit never gets less ripe, whatever I do with it.
2. A fruit's pace comes from its kind, its temperature and the gas around it. More warmth or more
   gas never slows it.
3. A customer takes the closest acceptable match on display. Nobody takes from a bag or the cooler,
   and nobody leaves short while something acceptable is on display.
4. Every piece that I bought is in exactly one place: in stock, sold or composted.
5. My till is what I started with, plus all that I sold, less all that I bought and my upkeep. It
   never goes below zero, and the weeks' profits add up to its change.
6. The weekly books list every sale, disappointment, composted piece and fitting bought or sold,
   once.
7. The outlook never tells me to buy or hurry a piece that would be too late.
8. `q` never ends an unfinished season without my `y`.
9. Any piece that can spread flies shows flies or eggs.
10. A fitting does only what README.md's table says, and only while I own it and that day is paid
    for.
11. If I touch nothing, each piece has the ripeness that was forecast for it on every morning left
    in the week.
12. A slip followed at once by `u` leaves the rest of the season exactly as it would have been with
    neither. So in rules 4 to 6, a change that I took back was never made.
13. No order is told to do without a piece that suits it for the sake of one that it doesn't suit.
14. After any change of mine, no hour passes until I start the clock.
15. Putting fruit out that morning can always fill a "hidden" order, and bring a "put out!" order
    more.

## Other rules
These are the rules that neither SPEC.md nor README.md gives.

Flies:
- It takes 0.4 flies on a piece to spread within its container, and 2.4 to go further. They multiply
  between ripe neighbors, even once the piece that they came from is gone.
- A piece with 0.4 flies or more, but no whole fly, has eggs, even in a container with a trap. The
  header counts only whole flies.
- Flies don't change a piece's pace.

Outlooks:
- No two orders count on one piece. One that will suit several as it lies goes to the first that
  needs it.
- An order doesn't count on a piece that's too late, already ruined, or would be too ripe by the day
  even in the cooler. A piece that's already alone there is judged by its forecast, and any other as
  if it were there in no gas.
- An order counts on no more of the hidden pieces that suit it than putting everything out would
  gain it, and first on those that would be left for it. A piece that an earlier day's order counts
  on is no gain.
- With N pieces too few to count on, an order says "buy N" ahead of any other outlook, or "N short"
  if a new piece would be too late. "Hidden" never replaces "N short", but on the order's own
  morning "put out!" does, if it counts on any hidden piece.
- After "buy" comes "poached", if a passer-by will buy a piece that would suit the order on its day,
  and no spare will do, even when unsuitable fruit of that kind is in stock. The piece is judged as
  if no passer-by came, but earlier orders took the same pieces, and fittings were off on the same
  days, as they really will.
- "Flies" applies to a piece that will be in range but ruined on the order's day, even if it has no
  flies yet.

Fittings:
- `f` works only at the stall, and a piece in hand stays in hand while its page is open. A fitting
  is refused if the container has one, else if it doesn't fit, else for its price. The reason is
  shown on that page, and not in the news.
- The news names a fitting on each morning that it goes unpaid. It sells for the same while it's
  off, and a new one in its place works at once.
- Upkeep belongs to the day that it pays for, so Sunday's is in the new week's books. None is taken
  once the season has ended.
- Gas still drifts in and out of a container with a filter.

Keys:
- Starting and stopping the clock within an hour leaves every change there for `u` to take back. A
  piece that was composted from my hand comes back to its slot, and not to my hand.
- `q` asks first in a window of any size: `y` quits, and `n` or Esc goes back to the stall, even
  where the question doesn't fit. Resizing neither answers nor drops it. Once the season has ended,
  `q` quits at once.
