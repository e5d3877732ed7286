# Notes

## Rules that must always hold
1. My fruit never gets less ripe, whatever I do with it.
2. A fruit's pace comes from its kind, its temperature and the gas around it. More warmth or more
   gas never slows it.
3. A customer takes the closest acceptable match on display. Nobody takes from a bag or the cooler,
   and nobody leaves short while something acceptable is on display.
4. Every piece that I bought is in exactly one place: in stock, sold or composted.
5. My till is what I started with, plus all that I sold, less all that I bought and my upkeep. It
   never goes below zero, and the weeks' profits add up to its change.
6. The weekly books list every sale, disappointment, composted piece and fitting bought or sold,
   once.
7. The outlook never tells me to buy or hurry a piece that would be too late.
8. `q` never ends an unfinished season without my `y`.
9. Any piece that can spread flies shows flies or eggs.
10. A fitting does only what README.md's table says, and only while I own it and that day is paid
    for.
11. If I touch nothing, each piece has the ripeness that was forecast for it on every morning left
    in the week.
12. A slip followed at once by `u` leaves the rest of the season exactly as it would have been with
    neither. So in rules 4 to 6, a change that I took back was never made.
13. No order is told to do without a piece that suits it for the sake of one that it doesn't suit.
14. After any change of mine, no hour passes until I start the clock.
15. Putting fruit out that morning can always fill a "hidden" order, and bring a "put out!" order
    more.

## Other rules
- A season lasts four weeks, and ends early if goodwill reaches 0. It isn't saved.
- A week runs from Sunday to Saturday. Its orders are posted on Sunday, and its books open after
  Saturday night. Stock carries over.
- A day runs from 8:00 to 8:00, at one temperature. The clock stops each morning, and that day's
  orders are served as soon as it starts again, in the order listed, before anything ripens further.
- A piece is acceptable if it's the right kind, within the range (ends included), not rotten, and
  has fewer than three flies. "Closest" is to the middle of the range, and a tie goes to the first
  piece in reading order.
- Trays and bowls are on display. Bags and the cooler aren't, and share no gas with other containers.
- The sunny tray is 4° above the day's temperature, before any lamp or ice bed, and the cooler is
  always 7°.
- When a piece is moved, sold or composted, its flies go with it and its gas stays behind.
- Flies breed in fruit from 80 up, even in the cooler. They spread to fruit from 40 up that's in the
  same container or on display, and never leave a piece. It takes 0.4 flies on a piece to spread
  within its container, and 2.4 to go further. They multiply between ripe neighbors too, even once
  the piece that they came from is gone. None spread to or from a piece in a container with a trap.
- A piece with 0.4 flies or more, but no whole fly, has eggs, even in a container with a trap. The
  header counts only whole flies.
- Flies make fruit unacceptable, and don't change its pace.
- A customer pays for each piece taken, even if the order is short. An order pays $2 a piece more
  than a passer-by does.
- Three passers-by come each day, each for one piece from 40 to 80. They don't affect goodwill.
- If a passer-by will buy a piece that would suit an order on its day, and no spare will do, the
  order's outlook is "poached", even when unsuitable fruit of that kind is in stock. Only "buy"
  comes first. The piece is judged as if no passer-by came, but earlier orders took the same pieces,
  and fittings were off on the same days, as they really will.
- An order that needs a piece, and that it will suit as it lies, comes before any order that it
  won't suit, whichever is listed first. If it will suit two, the first that needs it counts on it.
- A piece is too late for an order if it would still be below the range when the customer comes,
  after every remaining hour in my warmest container, in 99 ppm of gas. That takes every lamp that
  I own as on and every ice bed as off, and ignores filters.
- An order doesn't count on another order's piece, on one that's too late or already ruined, or on
  one that would be too ripe by the day even in the cooler. A piece that's already alone there is
  judged by its forecast, and any other as if it were there in no gas.
- With N pieces too few to count on, it says "buy N", or "N short" if a new piece at 12 would be too
  late. "Poached", "too slow", "too fast" and "flies" replace "N short" where they apply to the
  pieces that it does count on. "Hidden" doesn't.
- "Flies" applies to a piece that will be in range but ruined on the order's day, even if it has no
  flies yet.
- "Hidden" and "put out!" are judged as if the bags and the cooler were on display on the order's
  morning, and on no earlier one, with every piece in its own slot and the customers choosing in
  turn. "Hidden" is shown only if the order would then be filled.
- An order counts on no more of the hidden pieces that suit it than it would then gain, and first on
  those that would be left for it. A piece that an earlier day's order counts on is no gain.
- On an order's own morning, its outlook is "put out!" if it counts on a hidden piece, even when
  that won't fill it.
- Goodwill starts at 7 of 10. A filled order adds 1, a short one costs 1, and an empty one costs 2.
  A morning's changes are added up first, and the stall shuts at 0.
- The till starts at $40, from which five opening pieces have been bought. New fruit arrives
  between 4 and 12, in the cursor's slot or the next free one in that container.
- A fitting is refused if the container has one, else if it doesn't fit, else for its price. The
  reason is shown on the fittings page, and not in the news.
- `f` works only at the stall. A piece in hand stays in hand while the page is open.
- A fitting that's off sells for the same as one that's on. A new one in its place works at once.
- A filter or a trap is never off, even with an empty till. Gas still drifts in and out of a
  container with a filter.
- Upkeep belongs to the day that it pays for, so Sunday's is in the new week's books. None is taken
  once the season has ended. The news names a fitting on each morning that it goes unpaid.
- Fittings don't alter the ranks, or a seed's weather, customers or wholesale fruit.
- `u` can take back every change since the last hour passed, however many. Starting and stopping
  the clock within an hour loses none of them. `u` itself neither starts nor stops the clock.
- A piece that was composted from my hand comes back to its slot, and not to my hand.
- `q` asks first in a window of any size: `y` quits, and `n` or Esc goes back to the stall, even
  where the question doesn't fit. Resizing neither answers nor drops it. Once the season has ended,
  `q` quits at once.
