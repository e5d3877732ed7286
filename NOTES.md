# Notes

## Open questions
- SPEC.md doesn't say how a game ends. Here a season lasts four weeks, and ends early if the
  neighborhood's goodwill runs out. It's meant for one sitting, so nothing is saved.
- SPEC.md doesn't say what flies do. Here they make fruit unacceptable. They don't change its pace,
  since the spec lists what that depends on.

## Rules that must always hold
1. My fruit never gets less ripe, whatever I do with it.
2. A fruit's pace comes from its kind, its temperature and the gas around it. More warmth or more
   gas never slows it.
3. A customer takes the closest acceptable match on display. Nobody takes from a bag or the cooler,
   and nobody leaves short while something acceptable is on display.
4. Every piece that I bought is in exactly one place: in stock, sold or composted.
5. My cash is what I started with, plus my sales, less my purchases, and I'm never in debt.
6. The weekly books list every sale, disappointment and composted piece, once.
