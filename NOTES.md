# Notes

## Open questions about the spec
- **Totals can give a row away.** An investor is never sent another's row, but can do arithmetic on
  the totals. With two investors, each can subtract their own money from what's raised, and one who
  watches the price move can work out the change that moved it. The spec asks for live totals, so
  they're sent. They carry no names, and conversions aren't totaled apart from new shares.
- **Who may change what?** Anyone in the round may propose a valuation or a staff pool, and each
  party sets only their own investment. Only founders record who is in the round, the shares that
  they already hold, and early backers' notes.
- **What is a cap measured against?** The shares already held plus all that the notes convert into,
  as in a post-money SAFE. So $1M at a $10M cap is a tenth of the company before the pool and the
  new money.
- **Is the valuation before or after the money?** Before. It includes the converted notes and the
  staff pool, so neither dilutes the new money. The pool is a percentage of the final total.
- **Who gets a fraction of a share?** Nobody. A party's shares are rounded down, and the pool is
  rounded up.

## Rules that must always hold
1. The whole shares in the rows and the staff pool add up exactly to the company's total.
2. Each early backer gets the better of their discount and their cap.
3. Everyone's new money buys shares at one price, which is the one that the valuation implies once
   the notes and the pool are counted.
4. Any change to the terms clears everyone's agreement, and nobody is counted as agreeing to terms
   other than the ones that they named.
5. No investor is sent another's row.
6. Nobody invests or agrees in my name, and no investor changes my shares or my note.
7. A change that was confirmed isn't lost, and one that was refused changes nothing.
