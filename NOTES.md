# Notes

## Open questions about the spec
- **Totals can give a row away.** An investor is never sent another's row, but can do arithmetic on
  the totals. However many parties there are, a version changes one row at most, so the step in
  `raised` or `held` is one party's figure, to the cent or the share. A total that only one party
  adds to is that party's figure too. Anyone who moves the valuation and watches the totals can work
  out a lone note's cap, and its amount for a given discount. The spec asks for live totals, so
  they're sent, with no names. Should investors get them rounded, or only when a founder says so?
- **A refusal can give a note away, and nobody else sees it.** Terms with no answer have to be
  refused, and whether they have one depends on everyone's notes. With a valuation of $20M, Ivy is
  sent the same model whether Eve's note is $1M at a $5M cap or $2M at a $10M cap. Her `VALUATION
  1500000` is accepted for the first, and gets `oversubscribed` for the second. A try that's
  accepted is a new version that everyone sees, but a refused one leaves no trace. So she can learn
  unseen that the notes are over some amount, and by working up from below, what they add up to,
  with just one visible change. `POOL` and `INVEST` can be used in the same way. Should founders be
  told of refused proposals, or be the only ones to set the valuation and the pool? For now neither
  is so.
- **Who may change what?** Anyone in the round may propose a valuation or a staff pool, and each
  party sets only their own investment. Only founders record who is in the round, the shares that
  they already hold, and early backers' notes. So one investor can block a pool by offering a
  trillion dollars, or keep clearing everyone's agreement, and nobody is told who moved the
  valuation. A founder can only remove them, which forgets their note. Should a founder be able to
  turn down an offer, or to lock the terms?
- **What is a cap measured against?** The shares already held plus all that the notes convert into,
  as in a post-money SAFE. So $1M at a $10M cap is a tenth of the company before the pool and the
  new money.
- **Is the valuation before or after the money?** Before. It includes the converted notes and the
  staff pool, so neither dilutes the new money. The pool is a percentage of the final total.
- **Who gets a fraction of a share?** Nobody. A party's shares are rounded down, and the pool is
  rounded up. The money for the fraction still counts as raised, so $79,999 at $80,000 a share is
  raised in full and buys nothing. Should it be cut to what the whole shares cost?

## Rules that must always hold
1. The whole shares in the rows and the staff pool add up exactly to the company's total.
2. Each early backer gets the better of their discount and their cap.
3. Everyone's new money buys shares at one price, which is the one that the valuation implies once
   the notes and the pool are counted.
4. Any change to the terms clears everyone's agreement, and nobody is counted as agreeing to terms
   other than the ones that they named.
5. No investor is sent another's row. Their model depends only on their own row and the totals. So
   do their replies, except that a new valuation, pool or investment of theirs may be refused as
   `oversubscribed`. They get no other word for it, even if the cause is too many shares.
6. Nobody invests or agrees in my name, and no investor changes the shares that I held or my note.
7. A change that was confirmed isn't lost, and one that was refused changes nothing.
8. A command that its sender may give is accepted, unless README.md or src/refusal.stet gives a
   reason to refuse it. It makes the edit that it names, and no other.
9. A name has one row at most, and only someone with a row is counted as agreeing.
10. No party can take all the connections, and so keep the others from signing in.
11. An amount or a percentage is accepted only if it's spelled as README.md says, and is then
    recorded exactly as written.
12. If the server starts, every token that it was given can sign in, and none is under 16 bytes.

## Other rules
- A server holds one round, which can't be started again. Another round needs another data folder.
- Tokens and roles are read at startup. A name or a token can't be both a founder's and an
  investor's, and the server won't start if one is.
- White space in a token means any of Unicode's, such as a no-break space. The server also won't
  start with a token that has an ASCII control character, isn't UTF-8 or is listed twice.
- Nothing slows down guesses that come through a proxy, or checks that a token is random.
- A round is saved under names and not tokens, so a party who is given a new token keeps their row.
- A party has one row, which can have shares held, one note and new money. A backer with two notes
  needs two names.
- A founder may add a name that has no token yet. It counts among the parties, and can't agree until
  it has one.
- A founder with no row still sees and edits the round, but can't invest or agree.
- An investor with no row can tell whether the round has started, since `not_started` then gives way
  to `forbidden`.
- Removing a party forgets their shares, note and investment, even if they're added again.
- A command that leaves the terms as they were keeps the version and everyone's agreement. Undoing a
  change doesn't bring agreement back.
- Full agreement doesn't lock the round. A later change clears it like any other.
- The limit of a trillion shares also counts the fractions that notes lose by rounding, so a total
  that's under it by fewer shares than there are notes may be refused.
- If a note's discount and cap give the same price, its row says `by=discount`.
- A client that reads slowly skips to the latest model, so it may not see every version.
- Commands that are sent together are run and answered one at a time. If their sender hangs up
  without reading the replies, the later ones may not be run.
- A signed-in connection may stay silent for good. Blank lines from it are ignored. But it's closed,
  with no message, if it takes 30 seconds over a line, or leaves the server unable to send for 60.
- The limit on connections is for each party, so many together can still fill the server. With
  1,024 file descriptors it has room for about 700.
