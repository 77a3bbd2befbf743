# Notes

## Rules that must always hold
1. The whole shares in the rows and the staff pool add up exactly to the company's total.
2. Each early backer gets the better of their discount and their cap.
3. Everyone's new money buys shares at one price, which is the one that the valuation implies once
   the notes and the pool are counted.
4. Any change to the terms clears everyone's agreement, and nobody is counted as agreeing to terms
   other than the ones that they named.
5. No investor is sent another's row, or their offer, allocation, right or reserve. Their model
   depends only on their own row and the totals, and on the last change if they or a founder made it
   to that row, the valuation, the pool or the size. Their replies depend only on that model, except
   that a new valuation, pool or offer of theirs may be refused as `oversubscribed`. They get no
   other word for it, even if the cause is too many shares.
6. Nobody invests or agrees in my name. No investor changes the shares that I held, my note, my
   right, my reserve or the round's size.
7. A change that was confirmed isn't lost, and one that was refused changes nothing.
8. A command that its sender may give is accepted, unless README.md or src/refusal.stet gives a
   reason to refuse it. It makes the edit that it names, and no other.
9. A name has one row at most, and only someone with a row is counted as agreeing.
10. No party can take all the connections, and so keep the others from signing in. No number of
    signed-in investors can keep a founder from signing in: they leave room for at least 16.
11. An amount or a percentage is accepted only if it's spelled as README.md says, and is then
    recorded exactly as written.
12. If the server starts, every token that it was given can sign in, and none is under 16 bytes.
13. Nobody is allocated more than they offered, and the allocations add up, to the cent, to the
    offers or the size, whichever is less.
14. A party with a pro rata right gets at least their offer or their pro rata amount, whichever is
    less, whatever others offer or have reserved.
15. A `LAST` line gives the command that made that model's version, and the party who really sent
    it. It never gives an older one.
16. The `LAST` line changes no figure, version or agreement.
17. If a name and its token are swapped in a list that works, the server doesn't start.
18. The log shows no part of any token.

## Other rules
- Investors don't learn each other's names, even from a `LAST` line. They get exact, live totals. A
  proposal with no answer is refused to its sender alone, and nobody else is told of it.
- Who may change what is as in README.md's table. A founder can't turn down one party's offer or
  lock the terms.
- Who is sent a `LAST` line goes by the role that its sender had when they sent the command, and the
  role that the reader has now. So a founder who comes back as an investor isn't sent their own
  change to another's row.
- A line is read before its sender's role is checked. So an investor's `SIZE 0` or `RESERVE Zed 5`
  gets `bad_arguments`, and a well-formed one gets `not_started` until there's a round.
- A size is only solved for as far as it's offered. So one that's too large for the pool is
  accepted, and the offer that would leave the terms with no answer is refused.
- Any party with a row may have a right or a reserve, even a founder. A right with no shares behind
  it shows `prorata=0.00`.
- A pro rata amount follows the shares that the notes convert into, so it can move with the
  valuation and the pool.
- A cap is post-money: it's measured against the shares already held plus all that the notes convert
  into. So $1M at a $10M cap is a tenth of the company before the pool and the new money.
- The valuation is pre-money. It includes the converted notes and the staff pool, so neither dilutes
  the new money.
- A party's shares are rounded down, and the pool up. The money for a fraction of a share still
  counts as raised, so $79,999 at $80,000 a share is raised in full and buys nothing.
- A server holds one round, which can't be started again. Another round needs another data folder.
- Tokens and roles are read at startup. A name or a token can't be both a founder's and an
  investor's, and the server won't start if one is.
- White space in a token means any of Unicode's, such as a no-break space. The server also won't
  start with a token that has an ASCII control character, isn't UTF-8 or is listed twice.
- Guesses that come through a proxy are counted in the log, but nothing slows them down, or checks
  that a token is random. A first line that gets `login_first` or `line_too_long` isn't counted.
- A round is saved under names and not tokens, so a party who is given a new token keeps their row.
- A party has one row, which can have shares held, one note and an offer. A backer with two notes
  needs two names.
- A founder may add a name that has no token yet. It counts among the parties, and can't agree until
  it has one.
- A founder with no row still sees and edits the round, but can't invest or agree.
- Removing a party forgets their shares, note, offer, right and reserve, even if they're added
  again.
- A command that leaves the terms as they were keeps the version and everyone's agreement. Undoing a
  change doesn't bring agreement back.
- Full agreement doesn't lock the round. A later change clears it like any other.
- If a note's discount and cap give the same price, its row says `by=discount`.
- A client that reads slowly skips to the latest model, so it may not see every version.
- A signed-in connection may stay silent for good. Blank lines from it are ignored. But it's closed,
  with no message, if it takes 30 seconds over a line, or leaves the server unable to send for 60.

### Known limits, which the owner accepts
- Totals can give a row away. However many parties there are, a version changes one party's terms at
  most, so the step in `held` or `offered` (or in `raised`, with no size) is one party's figure, to
  the share or the cent. A total that only one party adds to is that party's figure too. Anyone who
  moves the valuation and watches the totals can work out a lone note's cap, and its amount for a
  given discount.
- A refusal can give a note away. With a valuation of $20M, Ivy is sent the same model whether Eve's
  note is $1M at a $5M cap or $2M at a $10M cap. Her `VALUATION 1500000` is accepted for the first,
  and gets `oversubscribed` for the second. A refused try leaves no trace, so by working up from
  below she can learn what the notes add up to, with just one visible change. `POOL` and `INVEST`
  can be used in the same way.
- An investor who is cut can work out others' rights and reserves. None is sent to them, but their
  own allocation, the size and `offered` give the sum that steps 1 and 2 handed out. So when a
  founder reserves $2.5M for Ivy, Joe can tell from his own cut that $2.5M was set aside for
  someone.
- With no size, one investor can block a pool by offering a trillion dollars. With a size, the same
  offer can block `SIZE none`. They can also keep clearing everyone's agreement. A founder can only
  remove them, which forgets their note.
- Any investor with a row can reprice a round that everyone has agreed to, even with no offer of
  their own. Founders are told who did it, and the other investors aren't.
- A backer with a pro rata right can take most of another's reserve. Lowering the valuation gives
  their note more shares and so raises their pro rata amount, which is handed out first.
- With few shares, rounding can wipe out a note or swell the pool. After `START 8000000 100`, a note
  of $50,000 at a 20% discount converts into no shares. After `START 8000000 1`, `POOL 10` gives the
  staff half the company.
- How long a reply takes hints at how many notes there are. A hundred add about 30 microseconds.
- A name's next holder gets its row and its agreement, which also still counts while the name has no
  token. So changing a leaked token doesn't take back an agreement that was given with it.
- Restoring a copy of the data folder uses version numbers again, so an `AGREE` that's resent may
  count for other terms.
- A mistyped `DATA` starts an empty round, and only the log warns of it. With `DATA_THERE=1` the
  server refuses to start instead.
- An investor with no row can tell whether the round has started, since `not_started` then gives way
  to `forbidden`.
- The limit of a trillion shares also counts the fractions that notes lose by rounding, so a total
  that's under it by fewer shares than there are notes may be refused.
- Commands that are sent together are run and answered one at a time. If their sender hangs up
  without reading the replies, the later ones may not be run.
- The founders share one room. It's 192 connections with 1,024 file descriptors, so twelve founders
  with 16 each could use it up and leave a thirteenth out. From an Internet address that most of the
  investors use too, they can be sure of only 16.
- Investors' connections go to whoever comes first. With 1,024 file descriptors, 32 investors with
  16 each keep the other investors out, and with 32 descriptors no investor fits.
- A connection that isn't signed in can use the founders' room, until it times out or is closed.
