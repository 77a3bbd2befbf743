# Notes
There are no open questions about the spec.

## Rules that must always hold
1. The whole shares in the rows and the staff pool add up exactly to the company's total.
2. Each early backer gets the better of their discount and their cap.
3. Everyone's new money buys shares at one price, which is the one that the valuation implies once
   the notes and the pool are counted.
4. Nobody is allocated more than they offered, and the allocations add up, to the cent, to the
   offers or the size, whichever is less. A party with a pro rata right gets at least their offer or
   their pro rata amount, whichever is less, whatever others offer or have reserved.
5. A name has one row at most. Only someone with a row is counted as agreeing, and only to the terms
   that they named. Any change to the terms clears everyone's agreement.
6. No investor is sent another's name or row, or their offer, allocation, right or reserve. Their
   model depends only on their own row and the totals, and on the last change if they or a founder
   made it to that row, the valuation, the pool or the size. Their replies depend only on that
   model, except that a new valuation, pool or offer of theirs may be refused as `oversubscribed`.
   They get no other word for it, even if the cause is too many shares.
7. Nobody invests or agrees in my name. No investor changes the shares that I held, my note, my
   right, my reserve or the round's size.
8. A command that its sender may give is accepted, unless README.md or src/refusal.stet gives a
   reason to refuse it. It makes the edit that it names and no other, and once it's confirmed it
   isn't lost. One that's refused changes nothing, and only its sender is told of it.
9. An amount or a percentage is accepted only if it's spelled as README.md says, and is then
   recorded exactly as written.
10. A `LAST` line gives the command that made that model's version, never an older one, and the
    party who really sent it. It changes no figure, version or agreement.
11. If the server starts, every token that it was given can sign in, and none is under 16 bytes. It
    wouldn't start if a name and its token were swapped in that list.
12. The log shows no part of any token.
13. No party can take all the connections, and so keep the others from signing in. No number of
    signed-in investors can keep a founder from signing in: they leave room for at least 16.

## Other rules
These are the ones that neither SPEC.md nor README.md gives.

### Rows
- A party's row has one note at most, so a backer with two notes needs two names.
- A founder may add a name that has no token yet. It counts among the parties, and can't agree until
  it has one.
- Removing a party forgets their shares, note, offer, right and reserve, even if they're added
  again.
- Any party with a row may have a right or a reserve, even a founder. A right with no shares behind
  it shows `prorata=0.00`.
- If a note's discount and cap give the same price, its row says `by=discount`.

### Commands
- A line is read before its sender's role is checked. So an investor's `SIZE 0` or `RESERVE Zed 5`
  gets `bad_arguments`, and a well-formed one gets `not_started` until there's a round.
- A size is only solved for as far as it's offered. So one that's too large for the pool is
  accepted, and the offer that would leave the terms with no answer is refused.
- A command that leaves the terms as they were keeps the version and everyone's agreement. Undoing a
  change doesn't bring agreement back.
- Who is sent a `LAST` line goes by the role that its sender had when they sent the command, and the
  role that the reader has now. So a founder who comes back as an investor isn't sent their own
  change to another's row.

### Connections
- A client that reads slowly skips to the latest model, so it may not see every version.
- A signed-in connection may stay silent for good. Blank lines from it are ignored. But it's closed,
  with no message, if it takes 30 seconds over a line, or leaves the server unable to send for 60.

### Known limits, which the owner accepts
The owner also accepts those that README.md warns of: what an investor can work out, rounding with
few shares, a new token, a restored folder and a mistyped `DATA`.

- Nobody can lock the terms. Any investor with a row can reprice a round that everyone has agreed
  to, even with no offer of their own, and can keep clearing everyone's agreement.
- With no size, one investor can block a pool by offering a trillion dollars. With a size, the same
  offer can block `SIZE none`. A founder can't turn down an offer, and can only remove its party.
- A backer with a pro rata right can take most of another's reserve. A pro rata amount follows the
  shares that the notes convert into, so it moves with the valuation and the pool. Lowering the
  valuation can raise theirs, and it's handed out first.
- The limit of a trillion shares also counts the fractions that notes lose by rounding, so a total
  that's under it by fewer shares than there are notes may be refused.
- How long a reply takes hints at how many notes there are. A hundred add about 30 microseconds.
- Commands that are sent together are run and answered one at a time. If their sender hangs up
  without reading the replies, the later ones may not be run.
- The founders share one room. It's 192 connections with 1,024 file descriptors, so twelve founders
  with 16 each could use it up and leave a thirteenth out. From an Internet address that most of the
  investors use too, they can be sure of only 16.
- A connection that isn't signed in can use the founders' room, until it times out or is closed.
- Investors can keep each other out, since their connections go to whoever comes first. With 1,024
  file descriptors it takes 32 investors with 16 each, and with 32 descriptors no investor fits.
