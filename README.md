# Shared funding round model

This is a TCP server for a funding call, in which a company's founders and investors work out who
will own what. They all change one model of the round, and after each change the server works out
the price of a share and everyone's shares. Founders are sent every party's row. Each investor is
sent their own row and the totals.

- The *valuation* is what the company is worth before the new money, and it sets the share price.
- A *note* is money that an early backer has already put in, which converts into shares now.
- A note's *discount* is a percentage off the price that the new money pays.
- A note's *cap* is the highest valuation that it converts at. The backer gets the better of the
  discount and the cap.
- The *pool* is the shares set aside for staff, as a percentage of the company after the round.

**Founders: an investor can work out other people's figures by arithmetic.** The totals are exact
and live, so when someone makes an offer, every investor in the round sees `raised` go up by just
that amount. While the round has a size it's `offered` that does, so even an offer that's cut shows
in full. The same goes for the shares that someone holds, and the totals can reveal an early
backer's amount and cap. An investor who is cut can tell from their own allocation how much went to
others' rights and reserves, and one with a right can tell how many shares the notes convert into.
An investor can also propose terms that have no answer, and learn from which ones are refused what
the notes add up to. Only the sender sees a refusal, so you won't know that they tried. No names
come with these figures, but in a small round it's easy to tell whose they are.

## A first round
Build the server, and start it with a secret *token* for each party. Ann is a founder, and the
others are investors. For a real call, read [Running a server](#running-a-server) first.

    stet build
    export FOUNDERS=ann:ann-0123456789abcdef
    export INVESTORS=eve:eve-0123456789abcdef,ivy:ivy-0123456789abcdef,joe:joe-0123456789abcdef
    tmp/main --listen 127.0.0.1:9000

Ann connects, as with `nc 127.0.0.1 9000`, and sets the round up. The valuation is $11.5M, and she
holds 8,000,000 shares. Eve has a note of $1M with a 20% discount and a $5M cap. The pool is 10%.

    LOGIN ann-0123456789abcdef
    START 11500000 8000000
    ADD eve
    NOTE eve 1000000 20 5000000
    ADD ivy
    POOL 10

Ivy connects and offers $3.5M.

    LOGIN ivy-0123456789abcdef
    INVEST 3500000

Ann is then sent this. Ivy is sent the same without Ann's and Eve's rows.

    MODEL version=6 valuation=11500000.00 pool=10.00 raised=3500000.00 price=1.000000
    ROW ann shares=8000000 percent=53.3333 held=8000000 invested=0.00 bought=0 agreed=no
    ROW eve shares=2000000 percent=13.3333 held=0 invested=0.00 bought=0 agreed=no note=1000000.00 discount=20.00 cap=5000000.00 converted=2000000 by=cap at=0.500000
    ROW ivy shares=3500000 percent=23.3333 held=0 invested=3500000.00 bought=3500000 agreed=no
    TOTAL shares=15000000 held=8000000 issued=5500000 pool=1500000 agreed=0/3
    LAST ivy INVEST 3500000.00
    END

A share costs $1. Eve's discount would give her shares at $0.80, but her cap gives them at $0.50, so
her note converts into 2,000,000. Ivy can now accept these terms by naming their version, with
`AGREE 6`. Any change to the terms makes a new version, and clears everyone's agreement.

**Founders: with few shares, rounding can wipe out a note.** Each party's shares are rounded down,
and the pool is rounded up. After `START 8000000 100`, a share costs $80,000, so a note of $50,000
at a 20% discount converts into none. An offer of $79,999 buys none either, and still counts in full
as raised. After `START 8000000 1`, `POOL 10` gives the staff half the company. So start with enough
shares that one is worth very little.

## Sharing out the round
`INVEST` sets a party's *offer*, and their *allocation* is the part that's taken. A founder may give
the round a *size*, and it then raises the sum of the offers or the size, whichever is less. An
offer is never refused for being over the size. Offers are kept, so a party who was cut gets more
when room opens up.

A founder may also reserve part of the round for a party, or give them a *pro rata right*, which is
first call on a part that matches what they already own. Both can be set with no size, and outlast
`SIZE none`. Reserves may add up to more than the size. A party's *pro rata amount* is the size (or
with no size, what's raised) × their held and converted shares ÷ everyone's held and converted
shares, rounded down to a cent.

If there's no size, or the offers fit it, each is taken in full. Otherwise an offer over the size
counts as the size, and the size is handed out in three steps:
1. Each party with a right is brought up to their pro rata amount.
2. Each party with a reserve is brought up to it. What they got in step 1 counts toward it.
3. Everyone is brought up to their offer.

No step takes a party past their offer, or takes anything back. If what's left doesn't cover a step,
it's split in proportion to what each party still lacks for that step, rounded down to cents. The
spare cents go one each to the largest fractions that were dropped, and on a tie to the earlier row.

Say that Ann goes on with the round above, on the same connection.

    SIZE 3500000
    ADD joe
    PRORATA eve yes
    RESERVE ivy 2500000

Joe connects and offers $1.5M.

    LOGIN joe-0123456789abcdef
    INVEST 1500000

Then Eve connects and offers $1M.

    LOGIN eve-0123456789abcdef
    INVEST 1000000

Now $6M is offered for $3.5M. Eve has 2,000,000 of the 10,000,000 held and converted shares, so
step 1 gives her a fifth of the size. Step 2 gives Ivy her reserve. That leaves $300,000 for step 3,
which is split 300,000 : 1,000,000 : 1,500,000, as they lack.

| Party | Offer | Step 1 | Step 2 | Step 3 | Allocation |
|-|-:|-:|-:|-:|-:|
| Eve | 1,000,000 | 700,000 | | 32,142.86 | 732,142.86 |
| Ivy | 3,500,000 | | 2,500,000 | 107,142.86 | 2,607,142.86 |
| Joe | 1,500,000 | | | 160,714.28 | 160,714.28 |

A row's `invested` is its allocation, and `raised` is the sum of those. While there's a size, the
`MODEL` line ends with `size` and `offered`, which is the sum of the offers as they were made. A row
ends with `offered` while there's a size, `prorata` if the party has the right, and `reserved` if
they have a reserve. Eve is sent:

    MODEL version=12 valuation=11500000.00 pool=10.00 raised=3500000.00 price=1.000000 size=3500000.00 offered=6000000.00
    ROW eve shares=2732142 percent=18.2143 held=0 invested=732142.86 bought=732142 agreed=no note=1000000.00 discount=20.00 cap=5000000.00 converted=2000000 by=cap at=0.500000 offered=1000000.00 prorata=700000.00
    TOTAL shares=14999998 held=8000000 issued=5499998 pool=1500000 agreed=0/4
    LAST eve INVEST 1000000.00
    END

## The protocol
A request is one line of words. The first is `LOGIN token`, which gets `HELLO name role`. From then
on the server sends the model whenever the party's view of it changes, or `WAITING` if the round
hasn't started or they're an investor who isn't in it. In the totals, `issued` is the shares for
notes and new money together.

A line may have up to 1,024 bytes, not counting its LF or CR LF. A longer one gets
`ERR line_too_long`. A party may be signed in on 16 connections at once. One more gets
`ERR try_later`, as anyone does if the server has [no room for them](#connections).

| Command | Who | What it does |
|-|-|-|
| `START valuation shares` | a founder | Starts the round, with the shares that they hold |
| `ADD name`, `REMOVE name` | a founder | Adds or removes a party's row |
| `HOLD name shares` | a founder | Sets the shares that a party had before the round |
| `NOTE name amount discount cap` | a founder | Sets an early backer's note. The cap may be `none` |
| `NOTE name none` | a founder | Removes the note |
| `SIZE amount` | a founder | Sets the most that the round will raise, which is above 0 |
| `SIZE none` | a founder | Removes the size |
| `PRORATA name yes`, `PRORATA name no` | a founder | Gives or takes away a pro rata right |
| `RESERVE name amount` | a founder | Keeps that much of the round for a party. 0 removes the reserve |
| `VALUATION amount` | a founder, or anyone with a row | Sets the pre-money valuation |
| `POOL percent` | a founder, or anyone with a row | Sets the staff's part of the final total |
| `INVEST amount` | anyone with a row | Sets their own offer |
| `AGREE version`, `RETRACT` | anyone with a row | Gives or takes back their agreement |

Amounts are dollars, up to a trillion, and percentages are under 100. Both are written as one or
more of the digits 0 to 9, and then optionally a point and one or two more digits. Leading zeros are
fine, but a percentage has only one or two digits before its point, counting those zeros. Any other
spelling gets `ERR bad_arguments`, such as `250.000`, `+5`, `1e3`, `.5`, `5.` or a percentage of
`050`. A round has up to 500 parties and a trillion shares.

The reply is `OK version` once the command is on disk, or `ERR word`, and then nothing has changed.
src/refusal.stet explains the words. A failing disk gives `not_saved`, or `maybe_saved` if the
command may have taken effect after all. The server closes the connection after `login_first`,
`bad_token`, `try_later`, `line_too_long` and `unknown_command`.

### The last change
A model's `LAST` line comes between `TOTAL` and `END`. It names the party who made that version,
even if they have no row, and repeats their command:

    LAST ann VALUATION 12000000.00

The words have one space between them, amounts and percentages have two places, and no number has
needless leading zeros. `START` counts, as does every command that makes a new version. `AGREE`,
`RETRACT`, a refused command and one that leaves the terms as they were don't alter the line. It's
saved with the round, so it's the same after a restart, and for someone who signs in later.

Founders are always sent the line. An investor is sent it only if it tells of nobody else's row:

| The command | Investors who are sent the line |
|-|-|
| `VALUATION`, `POOL` or `SIZE` from a founder | All who have a row |
| `VALUATION` or `POOL` from an investor | Its sender, since the name shows who has a row |
| `INVEST` or `START` | Its sender |
| `ADD`, `HOLD`, `NOTE`, `PRORATA` or `RESERVE` | The one whom it names |
| `REMOVE` | None |

The others' models have no `LAST` line, and never an older one. A round that was saved before there
were such lines has none until its next change.

## How it's solved
The *capitalization* is the shares already held plus those that the notes convert into.

    round's price = (valuation - pool percentage × (valuation + raised)) / capitalization
    note's price  = the lower of (round's price less the discount) and (cap / capitalization)

So the valuation includes the converted notes and the pool, and neither dilutes the new money. A cap
counts all that the notes convert into, so $1M at a $10M cap is a tenth of the company before the
pool and the new money.

src/cap_table.stet solves these with exact fractions, and rounds the capitalization and each
purchase down to whole shares. Each party buys with their allocation. The pool is rounded up. Prices
and percentages are rounded only to be shown.

## Running a server
The server listens where `--listen HOST:PORT` says, and reads these settings once, as it starts.

| Setting | What it is |
|-|-|
| `FOUNDERS` | The founders' names and tokens |
| `INVESTORS` | The investors' names and tokens. It may be left unset |
| `DATA` | The folder that the round is saved in, which is ./data if it's unset |
| `DATA_THERE` | Set it to 1 to have the server refuse to start without its saved data |

Traffic isn't encrypted, so parties on other machines should come through a TLS proxy or SSH.

### Tokens
Give each party a random token. Nothing checks that it's random, or slows down guesses that come
through a proxy. A list is `name:token` pairs with commas between them, or JSON with each token
first, as in `{"ivy-0123456789abcdef":"ivy"}`.

- A token is 16 to 1,000 bytes of UTF-8. It has no ASCII control character, and no white space of
  any kind, such as a no-break space.
- A token with a comma, a colon or a double quote needs the JSON form.
- A name is 1 to 32 lower-case letters, digits or hyphens.
- A name of 16 bytes or more can't have a token that would be a valid name, since the server
  couldn't tell whether that pair was written backwards. So give a long name a token of 33 bytes or
  more, or one with a capital in it.
- No token is listed twice, and no name is both a founder's and an investor's.

If a list breaks these rules, the server exits with 2 before it listens or touches the folder. Its
message gives the rule, names the setting if a token is at fault, and shows none of the list.

The round is saved under names, so you can give a party a new token and restart, and they keep their
row. **A new token doesn't take back an agreement** that was given with the old one, and nor does
removing the token. If a token has leaked, have its new holder send `RETRACT`, or make any change to
the terms.

The server counts the sign-ins that get `ERR bad_token`. It logs the count to standard error at the
1st, the 10th, the 100th and each later power of ten, with no part of any token:

    sign-ins with a wrong token since the server started: 100

### The data folder
A folder holds one round, which can't be started again. For another round, use another folder.

**Set `DATA_THERE=1` once there's a round.** Without it, a mistyped `DATA` starts the server with no
round, and only the log warns of it. With it, the server exits with 2 instead.

**Restoring a copy of the folder uses version numbers again.** An `AGREE` that's sent again may then
count for other terms, so have everyone read the model afresh before they agree.

### Connections
With 1,024 file descriptors the server holds 704 connections, and investors may have 512 of those.
The rest is room that's kept for founders, which is 16 connections plus a quarter of all that the
server can hold. For more, raise `ulimit -n`. Nobody who is signed in is dropped to make room.

## What's proved
A proof covers every input, where a test covers only those that it tries. `stet prove` checks the
proofs, and `stet test --scripts` runs the tests.

The proofs are about a command once it's been read, and a party's *view*, which is the figures that
they may see. Reading lines and writing them out are mostly only tested, as the last section says.

**The figures** (src/cap_table.stet, against the definitions in src/formulas.stet)
- The rows and the pool add up exactly to the total, and so do the totals that an investor sees.
- Each note gets the whole shares that the better of its discount and its cap pays for, and never
  fewer than the same money would buy in this round. Every allocation pays the round's price.
- The capitalization behind those prices is the exact solution, rounded down. It's the shares held
  and converted, plus at most one share for each note.
- The pool is the smallest that's at least its percentage of the total.
- `price`, `at` and `percent` are the exact values, rounded to their last place. `by` names the
  cheaper of the discount and the cap.
- `raised`, `offered`, `held` and `issued` are the sums over the rows. A row's `agreed` is that
  party's own, and the total counts the parties who have agreed.
- The solver refuses terms just when nobody holds a share, the pool and the notes take the whole
  valuation, or the total or the capitalization would be over a trillion shares.

**Sharing out** (src/allocation.stet, against the definitions in src/allocation_rules.stet)
- Nobody is allocated more than they offered, and the allocations add up, to the cent, to the offers
  or the size, whichever is less. That's the amount that the price is solved for.
- A party has a pro rata amount just when they have the right, and it's the one defined above. They
  get at least that or their offer, whichever is less, whatever others offer or have reserved.
- The allocations follow the three steps. In a step that isn't covered, each party gets their exact
  proportion, rounded up or down to a cent.

**Amounts and percentages** (src/requests.stet)
- Each dollar amount and percentage in a command was spelled as above, and has exactly the value
  that was written.

**Commands** (`State.run` in src/state.stet)
- A command is accepted exactly when its sender may give it, it applies to the round, and any new
  terms can be solved. Each refusal has the right word, and changes nothing.
- An accepted command makes the edit that it names, and leaves the other rows and terms alone. New
  terms are solved again, under the next version, with nobody's agreement.
- The command that makes a version is recorded with it, under its sender's name. No other command
  alters that record.
- `AGREE` and `RETRACT` affect only their sender, and `AGREE` only if it names the current version.
- Nobody can make an offer for another party. The only terms that an investor can change are their
  own offer, the valuation and the pool.
- A name has one row at most, and only someone with a row is counted as agreeing.
- No saved change drops the round, lowers the version, keeps an agreement across new terms, or
  leaves figures that don't fit the terms.

**Privacy** (src/privacy.stet, src/access.stet and src/talk.stet)
- A token signs in only under the name that it has in the list for that role.
- A founder's view has every row, and an investor's has their own and no other. An investor with no
  row gets `WAITING` in place of a model.
- An investor's model depends only on their own row, the `MODEL` and `TOTAL` figures, and the last
  change if they're told of it.
- A party is told of the last change just when the table above says so, and never of an older one.
  A change that an investor is told of came from them or a founder, and left every other party's
  terms as they were.
- Whether an investor's command is accepted, and with what word or version, depends only on their
  view. The one exception is that a new valuation, pool or offer may be refused, and then always as
  `oversubscribed`. An investor with no row can tell only whether the round has started.
- A connection can't see or change the round before sign-in. After it, the connection runs only the
  line that it last read, as the party who signed in, and under the rules for commands above.
- After `HELLO`, a party is sent only their own view, `OK version`, or `ERR` and a fixed word. `OK`
  is sent only once the store has confirmed the command. A reply that's been written isn't held back
  while a later command waits for the disk.

**Room for founders** (src/seats.stet)
- Investors together are never given any of the last 16 places that the listener says it has. A
  founder is refused a place just when they have 16 of their own. That each signed-in connection
  holds a place, and that the listener lets the founder connect, are only tested.

The program's own arithmetic can't overflow, apart from counters such as the version.

### Where the proofs stop
- An investor can still work out others' figures from the totals, their own allocation and pro rata
  amount, and `oversubscribed`, as the warning at the top says. A missing `LAST` line also tells
  them something: if the valuation or the pool has just moved, another investor moved it.
- Nothing covers how long a reply takes.
- The proofs trust Stet's libraries to store the round, carry the lines, match a token to its name,
  work with big integers and split an amount in proportion.
- A saved round is shown with the figures that were saved, and isn't solved again until its terms
  change. So the proofs of the figures don't cover a version that an earlier release made.

## What's only tested
No proof covers these. Most of their tests are in src/scenes/, which has a file for each subject,
and the scripts in test/ try the built server.

- FOUNDERS and INVESTORS are read into the right lists. The server doesn't start with an unfit
  token, a pair that could be backwards or a slip for the comma between two pairs, and every token
  that it starts with does sign in.
- A line is read as the right token or command, with the right names, share counts and version after
  `AGREE`. Every well-formed line of up to 1,024 bytes is read as a command.
- Each command gets one reply. It's `ERR` only if the command was refused or couldn't be saved, and
  the word after `ERR` is the right one.
- Each figure is written in its own field, `percent` is taken of the company's total, and a party is
  sent the latest model just when their view changes. Two tests compare every byte that five parties
  are sent with a plain version, which is in src/plain_round.tests.
- Commands that race don't undo each other, and a slow reader holds nobody up. Nothing is shown
  before it's on disk, and a confirmed change survives a crash or a bad disk.
- An investor may have 16 connections and no more, 499 investors fit with 1,024 file descriptors,
  and a founder still gets 16 when investors have taken all that they may. These tests connect from
  the server's own machine, and none comes from an Internet address.
- Wrong tokens are counted and logged as above, and `DATA_THERE=1` refuses a missing folder.
- The spare cents go to the largest fractions, and on a tie to the earlier row.
- The `LAST` line spells the recorded command as above, and is the same after a restart.
- A round that was saved before there were sizes or `LAST` lines opens as it was.
- The formulas themselves agree with a spreadsheet-style model, and with exact fractions when 500
  parties are connected. At that size, a change was measured at under 50 milliseconds.
