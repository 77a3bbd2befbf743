# Reviews
The owner has decided all the cases below. Cases 8 and 9 of the first review are fixed, as are 7 and
8 of the second, and the guesses in its case 3 are now logged. The rest stay as built, and NOTES.md
gives them.

## 2027-01-07, at fc23dfd
**No bug found.**

### What was tried, on the built server
- 36,600 random commands from seven parties, with amounts from a cent to a trillion dollars, and
  with kills, restarts and changes of role in between. Every reply and every party's model, with its
  `LAST` line, matched a separate model in exact fractions.
- Twelve investors offering and agreeing at once, for 100,000 versions and 25 kills or stops. No
  confirmed offer was lost, no agreement outlived its version, and nobody got another's row.
- Odd spellings and bytes, lines at the length limit, half a line, wrong tokens and odd token lists.
- 500 parties, each investor with a note, a right, a reserve and an offer. A change took about 5 ms
  with one founder connected, and 50 ms at most while an investor flooded 15 connections.
- A reader who stalls, 90 seconds of silence, a 17th connection, and 900 strangers' connections.
- Both older saved rounds, a linked folder, a second server on the folder, a file that can't grow,
  and the folder removed or replaced while in use. No write that failed was confirmed.
- Each saved file removed, cut short or altered. The server kept the round or refused to start,
  except that a journal cut short after a kill lost its last command, which the log reported.

### For the owner to decide
README.md or NOTES.md names all but the last of these, and each could hurt someone. Unless it says
otherwise, a case starts from `START 11500000 8000000`, rows for Eve, Ivy and Joe, and
`NOTE eve 1000000 20 5000000`.

1. **An investor can read another's offer from the totals.** After Ivy's `INVEST 1234567.89`, Joe
   has `raised=1234567.89`. With `SIZE 1000`, her `INVEST 7654321` gives him `offered=7654321.00`.
2. **An investor can probe the notes unseen.** Ivy tried valuations from 100,000 up, in steps of
   10,000. 116 were refused, and nobody else was told. 1,260,000 was accepted, which tells her
   to within $10,000 what Eve's note is worth with its discount: $1.25M.
3. **A cut gives a reserve away.** With `SIZE 3500000`, `RESERVE ivy 2500000` and Ivy's offer of
   3,500,000, Joe's offer of 1,500,000 gets 600,000. That and `offered` give him the $2.5M.
4. **Any investor can reprice an agreed round, and the other investors aren't told who did.** Ivy
   offered 3,500,000 and all four agreed. Joe, who had offered nothing, sent `VALUATION 1300000`. It
   cleared the agreements and left Ann with 1.04%. Ann had `LAST joe VALUATION 1300000.00`, and Ivy
   had no `LAST` line. The ticket gives the line to everyone, so see NOTES.md's open question.
5. **One offer can block a founder.** After Joe's `INVEST 1000000000000`, Ann's `POOL 10` gets
   `ERR oversubscribed`. A size lets it through, but then `SIZE none` is refused. Removing a party
   also forgets their note: after `REMOVE eve` and `ADD eve`, she had none.
6. **A script that hangs up may leave the round half set up.** README.md's six lines for Ann were
   sent at once, and the connection closed without reading. Only `START` ran. When just the sending
   side was closed, every command that was sent ran.
7. **Money can buy nothing.** On a new round with `START 8000000 100`, Ivy's `INVEST 79999` shows
   `invested=79999.00 bought=0`, and counts in full as raised.
8. **Many parties together can shut a founder out.** With 1,024 file descriptors, 44 investors with
   16 connections each filled the server, and Ann got `ERR try_later`.
9. **A JSON list that's written backwards can make a name the token.** The server starts with
   `INVESTORS={"northwind-ventures":"0123456789abcdef"}`, and `LOGIN northwind-ventures` gets
   `HELLO 0123456789abcdef investor`. That's the documented order, token first, but it's the reverse
   of `name:token`. The slip is caught only if the name is under 16 bytes or the token isn't a valid
   name.

## 2027-01-07, a second look, at 97a9547
**No bug found.** The code is the same as above, so this review tried what that one didn't.

### What was tried, on the built server
- Syncs that fail or hang for 70 seconds, with other parties' commands queued behind them, and then
  a kill, a stop or recovery. Nothing unsaved was confirmed or shown, and writes worked again
  without a restart.
- Upgrading from builds of 529caf2 and b54ed67, after a kill and after a stop, and going back. Every
  model was kept. Once the round had changed, the older build refused to start and lost nothing.
- 5,964 changes in one party's favor: a higher offer, reserve or discount, a lower cap, or a right.
  None lowered that party's allocation, or for a note, its shares.
- 500 parties on 7,952 connections. A change took 0.3 seconds, and 497 agreements sent at once took
  4 seconds. Over 10,000 more changes, memory didn't grow, and the folder stayed near 5 MB.
- Floods of blank lines and refused commands, and a founder who reads at 1 Mbit/s while an investor
  keeps changing an offer. Her `REMOVE` ran within a second, and was answered within three.
- Seven ways to end a connection, 300 times each, after which the party still had all 16. Also
  models that arrive halfway through a line, and the time limits on half a line.
- Tokens that look like URLs, paths or hashes, and names such as `none`, `null` and `007`, with a
  kill or a stop after each command. A data folder with other files or another round in it.

### For the owner to decide
None of these is in the list above. They start from the same round, unless they say otherwise.
README.md or NOTES.md names the rule or the gap behind the first five.

1. **A name's next holder gets its row and its agreement.** Eve sent `INVEST 250000` and `AGREE 6`.
   After a restart without her token, she still counted in `agreed=1/4`. After another, with a new
   token for `eve`, its holder was sent her note and `agreed=yes`. So changing a leaked token
   doesn't take back an agreement that was given with it.
2. **A backer with a right can take most of another's reserve.** With `SIZE 1000000`,
   `RESERVE ivy 1000000` and `PRORATA eve yes`, each offered 1,000,000, and Ivy got 800,000. Eve's
   `VALUATION 1300000` raised her own pro rata amount, and left Ivy with 38,461.54.
3. **Guessing at tokens leaves no trace.** From this machine, as through a proxy, 5,000 wrong tokens
   took a third of a second, and none was logged. The server starts with `ann:aaaaaaaaaaaaaaaa`.
4. **With few shares, rounding can wipe out a note.** On a new round with `START 8000000 100`,
   `NOTE eve 50000 20 none` has `converted=0`, and `POOL 0.1` gives the staff 1 share of 101. With
   `START 8000000 1` and `POOL 10`, they get half the company.
5. **A reply's timing hints at how many notes there are.** Two rounds of 102 parties had the same
   totals, from one note or from 100. Ivy's refused `VALUATION 1000` took about 30 microseconds
   longer in the second, as the median of 1,000 tries. With ten notes it was only 2 to 4.
6. **Restoring a copy of the folder uses version numbers again.** The folder was copied at version
   5, and Ivy then saw version 6 at $9M. On the copy, Ann's `VALUATION 30000000` made another
   version 6, and Ivy's `AGREE 6` counted for it. She was sent that model when she signed in again,
   but a client that resends its last command wouldn't look.
7. **A space in an amount can pass for a discount.** `NOTE joe 250 000 5000000`, meant as $250,000
   with the discount forgotten, is accepted as a note of $250 at 0%. The `LAST` line does show it.
8. **Two more slips in a token list still start the server.** With a semicolon for the comma, as in
   `ann:TOKEN;bob:TOKEN`, the rest of the list is Ann's token, and both get `bad_token`. And case 9
   above isn't just for JSON: with `FOUNDERS=ann-0123456789abcdef:northwind-ventures`,
   `LOGIN northwind-ventures` signs in as a founder.
9. **A mistyped DATA starts an empty round.** Parties are sent `WAITING`, and only the log warns of
   it. With `DATA_THERE=1` the server refuses to start, but README.md doesn't mention that setting.
