# Reviews

## 2027-01-07, at fc23dfd
**No bug found.**

### What was tried, on the built server
- 36,600 random commands from seven parties, with amounts from a cent to a trillion dollars, and
  with kills, restarts and changes of role in between. Every reply and every party's model, with its
  `LAST` line, matched a separate model in exact fractions.
- Twelve investors offering and agreeing at once, for 100,000 versions and 25 kills or stops. No
  confirmed offer was lost, no agreement outlived its version, and nobody got another's row.
- Odd spellings and bytes, lines at the length limit, half a line, wrong tokens and odd token lists.
- 500 parties, each investor with a note, a right, a reserve and an offer. A change took about 5 ms
  with one founder connected, and 50 ms at most while an investor flooded 15 connections.
- A reader who stalls, 90 seconds of silence, a 17th connection, and 900 strangers' connections.
- Both older saved rounds, a linked folder, a second server on the folder, a file that can't grow,
  and the folder removed or replaced while in use. No write that failed was confirmed.
- Each saved file removed, cut short or altered. The server kept the round or refused to start,
  except that a journal cut short after a kill lost its last command, which the log reported.

### For the owner to decide
README.md or NOTES.md names all but the last of these, and each could hurt someone. Unless it says
otherwise, a case starts from `START 11500000 8000000`, rows for Eve, Ivy and Joe, and
`NOTE eve 1000000 20 5000000`.

1. **An investor can read another's offer from the totals.** After Ivy's `INVEST 1234567.89`, Joe
   has `raised=1234567.89`. With `SIZE 1000`, her `INVEST 7654321` gives him `offered=7654321.00`.
2. **An investor can probe the notes unseen.** Ivy tried valuations from 100,000 up, in steps of
   10,000. 116 were refused, and nobody else was told. 1,260,000 was accepted, which tells her
   to within $10,000 what Eve's note is worth with its discount: $1.25M.
3. **A cut gives a reserve away.** With `SIZE 3500000`, `RESERVE ivy 2500000` and Ivy's offer of
   3,500,000, Joe's offer of 1,500,000 gets 600,000. That and `offered` give him the $2.5M.
4. **Any investor can reprice an agreed round, and the other investors aren't told who did.** Ivy
   offered 3,500,000 and all four agreed. Joe, who had offered nothing, sent `VALUATION 1300000`. It
   cleared the agreements and left Ann with 1.04%. Ann had `LAST joe VALUATION 1300000.00`, and Ivy
   had no `LAST` line. The ticket gives the line to everyone, so see NOTES.md's open question.
5. **One offer can block a founder.** After Joe's `INVEST 1000000000000`, Ann's `POOL 10` gets
   `ERR oversubscribed`. A size lets it through, but then `SIZE none` is refused. Removing a party
   also forgets their note: after `REMOVE eve` and `ADD eve`, she had none.
6. **A script that hangs up may leave the round half set up.** README.md's six lines for Ann were
   sent at once, and the connection closed without reading. Only `START` ran. When just the sending
   side was closed, every command that was sent ran.
7. **Money can buy nothing.** On a new round with `START 8000000 100`, Ivy's `INVEST 79999` shows
   `invested=79999.00 bought=0`, and counts in full as raised.
8. **Many parties together can shut a founder out.** With 1,024 file descriptors, 44 investors with
   16 connections each filled the server, and Ann got `ERR try_later`.
9. **A JSON list that's written backwards can make a name the token.** The server starts with
   `INVESTORS={"northwind-ventures":"0123456789abcdef"}`, and `LOGIN northwind-ventures` gets
   `HELLO 0123456789abcdef investor`. That's the documented order, token first, but it's the reverse
   of `name:token`. The slip is caught only if the name is under 16 bytes or the token isn't a valid
   name.
