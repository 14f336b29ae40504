# Reviews

## 2027-01-07, at fde4884: no bug found

### What was tried
- **Plans.** 20,000 small random surveys, with branching spans, ties, replacements and a
  `shortest_move` from 1 to 9, against a separate search of every plan. Each pole's lines and the
  number of warnings matched, and so did the saved notices of every fifth survey.
- **Surveys.** Odd names, pole numbers and addresses; wrong and largest numbers; a field, a pole or
  the whole survey twice; a file that's cut short, empty, not UTF-8, piped, linked or replaced in use.
- **`write`.** Folders that are used, empty or linked, two runs at once, and a run that's killed.
- **`send`.** A relay that hangs up, defers, refuses or talks nonsense at each step; a size limit;
  lines that start with a dot; signals; closed and full output; advice that names 2,524 emails.
  TLS and signing in weren't tried.
- **Size.** 500,000 poles took 3 s to plan and 4 s to write, and 100,000 poles with 3,000 attachers
  took 3 s to write. A pole with 1,000 attachments takes about 9 s.

### For the owner to decide
None of these is counted as a bug, but each could hurt a user. The worst are first. Unless an
example says otherwise, a pole is usable from 216 to 300 in, with power at 310, and the exit code is 0.

1. **Pairing from the top down can hide a real crossing.** Pole 1, usable from 240, has A at 270 and
   240. Pole 2, spanned from it and usable to 240, has A at 240. The strand goes at 258 and 228 with
   no moves. If A's line really runs level at 240, the strand crosses it. README.md says to check such
   spans by hand, but the plan doesn't say which they are. Should it warn where an owner's count differs?
2. **`send` and `write` ask for moves that can't be drilled, with no warning.** With a `shortest_move`
   of 4, on a pole usable from 246 with A at 268 and B at 246, A is told to raise from 268 to 270.
   Only `plan` warns, on standard error, and it exits with 0 even if that can't be written. Here
   another plan has just one move, and it's long enough: lower A to 258, with the strand at 270. The
   ticket rules out choosing it. This is the open question in NOTES.md.
3. **`shortest_move` only looks at an attachment's own old hole.** With a `shortest_move` of 4, A at
   280 and B at 268, A is lowered to 270, which is 2 in from the hole that B leaves. Nothing warns of
   it. Does the crew's 4 in apply to everyone's old holes, and to the strand's new one? In this plan
   B also has to move before A can, and neither notice says so.
4. **Nobody is told the strand's place on a replaced pole.** Poles 1 and 3 have A at 270 and B at 216.
   Pole 2, between them, has A at 230, B at 218 and power at 275. The summary lists pole 2 for
   replacement, but doesn't say that the strand has to go between A and B there to avoid a crossing.
5. **`--only` accepts an edited survey.** With A at 244, B at 232 and power at 282, the plan has them
   at 242 and 230. Correct the power to 280, and it has 240 and 228. Sending just B's notice again
   leaves A with a height that's inside the safety gap. Only README.md warns of this.
6. **The order of listing can change the number of moves.** Pole 1 has A and B both at 240, and pole
   2, spanned from it, has A at 270 and B at 216. With A listed first on pole 1, there's 1 move. With
   B first there are 2, one of them "to avoid a crossing". NOTES.md gives the rule, but should the
   planner be free to choose which is the upper?
7. **Heights that can't be right are planned without a word.** An attachment at 22, typed in feet, is
   told to "raise from 22 to 216". A bare pole with a `lowest_power` of 0 "needs replacement".
8. **Ctrl-C on `send … 2>&1 | tee log` loses the report,** since it ends `tee` too. The relay had two
   emails, and only the first was shown, with no `--only` advice. `send` keeps no other record.
   Without the `2>&1`, the report is complete.
9. **`write` replaces an empty folder instead of filling it.** A team's folder with mode 2770 came
   back as 750 with the user's own group, so the team couldn't read it. A shell that's in the folder
   still sees it as empty.
10. **`SMTP=log` succeeds even if the emails couldn't be printed,** as with `2>/dev/full`. They go to
    standard error, and the mail library doesn't report a failure there.

## 2027-01-07, at 4cfb0f2: no bug found
This one used the release build, and looked where the review above didn't.

### What was tried
- **TLS and signing in.** STARTTLS and port 465; TLS 1.2 and 1.3; expired, self-signed and wrongly
  named certificates; PLAIN and LOGIN; odd passwords and settings; and a hang-up, a refusal or a
  signal to the whole process group at each step. What `send` reported matched what the relay got.
- **Busy relays.** Pipelining, a limit on connections, a confirmation that takes 130 s, a 7 MB email,
  and 2,001 emails with only 64 open files allowed, which took 9 s.
- **The emails as they're read.** The saved emails of 1,354 surveys with long, quoted and non-Latin
  names, decoded by Python's mail parser. The addresses, names, subjects and notices' rows came back.
- **Crowded poles.** 1,500 surveys of 40 poles, with up to 13 attachments on each, against a separate
  search inch by inch. The strands, replacements, moves' counts and inches, and extra moves matched.
  With `shortest_move`, the clearances and the order held, and the warnings matched the short moves.
- **The rest.** `write` running out of room, odd folder names, mistyped `--only` options, `SMTP=log`
  on 100,000 poles, a slow reader of its output or of the warnings, and the program run by a link.

### For the owner to decide
These are in addition to the ten above, and use the same pole unless they say otherwise. None is
counted as a bug. The worst are first.

1. **A plan can make two existing lines cross.** Pole 1 lists B and then A, both at 240. Pole 2,
   spanned from it, has A at 246 and B at 228. B is told to raise to 252 on pole 1, so it ends up
   above A there and below A on pole 2. Raising A instead is also one move of 12 in, and crosses
   nothing. It follows NOTES.md's rule that the first listed is the upper, though README.md lets
   attachments be listed "in any order". Should the spans decide which of the two goes on top?
2. **A `safety_gap` typed in feet is accepted.** With `"safety_gap": 3` and A at 240, the strand goes
   at 300, which is 10 in below the power. Neither the plan nor an email says what gap was used.
   Should a gap that's far under the default be refused, or warned of?
3. **A span that the survey doesn't give isn't checked, and the one that closes a loop can't be
   given.** Pole 1 has A at 270, pole 2 is bare, and pole 3 has A at 240, each spanned from the one
   before. The strand goes at 258, 270 and 270, so it crosses A on a span from 3 back to 1. A
   forgotten `span_from` does the same, and shows only in the count of spans. Should `plan` say
   where each route starts?
4. **An attachment that's listed twice can condemn a pole.** With power at 280, A at 228 and B at 216,
   the strand goes at 240 with no moves. Repeat B's entry, and the pole "needs replacement". With
   room, a lone A at 240 that's listed twice is told to raise to 252 for nothing. One owner can
   really have two at one height, but should `plan` warn of it?
5. **On crowded poles, about half of the short moves stay short.** With a `shortest_move` of 4 on the
   made-up surveys above, 12,280 of 25,549 had no room. This bears on the open question in NOTES.md.
6. **Pole numbers that only look alike count as different poles.** `P-1`, and `P-1` with a zero-width
   space or a non-breaking hyphen, aren't refused as a repeat, and each gets a plan of its own.
7. **A relay that stalls costs 5 minutes for each email.** One that never answers `RCPT` held the first
   email for 300 s with nothing printed, and `send` then went on to the next. Ctrl-C does stop it. A
   relay that expects TLS from the start on a port other than 465 fails once, after the same wait.
8. **A refused sign-in doesn't say that it was the sign-in.** For the reply "534 5.7.9
   Application-specific password required", all that's shown is "not sent: the relay said 534".
