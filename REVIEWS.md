# Reviews

## 2027-01-07, at fde4884: no bug found

### What was tried
- **Plans.** 20,000 small random surveys, with branching spans, ties, replacements and a
  `shortest_move` from 1 to 9, against a separate search of every plan. Each pole's lines and the
  number of warnings matched, and so did the saved notices of every fifth survey.
- **Surveys.** Odd names, pole numbers and addresses; wrong and largest numbers; a field, a pole or
  the whole survey twice; a file that's cut short, empty, not UTF-8, piped, linked or replaced in use.
- **`write`.** Folders that are used, empty or linked, two runs at once, and a run that's killed.
- **`send`.** A relay that hangs up, defers, refuses or talks nonsense at each step; a size limit;
  lines that start with a dot; signals; closed and full output; advice that names 2,524 emails.
  TLS and signing in weren't tried.
- **Size.** 500,000 poles took 3 s to plan and 4 s to write, and 100,000 poles with 3,000 attachers
  took 3 s to write. A pole with 1,000 attachments takes about 9 s.

### For the owner to decide
None of these is counted as a bug, but each could hurt a user. The worst are first. Unless an
example says otherwise, a pole is usable from 216 to 300 in, with power at 310, and the exit code is 0.

1. **Pairing from the top down can hide a real crossing.** Pole 1, usable from 240, has A at 270 and
   240. Pole 2, spanned from it and usable to 240, has A at 240. The strand goes at 258 and 228 with
   no moves. If A's line really runs level at 240, the strand crosses it. README.md says to check such
   spans by hand, but the plan doesn't say which they are. Should it warn where an owner's count differs?
2. **`send` and `write` ask for moves that can't be drilled, with no warning.** With a `shortest_move`
   of 4, on a pole usable from 246 with A at 268 and B at 246, A is told to raise from 268 to 270.
   Only `plan` warns, on standard error, and it exits with 0 even if that can't be written. Here
   another plan has just one move, and it's long enough: lower A to 258, with the strand at 270. The
   ticket rules out choosing it. This is the open question in NOTES.md.
3. **`shortest_move` only looks at an attachment's own old hole.** With a `shortest_move` of 4, A at
   280 and B at 268, A is lowered to 270, which is 2 in from the hole that B leaves. Nothing warns of
   it. Does the crew's 4 in apply to everyone's old holes, and to the strand's new one? In this plan
   B also has to move before A can, and neither notice says so.
4. **Nobody is told the strand's place on a replaced pole.** Poles 1 and 3 have A at 270 and B at 216.
   Pole 2, between them, has A at 230, B at 218 and power at 275. The summary lists pole 2 for
   replacement, but doesn't say that the strand has to go between A and B there to avoid a crossing.
5. **`--only` accepts an edited survey.** With A at 244, B at 232 and power at 282, the plan has them
   at 242 and 230. Correct the power to 280, and it has 240 and 228. Sending just B's notice again
   leaves A with a height that's inside the safety gap. Only README.md warns of this.
6. **The order of listing can change the number of moves.** Pole 1 has A and B both at 240, and pole
   2, spanned from it, has A at 270 and B at 216. With A listed first on pole 1, there's 1 move. With
   B first there are 2, one of them "to avoid a crossing". NOTES.md gives the rule, but should the
   planner be free to choose which is the upper?
7. **Heights that can't be right are planned without a word.** An attachment at 22, typed in feet, is
   told to "raise from 22 to 216". A bare pole with a `lowest_power` of 0 "needs replacement".
8. **Ctrl-C on `send … 2>&1 | tee log` loses the report,** since it ends `tee` too. The relay had two
   emails, and only the first was shown, with no `--only` advice. `send` keeps no other record.
   Without the `2>&1`, the report is complete.
9. **`write` replaces an empty folder instead of filling it.** A team's folder with mode 2770 came
   back as 750 with the user's own group, so the team couldn't read it. A shell that's in the folder
   still sees it as empty.
10. **`SMTP=log` succeeds even if the emails couldn't be printed,** as with `2>/dev/full`. They go to
    standard error, and the mail library doesn't report a failure there.
