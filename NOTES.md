# Notes

## Open questions
- **Should a notice say whose move has to come first?** Only the final heights are planned. If one
  attacher lowers from 272 to 258 and another from 260 to 246, the first crew has to wait for the
  second or cross its line, and neither notice says so. Saying so would mention a move in a second
  attacher's email, and SPEC.md puts each in exactly one.
- **May the new strand go above the highest attachment, or below the lowest?** SPEC.md says that it
  goes "between two neighbors". Here the two ends of the pole's communications space count as
  neighbors too. Otherwise a pole with one attachment or none could never take a strand, and would
  be listed for replacement. If the lowest place is reserved, as it often is for telephone, the
  planner has to be told. On the example's P-101 the strand goes on top with no move, where putting it
  between the two attachments would take one.
- **Is a pole's "usable height" one number or two?** SPEC.md also speaks of a "usable range", so the
  survey has to give both ends. A missing lower end would let a line be planned at ground level.
- **How large are the spacing and the safety gap?** SPEC.md gives no figures. They're the customary
  12 and 40 inches, unless the survey gives others.
- **Should the new attacher be told its strand's heights?** SPEC.md says that a pole with no moves is
  in no email, and asks only for the poles to replace. So those are all that the summary lists, and
  the strand's heights are only in the plan that's printed for the engineer.
- **Should `send` remember what it sent?** It keeps no record, and `--only` plans the survey afresh. So
  if the survey is edited between two runs, attachers can hold notices from plans that don't fit
  together, and after its attachers are reordered, a name such as notice-1 can mean someone else.

## Rules that must always hold
1. No line is planned closer to power than the safety gap, or outside the pole's usable range.
2. No two communications lines, the new strand included, are planned closer than the spacing.
3. The attachments end up in the order that they started in, and that includes the power: every one
   that's told to move starts below the power, and ends below it.
4. Nobody is asked to move an attachment if the pole could be arranged with fewer moves.
5. A pole is listed for replacement when no arrangement fits on it, and only then.
6. Each move is in exactly one email, its owner's, and a pole with no moves is in nobody's notice.

## Other rules
- Attachers' names and pole numbers are compared without regard to case or to spaces around them.
- Of two attachments at the same height, the one that the survey lists first counts as the upper.
- An attachment that already breaks a rule is moved too, if it's below the power by even an inch.
- A pole with no power needs a `lowest_power` that's well above its usable range. With 0, the survey
  is refused if the pole has attachments, and otherwise the pole is listed for replacement.
- `write` refuses a folder that's named as `.` or by a link, even if it's empty.
- Two attachers may share an email address. Each still gets a notice of its own.
- An attacher with no moves gets no notice. The new attacher always gets the summary, even if no pole
  needs replacement, and gets a separate notice if attachments of its own have to move.
- `send` tries each email once. If it can't connect, start TLS or sign in, it tries no more. An email
  that may have been sent isn't among those that it suggests sending again.
- If `send` can't print, as into a closed pipe, it sends no more and exits with 3. Its error says what
  happened to the last email that it tried, and has the `--only` options for those that weren't sent.
- SIGTERM and SIGHUP stop `send` as Ctrl-C does. It doesn't wait for the relay, so an email that's
  still unconfirmed is reported as "may have been sent". After its report, it ends by that signal.
