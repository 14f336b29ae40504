# Notes

## Open questions
- **May the new strand go above the highest attachment, or below the lowest?** SPEC.md says that it
  goes "between two neighbors". Here the two ends of the pole's communications space count as
  neighbors too. Otherwise a pole with one attachment or none could never take a strand, and would
  be listed for replacement. If the lowest place is reserved, as it often is for telephone, the
  planner has to be told.
- **Is a pole's "usable height" one number or two?** SPEC.md also speaks of a "usable range", so the
  survey has to give both ends. A missing lower end would let a line be planned at ground level.
- **How large are the spacing and the safety gap?** SPEC.md gives no figures. They're the customary
  12 and 40 inches, unless the survey gives others.
- **Should the new attacher be told its strand's heights?** SPEC.md says that a pole with no moves is
  in no email, and asks only for the poles to replace. So those are all that the summary lists, and
  the strand's heights are only in the plan that's printed for the engineer.

## Rules that must always hold
1. No line is planned closer to power than the safety gap, or outside the pole's usable range.
2. No two communications lines, the new strand included, are planned closer than the spacing.
3. No attachment is moved past another.
4. Nobody is asked to move an attachment if the pole could be arranged with fewer moves.
5. A pole is listed for replacement when no arrangement fits on it, and only then.
6. Each move is in exactly one email, its owner's, and a pole with no moves is in nobody's notice.

## Other rules
- Attachers' names and pole numbers are compared without regard to case or to spaces around them.
- Of two attachments at the same height, the one that the survey lists first counts as the upper.
- An attachment that already breaks a rule is moved too, even one that's above the lowest power.
- Two attachers may share an email address. Each still gets a notice of its own.
- An attacher with no moves gets no notice. The new attacher always gets the summary, even if no pole
  needs replacement, and gets a separate notice if attachments of its own have to move.
- `send` tries each email once. After a failure of the relay itself, such as a refused login, it tries
  no more. An email that may have been sent isn't among those that it suggests sending again.
- If `send` can't print, as into a closed pipe, it sends no more and exits with 3. Its error says what
  happened to the last email that it tried, and has the `--only` options for those that weren't sent.
- SIGTERM and SIGHUP stop `send` as Ctrl-C does. It doesn't wait for the relay, so an email that's
  still unconfirmed is reported as "may have been sent". After its report, it ends by that signal.
