# Notes

## Rules that must always hold
1. No line is planned closer to power than the safety gap, or outside the pole's usable range.
2. No two communications lines, the new strand included, are planned closer than the spacing.
3. The attachments end up in the order that they started in, and that includes the power: every one
   that's told to move starts below the power, and ends below it.
4. No plan without a crossing has fewer moves over the whole survey. This replaces SPEC.md's rule of
   the fewest moves on each pole, which still holds for a pole that's on no span. Attachments at the
   same height get their order first, and the other order doesn't count, even if it would save moves.
5. A pole is listed for replacement when no arrangement fits on it, and only then, whatever its spans.
6. Each move is in exactly one email, its owner's, and a pole with no moves is in nobody's notice.
7. Each pole of the survey is in the summary exactly once: to be replaced, or with the strand height
   that `plan` prints for it. The summary mentions no move.
8. The strand crosses no line on any span. That includes the spans of a replaced pole, where it takes
   one place in the order of the lines for all of them.
9. `shortest_move` changes only how far the short moves go. The same attachments move as without it,
   each in the same direction, and the strand's heights, the replacements and the counts are the same.
10. A notice gives the same heights as `plan` prints.
11. Nothing is planned, saved or sent from a survey with a `spacing` under 4, a `safety_gap` under 12,
    or a `usable_from`, `usable_to`, `lowest_power` or `height` under 60.
12. Two lines that are level at both ends of a span end up in the same order at both.
13. `write` and `send` give the same warnings as `plan`, before they save or send anything.
14. `write` saves all of the emails or none, and a folder that already exists keeps its mode and group.

## Other rules
- The strand may go above the highest attachment or below the lowest, as well as between two.
- A `span_from` of null is the same as none. One that's blank, or that names its own pole, is refused.
- The new attacher's existing attachments make lines like anyone else's, and the strand can't cross them.
- If tied plans first differ on a pole where both have the strand at the same height, the one with
  fewer lines above the strand is chosen.
- In a tie, the strand's unprinted place on a replaced pole counts, and the higher place wins.
- A short move is lengthened to exactly `shortest_move` or not at all. Rules 1, 2, 3 and 8 outrank
  it, so one that has no room stays as planned. That doesn't stop the others on its pole.
- On one pole, the warnings of repeated entries go from the top down, and at one height by each
  owner's first entry.
- `write` and `send` warn even if they then refuse the folder, an `--only` name or a setting. Warnings
  that can't be written don't stop a command or change its exit code.
- If a lowering and a raise go toward each other, and there's room to lengthen only one of them, the
  lowering is lengthened.
- A lengthened move may pass the strand's height only if the attachment has no line on any span. One
  that has a line keeps its side of the strand, even if the line's other end could pass it too.
- The usable range has two ends, and a survey has to give both. The spacing is 12 inches and the
  safety gap 40, unless the survey gives others.
- A notice doesn't say whose move comes first.
- `send` keeps no record, and `--only` plans the survey afresh.
- After the replacements, the summary has a table of the strand's heights. It has a row for each pole
  that takes the strand, with or without moves, in the survey's order. If there's no such pole, the
  table and its sentence are left out.
- Attachers' names and pole numbers are compared without regard to case or to spaces around them.
- A pole that's replaced counts like any other when level lines are followed, and can give their order.
- An attachment that already breaks a rule is moved too, if it's below the power by even an inch.
- A pole with no power needs a `lowest_power` that's well above its usable range. With 0, the survey
  is refused.
- Of several figures under their limits, the error names `spacing`, then `safety_gap`, and then the
  first pole's: its `usable_from`, its `lowest_power`, or else its first such `height` as listed.
- `write` refuses a folder that's named as `.` or by a link, even if it's empty. It also refuses one
  that already exists and has a name of more than 238 bytes.
- A folder that `write` fills keeps its access list, but not its default one for new files. The
  emails' own mode follows the umask. A shell that's in the folder has to enter it again to see them.
- Two attachers may share an email address. Each still gets a notice of its own.
- An attacher with no moves gets no notice. The new attacher always gets the summary, even if no pole
  needs replacement, and gets a separate notice if attachments of its own have to move.
- `send` tries each email once. If it can't connect, start TLS or sign in, it tries no more. An email
  that may have been sent isn't among those that it suggests sending again.
- If `send` can't print, as into a closed pipe, it sends no more and exits with 3. Its error says what
  happened to the last email that it tried, and has the `--only` options for those that weren't sent.
- SIGTERM and SIGHUP stop `send` as Ctrl-C does. It doesn't wait for the relay, so an email that's
  still unconfirmed is reported as "may have been sent". After its report, it ends by that signal.
