# Notes

## Rules that must always hold
1. No line, the new strand included, is planned outside the pole's usable range, closer to power than
   the safety gap, or closer to another communications line than the spacing.
2. The attachments end up in the order that they started in, and that includes the power: every one
   that's told to move starts below the power, and ends below it. Two lines that are level at both
   ends of a span end up in the same order at both.
3. The strand crosses no line on any span. That includes the spans of a replaced pole, where it takes
   one place in the order of the lines for all of them.
4. No plan without a crossing has fewer moves over the whole survey. This replaces SPEC.md's rule of
   the fewest moves on each pole, which still holds for a pole that's on no span. Attachments at the
   same height get their order first, and the other order doesn't count, even if it would save moves.
5. A pole is listed for replacement when no arrangement fits on it, and only then, whatever its spans.
6. `shortest_move` changes only how far the short moves go, and rules 1 to 3 outrank it. The same
   attachments move, each in the same direction, and the strand's heights, the replacements and the
   counts are the same.
7. The emails agree with what `plan` prints. Each move is in exactly one email, its owner's notice,
   with the same heights, and a pole with no moves is in nobody's notice. Each pole is in the summary
   exactly once, to be replaced or with its strand's height, and the summary mentions no move.
8. Nothing is planned, saved or sent from a survey with a `spacing` under 4, a `safety_gap` under 12,
   or a `usable_from`, `usable_to`, `lowest_power` or `height` under 60.
9. `write` and `send` give the same warnings as `plan`, before they save or send anything.
10. `write` saves all of the emails or none, and a folder that already exists keeps its mode and group.

## Other rules
**The survey**
- A `span_from` of null is the same as none, but a blank one is refused.
- A pole with no power needs a `lowest_power` that's well above its usable range.
- Of several figures under their limits, the error names `spacing`, then `safety_gap`, and then the
  first pole's: its `usable_from`, its `lowest_power`, or else its first such `height` as listed.
- Two attachers may share an email address. Each still gets a notice of its own.

**The plan**
- An attachment that already breaks a rule is moved too, if it's below the power by even an inch.
- The new attacher's existing attachments make lines like anyone else's, and the strand can't cross them.
- If tied plans first differ on a pole where both have the strand at the same height, or on one that's
  replaced, the plan with fewer lines above the strand there is chosen.
- A pole that's replaced counts like any other when level lines are followed, and can give their order.
- If a lowering and a raise go toward each other, and there's room to lengthen only one of them, the
  lowering is lengthened.
- A lengthened move may pass the strand's height only if the attachment has no line on any span, even
  where the line's other end could pass it too.

**Warnings**
- On one pole, the warnings of repeated entries go from the top down, and at one height by each
  owner's first entry.
- `write` and `send` warn even if they then refuse the folder, an `--only` name or a setting. Warnings
  that can't be written don't stop a command or change its exit code.

**The emails**
- If no pole takes the strand, the summary leaves out its table and the sentence before it.
- `write` refuses a folder that's named as `.` or by a link, even if it's empty. It also refuses one
  that already exists and has a name of more than 238 bytes (src/mailing/folder_access.stet says why).
- A folder that `write` fills keeps its access list, but not its default one for new files. The
  emails' own mode follows the umask. A shell that's in the folder has to enter it again to see them.
- If `send` can't connect, start TLS or sign in, it tries no more emails.
- If `send` can't print, as into a closed pipe, it sends no more and exits with 3. Its error says what
  happened to the last email that it tried, and has the `--only` options for those that weren't sent.
- SIGTERM and SIGHUP stop `send` as Ctrl-C does. It doesn't wait for the relay, so an email that's
  still unconfirmed is reported as "may have been sent". After its report, it ends by that signal.
