# make-ready

Plans the fewest attachment moves that make room for a new communications strand on each pole of a
survey. It emails each attacher its moves, and tells the new attacher which poles need replacement.

Build it with `stet release -o out/make-ready`, and keep the files in out/ together.

    $ out/make-ready plan examples/survey.json
    Pole P-101: new strand at 270 in
    Pole P-102: new strand at 234 in
      Acme Cable: raise from 244 to 246 in
    Pole P-103: needs replacement
    Pole P-104: new strand at 242 in
      Acme Cable: lower from 234 to 230 in
      Valley Telephone: lower from 222 to 218 in
    4 poles, 3 moves, 1 replacement

Of the arrangements with the fewest moves, it picks the one that moves the fewest inches, and then
the one with the highest strand. The strand may go above or below all of the others (see NOTES.md).

## The survey
A survey is a JSON file like [examples/survey.json](examples/survey.json). Heights are whole inches
above the ground. Every field is required unless it has a default, and an unknown one is refused.

| Field | What it holds |
|-|-|
| `engineer` | The `name` and `email` that the emails come from |
| `attachers` | The `name` and `email` of each company, including the new attacher |
| `new_attacher` | The name of the one whose strand is being added |
| `spacing` | The least distance between communications lines. The default is 12 |
| `safety_gap` | The least distance below the lowest power attachment. The default is 40 |
| `poles` | For each pole: its `number` (as text), the lowest and highest heights that a line may have (`usable_from`, `usable_to`), `lowest_power`, and its `attachments` in any order, each with an `owner` and a `height` |

## The emails
To look them over, save them as .eml files, in a folder that's new or empty:

    out/make-ready write examples/survey.json emails

To send them, set `SMTP` to your relay's `HOST:PORT`, and `SMTP_LOGIN` to `user:password@HOST` if it
needs a login. TLS is required, unless the relay is on this machine and you add `--no-tls`. With
`SMTP=log`, each email is only printed, though it's reported as sent:

    SMTP=log out/make-ready send examples/survey.json
    SMTP=log out/make-ready send examples/survey.json --only notice-1-acme-cable --only summary

`send` says what happened to each email, and keeps no record, so running it again sends them again.
If some weren't sent, it prints the `--only` options that send just those.

The exit code is 0 on success, even if poles need replacement. It's 1 if an email wasn't sent or
wasn't confirmed, 2 for a wrong survey, option or setting, and 3 if output couldn't be written.

## What's proved
For every plan that the planner returns:
- Every line is within the usable range and at least the safety gap below power, every two lines
  are at least the spacing apart, and the existing attachments keep their order.
- No valid arrangement of a pole has fewer moves, and a pole is marked for replacement only if it
  has no valid arrangement.
- There's one move for each attachment whose height changes, and no other.
- Each move is assigned to exactly one notice, which is addressed to its owner. Nobody is assigned
  two notices or an empty one.

## What's only tested
- Reading the survey, wording the report and the emails, and saving and sending them. Signing in to
  a relay is left to the mail library, and isn't tested here.
- The choice among arrangements with equally few moves, against a search of every arrangement on
  small poles.
- That planning finishes without a crash. One test plans 20,000 poles and carries out the emailed
  moves. The time for a pole grows with the cube of its attachments, to several seconds for 1,000.
