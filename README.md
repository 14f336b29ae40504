# make-ready

When a new communications line, called a strand, is strung along existing utility poles, the
attachments already on them may have to be raised or lowered to make room. This command takes a
make-ready engineer's survey of the poles, and plans the fewest moves that keep the required
clearances and don't let the strand cross a line between two poles. It then emails each attacher its
moves, and tells the new attacher which poles need replacement and how high its strand goes on the
others.

It's [proved](#whats-proved) that a plan keeps those rules with the fewest moves, and that the emails
give the plan's heights. Parsing the survey, printing the plan, and saving and delivering the emails
are [only tested](#whats-only-tested).

## From a survey to its emails
Build the program with `stet release -o out/make-ready`, and keep the files in out/ together. Run the
commands below from this folder.

**1. Write a survey.** It names the parties, and gives each pole's limits and attachments in inches.

    $ cat examples/survey.json
    {
      "engineer": {"name": "Dana Reyes", "email": "dana@poles.example"},
      "attachers": [
        {"name": "Acme Cable", "email": "plant@acme.example"},
        {"name": "Valley Telephone", "email": "poles@valleytel.example"},
        {"name": "City Signals", "email": "signals@city.example"},
        {"name": "Bright Fiber", "email": "build@bright.example"}
      ],
      "new_attacher": "Bright Fiber",
      "spacing": 12,
      "safety_gap": 40,
      "poles": [
        {"number": "P-101", "usable_from": 216, "usable_to": 300, "lowest_power": 310, "attachments": [
          {"owner": "Acme Cable", "height": 246},
          {"owner": "Valley Telephone", "height": 228}
        ]},
        {"number": "P-102", "usable_from": 216, "usable_to": 300, "lowest_power": 310, "attachments": [
          {"owner": "City Signals", "height": 264},
          {"owner": "Acme Cable", "height": 244},
          {"owner": "Valley Telephone", "height": 222}
        ]},
        {"number": "P-103", "usable_from": 216, "usable_to": 300, "lowest_power": 284, "attachments": [
          {"owner": "City Signals", "height": 244},
          {"owner": "Acme Cable", "height": 232},
          {"owner": "Valley Telephone", "height": 220}
        ]},
        {"number": "P-104", "usable_from": 216, "usable_to": 300, "lowest_power": 282, "attachments": [
          {"owner": "Acme Cable", "height": 234},
          {"owner": "Valley Telephone", "height": 222}
        ]}
      ]
    }

**2. Read the plan.**

    $ out/make-ready plan examples/survey.json
    Pole P-101: new strand at 270 in
    Pole P-102: new strand at 234 in
      Acme Cable: raise from 244 to 246 in
    Pole P-103: needs replacement
    Pole P-104: new strand at 242 in
      Acme Cable: lower from 234 to 230 in
      Valley Telephone: lower from 222 to 218 in
    4 poles, 3 moves, 1 replacement

Of the plans with the fewest moves over the whole survey, the program picks the one that moves the
fewest inches, and then the one with the highest strand on the first pole where they differ. The
strand may go between two attachments, or above or below all of them.

**3. Save the emails, and look them over.** Each attacher with moves gets a notice, and so does the
new attacher if it has moves of its own. The new attacher always gets the summary. A mail program can
open the files, and `tail` skips their headers here.

    $ out/make-ready write examples/survey.json emails
    notice-1-acme-cable.eml is for plant@acme.example
    notice-2-valley-telephone.eml is for poles@valleytel.example
    summary.eml is for build@bright.example

    $ tail -n +10 emails/notice-1-acme-cable.eml
    To Acme Cable:

    Please move 2 attachments to make room for a new strand by Bright Fiber.
    Heights are in inches.

    Pole   Move   Old height  New height
    P-102  raise         244         246
    P-104  lower         234         230

    Dana Reyes

    $ tail -n +10 emails/summary.eml
    To Bright Fiber:

    No arrangement fits your new strand on these poles, so they need replacement:

    Pole P-103

    Once a pole's moves are made, attach your strand at this height, in inches:

    Pole   Strand height
    P-101            270
    P-102            234
    P-104            242

    Dana Reyes

**4. Send them.** With `SMTP=log`, nothing is sent, and each email is printed on standard error, which
is saved in a file here. To really send them, set `SMTP` to your relay's `HOST:PORT` instead.

    $ SMTP=log out/make-ready send examples/survey.json 2> preview.log
    notice-1-acme-cable to plant@acme.example: only printed, since SMTP is log
    notice-2-valley-telephone to poles@valleytel.example: only printed, since SMTP is log
    summary to build@bright.example: only printed, since SMTP is log

The exit code is 0 on success, even if poles need replacement. It's 1 if an email wasn't sent or
wasn't confirmed, 2 for a wrong survey, option or setting, and 3 if output couldn't be written.

## The survey
A survey is a JSON file like [examples/survey.json](examples/survey.json). Heights are whole inches
above the ground. Every field is required unless it has a default, and an unknown one is refused.

| Field | What it holds |
|-|-|
| `engineer` | The `name` and `email` that the emails come from |
| `attachers` | The `name` and `email` of each company, including the new attacher |
| `new_attacher` | The name of the one whose strand is being added |
| `spacing` | The least distance between communications lines. The default is 12 |
| `shortest_move` | The least distance that a crew can move an attachment. It's at least 1, which is the default. See [Short moves](#short-moves) |
| `safety_gap` | The least distance below the lowest power attachment. The default is 40 |
| `poles` | For each pole: its `number` (as text), the lowest and highest heights that a line may have (`usable_from`, `usable_to`), `lowest_power`, and its `attachments` in any order, each with an `owner` and a `height`. It may also have `span_from`, the number of the pole that the strand comes from |

Attachers' names and pole numbers are compared without regard to case or to spaces around them.
**Pole numbers that only look alike count as different poles.** If `P-1` is listed again with a
zero-width space or a non-breaking hyphen, it isn't refused as a repeat, and gets a plan of its own.

A survey is refused if any attachment is at or above its pole's `lowest_power`, even on a pole where
nothing would fit. That's either a typing mistake or a hazard that the power company has to see
first, so nothing is planned, saved or sent. The error names the first such pole, and its highest
attachment:

    make-ready: pole P-7: Acme Cable at 320 in isn't below the lowest power, at 310 in

It's also refused if a figure looks as if it's in feet: a `spacing` under 4, a `safety_gap` under 12,
or a `usable_from`, `usable_to`, `lowest_power` or `height` under 60. The error names one of them,
once the survey has no other mistake:

    make-ready: pole P-2: height is 22 in, which is under 60. Is it in feet?

## The emails
A notice doesn't say whose move comes first, since only the final heights are planned. A crew may
find another attacher's line in its way, and have to wait for that one to be moved.

`write` needs a folder that's new or empty, and saves all of the emails or none. To do that, it
replaces an empty folder by a new one with the same mode and group. If the mode passes the group on
to files, as 2770 does, the emails get it too. If the folder isn't yours, or you can't give a folder
that mode and group and then fill it, `write` exits with 3 and leaves it as it was.

`send` uses the relay that `SMTP` names. If it needs a login, set `SMTP_LOGIN` to
`user:password@HOST`. TLS is required, unless the relay is on this machine and you add `--no-tls`.
With `SMTP=log`, each email is only printed, which counts as success.

`send` says what happened to each email, and keeps no record, so running it again sends them again.
If some weren't sent, it prints the `--only` options that send just those, as in:

    SMTP=log out/make-ready send examples/survey.json --only notice-1-acme-cable --only summary

**A relay that stalls can hold each email for 5 minutes,** and nothing is printed meanwhile. Ctrl-C
stops the sending, and `send` still reports on every email.

**Use `--only` just with the same survey, unedited.** It plans the survey afresh. After an edit,
attachers could hold emails from plans that don't fit together, and a name such as notice-1 could
mean someone else. No email withdraws an earlier one, so you'd have to do that yourself.

## Warnings
All three commands print the same warnings on standard error. `write` and `send` print them before
they save or send anything, even with `--only`, and then go on. A warning changes no email and no
exit code.

First, in the survey's order of poles, there's one for each owner that's listed more than once at one
height on a pole. Each entry is planned as an attachment of its own, so one that was pasted twice can
get the pole marked for replacement. Then there's one for each move that stays short:

    make-ready: warning: pole P-1: Valley Telephone is listed more than once at 216 in
    make-ready: warning: pole P-2: Acme Cable: raise from 268 to 270 in has no room to be lengthened to 4 in

## Spans
A pole's `span_from` has to name a pole that's earlier in the survey, or the survey is refused.
Several poles may name the same one, and a pole without it starts a new route. Each pole has at most
one span that leads to it, so **a route can't close a loop.**

**A span that the survey doesn't give isn't checked,** so the strand may cross a line there. That goes
for the span that closes a loop, and for a forgotten `span_from`, which shows only in the plan's count
of spans.

The strand never crosses a line, which means being above it on one pole of a span and below it on
the other. That may take more moves on a pole than it would need alone, as in
[examples/route.json](examples/route.json):

    $ out/make-ready plan examples/route.json
    Pole P-1: new strand at 234 in
      Acme Cable: raise from 242 to 246 in
      1 extra move to avoid a crossing
    Pole P-2: new strand at 252 in
    Pole P-3: new strand at 254 in
    Pole T-1: needs replacement
    4 poles, 1 move, 1 replacement
    3 spans, 1 extra move

An owner with attachments on both poles of a span has a line along it. The survey doesn't say which
attachments are joined, so **an owner's are paired from the top down,** highest with highest. One
that's left over has no line on that span, and the strand may pass it. If the real lines run some
other way, check that span by hand.

Spans don't change which poles need replacement. The lines keep their order on the new pole, and the
plan leaves the strand a place in that order with no crossing on any side. That place isn't printed.

## Lines at the same height
Two attachments are *level* if they're the only two at one height on a pole. Their two lines are
followed along every span that carries both, in either direction, through any poles where they're
level again, and get one order on all of those poles. Of the poles that they reach where they aren't
level, the earliest in the survey gives it. If there's none, the first listed on the earliest of the
level poles goes on top. Three or more at one height aren't level, and the first listed is the
highest.

**Existing lines can still swap order along a span,** and nothing warns of it:
- If they aren't level at either end, and the survey has them in different orders there.
- If they're level between poles that have them in different orders. They follow the earliest of
  those, and swap on the span to each one that differs from it.
- If they're among three or more at one height, and aren't listed in their real order. That listing
  counts as their order on that pole, in both of the cases above.

## Short moves
A crew can't drill a new bolt hole right beside the old one. Once the plan is chosen, each move
that's shorter than `shortest_move` is lengthened to exactly that, in the same direction, in the
plan and in the notices. With `"shortest_move": 4`, the first example's raise from 244 to 246 goes
to 248. Nothing else about the plan changes.

**A move stays short if there's no room to lengthen it.** That's when it would end in the safety
gap, outside the usable range, closer than the spacing to another line or the strand, or past
another attachment, or if it would take a line on a span to the other side of the strand. Such a
move is printed and emailed as it was planned, so it still has to be dealt with by hand. There's a
[warning](#warnings) for each.

**`shortest_move` looks only at an attachment's own old hole.** An attachment or the strand may be
planned right beside a hole that another attachment leaves, and nothing warns of it.

## What's proved
**The survey.** Once its JSON is parsed and accepted, the planner gets the file's clearances, its
shortest move and each pole's number, limits and attachment heights. Each owner that the file names
at a height has an attachment there, each attacher has the address given for it, and the new
attacher is the one named. A pole has a span just if the file gives it one, and it's from the pole
that's named.

**The plan.** These hold whatever `shortest_move` is.
- A pole is marked for replacement if it has no valid arrangement, and only then.
- On every other pole, each line is within the usable range and at least the safety gap below power,
  every two lines are at least the spacing apart, and the existing attachments keep their order.
  That's once all of the moves are made. On the way, a line may pass another that hasn't moved yet.
- Every attachment that's told to move starts below the power, and ends below it.
- The strand crosses no line on any span, if each owner's attachments are paired from the top down.
  If they're really joined some other way, it may cross one. But no owner is ever all above the
  strand on one pole and all below it on the next.
- Two lines that are level at both ends of a span end up in the same order at both. So do two that
  are level just at the end that the span leads to. Ordering them keeps each attachment's owner
  and height.
- On a replaced pole, there's a place for the strand that crosses no line. It isn't printed or
  emailed, so whoever sets the new pole has to find it.
- No plan that keeps those rules has fewer moves over the whole survey. If two attachments are at the
  same height, that's only among the plans that keep
  [the order they're given](#lines-at-the-same-height). The other order may save moves.
- A pole's extra moves are its moves less the fewest that it would need alone. Printing them and
  adding them up are only tested.
- There's one move for each attachment whose height changes, and no other.
- Lengthening changes no strand height and no replacement. The same attachments move, each in the
  same direction, and each move is as it was planned, or was shorter than `shortest_move` and is now
  exactly that long. With a `shortest_move` of 1, nothing changes.
- A move is left short only if the chosen plan has [no room](#short-moves) to lengthen it, even
  together with the other short moves on its pole. Another plan with as few moves may have none that
  are short.
- Planning ends, and can't crash unless it runs out of memory or stack.

**The emails.**
- No email is saved or sent until its plan has been through the step that prints the warnings. Which
  warnings that prints is only tested.
- Each attacher with moves has one notice, addressed to it, and nobody else has one.
- A notice's table has one row for each of that attacher's moves, and no other. The row gives the
  pole's number, raise or lower, the old height and the new, in that order.
- The summary is addressed to the new attacher. It lists just the poles to replace, or says that
  there are none. Then its table has one row for each other pole, in the survey's order, with just
  the pole's number and the strand's height in the plan. That `plan` prints the same height is only
  tested, and so is refusing a survey that lists a pole twice.

**Sending.** These stop at the mail library, and believe what it says the relay did.
- `send` hands each email, or each that `--only` names, to the library at most once, with its text
  unchanged and for its addressee alone. That holds even if several have the same address. Nothing
  else in the program uses the network.
- Sending succeeds only if the relay accepted every one of them. With `SMTP=log`, the library prints
  them on standard error instead, and that succeeds even if they couldn't be written there.
  Recognizing `SMTP=log` is only tested.
- The `--only` options that are worked out name just the emails that the relay can't have taken, and
  never one that was sent or may have been.
- The line that's printed for an email has no ASCII control characters, whatever the relay replies.

## What's only tested
No proof covers these jobs, so they rest on the tests.
- Parsing the JSON and the command line, which surveys are accepted and what a refusal says, the
  defaults, and which of several attachments at the same height is whose. Names are compared, and
  addresses parsed, by libraries that the proofs take as they are.
- The choice among plans with equally few moves, against a search of every plan on small surveys.
- Which of two level lines goes on top when a later pole or the listing gives their order, and that
  three at one height keep theirs, against a model that follows the lines from pole to pole.
- Which move is lengthened when there's room for only one of two, against a search of every choice.
- What `plan` prints. One test plans 20,000 poles, compares the printed plan with the saved emails,
  and carries out their moves. Another plans 100,000 in a row, and all branching from the first, and
  checks the printed plan for crossings and its count of extra moves. A third plans 100,000 with a
  `shortest_move`, and checks the warnings, and that the notices have the heights that are printed.
- The rest of an email: its subject, sender, greeting, sentences, headings and alignment, and that no
  two have the same name.
- Encoding the emails, saving all or none of them, and keeping a folder's mode and group. Users other
  than the one who runs the tests are only simulated.
- That `send` gets every email to a working relay, and its messages and exit codes, including that it
  prints the `--only` options. A relay on this machine accepts, refuses, defers or hangs up on each
  email, in every combination. Another test interrupts `send` at each step of each email.
- TLS and signing in, including that a wrong password is tried once, and that no password goes to a
  relay that's untrusted or unencrypted. That test needs `openssl`.
- That nothing outside the planner crashes.

## What's checked at run time
Whenever a survey is built, heights are at least 60, the spacing at least 4, the safety gap at least
12 and the shortest move at least 1. Attachments are sorted from the top down and are below the
power, owners are among the attachers, each span is from an earlier pole, and names and pole numbers
have no control characters. There are also at most 2^56 lines, which is more than memory could hold.
The proofs about the plan and the emails start from those facts.

## Speed
The time for a pole isn't limited. It grows with the cube of its attachments, to several seconds for
1,000. A survey of 100,000 ordinary poles takes about a second, however its routes branch.

## Working on it
src/main.stet has the three commands. They read a survey with src/survey/, plan it with src/planner/,
and word, save and send its emails with src/mailing/. The tests in src/scenes/ run the whole program
on a simulated machine, with a file for each subject, and the scripts in test/ run the built one. To
check a change, run `stet prove --thorough` and then `stet test --thorough --scripts`.
[NOTES.md](NOTES.md) has the rules that must always hold, and the finer ones that aren't given here.
