# A Majority That Shrinks

Building control panels use dynamic voting to keep accepting heating changes as they lose power one
by one, without ever forming two deciding groups. Each change to the timetable records who took
part, and the next needs a majority of that group. This command simulates outages and repairs, and
explains why each connected group may or may not make changes.

## Running it

    stet build
    tmp/main examples/shutdown.txt       # five buildings shrink to one, and come back
    tmp/main examples/interrupted.txt    # a change that only one panel knows has succeeded

With no file it reads standard input, and answers each line as you type it.

    $ printf 'panels Alder Birch\nsplit Birch\n' | tmp/main
    > panels Alder Birch
    Alder and Birch may make changes.
      Timetable 0 was installed on Alder and Birch.
        This group has 2 of 2, a majority.

    > split Birch
    Alder may make changes.
      Timetable 0 was installed on Alder and Birch.
        This group has 1 of 2, exactly half, with the top-ranked Alder.
      A fixed majority would have needed 2 of all 2.
    Birch may not make changes.
      Timetable 0 was installed on Alder and Birch.
        This group has 1 of 2, exactly half, but lacks the top-ranked Alder.

| Instruction | What it does |
|-|-|
| `panels NAME...` | Names the panels, highest rank first. A script begins with this. |
| `off PANEL...`, `on PANEL...` | Cuts or restores their power. |
| `split PANEL... \| PANEL...` | Cuts each part off from the others. The panels that it doesn't name are one more part. |
| `join` | Repairs every link. |
| `change PANEL HH:MM DEGREES` | Enters a change at that panel: from that time of day, heat to that temperature, which must be from 0 to 40, both included. |
| `change ... until attempt`, `change ... until commit` | Pauses the change with those messages on their way, so that an outage can interrupt it. |
| `regroup PANEL` | Enters a change that sets nothing, so that the panel's group becomes the one that decides, and its members catch up. It takes `until` too. |
| `prefer PANEL` | Moves the panel to the top of the ranking, whether or not it has power, and prints the ranking. The others keep their order. |
| `auto on`, `auto off` | Turns automatic regrouping on or off. It starts off. |
| `resume` | Delivers the paused messages where they can still arrive, and loses the rest. |
| `status` | Shows each panel's timetable and attempts, and explains each group. It shows the ranking too, while that differs from the `panels` line. |

A word that begins with `#` starts a comment, which runs to the end of the line. But after an
instruction on the same line, a word that begins with `#` and a digit from 0 to 9 is a mistake, so that
`panels Block #1 Block #2` can't lose its panels. Such a word is fine as a line's first word, where it
starts a comment, and inside a comment that has already begun.

Names that only look alike are different names, such as `Café` with its accent encoded in two ways.

The exit code is 0 even if changes are refused, 1 for a mistake in the script, and 2 for a wrong
option or a file that can't be read. It's 101 if the output can't be written, and 141 for a closed
pipe.

A few hundred panels take no noticeable time, but the work of a change grows with the cube of their
number. Shutting off 1,000 one by one, with a change after each, takes about 12 seconds. A regroup
takes about as long as a change.

## Keeping up with outages and repairs

A group is *settled* when its members all hold the same timetable, exactly this group decided it or
had it installed, its tie goes to the member that now ranks highest, and none remembers an attempt.
With `auto on`, a group that may make changes and isn't settled regroups by itself, at once and after
each `off`, `on`, `split`, `join`, `resume` and `prefer`.

    $ printf 'panels Alder Birch Cedar\nauto on\noff Cedar\n' | tmp/main
    ...
    > off Cedar
    Alder and Birch may make changes.
      Timetable 0 was installed on Alder, Birch and Cedar.
        This group has 2 of 3, a majority.
    Alder starts a regroup.
    Alder and Birch recorded Alder's attempt at timetable 1.
    Alder and Birch committed timetable 1: no heating.

While anything is paused, the regroup waits for `resume`. Panels named in one `off` lose power
together, so losing too many at once still stops changes. test/transcripts has longer examples.

**To be rid of a failed attempt, regroup** in a group whose own explanation says that it "failed",
with no warning under it. If it says "may have succeeded", a regroup carries the attempt's change
forward instead, as any change does. With `auto on`, that can happen straight after the `resume` in
which its leader gave up.

An explanation tells what its own group knows. One group may call an attempt failed while another
says that it may have succeeded. Only the explanation of the group that regroups tells what that
regroup is rid of.

A failed attempt has a warning if the newest one that may have succeeded was built on it, directly or
through other attempts. A regroup then carries its change forward too.

      A's attempt at timetable 1 failed, since B never recorded it.
        But A's attempt at timetable 2 built on it, so its change may still take effect.

## Choosing which building stays on

Of two exact halves, the one with the top-ranked panel goes ahead. So before you shut buildings off,
`prefer` the one that is to stay on.

    $ printf 'panels Alder Birch\nauto on\nprefer Birch\noff Alder\n' | tmp/main
    ...
    > prefer Birch
    The ranking is Birch and Alder.
    Birch starts a regroup.
    Alder and Birch recorded Birch's attempt at timetable 1.
    Alder and Birch committed timetable 1: no heating.

    > off Alder
    Birch may make changes.
      Timetable 1 was decided by Alder and Birch.
        This group has 1 of 2, exactly half, with the top-ranked Birch.
    ...

**With automatic regrouping off, enter a change or a regroup after the `prefer`,** as it reminds you.
Until one is committed, a tie over the last timetable goes as it did. If the panel that breaks a tie
no longer ranks highest in that earlier group, explanations call it "formerly top-ranked".

Each change records its group's top-ranked panel by the ranking that it's entered under, and that's
never altered. If it could be, one half could go ahead before a `prefer` and the other half after it.
So `prefer` can't help a group that already may not make changes.

## How it works

The panel where a change is entered is its *leader*. It asks the others what they remember, and those
that answer are its group. Each of them *promises* to record nothing for an earlier request. If the
group may make a change, each member records an *attempt*, and once all of them have, they *commit*
it. An interrupted attempt is *unresolved* while the group can't tell whether it was committed
elsewhere. An explanation says that it "may have succeeded".

An attempt is named for its leader and its number, as in "A's attempt at timetable 1". That leader's
next attempt at the same number is "A's attempt at timetable 1 (try 2)", and so on. Every attempt that
it has sent counts, for a change or a regroup, even if nobody recorded it. A refused change sends none.

src/panel.stet has those rules, src/verdict.stet decides whether a group may go ahead, and
src/network.stet carries the messages. src/relay.stet delivers them in the order that a script calls
for.

"Committed" and "refused" are final. But a change whose leader "gave up", or whose attempt "failed",
can still take effect as part of a later change or regroup. NOTES.md says when.

## What's proved

All of this holds for any number of panels. It assumes, as the simulation does, that a panel's disk
survives a power cut and that no message is forged or corrupted. A regroup counts as a change
throughout, so it holds however the two are mixed.

### Whatever happens to the messages

These hold through any power cuts, splits and changes of ranking, and however messages are lost,
delayed, reordered or repeated. src/guarantees.stet states the first three, and src/ledger.stet has
the argument.

- Two separated groups never both commit a next timetable. Committed timetables with the same number,
  on any panels and at any times, come from the same change by the same group.
- A committed change is never undone. Each committed timetable builds on every one with a lower
  number, and no panel goes back to an older one.
- At any moment, two groups that may both make changes have a panel in common.
- When a leader stops waiting for answers, it makes an attempt exactly if those that answered include
  enough of the group behind the last commit that they know of, and of the group behind each
  unresolved attempt. Enough is more than half, or exactly half with that group's top-ranked panel.
- An attempt adds its change to the newest timetable among that commit and those attempts.
- A regroup's timetable has the next number after the one that it builds on, and just the same
  settings.
- A failed attempt is picked for a warning exactly if the group's newest unresolved attempt was built
  on it, directly or through others.
- An attempt keeps one leader, number and try, and no two attempts ever have all three in common.
- A power cut leaves a panel's timetable, attempts and promise as they were.
- The groups that the command explains are just those that can hear each other. Every panel with
  power is in exactly one, and at most one of them may make changes.

### For each instruction of a script

In a script, each message arrives once and in order, unless it's paused, or an outage or a split
loses it. src/effects.stet states what each instruction does, and src/regrouping.stet the automatic
regroup that may follow it.

- A group that may make changes gets its change, at whichever member it's entered. Unless it's
  paused, every member commits a newer timetable that has the change's setting, if it has one. If
  the group may not, no panel records or commits anything. "May" is the same rule that the command
  explains.
- On `resume`, a paused change is committed by its whole group, if the members are connected then and
  nothing disturbed it meanwhile. It's disturbed if a member loses power, or if another change is
  entered on any member's side of a split, or anywhere when there's no split.
- `off`, `on`, `split` and `join` change the power and the links as they say. They themselves alter no
  panel's timetable, attempts or promise, and no paused message.
- `prefer` moves its panel to the top of the ranking, and leaves the others in order. No other
  instruction alters the ranking.
- A tie between two halves of the group that made a change goes to the member that ranked highest
  when that change was entered. A later `prefer` only counts from the next change or regroup.
- With automatic regrouping on, `auto on`, `off`, `on`, `split`, `join`, `resume` and `prefer` are
  followed by a regroup exactly when nothing is paused, and a group may make changes and isn't
  settled. The member that now ranks highest leads it, and every member commits it. No other
  instruction starts one.
- No instruction runs forever.

### For a whole script

src/runs.stet and src/going_dark.stet state these. The first five hold after any script.

- A refused change never takes effect, unless it's entered again and allowed. For a refused regroup,
  any instruction that could start an automatic one counts as entering it again.
- If a group that may make changes finds that an attempt failed, with no warning, a `regroup` that's
  entered there next, without `until`, is rid of it. Whatever follows, no panel commits that attempt
  or anything that's built on it.
- Restoring all power and links lets the next change through.
- With automatic regrouping on and nothing paused, a group that may make changes is settled.
- `prefer` leaves every panel with just the settings and the attempts that it had, even if it starts
  a regroup.

The buildings can go dark one by one, in any order that spares one of them, and every panel with power
still commits a change that's entered at that one. That's proved in three cases:

- From the start of a script, sparing the first panel named, with a change entered there after each
  outage.
- Sparing the top-ranked panel, with no change between the outages. Any script can come first, if it
  ends with `resume`, `auto on`, `on` for every panel, and `join`.
- Sparing a panel that has just been preferred, with no change between the outages. Any script can
  come before the `prefer`, if it leaves all the buildings on and connected, automatic regrouping on
  and nothing paused.

### Where the proofs stop

They begin at an instruction that has been read, and end at which groups may make changes and what
the panels remember. Reading and printing are only tested, and so is refusing a `split` that names a
panel twice, which the rule about `split` relies on.

They don't rule out a crash. The program stops with a panic if it runs out of memory, or if one of its
run-time checks fails, such as that an index is in range or that a group has a top-ranked member. A
rule that says that a change goes through assumes that this doesn't happen.

## What's only tested

- That an allowed change is committed when its messages are reordered or repeated, and that just one
  wins when several leaders ask at once. These tests use random faults.
- That `until` pauses a change, and at the stage that it names. The proofs would also accept a change
  that was committed at once.
- That automatic regrouping starts off.
- Reading scripts, including which panels there are, their order, which one a `prefer` names, where
  a comment starts, and exit codes 0, 1 and 2. A temperature's type keeps it from 0 to 40, and the
  mistake for any other is tested.
- The words of each answer, including "may", "may not" and "refused", the reasons, counts and
  warnings, "formerly top-ranked", and the printed ranking. Random scripts are compared line by line
  with a plain model of the spec, in src/model.tests. They have up to six panels, splits of many
  parts, regroups by hand and automatic ones, changes of ranking, several paused changes at once,
  attempts that pile up, and leaders that lose and regain power during a pause.
- That an attempt's printed name shows its leader, number and try, and that the tries count from 1.
- What exactly becomes of a paused change that is interrupted or overtaken, by the same comparison.
