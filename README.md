# A Majority That Shrinks

Each building on an estate has a heating control panel, and the panels vote on every change to the
heating timetable. A superintendent often shuts buildings off one at a time, which soon leaves too
few panels for a fixed majority. These panels use dynamic voting instead: each change records who
took part, and the next one needs a majority of just that group. So they keep accepting changes as
they go dark, and yet never form two groups that both decide.

This command simulates the panels. You give it a script of outages, repairs and changes, and it
explains why each connected group may or may not make changes.

## A first example

Run `stet build` to make tmp/main. In this script, two of three buildings go dark, and the last one
still changes the heating.

    $ printf 'panels A B C\noff C\nchange A 06:00 21\noff B\nchange A 22:00 16\n' | tmp/main
    > panels A B C
    A, B and C may make changes.
      Timetable 0 was installed on A, B and C.
        This group has 3 of 3, a majority.

    > off C
    A and B may make changes.
      Timetable 0 was installed on A, B and C.
        This group has 2 of 3, a majority.

    > change A 06:00 21
    A and B may make changes.
      Timetable 0 was installed on A, B and C.
        This group has 2 of 3, a majority.
    A and B recorded A's attempt at timetable 1.
    A and B committed timetable 1: 06:00 21°C.

    > off B
    A may make changes.
      Timetable 1 was decided by A and B.
        This group has 1 of 2, exactly half, with the top-ranked A.
      A fixed majority would have needed 2 of all 3.

    > change A 22:00 16
    A may make changes.
      Timetable 1 was decided by A and B.
        This group has 1 of 2, exactly half, with the top-ranked A.
      A fixed majority would have needed 2 of all 3.
    A recorded A's attempt at timetable 2.
    A committed timetable 2: 06:00 21°C, 22:00 16°C.

The panels start with power, connected, and with an empty timetable 0 that counts as decided by them
all. Only A and B took part in timetable 1, so C no longer counts. A alone is then exactly half of
that group. A tie goes to the half with the group's top-ranked panel, which here is the first named.

## Attempts and commits

The panel where a change is entered is its *leader*. It asks the others what they remember, and those
that answer are its *group*. If the group may make changes, the change then takes two steps.

1. The leader sends an *attempt*, which is the timetable that it proposes. Each member records the
   attempt on its disk, but doesn't use it yet.
2. Once every member has recorded the attempt, the leader tells them to *commit* it. A panel that
   commits a timetable starts to use it, and that is never undone.

An outage can interrupt those steps, and leave panels that remember an attempt but heard of no
commit. If one of a group's members was needed for that attempt and never recorded it, the group says
that it *failed*. Otherwise the group can't tell whether it was committed elsewhere. The attempt is
then *unresolved*, and the explanation says that it "may have succeeded".

A group may make changes if it has enough of the group behind the last commit that it knows of, and
enough of the group behind each unresolved attempt. Enough is more than half, or exactly half with
that group's top-ranked panel. Its next change builds on the newest unresolved attempt, if there is
one, so as not to undo it.

## Writing a script

A script has one instruction on each line. The command plays the file that you name. With no file it
reads standard input, and answers each line as you type it. There are two longer scripts to try.

    tmp/main examples/shutdown.txt       # five buildings shrink to one, and come back
    tmp/main examples/interrupted.txt    # a change that only one panel knows has succeeded

| Instruction | What it does |
|-|-|
| `panels NAME...` | Names the panels, highest rank first. A script begins with this. |
| `off PANEL...`, `on PANEL...` | Cuts or restores their power. |
| `split PANEL... \| PANEL...` | Cuts each part off from the others. The panels that it doesn't name are one more part. |
| `join` | Repairs every link. |
| `change PANEL HH:MM DEGREES` | Enters a change at that panel: from that time of day, heat to that temperature, which must be from 0 to 40, both included. |
| `change ... until attempt`, `change ... until commit` | Pauses the change with those messages on their way, so that an outage can interrupt it. |
| `regroup PANEL` | Enters a change that sets nothing, so that the panel's group becomes the one that decides, and its members catch up. It takes `until` too. |
| `prefer PANEL` | Moves the panel to the top of the ranking, whether or not it has power, and prints the ranking. The others keep their order. |
| `auto on`, `auto off` | Turns automatic regrouping on or off. It starts off. |
| `resume` | Delivers the paused messages where they can still arrive, and loses the rest. |
| `status` | Shows each panel's timetable and attempts, and explains each group. It shows the ranking too, while that differs from the `panels` line. |

A word that begins with `#` starts a comment, which runs to the end of the line. But after an
instruction on the same line, a word that begins with `#` and a digit from 0 to 9 is a mistake, so that
`panels Block #1 Block #2` can't lose its panels. Such a word is fine as a line's first word, where it
starts a comment, and inside a comment that has already begun.

Names that only look alike are different names, such as `Café` with its accent encoded in two ways.

The exit code is 0 even if changes are refused, 1 for a mistake in the script, and 2 for a wrong
option or a file that can't be read. It's 101 if the output can't be written, and 141 for a closed
pipe.

A few hundred panels take no noticeable time, but the work of a change grows with the cube of their
number. Shutting off 1,000 one by one, with a change after each, has taken from 3 to 10 seconds, and
took 10 when it was last measured. A regroup takes about as long as a change.

## Keeping up with outages and repairs

The deciding group only shrinks or grows, and a repaired panel only catches up, with a change or a
regroup. With `auto on`, the panels regroup by themselves, so the buildings can go dark with no
change in between.

    $ printf 'panels A B C\nauto on\noff C\n' | tmp/main
    > panels A B C
    A, B and C may make changes.
      Timetable 0 was installed on A, B and C.
        This group has 3 of 3, a majority.

    > auto on
    Automatic regrouping is on.

    > off C
    A and B may make changes.
      Timetable 0 was installed on A, B and C.
        This group has 2 of 3, a majority.
    A starts a regroup.
    A and B recorded A's attempt at timetable 1.
    A and B committed timetable 1: no heating.

A group is *settled* when its members all hold the same timetable, exactly this group decided it or
had it installed, its tie goes to the member that now ranks highest, and none remembers an attempt.
A group that may make changes and isn't settled regroups straight after `auto on`, and after each
later `off`, `on`, `split`, `join`, `resume` and `prefer`.

While anything is paused, the regroup waits for `resume`. Panels named in one `off` lose power
together, so losing too many at once still stops changes. test/transcripts has longer examples.

## Choosing which building stays on

Of two exact halves, the one with the top-ranked panel goes ahead. So before you shut buildings off,
`prefer` the one that is to stay on.

    $ printf 'panels A B\nauto on\nprefer B\noff A\n' | tmp/main
    > panels A B
    A and B may make changes.
      Timetable 0 was installed on A and B.
        This group has 2 of 2, a majority.

    > auto on
    Automatic regrouping is on.

    > prefer B
    The ranking is B and A.
    B starts a regroup.
    A and B recorded B's attempt at timetable 1.
    A and B committed timetable 1: no heating.

    > off A
    B may make changes.
      Timetable 1 was decided by A and B.
        This group has 1 of 2, exactly half, with the top-ranked B.
      A fixed majority would have needed 2 of all 2.
    B starts a regroup.
    B recorded B's attempt at timetable 2.
    B committed timetable 2: no heating.

**With automatic regrouping off, enter a change or a regroup after the `prefer`,** as it reminds you.
Until one is committed, a tie over the last timetable goes as it did. If the panel that breaks a tie
no longer ranks highest in that earlier group, explanations call it "formerly top-ranked".

Each change records its group's top-ranked panel by the ranking that it's entered under, and that's
never altered. If it could be, one half could go ahead before a `prefer` and the other half after it.
So `prefer` can't help a group that already may not make changes.

## After an interrupted change

"Committed" and "refused" are final. But a change whose leader "gave up", or whose attempt "failed",
can still take effect as part of a later change or regroup. For example, a failed attempt is
unresolved again once the members that never recorded it have left the group.

**To be rid of a failed attempt, regroup** in a group whose own explanation says that it "failed",
with no warning under it. If it says "may have succeeded", a regroup carries the attempt's change
forward instead, as any change does. With `auto on`, that can happen straight after the `resume` in
which its leader gave up.

An explanation tells what its own group knows. One group may call an attempt failed while another
says that it may have succeeded. Only the explanation of the group that regroups tells what that
regroup is rid of.

A failed attempt has a warning if the newest one that may have succeeded was built on it, directly or
through other attempts. A regroup then carries its change forward too.

      A's attempt at timetable 1 failed, since B never recorded it.
        But A's attempt at timetable 2 built on it, so its change may still take effect.

An attempt is named for its leader and its number, as in "A's attempt at timetable 1". That leader's
next attempt at the same number is "A's attempt at timetable 1 (try 2)", and so on. Every attempt that
it has sent counts, for a change or a regroup, even if nobody recorded it. A refused change sends none.

## What's proved

A superintendent can rely on these things, for any number of panels. The compiler proves each one.

- **Two separated groups never both commit a next timetable,** whatever loses power or is cut off.
- **A committed change is never undone,** although a later change can set the same time of day anew.
- **A refused change never takes effect,** unless you enter it again and it's allowed.
- **A group that may make changes gets its change,** unless you pause it.
- **You can choose which building stays on.** Begin with all of them on and connected, automatic
  regrouping on and nothing paused, and `prefer` that one. You can then shut off the others one by
  one, in any order, and still change the heating there.
- **A full repair always helps.** Once all power and links are restored, the next change goes through.

The proofs are about what the panels decide and remember. Reading your script and wording the answers
are only tested. The proofs don't rule out a crash of the command. They assume, as the simulation
does, that a panel's disk survives a power cut and that no message is forged or corrupted.

The rest of this section says exactly what's proved. A regroup counts as a change throughout, so all
of it holds however the two are mixed. A panel's *promise* is its word to the last leader that it
answered, that it will record no attempt for an earlier request.

### Whatever happens to the messages

These hold through any power cuts, splits and changes of ranking, and however messages are lost,
delayed, reordered or repeated. src/guarantees.stet states the first three, and src/ledger.stet has
the argument.

- Two separated groups never both commit a next timetable. Committed timetables with the same number,
  on any panels and at any times, come from the same change by the same group.
- A committed change is never undone. Each committed timetable builds on every one with a lower
  number, and no panel goes back to an older one.
- At any moment, two groups that may both make changes have a panel in common.
- When a leader stops waiting for answers, it makes an attempt exactly if those that answered include
  enough of the group behind the last commit that they know of, and of the group behind each
  unresolved attempt. Enough is more than half, or exactly half with that group's top-ranked panel.
- An attempt adds its change to the newest timetable among that commit and those attempts.
- A regroup's timetable has the next number after the one that it builds on, and just the same
  settings.
- A failed attempt is picked for a warning exactly if the group's newest unresolved attempt was built
  on it, directly or through others.
- An attempt keeps one leader, number and try, and no two attempts ever have all three in common.
- A power cut leaves a panel's timetable, attempts and promise as they were.
- The groups that the command explains are just those that can hear each other. Every panel with
  power is in exactly one, and at most one of them may make changes.

### For each instruction of a script

In a script, each message arrives once and in order, unless it's paused, or an outage or a split
loses it. src/effects.stet states what each instruction does, and src/regrouping.stet the automatic
regroup that may follow it.

- A group that may make changes gets its change, at whichever member it's entered. Unless it's
  paused, every member commits a newer timetable that has the change's setting, if it has one. If
  the group may not, no panel records or commits anything. "May" is the same rule that the command
  explains.
- On `resume`, a paused change is committed by its whole group, if the members are connected then and
  nothing disturbed it meanwhile. It's disturbed if a member loses power, or if another change is
  entered on any member's side of a split, or anywhere when there's no split.
- `off`, `on`, `split` and `join` change the power and the links as they say. They themselves alter no
  panel's timetable, attempts or promise, and no paused message.
- `prefer` moves its panel to the top of the ranking, and leaves the others in order. No other
  instruction alters the ranking.
- A tie between two halves of the group that made a change goes to the member that ranked highest
  when that change was entered. A later `prefer` only counts from the next change or regroup.
- With automatic regrouping on, `auto on`, `off`, `on`, `split`, `join`, `resume` and `prefer` are
  followed by a regroup exactly when nothing is paused, and a group may make changes and isn't
  settled. The member that now ranks highest leads it, and every member commits it. No other
  instruction starts one.
- No instruction runs forever.

### For a whole script

src/runs.stet states these five, which hold after any script.

- A refused change never takes effect, unless it's entered again and allowed. For a refused regroup,
  any instruction that could start an automatic one counts as entering it again.
- If a group that may make changes finds that an attempt failed, with no warning, a `regroup` that's
  entered there next, without `until`, is rid of it. Whatever follows, no panel commits that attempt
  or anything that's built on it.
- Restoring all power and links lets the next change through.
- With automatic regrouping on and nothing paused, a group that may make changes is settled.
- `prefer` leaves every panel with just the settings and the attempts that it had, even if it starts
  a regroup.

The buildings can go dark one by one, in any order that spares one of them, and every panel with power
still commits a change that's entered at that one. src/going_dark.stet states that for three cases.

- The outages begin at the start of a script, and spare the first panel named. A change is entered
  there after each one.
- The outages spare the top-ranked panel, and there's no change between them. Any script can come
  first, if it ends with `resume`, `auto on`, `on` for every panel, and `join`.
- The outages spare a panel that has just been preferred, and there's no change between them. Any
  script can come before the `prefer`, if it leaves all the buildings on and connected, automatic
  regrouping on and nothing paused.

### Where the proofs stop

They begin at an instruction that has been read, and end at which groups may make changes and what
the panels remember. Reading and printing are only tested, and so is refusing a `split` that names a
panel twice, which the rule about `split` relies on.

They don't rule out a crash. The program stops with a panic if it runs out of memory, or if one of its
run-time checks fails, such as that an index is in range or that a group has a top-ranked member. A
rule that says that a change goes through assumes that this doesn't happen.

## What's only tested

- Tests with random faults check that an allowed change is committed when its messages are reordered
  or repeated, and that just one wins when several leaders ask at once.
- Tests check that `until` pauses a change, and at the stage that it names. The proofs would also
  accept a change that was committed at once.
- Tests check that automatic regrouping starts off.
- Reading a script is only tested. That includes which panels there are, their order, which one a
  `prefer` names, where a comment starts, and exit codes 0, 1 and 2. A temperature's type keeps it
  from 0 to 40, and the mistake for any other is tested.
- The words of each answer are only tested, including "may", "may not" and "refused", the reasons,
  counts and warnings, "formerly top-ranked", and the printed ranking. Random scripts are compared line
  by line with a plain model of the spec, in src/model.tests. They have up to six panels, splits of
  many parts, regroups by hand and automatic ones, changes of ranking, several paused changes at once,
  attempts that pile up, and leaders that lose and regain power during a pause.
- The same comparison checks what exactly becomes of a paused change that is interrupted or overtaken.
- Tests check that an attempt's printed name shows its leader, number and try, and that the tries
  count from 1.
- A test plays each example on this page that begins with `$`, and expects just the output shown.

## Finding your way in the code

src/main.stet reads a script, with src/script.stet, and src/simulation.stet carries out each
instruction. src/explain.stet and src/story.stet word the answers.

src/panel.stet has the rules that each panel follows, and src/verdict.stet decides whether a group
may go ahead. src/network.stet carries the messages, and src/relay.stet delivers them in the order
that a script calls for.

To read the proofs, start with the files that "What's proved" names. src/settling.stet defines their
terms for how far the panels have caught up. NOTES.md lists the rules that must always hold, and the
smaller ones that this page leaves out.

`stet prove` checks the proofs, and `stet test --scripts` runs the tests.
