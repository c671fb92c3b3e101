# A Majority That Shrinks

Building control panels use dynamic voting to keep accepting heating changes as they lose power one
by one, without ever forming two deciding groups. Each change to the timetable records who took
part, and the next needs a majority of that group. This command simulates outages and repairs, and
explains why each connected group may or may not make changes.

## Running it

    stet build
    tmp/main examples/shutdown.txt       # five buildings shrink to one, and come back
    tmp/main examples/interrupted.txt    # a change that only one panel knows has succeeded

With no file it reads standard input, and answers each line as you type it.

    $ printf 'panels Alder Birch\nsplit Birch\n' | tmp/main
    > panels Alder Birch
    Alder and Birch may make changes.
      Timetable 0 was installed on Alder and Birch.
        This group has 2 of 2, a majority.

    > split Birch
    Alder may make changes.
      Timetable 0 was installed on Alder and Birch.
        This group has 1 of 2, exactly half, with the top-ranked Alder.
      A fixed majority would have needed 2 of all 2.
    Birch may not make changes.
      Timetable 0 was installed on Alder and Birch.
        This group has 1 of 2, exactly half, but lacks the top-ranked Alder.

| Instruction | What it does |
|-|-|
| `panels NAME...` | Names the panels, highest rank first. A script begins with this. |
| `off PANEL...`, `on PANEL...` | Cuts or restores their power. |
| `split PANEL... \| PANEL...` | Cuts each part off from the others. The panels that it doesn't name are one more part. |
| `join` | Repairs every link. |
| `change PANEL HH:MM DEGREES` | Enters a change at that panel: from that time of day, heat to that temperature. |
| `change ... until attempt`, `change ... until commit` | Pauses the change with those messages on their way, so that an outage can interrupt it. |
| `resume` | Delivers the paused messages where they can still arrive, and loses the rest. |
| `status` | Shows each panel's timetable and attempts, and explains each group. |

`#` begins a comment. The exit code is 0 even if changes are refused, 1 for a mistake in the script,
and 2 for a wrong option or a file that can't be read.

## How it works

The panel where a change is entered asks the others what they remember, and those that answer are
its group. If the group may make a change, each member records an *attempt*, and once all of them
have, they *commit* it. src/panel.stet has those rules, src/verdict.stet decides whether a group may
go ahead, and src/network.stet carries the messages.

## What's proved

These hold for any number of panels, through any power cuts and splits, and however messages are
lost, delayed, reordered or repeated. They assume, as the simulation does, that a panel's disk
survives a power cut and that no message is forged or corrupted. src/guarantees.stet states the
first three, and src/ledger.stet has the argument.

- Two separated groups never both commit a next timetable. Committed timetables with the same number,
  on any panels and at any times, come from the same change by the same group.
- A committed change is never undone. Each committed timetable builds on every one with a lower
  number, and no panel goes back to an older one.
- At any moment, two groups that may both make changes have a panel in common.
- A leader makes an attempt exactly when its group satisfies the last commit that its members
  reported, and every unresolved attempt that they reported. That takes more than half of the
  earlier group, or exactly half with its top-ranked panel. The attempt adds the leader's change to
  the newest of those timetables.
- A power cut leaves a panel's timetable, attempts and promise as they were.

## What's only tested

- That an allowed change goes on to be committed, down to a single panel, and that a full repair
  lets changes go through again. The tests use random faults, and several leaders at once.
- Reading scripts, working out which panels are connected, pausing and resuming, and the wording of
  the explanations. Random scripts are compared with a plain model of the spec.

Indexes and counters that aren't proved to be in range are checked at run time.
