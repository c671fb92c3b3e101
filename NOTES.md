# Notes

## Open questions about the spec

- **When is an attempt resolved?** The spec doesn't say. Here it's resolved for a group if a member
  has committed it or a later change, or if a member that it needed never recorded it, since it then
  can't have succeeded. Any other attempt that a member remembers is unresolved, even if its leader
  is in the group and gave up on it. If leaders kept that on disk, fewer groups would be held back.
- **What becomes of the change in an unresolved attempt?** It may have been committed elsewhere, so
  the next change builds on it, or on the newest if there are several. A change whose leader "gave
  up" can therefore still take effect. One that was refused never does.
- **Should "failed" be final?** Here it isn't. A panel forgets an attempt only when it commits that
  change or a later one. So if the panel that never recorded it drops out before the next change, the
  attempt is unresolved again, and its change can take effect. To make it final, the panels would
  have to tell each other of the failure, and keep it on disk.
- **Should a repaired panel catch up by itself?** The spec only speaks of changes. So a panel keeps
  its old timetable, and stays outside the deciding group, until it takes part in the next change.
  Likewise the deciding group only shrinks with a change, and not with an outage alone.
- **Should a typing mistake at a terminal end the run?** Here any mistake does, once the lines before
  it have been played, and the simulation is lost. At a terminal it could ask again instead.

## Rules that must always hold

1. Two separated groups never both commit a next timetable.
2. A committed change is never undone: every later timetable builds on it.
3. A group may make a change only if it has a majority of the group that made the last one. An exact
   half is enough only if it includes that group's top-ranked panel.
4. A group must also have such a share of every unresolved attempt that its members remember.
5. A power cut never makes a panel forget its timetable, its promise or an attempt.
6. A group that meets rules 3 and 4 gets its change, if it stays connected and no other change
   competes. So the buildings can go dark one by one, down to the top-ranked panel, and heating
   changes are still accepted.
7. A refused change never takes effect.
8. The groups that the command explains are the ones that can hear each other, so no panel is in two.

## Other rules that a user would notice

- The panels start powered and connected, with an empty timetable 0 that counts as decided by all.
- A change replaces the setting for its time of day. It counts as a change even if the temperature is
  the same, so repeating one is a way to shrink or regrow the deciding group.
- A temperature is in Celsius, with at most one decimal place, and has no range of its own.
- Names are case-sensitive, and can't have a comma, a bar, a #, a control character or any kind of
  space, such as a no-break one. Nor can a name be all invisible characters.
- A line ends with LF or CR LF. A carriage return inside a line is a mistake.
- A `split` replaces the one before it. Links stay cut while a panel is off.
- A paused message can still arrive after its sender has lost power. A leader sends its attempt and
  its commit to itself too, so those are paused and can be missed like the others.
- A leader that loses power, or is given another change, abandons the one that it was leading.
- A panel that has answered a later request declines a paused attempt, even if that request was
  refused.
