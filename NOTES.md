# Notes

## Rules that must always hold

A regroup is a change that sets nothing, so every rule here about a change is about a regroup too.
Comments in src/ cite these rules by number.

1. Two separated groups never both commit a next timetable.
2. A committed change is never undone: every later timetable builds on it.
3. A group may make a change only if it has a majority of the group that made the last one. An exact
   half is enough only if it includes that group's top-ranked panel, by the ranking as it was when
   that change was entered. A later `prefer` can't alter that, or both halves could go ahead. A group
   goes by the new ranking once it commits a change that was entered after the `prefer`.
4. A group must also have such a share of every unresolved attempt that its members remember.
5. A power cut never makes a panel forget its timetable, its promise or an attempt. Outages and
   repairs themselves alter nothing that a panel remembers. Only a regroup that follows them does.
6. A group that meets rules 3 and 4 gets its change, if it stays connected and no other change
   competes. With automatic regrouping on and nothing paused, such a group is also settled after
   every instruction, as README.md defines that. So connected buildings can go dark one by one, down
   to the top-ranked panel of the ranking that they're going by, and changes are still accepted. By
   hand, that takes a change after each outage. With automatic regrouping it takes none, even for a
   panel that was just preferred.
7. A refused change never takes effect.
8. The groups that the command explains are the ones that can hear each other, so no panel is in two.
9. A regroup never adds, drops or alters a setting of what it builds on. `prefer` leaves every panel's
   settings as they were, even if it starts a regroup.
10. Within a script, an attempt keeps one name, and no two attempts share a name.
11. If a group's explanation says that an attempt failed, with no warning under it, a regroup that's
    entered in that group and committed right then is rid of it: no commit ever builds on it.
12. No timetable has a temperature below 0 or above 40.

## Other rules that a user would notice

- A change replaces the setting for its time of day. It counts as a change even if the temperature is
  the same, and a regroup that's entered by hand goes ahead even if nothing is out of date.
- An automatic regroup waits even for a paused message that can no longer arrive.
- The ranking is the superintendent's, so no outage or split keeps it from a change that's entered.
- Of several members that never recorded an attempt, an explanation names the first in the `panels`
  line, whatever the ranking.
- An attempt is resolved for a group once any member has committed it or a later change. Having its
  leader in the group doesn't resolve it, even if the leader gave up on it.
- A panel forgets an attempt, even a failed one, only when it commits that change or a later one.
- A temperature is in Celsius, with at most one decimal place.
- Names are case-sensitive, and can't have a comma, a bar, a #, a control character or any kind of
  space, such as a no-break one. Nor can a name be all invisible characters.
- A line ends with LF or CR LF. A carriage return inside a line is a mistake.
- A mistake ends the run, even at a terminal, once the lines before it have been played.
- A `split` replaces the one before it. Links stay cut while a panel is off.
- A paused message can still arrive after its sender has lost power. A leader sends its attempt and
  its commit to itself too, so those are paused and can be missed like the others.
- A leader that loses power, or is given another change, abandons the one that it was leading.
- A panel that has answered a later request declines a paused attempt, even if that request was
  refused.
