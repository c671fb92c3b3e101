# Reviews

## 2027-01-07, at a2490d0: no bug found

### What I tried

- **20,000 random scripts** of 1 to 9 panels, which mix every instruction, with a `status` after each.
  A separate checker judged the printed output alone: one timetable for each number, no setting lost,
  no refused change taking effect, at most one deciding group, the counts and ties in each
  explanation, the ranking, and who leads a regroup. Each script was then repaired, a random panel
  was preferred and the rest were shut off. That panel always took the next change.
- The 5,000 of those without `prefer` print just what the build before that ticket (eab83c0) does.
- All 120 orders in which five buildings can go dark end with the preferred one accepting a change.
- **Odd input:** the edges of times and temperatures, wrong forms of `prefer` and `split`, panels named
  like instructions, a byte order mark, CR LF, no last newline, bad UTF-8, control characters and an
  80 MB line. Also a folder, a link, closed input, a full disk for the output, the program piped into
  itself, and lines typed one at a time.
- **Size:** shutting off 1,000 panels took 4.5 s, one change among 3,000 took 0.4 s, and 200,000
  `prefer`s took 0.7 s. Attempts that pile up cost more, but only in unlikely numbers: 2,000 paused
  changes among 5 panels took 5.8 s, and 100 interrupted ones among 300 took 6.7 s.

### For the owner to decide

README.md or NOTES.md allows each of these, but they could hurt a user. A `;` separates a script's
lines here.

1. **With automatic regrouping off, `prefer` doesn't warn that it has no effect yet.** After
   `panels A B; prefer B; off A; status`, B may not make changes until A is back. That one `status`
   says both "The ranking is B and A." and that B "lacks the top-ranked A". The ticket allows the
   delay, but automatic regrouping starts off, so this is what a first try at `prefer` does. Should it
   say that a change or a regroup has to follow?
2. **Any temperature is committed.** `change A 06:00 210`, a slip for 21.0, gives 210°C. `-300` is
   accepted too, and `1e3` is read as 1000°C. Should there be a range?
3. **A `#` after a space drops the rest of the line.** `panels Block #1 Block #2` makes one panel,
   called Block, and exits with 0. Only the echoed line and the explanation show it.
4. **Two panels can have names that look the same,** such as `A` with and without a zero-width space,
   or `Café` with its accent encoded in two ways. `prefer` then prints "The ranking is Café and Café."
   Should the second be refused as named twice?

The owner has already settled two more, and both behave as described:

- One paused change holds up every automatic regroup, including that of a `prefer`. So after
  `panels A B C; auto on; change A 06:00 21 until commit; prefer C; off A; off B; resume`, C may not
  make changes. "The regroup waits for resume." is printed on the way.
- A change that "failed" can still take effect. `panels A B C; change A 06:00 30 until attempt;
  split B; resume; join` says that it failed, and `off B; regroup A` then commits 30°C.

## 2027-01-07, at a57022d: two bugs

Both are in what the user is told about interrupted attempts. Neither forms two deciding groups or
undoes a committed change. A `;` separates a script's lines here.

### 1. A regroup can commit the change of an attempt that it has just called failed

    panels A B C; change A 06:00 30 until attempt; off B; resume;
    change A 22:00 16 until attempt; off C; resume; on B; regroup A

**The right answer.** README.md says: "To be rid of a failed attempt, regroup while the group's
explanation says that it "failed"." NOTES.md says: "A regroup that's committed while it counts as
failed is rid of it." Neither has an exception. So either 06:00 30°C is gone after this regroup, or
the user isn't told that it will be.

**What it did.** The 30°C was entered only in the attempt at timetable 1, and the regroup commits it:

      A's attempt at timetable 2, among A and C, may have succeeded.
        This group has 1 of 2, exactly half, with the top-ranked A.
      A's attempt at timetable 1 failed, since B never recorded it.
    The regroup builds on A's attempt at timetable 2, so as not to undo it.
    A and B recorded A's attempt at timetable 3.
    A and B committed timetable 3: 06:00 30°C, 22:00 16°C.

It's the same with `auto on` in place of the last line, or when the second attempt is a regroup. The
last review's case was different: there the explanation had gone back to "may have succeeded".

Mind that the attempt at timetable 2 built on the failed one, and A and B can't tell whether C
committed it. So rule 2 of NOTES.md calls for the very setting that those two sentences rule out.

### 2. After a retry, one explanation says that an attempt both failed and may have succeeded

    panels A B C; change A 06:00 30 until attempt; off B; resume; on B;
    change A 06:00 21 until attempt; off C; resume; status

**The right answer.** SPEC.md has the command explain its decisions, and README.md has the user act on
whether an attempt "failed" or "may have succeeded". So the user must be able to tell which is true of
the 30°C and which of the 21°C.

**What it did.** It gives both attempts the same name, so the last `resume` contradicts itself, both
on the outcome and on whether B recorded it (some lines are left out):

    A and B recorded A's attempt at timetable 1.
      A's attempt at timetable 1, among A, B and C, may have succeeded.
      A's attempt at timetable 1 failed, since B never recorded it.

`status` then prints "It remembers A's attempt at timetable 1." twice for A, and once each for B and C,
which remember different attempts. B "never recorded it" follows in the same answer. A retry that's
only paused, with `until commit`, shows it too. Mind rule 13 of NOTES.md: these scripts don't use
`prefer`, so any new wording changes what they print.

### What else I tried

- **10,000 random scripts** of 2 to 6 panels, with many interrupted attempts, each compared with
  variants of itself. `status` alters nothing. Ranking by `prefer` and a regroup gives the same answers
  as reordering the `panels` line. Of all the groups that could be split off at the end, any two that
  may make changes overlap, and adding a panel never stops one. In the 1,784 that ended with only
  failed attempts, a regroup added no setting. Bug 2 showed in 325.
- The 16 given cases, wrong options, and 45 spellings of times and temperatures, up to the limits of
  the number type. None was rounded or misread.
- **Size:** all 1,440 times of day among 300 panels took 6.3 s, and a split into 1,000 parts 0.1 s.
  Shutting off 1,000 panels and regrouping them all took 7.7 s, and 50,000 changes behind a forgotten
  pause 1.4 s. A panel that misses 2,000 commits in a row took 0.6 s, but 20,000 took over a minute. I
  don't count that as a real user's script.
