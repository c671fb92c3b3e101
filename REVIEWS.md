# Reviews

## 2027-01-07, at a2490d0: no bug found

### What I tried

- **20,000 random scripts** of 1 to 9 panels, which mix every instruction, with a `status` after each.
  A separate checker judged the printed output alone: one timetable for each number, no setting lost,
  no refused change taking effect, at most one deciding group, the counts and ties in each
  explanation, the ranking, and who leads a regroup. Each script was then repaired, a random panel
  was preferred and the rest were shut off. That panel always took the next change.
- The 5,000 of those without `prefer` print just what the build before that ticket (eab83c0) does.
- All 120 orders in which five buildings can go dark end with the preferred one accepting a change.
- **Odd input:** the edges of times and temperatures, wrong forms of `prefer` and `split`, panels named
  like instructions, a byte order mark, CR LF, no last newline, bad UTF-8, control characters and an
  80 MB line. Also a folder, a link, closed input, a full disk for the output, the program piped into
  itself, and lines typed one at a time.
- **Size:** shutting off 1,000 panels took 4.5 s, one change among 3,000 took 0.4 s, and 200,000
  `prefer`s took 0.7 s. Attempts that pile up cost more, but only in unlikely numbers: 2,000 paused
  changes among 5 panels took 5.8 s, and 100 interrupted ones among 300 took 6.7 s.

### For the owner to decide

README.md or NOTES.md allows each of these, but they could hurt a user. A `;` separates a script's
lines here.

1. **With automatic regrouping off, `prefer` doesn't warn that it has no effect yet.** After
   `panels A B; prefer B; off A; status`, B may not make changes until A is back. That one `status`
   says both "The ranking is B and A." and that B "lacks the top-ranked A". The ticket allows the
   delay, but automatic regrouping starts off, so this is what a first try at `prefer` does. Should it
   say that a change or a regroup has to follow?
2. **Any temperature is committed.** `change A 06:00 210`, a slip for 21.0, gives 210°C. `-300` is
   accepted too, and `1e3` is read as 1000°C. Should there be a range?
3. **A `#` after a space drops the rest of the line.** `panels Block #1 Block #2` makes one panel,
   called Block, and exits with 0. Only the echoed line and the explanation show it.
4. **Two panels can have names that look the same,** such as `A` with and without a zero-width space,
   or `Café` with its accent encoded in two ways. `prefer` then prints "The ranking is Café and Café."
   Should the second be refused as named twice?

The owner has already settled two more, and both behave as described:

- One paused change holds up every automatic regroup, including that of a `prefer`. So after
  `panels A B C; auto on; change A 06:00 21 until commit; prefer C; off A; off B; resume`, C may not
  make changes. "The regroup waits for resume." is printed on the way.
- A change that "failed" can still take effect. `panels A B C; change A 06:00 30 until attempt;
  split B; resume; join` says that it failed, and `off B; regroup A` then commits 30°C.
