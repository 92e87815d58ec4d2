# Reviews

## 2027-01-07, at 794b141
One bug, in how names are matched. I found none in the placing or the reasons.

### What I tried
All on the built program:
- 2,500 small random courses, with ties, limits of 0, published places and withdrawals. A separate
  checker compared the limits, fairness, each letter's lines and the vacancies with the files.
- About 40 odd names through `draw`, `publish` and `explain`, and ten ways to type an apostrophe.
- Odd line endings, quotes, encodings and numbers, files that are empty or cut short, links, and odd
  folders for `--letters`.
- Six draws and four publications at once, 40 publications killed at different moments, edits during a
  run, and 1,000 draws for evenness.
- Courses of 200 to 4,000 students. 200 who each rank 200 projects take about a second.

### Bug: one student gets two places if their apostrophe is typed in two ways
    supervisors.csv     projects.csv                         choices.csv
    supervisor,limit    project,supervisor,minimum,places    student,1
    Lynch,2             Raft,Lynch,1,1                       O'Brien,Raft
                        Paxos,Lynch,1,1                      O‘Brien,Paxos
                                                             Ann,Paxos

rankings.csv has the rows `Lynch,O'Brien,1`, `Lynch,O‘Brien,1` and `Lynch,Ann,2`. Run `draw`, and then
`publish`.

**Right answer:** exit 1, with `choices.csv:3: the student "O‘Brien" is listed twice`, as it does for
`O’Brien`. NOTES.md says that names match "whichever way an accent or an apostrophe was typed", and
SPEC.md that each student has at most one place.

**What it did:** both commands exit 0 with no warning. O'Brien is published on Raft and O‘Brien on Paxos,
and Ann has no place. That happens with `‘` (U+2018), `ʼ` (U+02BC), `´` (U+00B4) and a backtick.

The same spellings fail to match elsewhere. With only `O'Brien` in choices.csv:
- `explain COURSE O‘Brien` says that there's no such student.
- If lottery.csv has `O‘Brien` first, `place` asks for another draw, and that puts O'Brien last. Tied with
  Ann for one place, O'Brien then loses it to her. With `O’Brien` there, O'Brien wins.

### For the owner to decide
README.md or NOTES.md names each of these. I tried them, and they could hurt someone.

1. **A full project's line can still leave out the limit that stops the student** (NOTES.md's open
   question). Lynch's limit is 2. Ann, ranked 1, is published on Raft's one place, and Cy, ranked 3, on
   Paxos. Bo, ranked 2, reads `It is full. Everyone on it was ranked above you.` Give Raft a second place,
   and Bo still has none. That's what the last ticket set out to stop.
2. **A project can stay closed although enough unplaced students want it.** Raft and Paxos each need 3.
   Ann and Bo choose Raft and then Paxos, Cy only Paxos, and Di Gossip and then Raft. Di gets Gossip. Paxos
   closes and then Raft, so Ann, Bo and Cy have no place, with no warning. A second `publish` with no
   edits puts all three on Paxos.
3. **After `publish`, `explain` and `vacancies` describe a round that hasn't been published.** In that
   same course, Ann's saved letter says that she has no place. Straight afterwards `explain` tells her
   `You have a place on Paxos`, with no sign that it's provisional, and `vacancies` leaves out Paxos. If
   `--letters` was left off, that round's letters can only be had by putting published.csv back as it was.
4. **Correcting a name costs the student their turn.** In example/, change Cy to Cyd in choices.csv and
   rankings.csv. `place` says to draw again, which puts Cyd last, and Cyd's place on Raft goes to Bo.
   Nothing mentions that Cy's turn is now unused.
5. **`publish` keeps no copy of what it replaces.** A column of notes in published.csv is dropped without
   a word. In example/, publish, withdraw Ann by mistake and publish again: she can't get Raft back. A
   published.csv that's cut short at the end of a line reads as if those places had been released.
6. **Headings in words aren't checked.** Under `student,Third,Second,First`, the column called Third is
   taken as the first choice, with no warning.
7. **Very large courses are slow.** 4,000 students on 1,000 projects took 69 s, and 1,000 who each rank
   250 projects took 6 s.

One more isn't named there. If `publish` can't print the groups, as with `> /dev/full`, it exits with 2
and doesn't say that the places were published. Running it again starts the next round.
