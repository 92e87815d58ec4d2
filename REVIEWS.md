# Reviews

## 2027-01-07, at 794b141
One bug, in how names are matched. I found none in the placing or the reasons.

### What I tried
All on the built program:
- 2,500 small random courses, with ties, limits of 0, published places and withdrawals. A separate
  checker compared the limits, fairness, each letter's lines and the vacancies with the files.
- About 40 odd names through `draw`, `publish` and `explain`, and ten ways to type an apostrophe.
- Odd line endings, quotes, encodings and numbers, files that are empty or cut short, links, and odd
  folders for `--letters`.
- Six draws and four publications at once, 40 publications killed at different moments, edits during a
  run, and 1,000 draws for evenness.
- Courses of 200 to 4,000 students. 200 who each rank 200 projects take about a second.

### Bug: one student gets two places if their apostrophe is typed in two ways
    supervisors.csv     projects.csv                         choices.csv
    supervisor,limit    project,supervisor,minimum,places    student,1
    Lynch,2             Raft,Lynch,1,1                       O'Brien,Raft
                        Paxos,Lynch,1,1                      O‘Brien,Paxos
                                                             Ann,Paxos

rankings.csv has the rows `Lynch,O'Brien,1`, `Lynch,O‘Brien,1` and `Lynch,Ann,2`. Run `draw`, and then
`publish`.

**Right answer:** exit 1, with `choices.csv:3: the student "O‘Brien" is listed twice`, as it does for
`O’Brien`. NOTES.md says that names match "whichever way an accent or an apostrophe was typed", and
SPEC.md that each student has at most one place.

**What it did:** both commands exit 0 with no warning. O'Brien is published on Raft and O‘Brien on Paxos,
and Ann has no place. That happens with `‘` (U+2018), `ʼ` (U+02BC), `´` (U+00B4) and a backtick.

The same spellings fail to match elsewhere. With only `O'Brien` in choices.csv:
- `explain COURSE O‘Brien` says that there's no such student.
- If lottery.csv has `O‘Brien` first, `place` asks for another draw, and that puts O'Brien last. Tied with
  Ann for one place, O'Brien then loses it to her. With `O’Brien` there, O'Brien wins.

### For the owner to decide
README.md or NOTES.md names each of these. I tried them, and they could hurt someone.

1. **A full project's line can still leave out the limit that stops the student** (NOTES.md's open
   question). Lynch's limit is 2. Ann, ranked 1, is published on Raft's one place, and Cy, ranked 3, on
   Paxos. Bo, ranked 2, reads `It is full. Everyone on it was ranked above you.` Give Raft a second place,
   and Bo still has none. That's what the last ticket set out to stop.
2. **A project can stay closed although enough unplaced students want it.** Raft and Paxos each need 3.
   Ann and Bo choose Raft and then Paxos, Cy only Paxos, and Di Gossip and then Raft. Di gets Gossip. Paxos
   closes and then Raft, so Ann, Bo and Cy have no place, with no warning. A second `publish` with no
   edits puts all three on Paxos.
3. **After `publish`, `explain` and `vacancies` describe a round that hasn't been published.** In that
   same course, Ann's saved letter says that she has no place. Straight afterwards `explain` tells her
   `You have a place on Paxos`, with no sign that it's provisional, and `vacancies` leaves out Paxos. If
   `--letters` was left off, that round's letters can only be had by putting published.csv back as it was.
4. **Correcting a name costs the student their turn.** In example/, change Cy to Cyd in choices.csv and
   rankings.csv. `place` says to draw again, which puts Cyd last, and Cyd's place on Raft goes to Bo.
   Nothing mentions that Cy's turn is now unused.
5. **`publish` keeps no copy of what it replaces.** A column of notes in published.csv is dropped without
   a word. In example/, publish, withdraw Ann by mistake and publish again: she can't get Raft back. A
   published.csv that's cut short at the end of a line reads as if those places had been released.
6. **Headings in words aren't checked.** Under `student,Third,Second,First`, the column called Third is
   taken as the first choice, with no warning.
7. **Very large courses are slow.** 4,000 students on 1,000 projects took 69 s, and 1,000 who each rank
   250 projects took 6 s.

One more isn't named there. If `publish` can't print the groups, as with `> /dev/full`, it exits with 2
and doesn't say that the places were published. Running it again starts the next round.

## 2027-01-07, at 8b3d1e1
Two more bugs, both in reading a course, and both need unusual input. I found none in the placing or the
reasons. The apostrophe bug above is still there.

### What I tried
All on the built program, and where the review above didn't look:
- 1,000 small random courses, each through five rounds, with late students, new projects, changed choices
  and ranks, released places, withdrawals, returns and numbers up to 2^56. A separate model agreed on every
  place and on the order of closings. `place` matched `publish`, and `explain` matched the saved letters.
- Links inside the folder, broken links, a link to the folder, and one course inside another.
- Closed standard streams, files that can't grow, too few file descriptors, and a umask of 0.
- Empty and odd arguments, and `--letters` aimed at the course's own files.
- Headings in other scripts, names that look alike, and the order of 583 letters with marks.
- Courses of 200 to 1,000 students who mostly want the same projects.

### Bug 1: a broken link counts as no withdrawals, or as nothing published
In a copy of example/:

    printf 'student\nAnn\n' > left.csv
    ln -s left.csv withdrawn.csv    # this works: `place` leaves Ann out, and puts Bo on Raft
    mv left.csv left-jan.csv

Then run `publish`.

**Right answer:** exit 2, and nothing published. withdrawn.csv is there but can't be read, and README.md
gives 2 for that. A broken link that leads out of the folder does get 2, as does a folder of that name.

**What it did:** it exits 0 with no warning. Ann, who has withdrawn, is published on Raft, and Bo on his
second choice. Mending the link doesn't undo that: Bo keeps Gossip, and Raft has an empty place.

published.csv is read the same way. Publish example/, which puts Cy on Raft, and change Lynch's rank for
Bo to 1. Move published.csv to round1.csv and link to it, and `explain` still tells Cy `You have a place on
Raft`. Rename round1.csv, and it exits 0 with `You have a place on Gossip`. `place` ignores the published
places too, though `publish` fails.

### Bug 2: choices are read backwards if their headings' digits aren't ASCII
    supervisors.csv     projects.csv                         choices.csv
    supervisor,limit    project,supervisor,minimum,places    student,第２希望,第１希望
    Lynch,2             Raft,Lynch,0,1                       Ann,Paxos,Raft
                        Paxos,Lynch,0,1

Those headings are "choice 2" and "choice 1", with the full-width digits of a Japanese keyboard.
rankings.csv has the row `Lynch,Ann,1`. Run `draw`, and then `publish`.

**Right answer:** exit 1, as it does for `student,第2希望,第1希望`. NOTES.md says "If the numbers in those
headings go down … the file is refused."

**What it did:** both commands exit 0 with no warning. Ann is published on Paxos, her second choice, while
Raft stays empty, and `explain` calls Paxos `your choice 1`. The same happens under `student,２,１` and
`student,٢,١`, and with Devanagari digits.

### For the owner to decide
None of these is plainly against the spec or the notes, but each could hurt someone.

1. **Other spellings that look alike also give one student two places.** README.md names this gap. In the
   apostrophe bug's course, use `Anne-Marie` with a plain hyphen and with U+2010, U+2011 or an en dash.
   Both are published, with no warning, and Ann has no place. So are Romanian `Ștefan` and `Ştefan`, and
   `علي` and `علی` from an Arabic and a Persian keyboard.
2. **A letter can blame a project's minimum when the supervisor's limit emptied it.** Lynch's limit is 1,
   and Ann is published on Raft. Bo and Cy choose Lynch's Paxos, which needs 1 and has 3 places. Bo reads
   `It was closed, as its group was below the minimum of 1.` That's true, but it sounds as if nobody chose
   it, and never mentions the limit. It's the same in a first round, if Ann is ranked above them.
3. **A question's number hides a choice's.** `student,Q1 Choice 2,Q2 Choice 1` is accepted, and the column
   called Choice 2 is taken as the first choice, with no warning.
4. **A repeated header can become a student.** If the projects are called 1, 2 and 3, and two exports are
   joined, the second `student,1,2,3` is published on project 1 as "student". The only sign is the warning
   of an unranked applicant.
5. **`publish` can't save through a link, even inside the folder.** NOTES.md only rules out links that lead
   out of it. With published.csv linked to round1.csv, it saves the letters and then exits with 2.
6. **1,000 students can take well over README.md's "about a second".** On 300 projects, of which a third or
   more close, they took 4 s with 10 choices each and 16 s with 300. Courses of 200 took under a second.
