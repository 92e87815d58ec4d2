# Course project placement

This is a command for the organizer of a course in which students rank the term's projects, and
supervisors rank the students who apply. It places each student on the best choice that they can fairly
have, within each project's places and each supervisor's overall limit, and closes the projects that too
few students would join. It prints the groups, and writes each student a private letter that says why
they missed any higher choice.

## A term, step by step
Build the program with `stet build`, which writes tmp/main. A course is a folder of CSV files, and
example/ holds a small one. The commands save files in that folder, so work on a fresh copy.

    $ rm -rf tmp/term
    $ cp -R example tmp/term
    $ cat tmp/term/projects.csv
    project,supervisor,minimum,places
    Raft,Lynch,1,2
    Paxos,Lynch,0,2
    Gossip,Liskov,2,3
    Clocks,Liskov,2,2
    $ cat tmp/term/choices.csv
    student,1,2,3
    Ann,Raft,Gossip
    Bo,Raft,Gossip
    Cy,Raft,Gossip
    Di,Clocks,Raft,Gossip
    Ed,Paxos,Raft

Its other two files say that Lynch takes 2 students in all and Liskov takes 4, and how each of them
ranks the applicants. Lynch ranks Ann and Cy highest.

### 1. Draw the lottery
Once all the choices are in, draw the order that settles ties. It's saved in lottery.csv, which you could
also write from a draw of your own. Drawing again only adds new names, after the rest.

    $ tmp/main draw tmp/term
    Added 5 students and 4 projects to lottery.csv.

No tie matters in this course, so you'll get the same groups whatever you drew.

### 2. Look at the groups
`place` prints the groups and publishes nothing, so you can change the files and look again. What it
prints is for you alone, since the order of closings hints at who chose what.

    $ tmp/main place tmp/term
    Gossip (Liskov): 2 of 3 places
      Bo
      Di

    Paxos (Lynch): 0 of 2 places

    Raft (Lynch): 2 of 2 places
      Ann
      Cy

    Closed, in this order:
      Clocks

    Without a place:
      Ed

    Placed 4 of 5 students.

`explain` prints a student's letter, or everyone's if you leave out the name.

    $ tmp/main explain tmp/term Di
    Private: for Di
    You have a place on Gossip with Liskov, your choice 3.
      Choice 1, Clocks: It was closed, as its group was below the minimum of 2.
      Choice 2, Raft: It is full, and Lynch has reached their limit of 2 students across all their projects. Everyone they took was ranked above you.

### 3. Publish
`publish` prints the same groups, and saves the places in published.csv so that later rounds keep them.
With `--letters`, which `place` takes too, it first saves the letters in a new folder. If the course has a
mistake or the letters can't be saved, nothing is published.

    $ tmp/main publish tmp/term --letters tmp/term/letters1 > tmp/term/groups1.txt
    $ cat tmp/term/published.csv
    student,project
    Ann,Raft
    Bo,Gossip
    Cy,Raft
    Di,Gossip

### 4. Send the letters
The program sends nothing, so send each student their own file. Only you can read the folder. A letter
names no other student, and gives no rank, count of applicants or order of closings.

    $ ls tmp/term/letters1
    Ann.txt
    Bo.txt
    Cy.txt
    Di.txt
    Ed.txt

Send these files rather than what `explain` prints now. `place`, `explain` and `vacancies` always show
what the next `publish` would give. That can differ even straight away, since a closed project may reopen.

### 5. Run a later round
List any students who leave in withdrawn.csv. Add late students and new choices to choices.csv, and run
`draw` again if there are new names. You can also edit published.csv, to release a place or to promise
one that the student chose and that fits. Here Ann leaves, so Lynch can take Ed.

    $ printf 'student\nAnn\n' > tmp/term/withdrawn.csv
    $ tmp/main explain tmp/term Ed
    placement: this shows a place that isn't published yet
    Private: for Ed
    You have a place on Paxos with Lynch, your choice 1.

The first line is a warning, which goes once to standard error. You get it when published.csv exists, and
a letter that `explain` prints gives a place that isn't in it.

`vacancies` lists the seats that would still be free, for students who have to choose again.

    $ tmp/main vacancies tmp/term
    Liskov can take 2 more:
      Clocks: 2 free, needs 2 to run
      Gossip: 1 free

When you're ready, publish again and send the new letters.

    $ tmp/main publish tmp/term --letters tmp/term/letters2 > tmp/term/groups2.txt
    $ cat tmp/term/published.csv
    student,project
    Bo,Gossip
    Cy,Raft
    Di,Gossip
    Ed,Paxos

## A course's files
Each is a CSV file in UTF-8. You write the first four, and the last if anyone leaves.

| File | Header | Each row |
|-|-|-|
| supervisors.csv | `supervisor,limit` | The most students that they take across all their projects |
| projects.csv | `project,supervisor,minimum,places` | The smallest and largest group |
| choices.csv | `student,1,2,3`, as wide as you need | A student's projects, best first |
| rankings.csv | `supervisor,student,rank` | 1 is best, and equal ranks are ties |
| lottery.csv | `kind,name` | A `student` or a `project`, winners first |
| published.csv, optional | `student,project` | A place that's kept in later rounds |
| withdrawn.csv, optional | `student` | A student of choices.csv who has left, and counts as absent |

The program exits with 1 for a mistake in the course or an unknown student, and with 2 for a wrong
command line or a file that can't be read or written. A link to nothing is a file that can't be read,
even if the file is optional.

## How students are placed
Students apply in the order of their choices. When a project or a supervisor is over its limit, the
student whom that supervisor ranked lowest is displaced, and applies to their next choice. Once nobody
is displaced, one project that's below its minimum is closed, and everyone is placed afresh. That
repeats until no open project is below its minimum.

The first to close are those that could never reach their minimum, since too few students chose them
or their supervisor's limit is too low. Then come those that have students, and empty ones last.
Within each kind, the one furthest below its minimum closes, and then the last in the lottery.

In a later round, a student in published.csv keeps that place and competes for no other. The rest are
placed as above, as a course of their own, on the places and limits that remain. So only they and those
limits count toward whether a project could reach its minimum. Every project takes part, even one that
closed before. One with a published member never closes, and its heading says if it's below its minimum.

In the vacancies, a project's free seats are the fewer of its unfilled places and its supervisor's unused
limit. A closed project is listed only if they reach its minimum.

## Limits
- `draw` and `publish` can't save through a link. If lottery.csv or published.csv is one, the command
  that saves it exits with 2, though the file can still be read.
- If `publish` fails only at printing the groups, the places are already published, and it doesn't say
  so. Running it again starts the next round.
- A repeated header in choices.csv can be read as a student, if the projects are named like its headings.
  If you join two exports and the projects are called 1, 2 and 3, remove the second `student,1,2,3`.
- With eight choices each, a course of 200 students takes under a tenth of a second, one of 1,000 about a
  second, and one of 4,000 nearly a minute. Long or similar lists of choices can take over ten times as long.

## Finer points
### The words of a letter
A student is *ahead* of another if the supervisor ranked them higher, or they're tied and earlier in the
lottery. A reason mentions the lottery if the reader tied with anyone who got the places.

Di's line for Raft gives Lynch's limit because Lynch has reached it with students who are all ahead of Di.
Otherwise it would be `It is full. Everyone on it was ranked above you.` The line for Clocks would add
`Liskov's overall limit leaves too little room to run it.` if that limit, less the other students placed
with Liskov, were below the minimum.

In a later round, a letter gives the usual reason wherever it's true. Otherwise it says `You are keeping
your published place.` or `It has no room for you, because published places are kept.`

### The headings of choices.csv
Choices are read from left to right. If the numbers in their headings go down, as in `student,1,10,2` or
`student,第２希望,第１希望`, the file is refused. Decimal digits of every script count, but words such as
`First` aren't read. `Q1 Choice 2,Q2 Choice 1` passes, since the first numbers that differ decide.

### Apostrophes and hyphens
These rules apply to any name, whether it's in a file or on the command line.
- These are one apostrophe: U+0027, U+0060, U+00B4, U+02BB, U+02BC, U+2018, U+2019, U+201B and U+2032.
  A space before one is ignored, so `van 't Hoff` and `van't Hoff` are one name.
- These are one hyphen: U+002D, U+2010 to U+2015, and U+2212.
- Other look-alikes, such as `Ș` and `Ş`, stay different. A student who's listed with both counts as two,
  and can get two places.

## What's proved and what's tested
It's proved that each student gets at most one place, that no limit is exceeded and that published places
are kept. It's also proved that nobody who is still waiting loses an open project, in that round, to
someone ranked below them, that a true reason is found for every missed higher choice, and that a letter
depends only on a short list of facts, which leaves out other students' choices. Reading and writing CSV,
matching names, the fairness of the draw and the words that are printed are only tested.

The rest of this page gives the details. To check them, run `stet prove` and `stet test --scripts`.

The proofs cover any course, from the rows of its files to each student's place and reasons. They have
three gaps in common:
- Which spellings count as one name is only tested. If two spellings of a student's name don't match,
  every rule below takes them for two students.
- Reading and writing CSV is only tested. So it isn't proved that the next run reads back the lottery and
  the published places as they were meant.
- They don't rule out a crash.

### Proved of reading and the lottery
- A course that's accepted has just the names, numbers, choices, ranks and published places that its
  rows give, leaving out the rows of withdrawn students. No student, project or supervisor is in it twice.
- Students and projects are put in the order of the rows of lottery.csv, and each student keeps their
  own choices, ranks and published place. Nobody is placed until every student and project is drawn.
- A draw picks each name that the saved lottery lacks once, and no other. It only changes lottery.csv,
  and only by adding to its end.

### Proved of placing
- Each student has at most one place, on an open project that they chose, and no project or supervisor
  is over its limit, counting the published places.
- A student with a published place keeps it, and its project doesn't close.
- Any other student misses a preferred open project only if it's full or its supervisor is at their
  limit. Everyone who has those places has a published one or is ahead of the student.
- Students without a published place are placed as a course of their own, on the room that remains. No
  other placement that follows these rules, on the same open projects, gives any of them a better choice.
- Projects close in just the order given above, each while it's below its minimum. Those that close
  first, for too few applicants or too low a limit, couldn't have run in that round whichever others closed.
- No open project ends up below its minimum unless it has a published member, and placing always comes
  to an end.

### Proved of explaining
- A true reason is found for every missed higher choice, including whether a tie was involved.
  Published places are given as the reason only where none of the usual ones is true.
- A full project's reason includes its supervisor's limit exactly when the project has places, and the
  supervisor has reached that limit with students who are all ahead of this one. So a limit is never
  given as the reason for missing an open project if that supervisor took the student, or anyone ranked
  below them.
- A closed project's reason includes its supervisor's limit exactly when that limit, less the other
  students placed with them, is below the project's minimum. Published places count.
- A letter begins with its student's name and their project, or says that they have none. The reasons
  come last, in order. Turning each one into words, with the right names and numbers, is only tested.
- A letter depends on nothing but the facts below, though a student may infer something from them, such
  as that few others wanted a closed project. This doesn't cover the printed groups, the vacancies, or the
  warnings and errors.
  - The student's own name, choices and place.
  - The name, minimum, places, supervisor and supervisor's limit of each project that they chose.
  - Which reason applies to each higher choice: closed, full, supervisor at their limit, both of those,
    the student's own published place, or other students' published places.
  - For a closed one, whether its supervisor's limit leaves too little room to run it.
  - Whether they tied with someone who got the places. Where the reason includes the supervisor's limit,
    that means the places on all that supervisor's projects.

### Proved of the commands
- They place only the course that was read, in the order of its lottery.csv, and make the groups,
  letters, vacancies and published places from that placement.
- Nobody is placed once the reading of a file has failed. withdrawn.csv and published.csv only count as
  absent if nothing has their name, not even a link.
- Only drawing, publishing and saving letters can change a file. `vacancies` does none of those, but the
  same isn't proved of `explain`, or of `place` without `--letters`.
- `publish` saves the places only after any letters are saved, and only if published.csv still holds
  what was read. It prints the groups only after that.
- The rows for published.csv are one for each placed student, with their project, in order of names.
- A project counts as a vacancy exactly when it could take one more student, or its minimum if it's
  closed. Its free seats are the most that it and its supervisor could take. Listing the vacancies is
  only tested.
- A letter is only saved under its own student's file name, which is at most 255 bytes long. Writing its
  text into that file is only tested.
- `explain` with a name prints nothing but that student's letter and the warning above, or an error.
  `place` prints nothing on standard output but the report of the groups.
- `explain` gives that warning once, exactly when published.csv exists and a letter that it makes gives a
  place that isn't in it. That no other command gives it is only tested.
- The names found for a group are exactly its members', sorted by name alone. Laying them out under the
  right heading is only tested.

### Only tested
The tests cover these, but no proof does.
- Following the command line, opening a course's files, checking their headers, accepting every valid
  course, and the messages for mistakes.
- That an unknown or repeated name in rankings.csv, withdrawn.csv or published.csv is refused, and not
  passed over. The same goes for a name that's in lottery.csv twice, and a project that's chosen twice.
- The alphabetical order of names.
- That the draw is random and even.
- That the groups are printed and every student's letter is saved or printed, with the right words. A
  separate model checks the groups, saved letters, vacancies and published.csv through three rounds of
  courses of 200 and 1,000 students.
- That each student's file name is their own, and only the folder's owner can read the letters.
- That the lottery, the letters and the published places are each saved whole or not at all, through
  crashes and runs that overlap.

### Checked on every run
The program checks that a course's projects, supervisors and ranks all refer to things that exist, and
that its published places are among their students' choices and within every limit.
