# Course project placement

Places students on projects from their ranked choices, within each project's places and each
supervisor's overall limit, and tells each student privately why they missed any higher choice.

## Running it
Build it with `stet build`, which writes tmp/main. The folder example/ holds a small course.

    tmp/main draw example                     # records the lottery, once all the choices are in
    tmp/main place example                    # prints the groups
    tmp/main place example --letters letters  # also saves a private file for each student
    tmp/main publish example                  # does what place does, and saves the places
    tmp/main vacancies example                # prints the seats that are still free
    tmp/main explain example                  # prints everyone's explanation
    tmp/main explain example Di               # prints one

The last of those prints:

    Private: for Di
    You have a place on Gossip with Liskov, your choice 3.
      Choice 1, Clocks: It was closed, as its group was below the minimum of 2.
      Choice 2, Raft: It is full, and Lynch has reached their limit of 2 students across all their projects. Everyone they took was ranked above you.

If Lynch still had room, or had taken anyone who isn't ahead of Di, that line would be `It is full.
Everyone on it was ranked above you.` The line for Clocks would add `Liskov's overall limit leaves too
little room to run it.` if that limit, less the other students placed with Liskov, were below the minimum.

The printed groups are for the organizer alone. Letters and vacancies are for students.

It exits with 1 for a mistake in the course or an unknown student, and with 2 for a wrong command
line or a file that can't be read or written. A link to nothing is a file that can't be read, even if
the file is optional.

With eight choices each, a course of 200 students takes under a tenth of a second, one of 1,000 about a
second, and one of 4,000 nearly a minute. Long or similar lists of choices can take over ten times as long.

## A course
A course is a folder of CSV files in UTF-8.

| File | Header | Each row |
|-|-|-|
| supervisors.csv | `supervisor,limit` | The most students that they take across all their projects |
| projects.csv | `project,supervisor,minimum,places` | The smallest and largest group |
| choices.csv | `student,1,2,3`, as wide as you need | A student's projects, best first |
| rankings.csv | `supervisor,student,rank` | 1 is best, and equal ranks are ties |
| lottery.csv | `kind,name` | A `student` or a `project`, winners first |
| published.csv, optional | `student,project` | A place that's kept in later rounds |
| withdrawn.csv, optional | `student` | A student of choices.csv who has left, and counts as absent |

`draw` writes lottery.csv, or you can write it from a draw of your own. Drawing again only adds new
names, after the rest.

Choices are read from left to right. If the numbers in their headings go down, as in `student,1,10,2` or
`student,第２希望,第１希望`, the file is refused. Decimal digits of every script count, but words such as
`First` aren't read. `Q1 Choice 2,Q2 Choice 1` passes, since the first numbers that differ decide.

In a name, whether it's in a file or on the command line:
- These are one apostrophe: U+0027, U+0060, U+00B4, U+02BB, U+02BC, U+2018, U+2019, U+201B and U+2032.
  A space before one is ignored.
- These are one hyphen: U+002D, U+2010 to U+2015, and U+2212.
- Other look-alikes, such as `Ș` and `Ş`, stay different. A student who's listed with both counts as two,
  and can get two places.

## How students are placed
Students apply in the order of their choices. When a project or a supervisor is over its limit, the
student whom that supervisor ranked lowest is displaced, and applies to their next choice. Once nobody
is displaced, one project that's below its minimum is closed, and everyone is placed afresh. That
repeats until no open project is below its minimum.

The first to close are those that could never reach their minimum, since too few students chose them
or their supervisor's limit is too low. Then come those that have students, and empty ones last.
Within each kind, the one furthest below its minimum closes, and then the last in the lottery.

## Later rounds
`publish` takes `--letters` as `place` does, and saves every place in published.csv. If the course or
the letters fail, nothing is published. You can edit the file, to release a place or to promise one
that the student chose and that fits. `place` and `explain` show what the next `publish` would give.

That can differ even straight after `publish`, since a closed project may reopen. So when published.csv
exists, and a letter that `explain` prints gives a place that isn't in it, it says once on standard error:

    placement: this shows a place that isn't published yet

A student in published.csv keeps that place and competes for no other. The rest are placed as above, as
a course of their own, on the places and limits that remain. Every project takes part, even one that
closed before. One with a published member never closes, and its heading says if it's below its minimum.

A letter gives the usual reason wherever it's true. Otherwise it says `You are keeping your published
place.` or `It has no room for you, because published places are kept.`

`vacancies` lists the room that `place` would leave. A project's free seats are the fewer of its unfilled
places and its supervisor's unused limit, and a closed one is listed only if they reach its minimum.

    Liskov can take 2 more:
      Clocks: 2 free, needs 2 to run
      Gossip: 1 free

## What's proved and what's tested
The proofs cover any course, from the rows of its files to each student's place and reasons. They have
three gaps in common:
- Which spellings count as one name is only tested. If two spellings of a student's name don't match,
  every rule below takes them for two students.
- Reading and writing CSV is only tested. So it isn't proved that the next run reads back the lottery and
  the published places as they were meant.
- They don't rule out a crash.

Reading and the lottery:
- A course that's accepted has just the names, numbers, choices, ranks and published places that its
  rows give, leaving out the rows of withdrawn students. No student, project or supervisor is in it twice.
- Students and projects are put in the order of the rows of lottery.csv, and each student keeps their
  own choices, ranks and published place. Nobody is placed until every student and project is drawn.
- A draw picks each name that the saved lottery lacks once, and no other. It only changes lottery.csv,
  and only by adding to its end.

Placing:
- Each student has at most one place, on an open project that they chose, and no project or supervisor
  is over its limit, counting the published places.
- A student with a published place keeps it, and its project doesn't close.
- Any other student misses a preferred open project only if it's full or its supervisor is at their
  limit. Everyone who has those places has a published one or is *ahead* of the student: ranked higher,
  or tied and earlier in the lottery.
- Students without a published place are placed as a course of their own, on the room that remains. No
  other placement that follows these rules, on the same open projects, gives any of them a better choice.
- Projects close in just the order given above, each while it's below its minimum. Those that close
  first, for too few applicants or too low a limit, couldn't have run in that round whichever others closed.
- No open project ends up below its minimum unless it has a published member, and placing always comes
  to an end.

Explaining:
- A true reason is found for every missed higher choice, including whether a tie was involved.
  Published places are given as the reason only where none of the usual ones is true.
- A full project's reason includes its supervisor's limit exactly when the project has places, and the
  supervisor has reached that limit with students who are all ahead of this one. So a limit is never
  given as the reason for missing an open project if that supervisor took the student, or anyone ranked
  below them.
- A closed project's reason includes its supervisor's limit exactly when that limit, less the other
  students placed with them, is below the project's minimum. Published places count.
- A letter begins with its student's name and their project, or says that they have none. The reasons
  come last, in order. Turning each one into words, with the right names and numbers, is only tested.
- A letter depends on nothing but the facts below, though a student may infer something from them, such
  as that few others wanted a closed project. This doesn't cover the printed groups, the vacancies, or the
  warnings and errors.
  - The student's own name, choices and place.
  - The name, minimum, places, supervisor and supervisor's limit of each project that they chose.
  - Which reason applies to each higher choice: closed, full, supervisor at their limit, both of those,
    the student's own published place, or other students' published places.
  - For a closed one, whether its supervisor's limit leaves too little room to run it.
  - Whether they tied with someone who got the places. Where the reason includes the supervisor's limit,
    that means the places on all that supervisor's projects.

The commands:
- They place only the course that was read, in the order of its lottery.csv, and make the groups,
  letters, vacancies and published places from that placement.
- Nobody is placed once the reading of a file has failed. withdrawn.csv and published.csv only count as
  absent if nothing has their name, not even a link.
- Only drawing, publishing and saving letters can change a file. `vacancies` does none of those, but the
  same isn't proved of `explain`, or of `place` without `--letters`.
- `publish` saves the places only after any letters are saved, and only if published.csv still holds
  what was read. It prints the groups only after that.
- The rows for published.csv are one for each placed student, with their project, in order of names.
- A project counts as a vacancy exactly when it could take one more student, or its minimum if it's
  closed. Its free seats are the most that it and its supervisor could take. Listing the vacancies is
  only tested.
- A letter is only saved under its own student's file name, which is at most 255 bytes long. Writing its
  text into that file is only tested.
- `explain` with a name prints nothing but that student's letter and the warning above, or an error.
  `place` prints nothing on standard output but the report of the groups.
- `explain` gives that warning once, exactly when published.csv exists and a letter that it makes gives a
  place that isn't in it. That no other command gives it is only tested.
- The names found for a group are exactly its members', sorted by name alone. Laying them out under the
  right heading is only tested.

Only tested:
- Following the command line, opening a course's files, checking their headers, accepting every valid
  course, and the messages for mistakes.
- That an unknown or repeated name in rankings.csv, withdrawn.csv or published.csv is refused, and not
  passed over. The same goes for a name that's in lottery.csv twice, and a project that's chosen twice.
- The alphabetical order of names.
- That the draw is random and even.
- That the groups are printed and every student's letter is saved or printed, with the right words. A
  separate model checks the groups, saved letters, vacancies and published.csv through three rounds of
  courses of 200 and 1,000 students.
- That each student's file name is their own, and only the folder's owner can read the letters.
- That the lottery, the letters and the published places are each saved whole or not at all, through
  crashes and runs that overlap.

Checked on every run: that a course's projects, supervisors and ranks all refer to things that exist,
and that its published places are among their students' choices and within every limit.
