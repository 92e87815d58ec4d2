# Course project placement

Places students on projects from their ranked choices, within each project's places and each
supervisor's overall limit, and tells each student privately why they missed any higher choice.

## Running it
Build it with `stet build`, which writes tmp/main. The folder example/ holds a small course.

    tmp/main draw example                     # records the lottery, once all the choices are in
    tmp/main place example                    # prints the groups
    tmp/main place example --letters letters  # also saves a private file for each student
    tmp/main explain example                  # prints everyone's explanation
    tmp/main explain example Di               # prints one

The last of those prints:

    Private: for Di
    You have a place on Gossip with Liskov, your choice 3.
      Choice 1, Clocks: It was closed, as its group was below the minimum of 2.
      Choice 2, Raft: It is full. Everyone on it was ranked above you.

It exits with 1 for a mistake in the course or an unknown student, and with 2 for a wrong command
line or a file that can't be read or written. A course of 200 students takes under a tenth of a
second, one of 1,000 about a second, and one of 4,000 nearly a minute.

## A course
A course is a folder of CSV files in UTF-8.

| File | Header | Each row |
|-|-|-|
| supervisors.csv | `supervisor,limit` | The most students that they take across all their projects |
| projects.csv | `project,supervisor,minimum,places` | The smallest and largest group |
| choices.csv | `student,1,2,3`, as wide as you need | A student's projects, best first |
| rankings.csv | `supervisor,student,rank` | 1 is best, and equal ranks are ties |
| lottery.csv | `kind,name` | A `student` or a `project`, winners first |

`draw` writes lottery.csv, or you can write it from a draw of your own. Drawing again only adds new
names, after the rest.

## How students are placed
Students apply in the order of their choices. When a project or a supervisor is over its limit, the
student whom that supervisor ranked lowest is displaced, and applies to their next choice. Once nobody
is displaced, one project that's below its minimum is closed, and everyone is placed afresh. That
repeats until no open project is below its minimum.

The first to close are those that could never reach their minimum, since too few students chose them
or their supervisor's limit is too low. Then come those that have students, and empty ones last.
Within each kind, the one furthest below its minimum closes, and then the last in the lottery.

## What's proved and what's tested
Proved for any course, once it's been read and put in lottery order:
- Each student has at most one place, on an open project that they chose, and no project or supervisor
  is over its limit.
- A student misses a preferred open project only if it's full, or its supervisor is at their limit,
  with students who are each ranked higher, or tied and earlier in the lottery.
- No open project is below its minimum, each closed one was below it when its turn came, and placing
  always comes to an end.
- Every missed higher choice gets a true reason, including whether a tie was involved. Putting the
  reason into words is only tested.
- A student's explanation stays the same whatever the others chose, as long as the groups, closings,
  supervisors' rankings and lottery are the same.

It's also proved that the text a draw makes for lottery.csv begins with all that the file held.

Only tested:
- Reading the files, drawing the lottery and putting the course in its order, the order of closings,
  printing the groups, and giving each letter to the right student. A separate model checks the whole
  output for courses of 200 and 1,000 students.
- That no other fair placement on the same open projects is better for any student, by trying them all
  on small courses.
- That the lottery and the letters are saved whole or not at all, through crashes and runs that overlap.
