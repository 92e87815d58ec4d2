# Notes

## Open questions about the spec
- **What is "undersubscribed", and which project closes first?** Each project has a minimum, and is
  undersubscribed below it. The spec gives no order, and the order changes who gets a place. The one
  chosen tries to keep projects running, but doesn't always place the most students possible.
- **May a closed project reopen?** It doesn't, even if students who lose their places in later
  closings would have brought it up to its minimum. In 60 generated courses of 200 students, that
  left 3 of some 970 closed projects that unplaced students could have filled. Say that A and B need 2
  students and C needs 3, that Ann chose A then C, Bo B then C, and Cy only C, and that Di chose A and B
  below a project that she gets. C closes first, then the others, and three students who could have run
  C have no place. The alternative is a last round that reopens such a project.
- **What if a supervisor leaves an applicant unranked?** They tie for last with that supervisor, so an
  oversight can't bar a student from an empty place. A supervisor has no way to refuse a student.
- **How private can an explanation be?** The groups show that each member chose their project, and a
  closing shows that few were on it. An explanation adds nothing about others' choices to that, but
  it does tell a student when they tied with someone who got a place.
- **Do students see the printed groups?** They list the closings in order, which hints at how many
  chose each closed project, and in a small course can show one student's choice. If only Ed has no
  place, and A and B both need 2, the one that he chose closes last. The spec only asks that
  explanations be private, so the order is kept for the organizer to check. If students see the list,
  it should be in order of names.
- **Where in the lottery does a late name go?** Last, so that no recorded turn changes. That includes a
  student whose name is corrected in choices.csv but not in lottery.csv, who then loses every tie. The
  alternative is a random turn among those already drawn.

## Rules that must always hold
1. I get at most one place, and only on an open project that I chose.
2. No project has more students than places, and no supervisor has more than their limit.
3. I never miss an open project that I preferred while it and its supervisor both have room, or to
   someone its supervisor ranked below me.
4. Ties follow the one recorded lottery order, so the same files always give the same groups.
5. No project runs below its minimum, and a project closes only when it's below it, one at a time.
6. I'm told a true reason for every higher choice that I missed.
7. My explanation never reveals another student's choices.

## Other rules that a user would notice
- Names match whatever their case, their kind or number of spaces, their invisible characters, their
  letters' width, and whichever way an accent or an apostrophe was typed. Turkish ı and İ count as i.
  Other accents matter, and so does the alphabet. Two students with the same name need something to
  tell them apart, such as a student number. A name can't hold a control character.
- An unknown or repeated name stops the run at the first such mistake, with its file and line. The
  exception is a name in lottery.csv that has left the course, which is passed over.
- Blank rows and cells among the choices are skipped, so later choices move up. In the other files,
  columns after the required ones are ignored. No row may have more cells than its header.
- Choices are read from left to right, whatever their headings say in words. If the numbers in those
  headings go down, as in `student,1,10,2`, the file is refused.
- A course's file can't be a link that leads out of its folder.
- A student can't rank two projects equally. One who chose nothing is listed without a place.
- A supervisor has one ranking for all their projects. `place` warns of each supervisor who left
  applicants unranked.
- A limit or a number of places may be 0. A project whose minimum is 0 never closes, even if it's empty.
- Groups and their members are printed in order of names, so that they give away no ranking. An
  accented letter goes with its plain one, whatever the language.
- An explanation names no other student, and gives no rank, count of applicants or order of closings.
- Only the lottery is saved between runs. `explain` places everyone afresh from the files as they are.
- The folder for `--letters` has to be new, and only its owner can read it. Each file is NAME.txt, with
  `%` escapes for what a file's name can't hold. A name that's too long for a file is cut short, and
  ends in `%~` and a code of its own. If the letters can't be saved, no groups are printed.
