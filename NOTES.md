# Notes

## Open questions about the spec
- **Should `van 't Hoff` and `van't Hoff` be one name?** They are. Unicode takes `´` for a space with an
  accent on it, so `van ´t Hoff` has always matched `van´t Hoff`. Spellings that matched must still match,
  and `´` is the same as `'`, so a space before any apostrophe is ignored. To keep that space, the first
  pair would have to stop matching.

## Rules that must always hold
1. I get at most one place, and only on an open project that I chose.
2. No project has more students than places, and no supervisor has more than their limit. Published
   places count toward both.
3. Unless I have a published place, I never miss an open project that I preferred while it and its
   supervisor both have room, and I only miss it to published places or to students ahead of me.
4. Ties follow the one recorded lottery order, so the same files always give the same groups.
5. A project with a published member never closes. No other runs below its minimum, and a project
   closes only when it's below it, one at a time.
6. I'm told a true reason for every higher choice that I missed.
7. My explanation never reveals another student's choices.
8. The program never loses or changes my published place, unless I've withdrawn.
9. Nobody gets two places by typing an apostrophe or a hyphen differently.
10. Nothing is placed or published from a course with a file that can't be read.

## Other rules that a user would notice
- Names match whatever their case, their kind or number of spaces, their invisible characters, their
  letters' width, and whichever way an accent was typed. Turkish ı and İ count as i. Other accents
  matter, and so does the alphabet. Two students with the same name need something to tell them apart,
  such as a student number. A name can't hold a control character.
- A file that repeats a name is refused even if the program wrote it.
- An unknown or repeated name stops the run at the first such mistake, with its file and line. The
  exception is a name in lottery.csv that has left the course, which is passed over.
- A published place that its student doesn't list is a mistake too, and so is the first, from the top
  of the file, that goes beyond a project's places or a supervisor's limit. These stop `draw` as well.
- A withdrawn student has no place, letter or count, and isn't drawn. Their choices aren't checked.
  `publish` drops their row, so if they return after that, they compete again with their old turn.
- A withdrawn student's rows in rankings.csv and published.csv are passed over, whatever they say. A
  second row for them in choices.csv or lottery.csv is refused.
- A late name goes last in the lottery. That includes a student whose name is corrected in choices.csv
  but not in lottery.csv.
- Blank rows and cells among the choices are skipped, so later choices move up. In the other files,
  columns after the required ones are ignored. No row may have more cells than its header.
- Decimal digits of every script count in the choices' headings. A limit, minimum, number of places or
  rank takes only 0 to 9.
- A course's file can't be a link that leads out of its folder.
- A student can't rank two projects equally. One who chose nothing is listed without a place.
- A supervisor has one ranking for all their projects, and can't refuse a student. Applicants whom they
  left unranked tie for last. `place` and `publish` warn of each such supervisor.
- A closed project doesn't reopen within a round, even if later closings free enough students for it.
  It takes part in the next round, so publishing again with no edits can place more students.
- In a later round, only the students without a published place and the limit that remains count toward
  whether a project could ever reach its minimum.
- A limit or a number of places may be 0. A project whose minimum is 0 never closes, even if it's empty.
- The printed groups are for the organizer alone, since the order of closings hints at who chose what.
- Groups and their members are printed in order of names, so that they give away no ranking. An
  accented letter goes with its plain one, whatever the language.
- An explanation names no other student, and gives no rank, count of applicants or order of closings.
  It may tell a student that they tied with someone who got a place, or that published places were kept.
- The line for a full project also says that its supervisor has reached their limit, if they have and
  everyone they took is ahead of the student, counting published places. It then mentions the lottery if
  the student tied with anyone on any of that supervisor's projects. A project with no places only says
  that it offers none.
- If that supervisor is at their limit but took anyone who isn't ahead of the student, the line stays
  `It is full. Everyone on it was …`, even where that other place is a published one.
- Whether a closed project's line gives its supervisor's limit goes by where everyone ends up, and not by
  why it closed. Published places count, and the reader doesn't. Ranks and who chose it don't matter.
- A student isn't ahead of themselves. So one who has a place with a supervisor is never told that
  everyone that supervisor took was ranked above them.
- Only the lottery and the published places are saved between runs. `place`, `explain` and `vacancies`
  work out the next round from the files as they are.
- `explain` warns of an unpublished place even if published.csv has only its header.
- `publish` writes published.csv afresh, with the names as choices.csv and projects.csv spell them, and
  without any columns that were added. Two runs take turns. If the file is edited during a run, the edit
  is kept and nothing is published.
- `publish` saves the letters first. If the places then can't be saved, it fails and prints no groups.
  The letters stay, and mustn't be sent.
- `vacancies` puts no blank line between supervisors, and gives no warnings.
- The folder for `--letters` has to be new, and only its owner can read it. Each file is NAME.txt, with
  `%` escapes for what a file's name can't hold. A name that's too long for a file is cut short, and
  ends in `%~` and a code of its own. If the letters can't be saved, no groups are printed.
