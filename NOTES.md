# Notes

## Rules that must always hold
1. I get at most one place, and only on an open project that I chose. Typing an apostrophe or a hyphen
   in my name differently doesn't get me a second.
2. No project has more students than places, and no supervisor has more than their limit. Published
   places count toward both.
3. Unless I have a published place, I never miss an open project that I preferred while it and its
   supervisor both have room, and I only miss it to published places or to students ahead of me.
4. Ties follow the one recorded lottery order, so the same files always give the same groups.
5. A project with a published member never closes. No other runs below its minimum, and a project
   closes only when it's below it, one at a time.
6. I'm told a true reason for every higher choice that I missed.
7. My explanation never reveals another student's choices.
8. The program never loses or changes my published place, unless I've withdrawn.
9. Nothing is placed or published from a course with a file that can't be read.

## Other rules that a user would notice
Names:
- Names match whatever their case, their kind or number of spaces, their invisible characters, their
  letters' width, and whichever way an accent was typed. Turkish ı and İ count as i. Other accents
  matter, and so does the alphabet. Two students with the same name need something to tell them apart,
  such as a student number. A name can't hold a control character.
- Groups and their members are printed in order of names, so that they give away no ranking. An
  accented letter goes with its plain one, whatever the language.

Reading a course:
- The first mistake stops the run, even `draw`, with its file and line. An unknown or repeated name is a
  mistake, even in a file that the program wrote. So is a published place that its student doesn't list,
  and the first, from the top of the file, that goes beyond a project's places or a supervisor's limit.
- A name in lottery.csv that has left the course is passed over. So a student whose name is corrected in
  choices.csv but not in lottery.csv is a late name, and is drawn last.
- A withdrawn student has no place, letter or count, and isn't drawn. Their choices and their rows in
  rankings.csv and published.csv are passed over, whatever they say, but a second row for them in
  choices.csv or lottery.csv is refused. `publish` drops their row, so if they return after that, they
  compete again with their old turn.
- Blank rows and cells among the choices are skipped, so later choices move up. In the other files,
  columns after the required ones are ignored. No row may have more cells than its header.
- A limit, minimum, number of places or rank takes only the digits 0 to 9. All but a rank may be 0, and a
  project whose minimum is 0 never closes, even if it's empty.
- A course's file can't be a link that leads out of its folder.

Placing and explaining:
- A student can't rank two projects equally. One who chose nothing is listed without a place.
- A supervisor has one ranking for all their projects, and can't refuse a student. Applicants whom they
  left unranked tie for last. `place` and `publish` warn of each such supervisor.
- A closed project doesn't reopen within a round, even if later closings free enough students for it.
- The line for a project with no places only says that it offers none.
- Whether a closed project's line gives its supervisor's limit goes by where everyone ends up, and not by
  why it closed.
- `vacancies` puts no blank line between supervisors, and gives no warnings.

Saving:
- `publish` writes published.csv afresh, with the names as choices.csv and projects.csv spell them, and
  without any columns that were added. Two runs take turns. If the file is edited during a run, the edit
  is kept and nothing is published.
- If the letters can't be saved, no groups are printed. If they're saved but the places then can't be,
  the letters stay, and mustn't be sent.
- The folder for `--letters` has to be new. Each file is NAME.txt, with `%` escapes for what a file's name
  can't hold. A name that's too long for a file is cut short, and ends in `%~` and a code of its own.
