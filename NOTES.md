# Notes

## Open questions about the spec
- **What is "undersubscribed", and which project closes first?** Each project has a minimum, and is
  undersubscribed below it. The spec gives no order, and the order changes who gets a place. The one
  chosen tries to keep projects running, but doesn't always place the most students possible.
- **May a closed project reopen?** It doesn't, even if students who lose their places in later
  closings would have brought it up to its minimum.
- **What if a supervisor leaves an applicant unranked?** They tie for last with that supervisor, so an
  oversight can't bar a student from an empty place. A supervisor has no way to refuse a student.
- **How private can an explanation be?** The groups show that each member chose their project, and a
  closing shows that few were on it. An explanation adds nothing about others' choices to that.

## Rules that must always hold
1. I get at most one place, and only on an open project that I chose.
2. No project has more students than places, and no supervisor has more than their limit.
3. I never miss an open project that I preferred while it and its supervisor both have room, or to
   someone its supervisor ranked below me.
4. Ties follow the one recorded lottery order, so the same files always give the same groups.
5. No project runs below its minimum, and a project closes only when it's below it, one at a time.
6. I'm told a true reason for every higher choice that I missed.
7. My explanation never reveals another student's choices.
