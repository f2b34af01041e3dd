# Notes

## Rules that must always hold
These are in a student's words.

1. I'm never audited under a catalog that I lost through an unapproved break, and approved leave never costs me one.
2. The last day that I'm shown for a catalog is right: I can use it on each day until then, and not on the next.
3. A course that I completed is worth the credits that it had in the term when I took it.
4. One completed course fills at most one requirement in an audit, and expired credit fills none.
5. An audit never mixes catalogs: its requirements and its exceptions all belong to one.
6. If my courses can be arranged to finish the degree, I'm not told that something remains. If the search has to stop early, the audit says so.
7. A course of mine never fills a requirement that offers a choice while one that leaves no choice, which it would help, goes short. That holds even if the search stops early.
8. If I passed two courses that my program requires, neither is treated as a retake of the other, unless equivalences lead from each to the other.
9. An exception that names a course covers whatever I took that counts as that course, and nothing else.
10. Outside merges and splits, a course's old and new numbers count as the same courses in any one term.
11. Merging alone, or splitting alone, never makes one part count as another.
12. A course that isn't repeatable earns credit once, whether I take it again under the same number or after it's renumbered.
13. My total of credits is the same whatever my program, my catalogs and my exceptions. As my records stand, it's never less on a later day.
14. If I do just as planned, and nothing else changes, my forecast comes true. My real total on the last day tried is the one that was forecast. Unless a search stopped early, my real audit under a catalog is complete on its `graduates_on`, and on no earlier day tried.
15. A plan never changes my real audit, enrollment or completed courses. Nor does it stand in for leave, or for enrollment in a term that has begun.
16. A plan never blocks the registrar, even while it's being saved.
17. Only I, my adviser and the registrar see my record. Only my adviser approves my exceptions, only I and my adviser change my plan, and only the registrar changes the rest.

## Other rules
Neither SPEC.md nor README.md gives these.

**Catalogs and enrollment**
- Only terms in the calendar can be missed, so the registrar has to keep it complete. A catalog's last day is its time limit until the student's next open term has been entered.
- Recording enrollment or leave for a missed term mends the break. A student who comes back from one earns again a catalog that's still in force, and their earlier courses still count.
- A catalog's time limit and a requirement's limit on age are the only periods that make anything expire, and both run on during leave.
- The registrar may correct a catalog or a program at any time, and audits follow. Even one for another day uses today's records and exceptions, less the courses that end after that day.

**Courses and credits**
- The registrar records a course only if the student earned its credit, and can't before its term's last day.
- A change of credits that would alter a completed course is refused, unless it's marked `is_correction`. Then it applies to everyone who took the course in those terms.
- A course keeps its own credits, whatever it counts as. They aren't shared between requirements, so a surplus in one is lost.
- A code always means one course, and is case-sensitive. A number that's reused for a different course needs a new code.
- A renumbering that's entered twice is neither a merge nor a split.
- New completed courses and exceptions get random ids of up to 15 digits, which say nothing of other students.

**Exceptions**
- An exception belongs to the program that the student had when it was approved, and outlasts a change of adviser. Its requirement can't be removed while it stands.
- Neither an exception nor a repeatable course changes whether a requirement leaves a choice.
- Naming a course in a substitution doesn't list it. So two different courses that count as the named one can both be substitutes, unless the program lists it somewhere.

**Plans and forecasts**
- A plan may have past terms, and deleting it succeeds even if there's none. Whoever may not change it gets the 403 or the 404, whatever their body holds.
- A deleted term doesn't return to a plan when it's entered again. A save that meets the deletion either succeeds and loses that term, or is refused as naming an unknown term.
- A course that's recorded in a term that ends after `on` counts in a forecast from that term's last day, whether or not it's planned.
- A catalog with no `audit` in a forecast has `is_best_match` true, since no search was made.
