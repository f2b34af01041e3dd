# Notes

## Rules that must always hold
1. I'm never audited under a catalog that I lost through an unapproved break, and approved leave never costs me one.
2. The last day that I'm shown for a catalog is right: I can use it on each day until then, and not on the next.
3. A course that I completed is worth the credits that it had in the term when I took it.
4. One completed course fills at most one requirement in an audit, and expired credit fills none.
5. An audit never mixes catalogs: its requirements and its exceptions all belong to one.
6. If my courses can be arranged to finish the degree, I'm not told that something remains. If the search has to stop early, the audit says so.
7. Only I, my adviser and the registrar see my record. Only my adviser approves my exceptions, only I and my adviser change my plan, and only the registrar changes the rest.
8. A course of mine never fills a requirement that offers a choice while one that leaves no choice, which it would help, goes short. That holds even if the search stops early.
9. If I passed two courses that my program requires, neither is treated as a retake of the other, unless equivalences lead from each to the other.
10. A course that isn't repeatable earns credit once, whether I take it again under the same number or after it's renumbered.
11. An exception that names a course covers whatever I took that counts as that course, and nothing else.
12. If I do just as planned, and nothing else changes, my real audit under a catalog is complete on its `graduates_on`, and on no earlier day tried, unless a search stopped early.
13. A plan never changes my real audit, enrollment or completed courses.
14. A plan never stands in for leave, or for enrollment in a term that has begun.
15. A plan never blocks the registrar, even while it's being saved.
16. My total of credits is the same whatever my program, my catalogs and my exceptions.
17. As my records stand, my total on a later day is never less than on an earlier one.
18. If I do just as planned, and nothing else changes, my real total on the last day tried is the one that was forecast.
19. Outside merges and splits, a course's old and new numbers count as the same courses in any one term.
20. Merging or splitting alone never makes one part count as another.

## Other rules
- Leave keeps the catalogs that a student had, and doesn't earn those that come out during it. Only a term of enrollment earns one.
- Leave stops no clock. A catalog's time limit and a course's age run on during it.
- The registrar gives each catalog a last day, and may give a requirement a greatest age for its courses. No other period makes a catalog or credit expire.
- The registrar records leave, as part of enrollment. Advisers approve only exceptions to requirements, and can't bring back a lost catalog.
- A degree has no total of credits as a requirement of its own, since every course would then fill two. The registrar states the balance as electives that take any course. `credits_earned` is only shown.
- `credits_earned` has every course that's completed by `on`, even if it's unused, too old or from before a break. A waiver earns nothing. In a forecast it's the total on the last day tried.
- In that total, two completed courses are attempts at one if the first isn't repeatable, the second counts as it, and equivalences of any dates lead back. It's the most that can be counted with no two such attempts.
- Of the attempts at a retaken course, the total has the one with the most credits.
- Two courses both earn if one counts as the other only one way, even where an audit leaves one unused as a retake.
- The total is always exact. If it can't be worked out, the audit or the forecast is a 507.
- There are no grades. The registrar records a course only if the student earned its credit.
- A term earns the catalog that's in force on the term's first day, from that day on.
- A required term with neither enrollment nor leave is a break from its first day. Recording either later mends it.
- Only terms in the calendar can be missed. So the registrar has to keep it complete, and a catalog's last day is its time limit until the student's next open term has been entered.
- A student who comes back from a break while a catalog is still in force earns it again. Courses from before a break still count.
- A course can be recorded, and counts, from its term's last day. Its age runs from that day too, and it counts through the anniversary.
- A change of credits that would alter a completed course is refused, unless it's marked `is_correction`. Then it applies to everyone who took the course in those terms.
- A renumbering holds both ways in every term. It's any two equivalences with the dates that POST /renumberings gives them, however they were entered.
- Any other equivalence keeps its direction, and applies by the first day of the term in which the course was taken. A course always keeps its own credits.
- A chain follows merges and splits forward or back, and changes between the two only across an equivalence that leads one way. It follows other renumberings freely.
- A merge or a split goes by different codes, so a renumbering that's entered twice is neither.
- A code always means one course, and is case-sensitive. A number that's reused for a different course needs a new code.
- A course that stands for two different ones doesn't make those two the same. Either it counts or they do, whichever gets further. With more than four such completed courses, the search may stop early.
- Whether a requirement leaves a choice goes by its own need and list, whatever the student's exceptions and whether or not its courses are repeatable.
- Two completed courses that are both repeatable are never attempts at one, whatever they count as. One that isn't repeatable may still be an attempt with each, and then either it counts or they do.
- A repeatable course may meet a need for all of a list by itself.
- A list of one course's old and new numbers is a choice.
- The search stops after about 0.15 s for each catalog, and the audit says so.
- A registrar hands out every token, including an adviser's.
- Naming a course in a substitution doesn't list it. So two different courses that count as the named one can both be substitutes, unless the program lists it somewhere.
- A course's credits aren't split, so a surplus in one requirement is lost.
- An exception belongs to the program that the student had when it was approved, and outlasts a change of adviser.
- The registrar may correct a catalog or a program at any time, and audits follow. A requirement that has an exception can't be removed.
- An audit for another day uses today's records and exceptions, without the courses that end after that day.
- The ids of completed courses and exceptions are random numbers of up to 15 digits, so that they say nothing of other students. Older rows keep the ids that they had.
- An audit may use 256 MiB and 30 s. That's enough for a student who holds 15 catalogs with a program of 1 MB in each. With 20 it's a 507. A forecast may use 1 GiB and 10 minutes.
- A student can have 300 completed courses and 200 exceptions, and a program 100 requirements. Credits have two decimal places, and dates are in the years 1900 to 2999.
- POST of a token and each DELETE take no body or `{}`, as a completion does. Any other is a 400.
- A plan holds 20 terms and 100 courses at most, and may have past terms. Deleting a term takes it out of every plan, and entering it again doesn't bring it back.
- A save of a plan that meets the deletion of one of its terms either succeeds and loses that term, or is refused as naming an unknown term.
- Deleting a plan succeeds even if there's none. Whoever may not change a plan gets the 403 or the 404, whatever their body holds.
- A forecast tries `on`, and each later last day of a planned term, even one of leave or with no courses. A planned term that starts after `on` counts as enrolled, unless leave is recorded for it.
- A planned course counts as if completed in its term, unless it's recorded there, the term has ended or doesn't count as enrolled, or the course has no credits in it.
- A term has begun by `on`, and not by today. So a forecast for a past day may count a term that was later missed.
- A forecast counts planned courses beyond the 300 that can be recorded.
- A course that's recorded in a term that ends after `on` counts in a forecast from that term's last day, whether or not it's planned.
- A catalog with no `audit` in a forecast has `is_best_match` true, since no search was made.
