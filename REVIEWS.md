# Reviews
The five bugs below have since been fixed, as has the repeatable course that counted once.

## 2027-01-07, at ab04651
Three more bugs, all seen on the built server. The code hasn't changed since the review below, so its two are still open.

Every course here has 3 credits and isn't repeatable. A fall runs from 08-25 to 12-15, and a spring from 01-12 to 05-15. The student may use the catalog, and the audit is on 2027-01-07.

### Bugs
**1. Renumbering a course silently cuts off the courses that count as it. A student who has finished is told to take it again.**
- *Input:* H, an honors course, counts as P, with no dates. P is renumbered to Q from 2026-08-01. The catalog of 2026 needs 1 course of Q. The student passes H in 2026FA.
- *Right answer:* The audit is complete. H still counts as P, and Q is just P's new number. SPEC.md promises to follow a student's courses through renumberings, and a classmate who passed H in 2026SP is complete under the same catalog.
- *What it did:* H is unused, 1 course remains, `options` is Q, and `is_best_match` is true. The forecast has `requirements_remain`. Posting the renumbering gave no warning.
- It happens the other way too. If T counts as Q with no dates, and the catalog of 2025 needs P, then T fills that if it was passed in 2026FA, but not in 2026SP.
- NOTES.md's line that a chain holds if each link covers the term's first day gives this answer. Nothing tells the registrar to enter each such equivalence again under the other number, which does mend it.

**2. A cross-listed course earns twice once it's renumbered, and can finish a degree.**
- *Input:* A and B are one course, and each counts as the other, with no dates. A is renumbered to A2, and B to B2, both from 2025-08-01. The student passes A2 in 2025FA and B2 in 2026SP. The program needs 6 credits of any course.
- *Right answer:* `credits_earned` is 3, and 3 credits remain. Rule 10 says that a course earns once after it's renumbered, and README.md says "under all of its numbers". That's the answer for a student who passed A in 2024FA and B in 2025SP.
- *What it did:* `credits_earned` is 6, both attempts are counted, and the audit is complete. The forecast has 6, and `graduates_on` 2027-01-07. And in a program that needs A2, B2 is unused.
- NOTES.md's lines on chains and on attempts allow this answer. It differs from bug 2 below, since each number is taken on its own side of the renumbering's day. README.md gives that as the case that's tested.

**3. Students who are saving plans can block the registrar from deleting a term.** The failure took a very heavy load, and no data was lost.
- *Input:* A term has no enrollment. 24 students each PUT a plan that has just that term and one course, again and again with no pause, which is about 1,700 saves a second. The registrar deletes the term.
- *Right answer:* A prompt 204, by rule 15: "A plan never blocks the registrar." With 2,000 such plans and nobody saving, it takes 0.01 s.
- *What it did:* In 3 of 8 tries the DELETE waited 17 to 29 s, and was then a 503, "it can't be done now".
- Lighter loads only delayed it. One student who kept saving delayed it by 1 or 2 s, and eight by up to 17 s. With 100 who each saved about every 2 s, it took 6 s in one of four tries.

### For the owner to decide
These follow README.md or NOTES.md, or neither rules them out.
- **A waiver can open another requirement.** PHYS and CHEM each count as SCI. The program requires both with a `max_age_years` of 1, then 1 course of SCI or BIO, then 6 credits of any course. A student passed PHYS and CHEM in 2025FA and BIO in 2026SP, so only the first line remains. Their adviser waives it. PHYS is then unused as a retake of CHEM, and the last line lacks 3 credits.
- **A forecast loses a term's courses from the day after it ends, until they're recorded.** They're in `ignored` as `term_ended`, and a student who was forecast to graduate has `requirements_remain`. That's every student with a plan, while grades are awaited.
- **A PUT of a student with just `program` removes their adviser.** It's a 204, and nobody can then approve or withdraw their exceptions.
- **A program that can't be finished is accepted,** such as a need of 3 courses from a list of two that aren't repeatable. So is deleting a program from its last catalog while students are in it. Their adviser then can't be changed without changing their program.
- **A change of credits can't be deleted.** One with a mistyped future date can be given another value, but still takes effect on that day.
- **A misspelled query is ignored.** An audit with `?date=2025-01-01` is today's, though the reply's `on` does say so.

### Tried, with nothing wrong
- Upgrading a database that was filled by the program before 3dbe84a, with two copies starting at once. The audit was the same but for its new total, and the first registrar's stored token ended.
- Two copies of the server: 150 completions that raced with leave or with a change of credits, and 50 POSTs that were sent to both with one key.
- Cutting the database's connections ten times during 18,000 writes. Each 201 was kept once. Of the 19 that were a 503, 8 had been saved, so a retry needs its key.
- `TIME_ZONE` on each side of midnight, a database with another date style and zone, pages of courses under an English collation, and credit from February 29.
- 64 callers putting 1,000 completions of 100 students, and 40 plans whose bodies never arrive.
- A former adviser, one student's exception deleted through another's path, a key used again for another request, and removing a requirement that has an exception. Malformed needs, dates, ids and cursors.
- 180 finished degrees with no spare credit, built from a known answer. Of those, 105 had separate lists, and 75 had a core, nested lists for the major and areas of general education. All were complete. No search stopped early, there or in 75 unfinished ones.
- 40 completed courses that each have 1,000 equivalents both ways, under five catalogs (1 s).

## 2027-01-07, at 216e0dd
Two bugs, both where a renumbering's date meets the rule on retakes. Both were seen on the built server.

In every case below, P and Q have 3 credits, S has 6, and none is repeatable unless it says so. 2025FA runs from 2025-08-25 to 12-15, and 2026SP from 2026-01-12 to 05-15. The student may use the catalog, and the audit is on 2027-01-07.

### Bugs
**1. Two different courses earn once, if they're merged or split on different days. A finished degree becomes one with nothing left to take.**
- *Input:* The program has `p`, which needs P, and `q`, which needs Q. The student passes P in 2025FA and Q in 2026SP, and never takes S. The registrar posts a renumbering of P to S from 2026-01-01, and then one of Q to S from 2026-08-01.
- *Right answer:* The audit is complete, and `credits_earned` is 6. README.md says that a course "that was merged from two others, or split into them, earns its own credits or else they earn theirs". That's the answer until the second renumbering is posted, and also if both are from 2026-08-01.
- *What it did:* After the second renumbering, `credits_earned` is 3. Q is unused, `q` lacks 1 course with no options, and `is_best_match` is true. The forecast has 3 and `requirements_remain`.
- A split gives the same wrong audit: S becomes the fall's P from 2025-08-01, and the spring's Q from 2026-01-01.
- NOTES.md's lines on chains and on attempts allow this answer, as does the "unless" of rule 9. So they and README.md disagree.

**2. A renumbered course earns twice, and can finish a degree, if the new number was passed before the renumbering's day and the old one after it.**
- *Input:* P is renumbered to Q from 2025-09-01, a week into the fall. The student passes Q in 2025FA, and a last section of P in 2026SP. Both completions are accepted. The program needs 6 credits of any course.
- *Right answer:* `credits_earned` is 3, and 3 credits remain. Rule 10 says that a course earns once, even if it's taken again after it's renumbered, and README.md says "under all of its numbers". That's the answer if the renumbering is from 2025-08-25.
- *What it did:* `credits_earned` is 6, both attempts are counted, and the audit is complete.
- NOTES.md's line on attempts allows this answer, and src/rules/earned.tests expects it of two dated equivalences. So that line and rule 10 disagree.

### For the owner to decide
These follow README.md or NOTES.md, or neither rules them out. Each could hurt a student.
- **A course that counts as another one way earns beside it.** If P is the honors version of Q and both are passed, the total is 6, while the audit leaves one unused as a retake. Financial aid goes by that total.
- **The two halves of a split can't both count, once the program lists the whole.** S is renumbered to P and to Q from 2025-08-01. The program requires both, and an elective still lists S. A student who passed both lacks Q, with no options. It's the dead end of the ticket on PHYS and CHEM, and rule 9 allows it.
- **Half of a split fills a requirement for the whole, but the whole doesn't fill both halves.** With that split, P alone completes a need of 1 course of S. S alone leaves `q` short, with no options.
- **Changing a course's title can take credit away.** Q is repeatable, and was passed twice. A PUT of `{"title":"new title"}` makes it unrepeatable, and the total falls from 6 to 3 with no warning. A change of credits that did that would need `is_correction`.
- **A repeatable course counts once, if it's renumbered to one that isn't and the program lists both.** P was passed twice before the change. The total is 6, but a need of 6 credits of P or Q lacks 3, and offers P again.
- **A tangle of renumberings leaves a student with no audit at all.** With 60 old courses each split among 6 of 60 new ones, all passed, it was a 507 after 3.5 s. Their forecast worked. Tangles of 100 courses took 2.3 s at most.

The owner has already accepted these, and they're still so:
- A finished degree may be shown as open when the search stops, and `is_best_match` was then always false. With 42 courses and no spare credit, where each list had its own courses and 15% of the others, that happened to 4 of 15 degrees with 10 lists, and to 12 of 15 with 14. With 10 lists and 5% it happened to none.
- A forecast for a past day counts a term that was later missed, and a forecast counts courses beyond the 300.
- A repeatable course meets a need for all of a list, a list of old and new numbers can be left short with no options, and a registrar can take an adviser's token.

### Tried, with nothing wrong
- README.md's example, and 1,000 drawn students over HTTP, against a separate model of the detailed rules that tries every arrangement. They had leave, breaks, changes of credits, dated equivalences, retakes, expiry, exceptions and plans. It compared the available catalogs, what remains, `progress_holds_until`, both totals, `ignored` and `graduates_on`.
- No token, a false one, another student and another adviser. A POST sent twice, with and without its key, and with another's key. Changing or deleting what a record depends on.
- Twelve callers at once, putting 320 completions (just 300 were kept) and 60 plans. A restart.
- A course named NULL, a NUL and half a surrogate in a name, credits and dates at and past their limits, and every page of each list.
- 300 courses under 100 overlapping requirements in four catalogs (0.5 s), and their largest plan (12 s). Twelve such forecasts at once didn't hold up another student's audit. Chains of merges with 300 completions took 4 s at most.
