# Notes

## Open questions about the spec
- **Does leave earn the catalogs that come out during it?** Here it doesn't. Leave keeps the catalogs that a student had, and only a term of enrollment earns one.
- **Does leave stop the clock?** Here it doesn't. A catalog's time limit and a course's age run on during leave.
- **What makes a catalog or credit expire?** The spec gives no periods. The registrar gives each catalog a last day, and may give a requirement a greatest age for its courses.
- **Who approves leave?** Here the registrar records it, as part of enrollment. Advisers approve only exceptions to requirements, and can't bring back a lost catalog.
- **Do grades matter?** The spec has none, so there are none. The registrar records a course only if the student earned its credit.

## Rules that must always hold
1. I'm never audited under a catalog that I lost through an unapproved break, and approved leave never costs me one.
2. The last day that I'm shown for a catalog is right: I can use it on each day until then, and not on the next.
3. A course that I completed is worth the credits that it had in the term when I took it.
4. One completed course fills at most one requirement in an audit, and expired credit fills none.
5. An audit never mixes catalogs: its requirements and its exceptions all belong to one.
6. If my courses can be arranged to finish the degree, I'm not told that something remains.
7. Only I, my adviser and the registrar see my record. Only my adviser approves my exceptions, and only the registrar changes the rest.
