# Notes

## Rules that must always hold
Who may do what:
- A visitor can only join or sign in.
- An instructor sees the released courses that were entered under their email address, and may challenge how those are described.
- An analyst, who works in the research office, sees every course. They enter, correct and delete courses, rule on challenges, release terms, discard a term's unreleased courses, and invite and disable instructors.
- An admin is an analyst who also gives out roles.
- No invitation to the office outlives an admin's removal.

Comparisons:
1. An instructor never sees the code, title, term or instructor of anyone else's course.
2. A course is compared with the narrowest group that holds at least five other courses: the same size, level and compulsion, or else the same size and compulsion, or else the same compulsion. A released course's groups have the released courses of its term and of earlier ones, each with the description and totals that it had at its term's last release.
3. A required course is never compared with an elective.
4. None of an instructor's own courses is in their comparison, or counts toward the five. "Own" goes by who teaches a course now, or last did.
5. If even the widest group is too small, there's no standing, and no other course's results are shown.
6. A report says when level or size was dropped.
7. Of other courses' results, an instructor is sent only counts, badges, the median and the middle range.

Courses and challenges:

8. Only the research office enters, changes or deletes a course, or rules on a challenge.
9. Nobody does any of that to a course that they teach, even if they're an analyst.
10. No course is entered twice for one term.
11. Only a course's instructor can challenge it, and it has one open challenge at most.
12. A challenge stays as it was written until its instructor withdraws it or an analyst rules on it. Until then, the course keeps its description and its instructor, and can't be deleted.
13. Upholding a challenge gives the course just the description that was asked for. Rejecting one leaves the course as it was.
14. A ruling carries its analyst's name, and is never changed.
15. A report never shows an upheld change as standing when the office has undone it.

Releases:

16. A course is unreleased from when it's entered or imported until its term's next release. No unreleased course makes any difference to what an instructor is shown. It's on nobody's My courses, and nobody can challenge it.
17. Between releases, a released report changes only when one of its instructor's own courses does. A correction or an upheld challenge shows on that course's report at once, and a deleted course is gone for its instructor at once. Other groups get those at the term's next release.
18. Nothing that's done to a later term changes a report.
19. Only the office releases a term, and any analyst may, even one they teach in. A release takes all that's waiting in that term, or nothing, and can't be undone.
20. A released course's term can't be changed.

Discards:

21. A discard never touches a released course or another term, and makes no difference to what an instructor is shown.
22. A discard deletes just the courses that were confirmed, or none. It deletes nothing until the list on the screen is of the courses that will go.

The page:

23. When the page says that something was done, it was. What's asked for afresh, from a screen that shows how things now stand, is carried out. A request that's only sent again counts once.
24. Nothing is discarded, released or deleted on the strength of a screen that showed something else. If what a confirmation is about has changed, the next press does nothing and says why, even if the person has had to sign in again, or an earlier press was lost.

Mail:

25. Each instructor of a newly released course is mailed, or is still being tried, or is shown to the office as not mailed.

## Other rules that a user would notice
The owner has settled these:
- The office may teach, and is trusted with other people's courses and with inviting.
- An instructor is one address, and a course has one instructor.
- "Own" means all of an instructor's courses, in every term. A group needs five courses, however few people teach them.
- The four questions are fixed. A course's totals are how many students answered 1, 2, 3, 4 and 5 to each.
- BIO-101 isn't BIO 101.
- A disabled person is still mailed a ruling.
- Deleting a course deletes its rulings.
- What's waiting in a term is its unreleased courses (new), those whose description or totals differ from those released (changed), and the released ones that have been deleted. A term with none can't be released. A move to another instructor takes effect at once, and doesn't wait.
- Before a release, the analyst confirms those counts, how many instructors will be mailed, and how many of the term's courses will have no standing. Every release warns of all the term's courses, waiting or not, with more answers to a question than the size allows, which is 29 for Small and 99 for Medium. If what's waiting has changed since, they confirm afresh.
- A release's confirmation warns of each address in that term that has more than one name among the courses of all terms. It gives the address, its names, and that term's courses under each, with links. Names that differ only in capitals or spaces are the same. It only warns.
- Each instructor of a newly released course gets one mail, joined or not, with the term and a link, and no figures.
- When a release's mail is given up, for any reason, Terms says whose it was and for which term. Any analyst can send just those again, which changes no report and no release date.
- The office's report of an unreleased course, and its row in All courses, are marked "Not released", and have the standing that releasing its term now would give.
- A released report says, on paper too, "Courses up to Spring 2026, as released on Mar 1, 2027". That's its own term, and the latest release of that term or an earlier one.
- Courses that earlier builds saved count as released as they stand, with no mail, and no date until there's a release.
- The headings on Terms say that they count what's waiting, on a phone too.
- A term that has unreleased courses offers "Discard…", which deletes them in one go. Its waiting changes and deletions go on waiting, nobody is mailed, and no release date changes. A term that's left empty, and was never released, leaves Terms.
- A discard never takes a course that its analyst teaches. Its confirmation says how many of those stay for another analyst to discard.
- Before a discard, the analyst confirms how many courses will go, each one's code, title and instructor, and that it can't be undone. If that list, or anything about a course on it, has changed since, they confirm afresh. Other work doesn't call for that.
- A discard says how many courses went, or why none did. Their codes can be entered again.
- With 20,000 courses, a release or a discard takes five seconds at most.
- The other points that REVIEWS.md put to the owner on 2027-01-08 stay as they are.
- The office's links fit beside the account menu at any width from 390 pixels up.

The rest:
- Any correction to a waiting course calls for a fresh confirmation, even of its title. So does anything else that changes a figure in the confirmation, such as the release of an earlier term.
- In the warning of an address with several names, invisible characters and how an accent was typed don't make a new name either. The warning covers released courses too, and a change in it alone doesn't call for a fresh confirmation.
- A discard's confirmation lists its courses by code, 50 to a page, below its buttons. Confirming takes those on every page. A course that was corrected and then put back as it was confirmed counts as unchanged.
- After lost replies, choosing a file again, opening a dialog again or picking from a menu asks afresh. Pressing the same form's or list's button again only repeats the request. If a repeated import's courses have since been deleted, the page says so and brings its list up to date.
- An analyst can open the office's report of their own unreleased course, from All courses.
- A release's mail is given up at once if the relay refuses it for good, and otherwise after three days of tries, even if a mail setting is wrong. It's then listed until it's sent, also while it's being tried again, and there's no way to dismiss it. "Send again" takes all that's been given up, in every term.
- A disabled instructor is still mailed a release.
- A term stays under Terms once it's been released, even if all of its courses are deleted.
- Anyone can join, once they've shown that the address is theirs. A course can be entered before its instructor has joined. Capitals in an address make no difference.
- Joining and inviting refuse any address that a course can't be entered under, such as josé@example.com. The server won't start with such an ADMIN_EMAIL, unless that account exists. An account that already has one still signs in.
- Disabling or demoting an admin who has joined withdraws every unaccepted invitation whose role is now analyst or admin, whoever sent it, even if it's expired or disabled. The People screen says which. Enabling or promoting doesn't bring them back, and instructors' invitations stay. Disabling someone who is already disabled withdraws nothing.
- Two course codes are the same if they differ only in capitals, in spaces of any kind, in invisible or control characters, or in how an accent was typed. Anything else counts.
- Every question needs at least one answer, so that a group is the same for all four.
- Averages are rounded to two places, with halves going up, and are compared as they're shown. The median is rounded in the same way.
- A group's middle range is what's left of its sorted averages without a quarter of them, rounded down, at each end. Reports and My courses show that in place of the single averages, to the office too.
- A course is "higher than most" if it's above that range, which is to be above at least three quarters of its group, and "lower than most" if it's below the range. Otherwise it's "in the middle".
- A challenge has to change something, and both it and its ruling need a reason. An instructor isn't shown what standing a challenge would bring, so that nobody can shop for a kinder group.
- If the office corrects a description while a challenge to it is being written, the form takes the correction in the parts that the instructor hasn't changed, and they have to press Send again.
- An instructor is mailed when their challenge is ruled on. The mail has the verdict and a link, and not the reason.
- A withdrawn challenge leaves no record. After a ruling, the instructor may challenge again, and the office may correct the course as usual.
- For each of size, level and compulsion, the last upheld challenge that changed it answers for it, however old the ruling is. While the course differs from what that one granted, its card says so, as in "Since changed by the office: Large → Small". If it's the latest challenge, the badge on My courses reads "Challenge upheld, since changed". The Decided table on Challenges says "Upheld, since changed" just where the card on the office's report does.
- If a course moves to another instructor, only the office still sees its earlier challenges. If it comes back, the last challenge to have changed a part may be one that its instructor can't see. While the course is as that one granted, their card gains nothing. Once the office changes that part, their own last challenge to it says so, if the course differs from what they were granted.
- A question with fewer than ten answers gets a word of caution, but is compared as usual.
- An import takes up to 5,000 courses, and only adds. It leaves out and explains any row that's unreadable, repeated in the file, already entered, or taught by whoever is importing. A row is repeated if any other has its code and term, even one that's otherwise unreadable. A file that isn't valid CSV, as when a row has too many cells or too few, is refused whole, with the line's number.
