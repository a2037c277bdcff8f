# Notes

There are no open questions. README.md explains the words that are used here.

## Rules that must always hold
Who may do what:

1. A visitor can only join or sign in.
2. An instructor sees the released courses that were entered under their email address, and may challenge how those are described.
3. Only the office sees every course. It alone enters, corrects and deletes courses, rules on challenges, releases and discards, and invites and disables instructors. Only an admin gives out roles.
4. Nobody enters, changes, deletes, discards or rules on a course that they teach, even if they're an analyst. Any analyst may release a term, even one they teach in.
5. No invitation to the office outlives an admin's removal.

Comparisons:

6. An instructor never sees the code, title, term or instructor of anyone else's course. Of its results, they're sent only counts, badges, the median and the middle range.
7. A course is compared with the narrowest group that holds at least five other courses: the same size, level and compulsion, or else the same size and compulsion, or else the same compulsion. So a required course is never compared with an elective. A report says when level or size was dropped.
8. A released course's groups have the released courses of its term and of earlier ones, each with the description and totals that it had at its term's last release.
9. None of an instructor's own courses, in any term, is in their comparison or counts toward the five. "Own" goes by who teaches a course now, or last did.
10. If even the widest group is too small, there's no standing, and no other course's results are shown.

Courses and challenges:

11. No course is entered twice for one term.
12. Only a course's instructor can challenge it, and it has one open challenge at most.
13. A challenge stays as it was written until its instructor withdraws it or an analyst rules on it. Until then, the course keeps its description and its instructor, and can't be deleted.
14. Upholding a challenge gives the course just the description that was asked for. Rejecting one leaves the course as it was.
15. A ruling carries its analyst's name, and is never changed.
16. A report never shows an upheld change as standing when the office has undone it.

Releases and discards:

17. A course is unreleased from when it's entered or imported until its term's next release. No unreleased course makes any difference to what an instructor is shown, and nobody can challenge it.
18. Between releases, a released report changes only when one of its instructor's own courses does. A correction or an upheld challenge shows on that course's report at once, and a deleted course is gone for its instructor at once. Other groups get those at the term's next release. Nothing that's done to a later term changes a report.
19. A release takes all that's waiting in its term, or nothing, and can't be undone. A released course's term can't be changed.
20. Each instructor of a newly released course is mailed, or is still being tried, or is shown to the office as not mailed.
21. A discard never touches a released course or another term, and makes no difference to what an instructor is shown.

The page:

22. Nothing is released, discarded or deleted on the strength of a screen that showed something else. If what a confirmation is about has changed, the next press does nothing and says why, even if the person has had to sign in again, or an earlier press was lost. A discard deletes just the courses that were confirmed, or none, and nothing while its list is out of date.
23. When the page says that something was done, it was. What's asked for afresh, from a screen that shows how things now stand, is carried out. A request that's only sent again counts once.

## Other rules that a user would notice
Accounts:
- Anyone who hasn't been invited can join, once they've shown that the address is theirs. A course can be entered before its instructor has joined. Capitals in an address make no difference.
- Joining and inviting refuse any address that a course can't be entered under, such as josé@example.com. An account that already has one still signs in, and may be ADMIN_EMAIL.
- Admins can demote or disable each other. Doing so to one who has joined withdraws every unaccepted invitation whose role is now analyst or admin, whoever sent it, even if it's expired or disabled. The People screen says which. Enabling or promoting doesn't bring them back, and instructors' invitations stay. Disabling someone who is already disabled withdraws nothing.

Courses:
- A course has one instructor, and moves to another at once, without waiting for a release.
- The four questions are fixed. A course's totals are how many students answered 1, 2, 3, 4 and 5 to each. Every question needs at least one answer, so that a group is the same for all four.
- Two course codes are the same if they differ only in capitals, in spaces of any kind, in invisible or control characters, or in how an accent was typed. Anything else counts, so BIO-101 isn't BIO 101.
- An import takes up to 5,000 courses, and only adds. It leaves out and explains any row that's unreadable, repeated in the file, already entered, or taught by whoever is importing. A row is repeated if any other has its code and term, even one that's otherwise unreadable. A file that isn't valid CSV, as when a row has too many cells or too few, is refused whole, with the line's number.

Reports:
- Averages and the median are rounded to two places, with halves going up, and are compared as they're shown.
- Reports and My courses show the middle range in place of the single averages, to the office too.
- A question with fewer than ten answers gets a word of caution, but is compared as usual.
- A released report says, on paper too, "Courses up to Spring 2026, as released on Mar 1, 2027". That's its own term, and the latest release of that term or an earlier one.
- The office's report of an unreleased course, and its row in All courses, are marked "Not released", and have the standing that releasing its term now would give. An analyst can open that report of their own course too, from All courses.

Challenges:
- A challenge has to change something, and both it and its ruling need a reason. An instructor isn't shown what standing a challenge would bring, so that nobody can shop for a kinder group.
- A withdrawn challenge leaves no record, and deleting a course deletes its rulings. After a ruling, the instructor may challenge again, and the office may correct the course as usual.
- For each of size, level and compulsion, the last upheld challenge that changed it answers for it, however old the ruling is. While the course differs from what that one granted, its card says so, as in "Since changed by the office: Large → Small". If it's the latest challenge, the badge on My courses reads "Challenge upheld, since changed". The Decided table on Challenges says "Upheld, since changed" just where the card on the office's report does.
- If a course moves to another instructor, only the office still sees its earlier challenges. If it comes back, the last challenge to have changed a part may be one that its instructor can't see. While the course is as that one granted, their card gains nothing. Once the office changes that part, their own last challenge to it says so, if the course differs from what they were granted.

Releases:
- A term with nothing waiting can't be released.
- Before a release, the analyst confirms how many courses are new, changed and deleted, how many instructors will be mailed, and how many of the term's courses will have no standing.
- That confirmation gives two warnings, which cover all of the term's courses, waiting or not, and stop nothing. One is of each course with more answers to a question than its size allows, which is 29 for Small and 99 for Medium. The other is of each address that has more than one name among the courses of all terms. It gives the address, its names, and this term's courses under each, with links. Two names are the same whenever two such codes would be.
- A term is listed on Terms while it has a course, and for good once it's been released.

Discards:
- A term that has unreleased courses offers "Discard…". Its waiting changes and deletions go on waiting, nobody is mailed, and the codes can be entered again.
- Before a discard, the analyst confirms how many courses will go, each one's code, title and instructor, and that it can't be undone. They're listed by code, 50 to a page, below the buttons, and confirming takes every page. The screen also says how many of the analyst's own courses stay for another analyst to discard.
- A discard says how many courses went, or why none did.
- With 20,000 courses, a discard or a release takes five seconds at most.

Mail:
- A release mails each instructor of a newly released course once, with the term and a link, and no figures. A ruling mails its instructor the verdict and a link, and not the reason. Both go whether or not the person is disabled, and a release's whether or not they've joined.
- A release's mail is given up at once if the relay refuses it for good, and otherwise after three days of tries, even if a mail setting is wrong. Terms then lists its address and term until it's sent, also while it's being tried again. Any analyst's "Send again" takes all that's been given up, in every term, and changes no report and no release date.
- A ruling's mail waits while a mail setting is wrong, and goes once that's mended. It's never listed on Terms.

The page:
- What calls for a fresh confirmation depends on the screen. For a release, it's any change to what's waiting, even to a title, or to a figure, as after an earlier term's release. A change in a warning alone doesn't. For a discard, it's any change to the list or to a course on it, and for a deletion, any change to the course. For a challenge, it's a correction to the description, which the form then takes in the parts that the instructor hasn't changed. Other work doesn't count, and nor does a change that has been put back.
- After lost replies, choosing a file again, opening a dialog again or picking from a menu asks afresh. Pressing the same form's or import list's button again only repeats the request. If a repeated import's courses have since been deleted, the page says so and brings its list up to date.
- The office's links fit beside the account menu at any width from 390 pixels up. The headings on Terms say that they count what's waiting, on a phone too.
