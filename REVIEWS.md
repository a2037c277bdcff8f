# Reviews

## 2027-01-08, at 8ba2a08 (after discards)
I found two bugs, both in what a confirmation lets through. I found no wrong standing, no leaked name and no panic.

### What I tried
- **On the page,** in scenes: a discard's confirmation left open while its courses were corrected, swapped, released, or discarded and imported again, and while the tab was hidden, offline or signed out, or the server restarted. Also a list that shrinks under its second page, a filter on a discarded term, Terms and the confirmation at 390 pixels, and a printed report.
- **On the built server:** a visitor and an instructor calling the office's queries, odd page numbers and sorts, a discard racing a release, a repeated discard, a kill and restart, and a restart with a demoted or disabled ADMIN_EMAIL. With 40,000 courses, the lists that I timed took 0.3 s at most, and a discard of 20,000 took 0.6 s.
- **In the import's reader:** 20 odd files, with stray quotes, line breaks in cells, repeated headings, other separators and no-break spaces, and codes that look alike.

### Bugs
Each begins with the sample imported and Spring 2026 released. Bo is a second analyst.

**1. After signing in again, a confirmation goes through although its courses have changed.**
- Input: the admin opens Fall's "Discard…". Their session ends, and the page puts its sign-in form over the screen. I saw this both when the session's 30 days ran out, and when they changed their password in another browser. Bo then corrects one total of Fall's PSY 370. The admin signs in on that form, is back at a confirmation that reads exactly as before, and presses "Discard for good" once.
- Right answer: nothing is discarded, and the admin is told why and confirms afresh. That's the ticket's case 4 and NOTES.md's rule 22, and it's what happens if the session doesn't end.
- What it did: "Discarded 49 unreleased courses from Fall 2026." All courses has 18, and Bo's correction is gone for good, with no warning.
- It's worse if Bo discards Fall and imports the file again while the admin is signed out. The admin's one press then deletes Bo's 49 new courses. It does so too if the admin's own discard lost its reply before the session ended, and Bo then imported, where case 6 says that those 49 stay.
- "Confirm and release" does the same: with a total of Fall's BIO 101 corrected meanwhile, it released all 49, where NOTES.md calls for a fresh confirmation. So does "Delete course" on a course that Bo had corrected. Saving an edit was refused, as it should be.

**2. A discard can delete a course that its confirmation never listed.** This one needs an unlucky network.
- Input: the admin opens Fall's "Discard…". Requests for the list then get lost, while the others get through: `tab.set_network(:lost_request(1000), only: "/_calls/discards/list")`. Bo enters AAA 601 for Fall. Two minutes later the admin presses "Discard for good", is told that it has changed, looks, and presses again.
- Right answer: nothing is discarded until the list has AAA 601, which belongs in its first row. The analyst confirms each course's code, title and instructor, and by rule 22 only those go.
- What it did: it said "the 50 unreleased courses below" over the old 49 rows, with "This page couldn't be brought up to date", and left the button on. The second press deleted all 50.

### For the owner to decide
These follow from what README.md or NOTES.md allows. I saw each on the built server.
- **One colleague's averages can be read off a report.** In a group of five, the range's ends and the median are three courses' exact averages. When Henrik taught all five, Ada was sent his 2.55, 3.01 and 3.47. She isn't told whose they are, but a timetable could tell her. Should a group need several instructors?
- **A release can give away one course's average.** Mei's course was then released into that group, and its median went from 3.01 to 3.17. So Mei's is 3.33, to within a hundredth.
- **A course that's moved to a later term can count twice.** The office is told to delete a released course and enter it again to change its term. I did that from Spring to Fall, and released only Fall. Ada's Fall course got a standing among "5" courses, which were four with one counted twice, and lost it at Spring's next release. Fall's confirmation doesn't say that a deletion is waiting in Spring.
- **An analyst who teaches can move their own standing, alone.** Ada, as an analyst, imported 30 made-up courses and released her term, which took her from "Higher than most" to "Lower than most".
- **A course under an instructor's second address counts toward their five.** One under a.okafor@example.com gave Ada a standing where four colleagues' courses had given her none.
- **Winter comes first in its year,** which neither the form nor the import's guide says. A course in Winter 2026 wasn't compared with Spring 2026's, and got no standing. An office that calls the winter after Fall 2026 "Winter 2026" would get the wrong groups.
