# Reviews
Bugs 1 to 3 below have since been fixed, and so has the lost mail. A release now warns of an address with two names. The owner has left the other points as they are.

## 2027-01-08, at 8ba2a08 (after discards)
I found two bugs, both in what a confirmation lets through. I found no wrong standing, no leaked name and no panic.

### What I tried
- **On the page,** in scenes: a discard's confirmation left open while its courses were corrected, swapped, released, or discarded and imported again, and while the tab was hidden, offline or signed out, or the server restarted. Also a list that shrinks under its second page, a filter on a discarded term, Terms and the confirmation at 390 pixels, and a printed report.
- **On the built server:** a visitor and an instructor calling the office's queries, odd page numbers and sorts, a discard racing a release, a repeated discard, a kill and restart, and a restart with a demoted or disabled ADMIN_EMAIL. With 40,000 courses, the lists that I timed took 0.3 s at most, and a discard of 20,000 took 0.6 s.
- **In the import's reader:** 20 odd files, with stray quotes, line breaks in cells, repeated headings, other separators and no-break spaces, and codes that look alike.

### Bugs
Each begins with the sample imported and Spring 2026 released. Bo is a second analyst.

**1. After signing in again, a confirmation goes through although its courses have changed.**
- Input: the admin opens Fall's "Discard…". Their session ends, and the page puts its sign-in form over the screen. I saw this both when the session's 30 days ran out, and when they changed their password in another browser. Bo then corrects one total of Fall's PSY 370. The admin signs in on that form, is back at a confirmation that reads exactly as before, and presses "Discard for good" once.
- Right answer: nothing is discarded, and the admin is told why and confirms afresh. That's the ticket's case 4 and NOTES.md's rule 22, and it's what happens if the session doesn't end.
- What it did: "Discarded 49 unreleased courses from Fall 2026." All courses has 18, and Bo's correction is gone for good, with no warning.
- It's worse if Bo discards Fall and imports the file again while the admin is signed out. The admin's one press then deletes Bo's 49 new courses. It does so too if the admin's own discard lost its reply before the session ended, and Bo then imported, where case 6 says that those 49 stay.
- "Confirm and release" does the same: with a total of Fall's BIO 101 corrected meanwhile, it released all 49, where NOTES.md calls for a fresh confirmation. So does "Delete course" on a course that Bo had corrected. Saving an edit was refused, as it should be.

**2. A discard can delete a course that its confirmation never listed.** This one needs an unlucky network.
- Input: the admin opens Fall's "Discard…". Requests for the list then get lost, while the others get through: `tab.set_network(:lost_request(1000), only: "/_calls/discards/list")`. Bo enters AAA 601 for Fall. Two minutes later the admin presses "Discard for good", is told that it has changed, looks, and presses again.
- Right answer: nothing is discarded until the list has AAA 601, which belongs in its first row. The analyst confirms each course's code, title and instructor, and by rule 22 only those go.
- What it did: it said "the 50 unreleased courses below" over the old 49 rows, with "This page couldn't be brought up to date", and left the button on. The second press deleted all 50.

### For the owner to decide
These follow from what README.md or NOTES.md allows. I saw each on the built server.
- **One colleague's averages can be read off a report.** In a group of five, the range's ends and the median are three courses' exact averages. When Henrik taught all five, Ada was sent his 2.55, 3.01 and 3.47. She isn't told whose they are, but a timetable could tell her. Should a group need several instructors?
- **A release can give away one course's average.** Mei's course was then released into that group, and its median went from 3.01 to 3.17. So Mei's is 3.33, to within a hundredth.
- **A course that's moved to a later term can count twice.** The office is told to delete a released course and enter it again to change its term. I did that from Spring to Fall, and released only Fall. Ada's Fall course got a standing among "5" courses, which were four with one counted twice, and lost it at Spring's next release. Fall's confirmation doesn't say that a deletion is waiting in Spring.
- **An analyst who teaches can move their own standing, alone.** Ada, as an analyst, imported 30 made-up courses and released her term, which took her from "Higher than most" to "Lower than most".
- **A course under an instructor's second address counts toward their five.** One under a.okafor@example.com gave Ada a standing where four colleagues' courses had given her none.
- **Winter comes first in its year,** which neither the form nor the import's guide says. A course in Winter 2026 wasn't compared with Spring 2026's, and got no standing. An office that calls the winter after Fall 2026 "Winter 2026" would get the wrong groups.

## 2027-01-08, at 65ef7ef (a second look)
This looked where the review above didn't: challenges, the course form, the import's screen, accounts, mail and the data's files. I found one small bug, and no wrong standing, leaked name or panic. The code hasn't changed, so bugs 1 and 2 are still open.

### What I tried
- **On the page,** in scenes: an edit saved as a challenge is upheld, a ruling being typed as its challenge is replaced, Back to an edit after a colleague's correction, and odd numbers in the totals. Also a course moved or an analyst demoted with the screen open, and a session that ends under a half-written challenge, after which its writer or someone else signs in.
- **On the import's screen:** 5,000 rows in Chromium, two files dropped at once, a second file during a slow import, and lost replies around a discard. I also looked at People, the course form and the challenge's dialog at 390 pixels, and at a report in dark mode.
- **Accounts and mail,** on the built server with a made-up relay: 19 odd addresses, from the course to its mail to joining, and nine refusals by the relay. Also joining or inviting an address that has an account, two admins demoting each other at once, a request from another site, and a release while SITE_URL was missing.
- **The data's folder:** a journal that's cut short or has a bit changed, a second server on it, and a missing one with DATA_THERE were each refused with a reason. A link to it worked.
- **Size:** with 60,000 courses in 20 terms, the office's lists took 0.3 s at most. My courses took 0.3 s for an instructor of 200 courses, and 2.8 s for one of 3,000.

### Bugs
**3. The page can say "Imported 49 courses." when it imported none.** It needs an unlucky network, and loses nothing that's not in the file.
- Input: Spring 2026 is entered and released, and Fall is empty. The admin chooses the sample and presses "Import 49 courses". That's saved, but its replies are lost for a minute, by `tab.set_network(:lost_reply(1000), only: "/_calls/imports/add_all")`, and the page says that it may or may not have been saved. The network comes back, and Bo, another analyst, discards Fall. Five minutes later, still on that screen, the admin chooses the file again, reads "49 ready, 18 already entered, and 0 with a problem.", and presses "Import 49 courses".
- Right answer: All courses has 67. The admin chose the file afresh and was told that the 49 were ready, and by the ticket's case 2 and NOTES.md, discarded codes can be entered again.
- What it did, in Chromium: it said "Imported 49 courses." and "That was the same as your earlier try, so it's been saved only once." All courses had 18, with none of Fall's. Opening the import's screen again and importing once more worked.
- "Disable" under People does likewise. After its replies were lost and Bo was enabled from another browser, a new "Disable" said "it's been saved only once", and left Bo active.

### For the owner to decide
- **A release's mail can be lost for good, and the office isn't told.** NOTES.md says that each instructor gets one. When the relay took ten and then answered "550 Sender has exceeded the max emails per hour", 8 of Fall's 18 weren't mailed, even after the relay recovered and the server restarted. Only the server's log says so, and nothing on the page sends them again. Limits that were worded as "550 5.4.5" or "452" weren't given up. In a scene, a mail also survived 70 hours with the relay down, but not 80. Should such mail be tried for longer, or be listed for the office?
- **A wrong address gives one instructor's results to another, and is hard to spot.** I imported a row with Henrik's name and Ada's address. The import's list, All courses, the report and the release's confirmation never show an address, and Ada then got his report, with his name on it. Changing only the name on the edit form also keeps the old address, unless a suggestion is picked. Once Ada had challenged the course, the office couldn't move it without ruling first. Should an import or a release warn when one address has two names?
- **An invitation that has expired locks its instructor out.** Ann was invited, and her course was released ten days later. A release's mail says to "sign in or create an account", but joining was refused, and "Forgot your password?" sent nothing. She's told to ask for a new invitation, while People still says just "Invited". NOTES.md says that anyone can join.
- **The import's list goes out of date, and takes one file.** After a discard elsewhere it still said "0 ready, 67 already entered", with 49 of them gone. Of two files dropped together, the second is left out without a word, and the screen doesn't name the one that it read.
