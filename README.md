# Courses Like This One

This is a web app for a university's course evaluations. It shows each instructor where their courses stand among other people's courses of the same size, level and compulsion, which is whether students have to take them. It widens that comparison only when it must, and it never names the other courses.

## How it works
**The research office** enters each course's rating totals, by hand or from a CSV file. Its people are analysts and admins. An admin is an analyst who also gives out roles, under People.

**A release** shows a term's courses to their instructors, and mails them. A course is *unreleased* until then, and only the office sees it. If the office has imported the wrong file, it can *discard* all of a term's unreleased courses in one go.

**What's waiting** in a term is what its next release will take. That's its unreleased courses, those whose description or totals differ from what was released, and the released ones that have been deleted. The Terms screen counts these, and also lists any release mail that couldn't be sent.

**A course's group** is other instructors' released courses that match it, from its own term and earlier ones. Each year runs Winter, Spring, Summer, Fall. If fewer than five match, the app drops level and then size, and the report says so.

**A standing** places the course's average for a question against the group's median and its *middle range*. That range is what's left of the group's sorted averages without a quarter of them, rounded down, at each end. A course above it is "higher than most", one below it is "lower than most", and any other is "in the middle". If even the widest group has fewer than five, there's no standing.

**A challenge** is an instructor's request to change a course's *description*, which is its size, level and compulsion. An analyst upholds or rejects it, and that's called a *ruling*.

SPEC.md is the owner's brief, and NOTES.md has the rest of the rules.

## Trying it
It's written in Stet. Its tests and `stet run --watch` need Node 22.15 or later. Start it from this folder:

    ADMIN_EMAIL=you@example.com ADMIN_PASSWORD=choose-one stet run --watch

1. Open http://127.0.0.1:8081, and sign in with that address and password.
2. Under All courses, choose "Import a file", and import the 67 made-up courses in samples/courses.csv.
3. Under Terms, release Spring 2026 and then Fall 2026.
4. Sign out, and create an account as ada@example.com. The server prints the code that it would have mailed.

Ada now sees her five courses under My courses. Her BIO 220 averages 4.00 overall, which is higher than most of its five exact matches, whose middle range is 3.78 to 3.95. Level is dropped for her BIO 260, and size is dropped too for her BIO 501.

## Limits
- Someone who has been invited can't join by themselves, even once the invitation has expired. The office invites them again, or withdraws the invitation.
- A released course that's deleted and entered in a later term counts twice, until its old term is released again.
- The import reads one file at a time, and its list doesn't follow other people's changes.
- Mail to an address that doesn't exist stays on Terms, and there's no way to dismiss it. Correcting the course's address mails nobody.
- A mail can arrive twice. A crash just as it's sent repeats it under the same message id. "Send again" uses a new id, so a relay that had taken the mail without saying so delivers both.

The app also takes three things on trust:
- **The office may teach,** and is trusted with other people's courses and with inviting. That lets them move their own standing, by entering, changing or deleting the courses in their group, and by releasing their own term. An admin can also invite a second address of their own, and change their own course from that.
- **An instructor is one address.** A course that's entered under another address counts as someone else's, so it can be in their comparison and count toward their five.
- **A course's address is right.** Whoever has it reads the report. A release's confirmation warns of an address that has more than one name, but a wrong address with no second name isn't caught.

## What's proved
`stet prove` shows the following for any saved data. These limits apply to all of it:
- It's about what the server saves and sends. The page is only tested.
- It takes Stet's word for its store, its sign-in and its Unicode tables, and says nothing of a call that panics.
- "The office" means the accounts that have an analyst's or an admin's role. "Their own" means entered under the address that's saved for their account.
- "Earlier" and "later" go by the program's order of terms, which is only tested.

**Reports.** These are proved of a course's report, and of My courses:
- A report opens for the office, and for its instructor once it's released, and for nobody else. My courses lists each of a person's own released courses once, and no others.
- A released course's groups are drawn from what was released in its term and earlier ones. Its report has the time of the latest of those releases.
- An unreleased course's report says that it's unreleased. It draws on its own term as it's now entered, and on earlier ones as they were released.
- A course is compared with the narrowest group that has five of other instructors' courses, and with all of that group. None of its instructor's own is in it, and required courses are never mixed with electives. If the widest has fewer than five, there's no standing.
- A report says rightly whether level or size was dropped, and how many courses each group that was tried has.
- Each question is compared with the same question, by its average to the nearest hundredth. The group's size, median and middle range are right, and each of its courses is counted once as lower, tied or higher. "Most" means three quarters, so it's said just when a course is outside that range.
- If the office changes a size, level or compulsion that an upheld challenge had set, the report gives what the course has now. That's on the last upheld challenge to that part that the reader can see.

**What those tell an instructor.** It's proved that:
- Their report doesn't change with an unreleased course, a later term, or a waiting correction or deletion of someone else's course.
- Nothing in a report, a refusal or My courses depends on the codes, titles, instructors, challenges or rulings of other people's courses. Of those courses' terms, it only matters whether they're later, and when the last release was.
- Of other courses' results, they get only each group's size, and the median, the middle range and the numbers lower, tied and higher in the group that's used. They can't tell what order the courses were entered in.

Those three don't cover other calls, timing, the names on accounts, or what someone could work out from the figures. **The figures do give away some courses' averages, though not their names.** The range's ends are real averages, and so is the median of an odd number. So a group of five shows three of its five, and one colleague may teach them all, since a group only needs five courses. More can be worked out from groups that overlap, such as a report before and after a release, or two terms' reports.

**Changes.** No request can break these, and the server checks them on every change too:
- Only the office sets someone else's name.
- Only the office enters, changes or deletes a course, or rules on a challenge. Nobody does so for their own.
- Only a course's instructor challenges it, once it's released. The challenge, the description and the instructor's address then stay as they are until it's withdrawn or ruled on.
- Upholding gives the course just the description that was asked for, and rejecting leaves it alone. A ruling is saved under its analyst's account, and is never changed while its course exists.
- Only the office releases a term, and the release is saved under that analyst's account.
- What a course brings to other courses' groups changes only at its term's release, and only to what's entered then. There are two exceptions: a move to a new instructor counts at once, and an earlier build's courses are released once, as they stand.
- A released course keeps its term.
- A course belongs to the address that's on it, apart from capitals and the spaces around it.
- No two courses have the same term and code. Spaces, and the characters that Unicode lists as invisible, never make a new code. That capitals, control characters and the way an accent was typed don't either is only tested.

A new build also checks the last two on the data that it finds.

**Edits.** The functions in src/changes.stet that save a request are proved not to refuse too much:
- Entering, correcting or deleting a course, and raising, withdrawing or ruling on a challenge, are accepted whenever the rules above allow. A challenge also has to change something, and a withdrawal or a ruling has to name the open challenge. Each saves what was asked, and leaves alone other courses, and all released descriptions and totals.
- A release is accepted just when something is waiting in its term. It takes all of that, and nothing else.
- A discard is accepted whenever it has a course to delete. That assumes none has an open challenge, which an unreleased course can't be given.

**Discards.** These are proved of a discard that's accepted. Stet's store undoes one that's refused.
- It deletes all of its term's unreleased courses, apart from any that its analyst teaches, and says how many. Every other course, all that's released and every release's date stay as they were.
- It deletes just the courses that were confirmed. The proved part is that they match the count and the fingerprint, a hash of the courses, that the page sent. That the fingerprint changes whenever they do is only tested. So is that the page sends the fingerprint of the list that it shows.
- An instructor gets the same report or refusal afterward, and everyone gets the same My courses.

## What isn't proved
The server checks three more rules on every change. The address that's saved for an account is the one that it signs in with. An account with no address changes no course. No account is added at an address that a course couldn't be entered under.

Everything else is only tested. `stet test --scripts` runs the tests, and needs Python 3 and Chromium.
- **Requests.** The tests show that the server passes each request's values to the proved edits unchanged, and that only the office can call the office's lists. One test plays drawn steps on the server and on a plain list, and compares the two.
- **Privacy.** They show that no other call tells an instructor the names behind other results, their order of entry, the results outside a middle range, or those of a group that's too small. Each such test changes the secret, and compares what the instructor is sent. Ids begin with a counter, so they do show how busy the site has been.
- **Confirmations.** A release, a discard, a deletion or a challenge is stopped once if what its screen showed has changed, and an edit never overwrites a change unseen. The tests cover that, and each confirmation's counts, lists and warnings.
- **Races and faults.** They cover people acting at once, crashes and lost replies. A repeated request counts once, and one that's made afresh is carried out.
- **Accounts.** They cover joining, inviting, roles and the first admin. One test plays drawn changes to accounts, and tries every link, to see that removing an admin withdraws just the invitations to the office.
- **Mail.** They cover who is mailed, and that a release's mail that's given up is listed until it's sent.
- **The page.** They read back each screen, including the import, the words that say level or size was dropped, the order of My courses, and the challenges, badges and names that a report shows. The office's lists have to agree with the reports.
- **Earlier data.** They start the server on what two earlier builds saved, which is in samples/.
- **Size.** A script imports, releases, mails and discards 20,000 courses on the built server.

## Reading the code
- src/comparison.stet and src/standing.stet are the comparison, and src/reports.stet makes a report from them.
- src/terms.stet releases a term, which copies its courses' descriptions and totals to a table of their own. Released reports draw their groups from that alone. src/release_mail.stet mails the instructors, and src/discards.stet discards.
- src/confirming.stet and site/src/confirming.stet stop a confirmation that's out of date. share/occasion.stet explains how a new request is told from a repeat.
- src/brief.stet is the rule that reports are proved to follow, and src/privacy.stet proves what they keep back. Neither of them runs.
- src/state.stet has the tables. They're private to it and its parts: access.stet, changes.stet and rules.stet. They aren't `Private` rows, since any code can read such a row's owner, which here is the secret.
- The page starts in site/src/app.stet, and share/ has what both sides use.
- Each .tests file has one subject, and src/helpers/ has what they share.

The page uses Stet's look, data tables, dialogs, menus, tabs, toasts, combobox and uploads. The plots are drawn by hand, since there's no part for charts. Rating totals are typed in plain fields and not in data_table's grid, which checks a row at each edit, and so can't begin with a blank one. A release and a discard are confirmed on screens and not in dialogs, since each can have a long table.

## Putting it online
Stet's pages are experimental, and `stet doc KNOWN.pages` lists their known bugs.

For a hosting service, run `stet release --verify --target x86_64-linux-gnu` and then `stet deploy docker`, which adds a Dockerfile and out/backup. Ship everything in out/, and give it these settings. `stet doc DEPLOY BACKUPS` has the rest.
- HOST=0.0.0.0 serves other machines, and PORT is 8080 by default. HOSTS lists the names that people call it by, separated by commas, such as notes.example.com or a router's nas.lan or nas.fritz.box. The server refuses any other, apart from an address or a local name such as localhost.
- STET_BEHIND_PROXY=https says that a proxy in front of it handles TLS. With no proxy, as on a local network, set it to `none`. Passwords and cookies then travel unencrypted.
- DATA is the folder that it saves in, which has to be on a disk that lasts. After the first start, set DATA_THERE=1, so that it won't start empty if that disk is missing. Back it up with `out/backup --from FOLDER --to NEW_FOLDER`, and never with cp.
- ADMIN_EMAIL and ADMIN_PASSWORD add an admin. Use an address that's yours, since its mail can reset the password. If no admin can sign in, a new address adds another. The server won't start with a new one that a course couldn't be entered under, such as josé@example.com.
- ADMIN_NAME names that admin as they're added, and their rulings carry it. If it's missing or blank, they're "Admin". It renames nobody. Like any name it can have up to 100 characters, and the server won't start with a longer one.
- SMTP is the mail relay's HOST:PORT, and SMTP_LOGIN is user:password@HOST if it needs a login. MAIL_FROM is the sender's address, and SITE_URL is where a mail's links lead.

## Upgrading from an earlier build
Back up before the first start, since an earlier build may refuse the data afterward. A tab that stays open through an upgrade may be told to reload before it can save. The rest depends on what that build lacked.

| If it didn't | Then |
|-|-|
| Release a term at a time | Its courses count as released as they stand, with no mail, and no date until there's a release. Later terms leave their groups, so a report from any term but the latest may get other figures, another badge, or no standing. |
| Have "Send again" | The release mail that it gave up in its last 30 days is listed on Terms, until those 30 days are over. |
| Ignore no-break spaces, tabs, and invisible or control characters in a code | It may have let a course be entered twice in a term. This build won't start on such a pair, changes nothing, and logs their ids. Delete or correct one of them in the earlier build, and start this one again. |
| Withdraw invitations when an admin was disabled or demoted | Nothing records when that happened. If an admin was removed in the week before the upgrade, withdraw the invitations to the office under People. |
