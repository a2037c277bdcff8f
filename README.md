# Courses Like This One

Course evaluation reports that compare each class with classes of the same size, level and compulsion, and widen the comparison only when they must.

The research office enters rating totals, by hand or from a CSV file. Instructors see where their own courses stand among unnamed others, and how that group was chosen. They can challenge a wrong description, and an analyst rules on it. NOTES.md has the rules and the open questions.

## Starting it
It's written in Stet. Its tests and `stet run --watch` need Node 22.15 or later.

    ADMIN_EMAIL=you@example.com ADMIN_PASSWORD=choose-one stet run --watch

1. Open http://127.0.0.1:8081, and sign in as that admin.
2. Under All courses, import samples/courses.csv, whose courses are made up.
3. Sign out, and create an account as ada@example.com. The server prints the code that it would mail. Ada has courses that match exactly, one that loses its level, and one that loses its size too.

An admin makes people analysts under People. Admins can demote or disable each other.

## What's proved, and what's tested
`stet prove` shows that no mutation can break these, and the server checks them on every change too:
- Only the office enters, changes or deletes a course, or rules on a challenge. Nobody does so for a course that's under their own address.
- Only a course's instructor challenges it. The challenge, the description and the instructor's address then stay as they are until it's withdrawn or ruled on.
- Upholding gives the course just the description that was asked for, and rejecting leaves it alone. A ruling is in its analyst's name, and is never changed while its course exists.

It also proves these steps of a report, each on its own:
- A course opens for its instructor and the office, and for nobody else.
- The courses to compare with are all of other instructors', and none of this one's.
- The group is the narrowest that has five, and there's none if the widest has fewer. It never mixes required courses with electives.
- An average is rounded to the nearest hundredth, and each of the group's courses is counted once, as lower, tied or higher.

The rest is only tested, by `stet test --scripts`:
- That no reply tells an instructor the names behind other results, or the results of a group that's too small. Those tests change the secret, and compare what the instructor is sent.
- That a report passes the right values between those steps, and that accounts and courses are matched by address.
- The median, "higher than most", the office's counts, imports, repeated courses, mail, and everything on the page.
- People acting at once, lost replies, crashes, and 20,000 courses in the built server, which needs Python 3.

## Reading the code
- src/comparison.stet and src/standing.stet are the comparison, and src/reports.stet makes a report from them.
- src/state.stet has the tables. They're private to it and its parts: access.stet, changes.stet and rules.stet. They aren't `Private` rows, since any code can read such a row's owner, which here is the secret.
- The page starts in site/src/app.stet, and share/ has what both sides use.

The page uses Stet's look, data tables, dialogs, menus, tabs, toasts, combobox and uploads. The plots are drawn by hand, since there's no part for charts. Rating totals are typed in plain fields and not in data_table's grid, which checks a row at each edit, and so can't begin with a blank one.

## Putting it online
Stet's pages are experimental, and `stet doc KNOWN.pages` lists their known bugs.

For a hosting service, run `stet release --verify --target x86_64-linux-gnu` and then `stet deploy docker`, which adds a Dockerfile and out/backup. Ship everything in out/, and give it these settings. `stet doc DEPLOY BACKUPS` has the rest.
- HOST=0.0.0.0 serves other machines, and PORT is 8080 by default. HOSTS lists the names that people call it by, separated by commas, such as notes.example.com or a router's nas.lan or nas.fritz.box. The server refuses any other, apart from an address or a local name such as localhost.
- STET_BEHIND_PROXY=https says that a proxy in front of it handles TLS. With no proxy, as on a local network, set it to `none`. Passwords and cookies then travel unencrypted.
- DATA is the folder that it saves in, which has to be on a disk that lasts. After the first start, set DATA_THERE=1, so that it won't start empty if that disk is missing. Back it up with `out/backup --from FOLDER --to NEW_FOLDER`, and never with cp.
- ADMIN_EMAIL and ADMIN_PASSWORD add an admin. Use an address that's yours, since its mail can reset the password. If no admin can sign in, a new address adds another.
- SMTP is the mail relay's HOST:PORT, and SMTP_LOGIN is user:password@HOST if it needs a login. MAIL_FROM is the sender's address, and SITE_URL is where a mail's links lead.
