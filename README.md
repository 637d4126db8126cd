# Roommates Both Ways

A roommate finder that scores each pair by its less satisfied half. A housing officer writes multiple-choice questions. Each student answers them, ticks what they could live with, and says how much it matters. They then join the list, compare their matches, and send or accept a request. The office follows everyone's progress and downloads the pairs.

    ADMIN_EMAIL=you@example.com ADMIN_PASSWORD='a long password' stet run --watch

Open http://127.0.0.1:8081, sign in as that admin, and add the suggested questions. Students create their own accounts, with a mailed code that `stet run` prints. The admin makes officers under Accounts, and any admin can demote or disable another. `stet test --scripts` and `stet prove` run the checks. They need Node 22.15 or later, Chromium and Python 3.

## The score
A question is worth 1 point if it matters a little to you, 3 if it matters a lot, and 5 if it's a deal breaker. Someone earns those points if you ticked their answer. Their share of your points, rounded down, is how well they suit you, and the pair's score is the lower of the two shares.

## What's proved
These hold for the server, taking Stet's store and libraries on trust.
- Nobody in your list of matches fails a deal breaker of yours, and you fail none of theirs, on any question that isn't retired. No request is sent and no pairing is made across a deal breaker.
- The score in your list, and on a match's screen, is worked out as above, and is the same from both sides. The list is in order of it.
- Your roommate's roommate is you, so nobody has two, and nobody who has one is on the list.
- A pairing is only made by the recipient of a waiting request, and only an officer can end one.
- Only you can change your answers, put yourself on the list, ask in your name, or take back your no.
- Only an officer can change the questions, and one that has an answer isn't reworded or deleted. Counting its answers is only tested.

## What's only tested
- Everything about the page, the mail and the accounts.
- That the points are 1, 3 and 5, that a call which should work does, that your list leaves out no match, and that coming off the list closes your requests.
- Accepting at the same moment, old screens, lost replies, crashes and restarts. test/campus.py takes 300 students through the built server.
- That others aren't shown your ticks, your weights, your requests or your address. The compiler does check that only the functions listed in src/main.stet can read saved answers. A student who keeps changing their own answers can still work out your ticks from how the scores move.

## Reading the code
Start with src/scoring.stet, then src/state.stet and src/rules.stet for what's saved, and src/access.stet for who sees it. The page starts in site/src/app.stet. NOTES.md has the rules and the open questions.

The page uses Stet's look, data tables, sortable list, dialogs, menus, toasts, avatars and icons. It leaves out the combobox, since a question's few choices should all stay in view, and tabs, since a student's requests fit on one screen.

## Putting it online
For a hosting service, run `stet release --verify --target x86_64-linux-gnu` and then `stet deploy docker`, which adds a Dockerfile and out/backup. Ship everything in out/, and give it these settings. `stet doc DEPLOY BACKUPS` has the rest.
- HOST=0.0.0.0 serves other machines, and PORT is 8080 by default. HOSTS lists the names that people call it by, separated by commas, such as notes.example.com or a router's nas.lan or nas.fritz.box. The server refuses any other, apart from an address or a local name such as localhost.
- STET_BEHIND_PROXY=https says that a proxy in front of it handles TLS. With no proxy, as on a local network, set it to `none`. Passwords and cookies then travel unencrypted.
- DATA is the folder that it saves in, which has to be on a disk that lasts. After the first start, set DATA_THERE=1, so that it won't start empty if that disk is missing. Back it up with `out/backup --from FOLDER --to NEW_FOLDER`, and never with cp.
- ADMIN_EMAIL and ADMIN_PASSWORD add an admin. Use an address that's yours, since its mail can reset the password. If no admin can sign in, a new address adds another.
- SMTP is the mail relay's HOST:PORT, and SMTP_LOGIN is user:password@HOST if it needs a login. MAIL_FROM is the sender's address, and SITE_URL is where a mail's links lead.
