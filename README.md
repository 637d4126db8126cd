# Roommates Both Ways

A roommate finder that scores each pair by its less satisfied half. A housing officer writes multiple-choice questions. Each student answers them, ticks what they could live with, and says how much it matters. They then join the list, compare their matches, and send or accept a request. The office follows everyone's progress, places those who have agreed to that, and downloads the pairs.

    ADMIN_EMAIL=you@example.com ADMIN_PASSWORD='a long password' stet run --watch

Open http://127.0.0.1:8081, sign in as that admin, and add the suggested questions. Students create their own accounts, with a mailed code that `stet run` prints. The admin makes officers under Accounts, and any admin can demote or disable another. `stet test --scripts` and `stet prove` run the checks. They need Node 22.15 or later, Chromium and Python 3.

We trust officers not to use a second account. An officer's own account isn't shown anyone's answers, but nothing stops them from joining as a student, or inviting themselves, at another address.

## The score
A question is worth 1 point if it matters a little to you, 3 if it matters a lot, and 5 if it's a deal breaker. Someone earns those points if you ticked their answer. Their share of your points, rounded down, is how well they suit you, and the pair's score is the lower of the two shares.

A retired question doesn't count in matches, scores or requests. But the office never places you with someone whose saved answer fails your deal breaker on one. **That doesn't rule out someone who never answered it,** such as anyone who joined after it was retired.

## Known problems
- A student can't see or change their answer to a retired question unless an officer restores it, though a deal breaker on it still stops a placement.
- Writing a question and confirming a draft mustn't act twice. So after lost replies, "Save question" in a new question's dialog that's still open, and "Confirm the draft" on the same draft, count as second tries, even if the first was reversed from another tab. A new dialog or a new draft is always saved.
- An officer who presses "Make a draft" while a confirmation is on its way isn't told which pairs were made or skipped.
- Pairs that keeping two apart adds to the end of a draft are only announced by a passing message, and confirming places them.
- When a placement is ended, its students are mailed, but no screen tells them so.
- Two students with one name can look the same until a request is accepted.
- "Disable" and "Make admin" don't ask first. Enabling someone again doesn't bring back their listing, agreement or requests.
- Searching Accounts for "Housing officer" finds nobody, though "officer" does.

## What's proved
These hold for the server, taking Stet's store and libraries on trust. Unless they name the page, they stop at the server's reply. They say nothing of a call that panics, which saves nothing. Three limits apply throughout:
- A deal breaker is one on a question that's asked, unless it says otherwise. Restoring a question undoes no pairing that was made meanwhile.
- The rules go by your saved answers and lowest score. That those are the ones that you last typed is only tested.
- "Isn't refused" and "can always" don't cover a call that's taken for a repeat of an earlier one. That the page sends a press as a new call, once the last one has been reversed, is only tested.

Matches and scores:
- Nobody in your list of matches fails a deal breaker of yours, and you fail none of theirs. No request is sent and no pairing is made across a deal breaker.
- The score in your list, on a match's screen and on a waiting request is worked out as above, and is the same from both sides. "Suits you" goes by your ticks and points, and "Suits them" by theirs.
- Saving an answer changes none of your other answers.
- Two roommates are given the same score, which is the one that they had when they were paired.
- Your list has each match that fits your search once, best first. If it's cut short, everyone who's left out ranks below everyone who's shown. Its counts of matches and of people ruled out are right. Which names fit a search is only tested.
- Equal scores are listed by account id. That this puts older accounts first is only tested.

Requests and pairings:
- Your roommate's roommate is you, so nobody has two, and nobody who has one is on the list.
- Unless it's a placement, a pairing is only made when the recipient of a waiting request accepts it. Accepting isn't refused if the two are still a match, the sender hasn't declined the recipient, their score is at least what the sender agreed to, and the recipient's screen is up to date.
- Nobody is paired, by a request or by the office, while either one's no to the other stands. Declining someone leaves no request of yours waiting for them. That yours then counts as withdrawn is only tested.
- You can always take back your no, on or off the list. That closes the request, and changes no other request, listing or pairing. If your no has already gone, it changes nothing. That it sends no mail is only tested.
- Nobody is paired at a lower score than they last agreed to. For the sender, that's the one on their screen when they asked or confirmed, and for the recipient, when they accepted. For a placement, it's each one's lowest score. A request that was saved with no score isn't accepted until it's confirmed.
- Only its sender can confirm a request, which agrees to its current score. That isn't refused if the two are a match and the screen is up to date. It changes no other request, and doesn't count as asking. That it sends no mail is only tested.
- No request is sent that would make more than ten different students asked in the last 24 hours, by the server's clock, whatever became of the others. That limit refuses nothing else. The wait that its message gives is only tested.
- Only an officer can end a pairing, and ending one ends no other. Disabling a student or making them an officer takes them off the list, and changes no pairing.
- Nobody else comes off the list when an account is disabled, enabled or given a role. Changing the questions or invitations, ending a pairing, and keeping two apart or undoing that all leave the list as it is.
- A request waits until its sender withdraws it, its recipient answers it, or one of them comes off the list. None is left waiting for someone who is off the list.
- While a request to another student waits, its sender can withdraw it, whatever has happened to the score. Its recipient can decline it while it's waiting, withdrawn or closed, however it has changed since they saw it and whoever is on the list.
- Only you can change your answers or your introduction, put yourself on the list, agree to be placed, ask in your name, or take back your no. You can always leave the list, and otherwise only an officer or a pairing takes you off it.

Placement:
- Two students are possible partners if they're a match, both have agreed, their score is at least each one's lowest, neither's saved answer fails the other's deal breaker on a retired question, neither has declined the other, and the office isn't keeping them apart. Asking someone takes back your no to them. Only an officer places anyone, and only two who are possible partners at that moment.
- You're never drafted or placed with someone whose saved answer fails your deal breaker, on any question, retired or not.
- Changing your introduction keeps your lowest score. While you're on the list, you can always take your agreement back.
- When a draft is drawn, each of its pairs is of possible partners, with their score. It has no student in two pairs, and leaves out no two who are possible partners. That "Make a draft" starts from everyone on the list is only tested, and so are the order of the pairs, their names and addresses, and the two lists of everyone else.
- When the page revises a draft, after two are kept apart or that's undone, every other pair stays as it was, in order, even if it's out of date. Any new pairs go at the end. The server drafts those with no pair by the rule above. That the page starts from the draft on the screen, tells the server who has a pair, and shows the pairs that it gets back is only tested.
- Confirming makes each pair that it's sent, at its current score, if they're still possible partners and that's no lower than the score shown. It reports just the others as skipped, and counts the rest. Nobody else is paired or comes off the list. It only refuses an officer if a student comes twice. That each is mailed once is only tested, and so is that the page sends the draft that it shows. The page can lose the report (see Known problems).
- Only an officer can keep two apart or undo that, which changes no other two. Ending a pairing keeps its two apart. Being kept apart only stops a placement, and not a request.

Questions and privacy:
- Only an officer can change the questions, and one that anyone has answered isn't reworded or deleted.
- Your list of requests has all those that you sent or received, and no others. The comparison of answers is empty unless it's with a match or your roommate. It then has the choice that they made on each question that's asked, and nothing of their ticks or weights.
- When you answer, join, leave, change your introduction or agreement, deal with a request or take back a no, the reply or refusal tells you nothing of other people's requests or agreements, or of who is kept apart. Of other people's answers, it tells you no more than your own matches and scores do.
- When an officer changes the questions, ends a pairing, keeps two apart or undoes that, the reply or refusal tells them nothing of any request or lowest score. Of the answers, it only tells them which questions have one. For a new question's id, and the refusal of choices that read the same, that's only tested.
- The reply to confirming a draft only depends on which of its pairs are possible partners and at what score, so it gives no reason for a skip.

## What's checked as it runs
Each rule in src/rules.stet is tested on every change, and a change that breaks one isn't saved. All but these four are proved too:
- Only an officer can set someone else's name.
- A new name has a visible letter or digit.
- No two choices of a new or reworded question read the same.
- An officer's write, even one that's added later, only takes off the list someone who is placed, disabled or made an officer.

## What's only tested
- Everything else about the page, the mail and the accounts, including which addresses can create one, who is signed in and in what role, and that an officer can't join the list.
- That a mail about your pairing never follows one with later news of it, through outages and restarts, and that a big draft doesn't hold up the mail about a request. The order is that in which the relay is given them. A mail that's out of date is dropped.
- The officers' figures and spreadsheet, including how many people have answered a question, who has agreed to be placed, who is shown as kept apart, who made each pairing, and what the office and a roommate are told of a disabled student.
- That any other call which should work does, and that a question has 2 to 6 choices, and an introduction or a note up to 280 characters.
- Calls that arrive at the same moment, old screens, lost replies, crashes and restarts. test/campus.py takes 300 students through the built server, and compares their draft with a slow model's.
- Speed. That script times the longest search, and slow/crowd.py, which takes two minutes and is run by hand, checks that the officers' figures don't keep students waiting. slow/intake.py, which takes three, drafts and places 2,000 students who have answered 40 questions. The draft takes about 2 seconds, which grows with the square of their number, and keeps nobody waiting. Keeping two apart only drafts those with no pair, which takes 0.01 seconds if that's just the two. Confirming it holds up other writes for under half a second.
- The rest of privacy: that no query or account call gives away your ticks, your weights, your requests, your lowest score or your address, your answers to an officer or a non-match, or to a student that they're kept apart. src/access.tests plays each scene with two different secrets, and compares all that outsiders are sent. The compiler also checks that only the functions listed in src/main.stet can read saved answers.

A student who keeps changing their own answers can still work out your ticks from how the scores move. We trust officers, and accept that a determined one can work out answers, a no or a lowest score from drafts, or from which pairs are skipped. With a hand-made call, they can ask for a draft of any two students. By retiring all the questions but one, they can also work out from a draft's scores how those who have agreed to be placed answered it.

The gate lists three things in src/access.tests as "Not tested", and each is covered another way. `questions/add_suggested` can't succeed once there's an answer or a request to hide, so the scenes compare its refusal. `matches/habits` sends no name to recognize, so it has the claims above and a scene of its own. A disabled officer has no records to lose, so src/people.tests checks that they're signed out.

## Reading the code
Start with src/scoring.stet, then src/state.stet and src/rules.stet for what's saved, and src/access.stet and src/privacy.stet for who sees it. src/drafting.stet picks a draft's pairs, and src/placement.stet and src/confirming.stet serve it. The page starts in site/src/app.stet, and site/src/revising.stet keeps a draft still when two are kept apart. site/src/lost_replies.stet says how a button saves, and src/news.stet keeps a student's mail in order. NOTES.md has the rules and the open questions, and REVIEWS.md what the reviews found at the time.

The page uses Stet's look, data tables, sortable list, dialogs, menus, toasts, avatars and icons. It leaves out the combobox, since a question's few choices should all stay in view, and tabs, since a student's requests fit on one screen, and a draft is read from top to bottom. Declining uses a plain dialog and not the ready-made confirmation, which would close if the sender withdrew.

## Putting it online
For a hosting service, run `stet release --verify --target x86_64-linux-gnu` and then `stet deploy docker`, which adds a Dockerfile and out/backup. Ship everything in out/, and give it these settings. `stet doc DEPLOY BACKUPS` has the rest.
- HOST=0.0.0.0 serves other machines, and PORT is 8080 by default. HOSTS lists the names that people call it by, separated by commas, such as notes.example.com or a router's nas.lan or nas.fritz.box. The server refuses any other, apart from an address or a local name such as localhost.
- STET_BEHIND_PROXY=https says that a proxy in front of it handles TLS. With no proxy, as on a local network, set it to `none`. Passwords and cookies then travel unencrypted.
- DATA is the folder that it saves in, which has to be on a disk that lasts. After the first start, set DATA_THERE=1, so that it won't start empty if that disk is missing. Back it up with `out/backup --from FOLDER --to NEW_FOLDER`, and never with cp.
- ADMIN_EMAIL and ADMIN_PASSWORD add an admin. Use an address that's yours, since its mail can reset the password. If no admin can sign in, a new address adds another.
- JOIN_DOMAINS lists the college's mail domains, separated by commas, such as `college.example,law.college.example`. Only an address at one of those, with no + in it, can create an account, so list each subdomain too. Invitations can go anywhere, and existing accounts keep working. Without it, anyone can join and read their matches' answers, and the Accounts screen warns of that.
- SMTP is the mail relay's HOST:PORT, and SMTP_LOGIN is user:password@HOST if it needs a login. MAIL_FROM is the sender's address, and SITE_URL is where a mail's links lead.
