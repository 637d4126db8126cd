# Roommates Both Ways

Roommates Both Ways is a web app in which a college's students find roommates. It scores each possible pair by its less satisfied half, so a good fit for only one of the two never tops a list.

A housing officer writes multiple-choice questions. Each student answers them, ticks the answers that they could live with, and says how much each question matters. They then join the list, compare their matches, and send or accept a request. The housing office follows everyone's progress, places the rest if they agree to that, and downloads the pairs.

## Trying it
Start an empty server from the project's folder, and open http://127.0.0.1:8081.

    ADMIN_EMAIL=you@example.com ADMIN_PASSWORD='a long password' stet run --watch

It saves in data/, and prints each mail in the terminal instead of sending it. You'll play three people. To change from one to the next, choose **Sign out** from the account menu, at the top right.

1. Sign in with that address and password. Open **Questions**, and use **Write a question** to save these two. (A real office can start with **Add the suggested questions** instead.)

   | Topic | Question | Choice 1 | Choice 2 |
   |-|-|-|-|
   | Sleep | Bedtime? | Early | Late |
   | Noise | Music? | Quiet | Loud |

2. Sign out, and choose **Create an account**. Enter ann@example.com, the name Ann and the same password, and press **Join**. The terminal prints a code under "Your code to join". Enter that, and press **Join** again.
3. Press **Start the questions**, save Ann's two answers from this table, and press **Join the list**.

   | Student | Question | Own answer | Could live with | How much it matters |
   |-|-|-|-|-|
   | Ann | Bedtime? | Early | Early and Late | Matters a lot |
   | Ann | Music? | Quiet | Quiet | Matters a little |
   | Bo | Bedtime? | Late | Early and Late | Matters a lot |
   | Bo | Music? | Loud | Quiet and Loud | Matters a little |

4. Repeat steps 2 and 3 for Bo, at bo@example.com. His matches show Ann at **75%**. She suits him 100%, but he suits her only 75%, and the lower one is their score.
5. Open Ann's card, press **Ask to be roommates**, and then **Send request**.
6. Sign out, and sign in as Ann. Her matches show Bo at the same **75%**. Open **Requests**, press **Accept**, and then **Yes, be roommates**. Both are now off the list, and each one's screen says "You have a roommate", with the other's address.

### How the office places the rest
A student who would rather be placed presses **Agree to be placed**, or switches that on as they join the list, and gives the lowest score that they'd take. Two students are *possible partners* if all of these are true:
- They're a match, which means that both are on the list and neither fails a deal breaker of the other's.
- Both have agreed, and their score is at least each one's lowest.
- Neither one's saved answer fails the other's deal breaker on a retired question.
- Neither has declined the other, unless they've taken that back.
- The office isn't keeping them apart.

An officer opens **Placement** and presses **Make a draft**, which pairs possible partners and changes nothing yet. **Keep apart** takes a pair out of the draft. **Confirm the draft** makes the pairs and mails their students, and skips any pair that's no longer possible or whose score has dropped. Under **Pairs**, an officer can end a pairing, or download them all as a spreadsheet.

An admin can do all that an officer can, and makes officers under **Accounts**. Any admin can demote or disable another.

## The score
A question is worth 1 point if it matters a little to you, 3 if it matters a lot, and 5 if it's a deal breaker. Someone earns those points if you ticked their answer. Their share of your points, rounded down, is how well they suit you, and the pair's score is the lower of the two shares. In the example, Bo earns 3 of Ann's 4 points.

An officer can retire a question that has answers. It then doesn't count in matches, scores or requests. But the office never places you with someone whose saved answer fails your deal breaker on it. **That doesn't rule out someone who never answered it,** such as anyone who joined after it was retired.

## Limits
- A question has 2 to 6 choices, and an introduction or a note has up to 280 characters.
- A student can ask ten different students in 24 hours.
- A draft for 2,000 students who have answered 40 questions takes about 2 seconds, and keeps nobody waiting. That time grows with the square of their number. Keeping two apart only drafts those with no pair, which takes 0.01 seconds if that's just the two. Confirming such a draft holds up other writes for under half a second.
- A student who keeps changing their own answers can work out your ticks from how the scores move.
- We trust officers not to use a second account. An officer's own account isn't shown anyone's answers, but nothing stops them from joining as a student, or inviting themselves, at another address.
- We also accept that a determined officer can work out answers, a no or a lowest score from drafts, or from which pairs are skipped. With a hand-made call, they can ask for a draft of any two students. By retiring all the questions but one, they can work out from a draft's scores how those who have agreed to be placed answered it.

## Known problems
- A student can't see or change their answer to a retired question unless an officer restores it, though a deal breaker on it still stops a placement.
- Writing a question and confirming a draft mustn't act twice. So after lost replies, "Save question" in a new question's dialog that's still open, and "Confirm the draft" on the same draft, count as second tries, even if the first was reversed from another tab. A new dialog or a new draft is always saved.
- An officer who presses "Make a draft" while a confirmation is on its way isn't told which pairs were made or skipped.
- Pairs that keeping two apart adds to the end of a draft are only announced by a passing message, and confirming places them.
- When a placement is ended, its students are mailed, but no screen tells them so.
- Two students with one name can look the same until a request is accepted.
- "Disable" and "Make admin" don't ask first. Enabling someone again doesn't bring back their listing, agreement or requests.
- Searching Accounts for "Housing officer" finds nobody, though "officer" does.

## What's proved
`stet prove` shows that everything in this section holds for every input, taking Stet's store and libraries on trust. It's about the server and stops at the server's reply, unless it names the page. It says nothing of a call that panics, which saves nothing. Read it with these three things in mind:
- A deal breaker is one on a question that's asked, unless it says otherwise. Restoring a question undoes no pairing that was made meanwhile.
- Your answers and your lowest score are the ones that are saved.
- "Isn't refused" and "can always" don't cover a call that's taken for a repeat of an earlier one.

### Matches and scores
- Nobody in your list of matches fails a deal breaker of yours, and you fail none of theirs. No request is sent and no pairing is made across a deal breaker.
- The score in your list, on a match's screen and on a waiting request is worked out as above, and is the same from both sides. "Suits you" goes by your ticks and points, and "Suits them" by theirs.
- Your list has each match that your search finds once, best first, with equal scores in the order of their account ids. If it's cut short, everyone who's left out ranks below everyone who's shown. While you're on the list, its counts of matches and of people ruled out are right.
- Saving an answer changes none of your other answers.
- Two roommates are given the same score, which is the one that they had when they were paired.

### The list
- Only you can change your answers or your introduction, put yourself on the list, or agree to be placed.
- You can always leave the list, and otherwise only an officer or a pairing takes you off it.
- Disabling a student or making them an officer takes them off the list, and changes no pairing. Nobody else comes off the list when an account is disabled, enabled or given a role.
- Changing the questions or invitations, ending a pairing, and keeping two apart or undoing that all leave the list as it is.

### Requests
- Only you can ask in your name. No request is sent that would make more than ten different students asked in the last 24 hours, by the server's clock, whatever became of the others. That limit refuses nothing else.
- A request waits until its sender withdraws it, its recipient answers it, or one of them comes off the list. None is left waiting for someone who is off the list.
- While a request to another student waits, its sender can withdraw it from a screen that shows it, whatever has happened to the score.
- Only its sender can confirm a request, which agrees to its current score. That isn't refused if the two are a match and the screen is up to date. It changes no other request, and doesn't count as asking.
- Its recipient can decline a request while it's waiting, withdrawn or closed, however it has changed since they saw it and whoever is on the list. Declining someone leaves no request of yours waiting for them.
- Only you can take back your no, and you always can, on or off the list. Doing so closes the request, and changes no other request, listing or pairing. If your no has already gone, it changes nothing.

### Pairings
- Your roommate's roommate is you, so nobody has two, and nobody who has one is on the list.
- Unless it's a placement, a pairing is only made when the recipient of a waiting request accepts it. Accepting isn't refused if the two are still a match, the sender hasn't declined the recipient, their score is at least what the sender agreed to, and the recipient's screen is up to date.
- Nobody is paired, by a request or by the office, while either one's no to the other stands.
- Nobody is paired at a lower score than they last agreed to. For the sender, that's the one on their screen when they asked or confirmed, and for the recipient, when they accepted. For a placement, it's each one's lowest score. A request that was saved with no score isn't accepted until it's confirmed.
- Only an officer can end a pairing. That ends no other, and keeps its two students apart.

### Placement
- Only an officer places anyone, and only two who are possible partners at that moment.
- You're never drafted or placed with someone whose saved answer fails your deal breaker, on any question, retired or not.
- Changing your introduction keeps your lowest score. While you're on the list, you can always take your agreement back.
- When a draft is drawn, each of its pairs is of possible partners, with their score. It has no student in two pairs, and nobody who it's told already has a pair. Of the rest, it leaves out no two who are possible partners.
- When the page revises a draft, after two are kept apart or that's undone, every other pair that it started from stays as it was, in order, even if it's out of date. Any new pairs go at the end.
- Confirming makes each pair that it's sent, at its current score, if they're still possible partners and that's no lower than the score shown. Its reply has just the others as skipped, and counts the rest. Nobody else is paired or comes off the list. It only refuses an officer if a student comes twice.
- Only an officer can keep two apart or undo that, which changes no other two. Being kept apart doesn't stop a request.

### Questions and privacy
- Only an officer can change the questions, and one that anyone has answered isn't reworded or deleted.
- Your list of requests has all those that you sent or received, and no others.
- The comparison of answers is empty unless it's with a match or your roommate. It then has the choice that they made on each asked question that they've answered, and nothing of their ticks or weights.
- When you answer, join, leave, change your introduction or agreement, deal with a request or take back a no, the reply or refusal tells you nothing of other people's requests or agreements, or of who is kept apart. Of other people's answers, it tells you no more than your own matches and scores do.
- When an officer changes the questions, ends a pairing, keeps two apart or undoes that, the reply or refusal tells them nothing of any request or lowest score. Of the answers, it only tells them which questions have one. This doesn't cover a new question's id, or the refusal of choices that read the same.
- The reply to confirming a draft only depends on which of its pairs are possible partners and at what score, so it gives no reason for a skip.

## What's checked as it runs
Each rule in src/rules.stet is checked on every change, and a change that breaks one isn't saved. All but these four are proved too:
- Only an officer can set someone else's name.
- A new name has a visible letter or digit.
- No two choices of a new or reworded question read the same.
- An officer's write, even one that's added later, only takes off the list someone who is placed, disabled or made an officer.

## What's only tested
Nothing in this section is proved.
- **The page.** Apart from revising a draft, what it shows and sends is left to tests, one of which follows the example above. They check that what's saved is the answer or the lowest score that you last typed, and that a press is sent as a new call once the last one has been reversed.
- **Accounts.** Tests cover which addresses can create one, who is signed in and in what role, and that an officer can't join the list.
- **Matches.** Tests cover which names fit a search, and that the order of ids puts older accounts first.
- **Requests.** Tests check that declining someone marks your own request to them as withdrawn, that asking someone takes back your no to them, and that the daily limit's message gives the right wait.
- **Drafts.** Tests check that "Make a draft" starts from everyone on the list, and cover the order of the pairs, their names and addresses, and the two lists of everyone else. They check that the page revises and confirms the draft that it shows, tells the server who has a pair, and shows the pairs that it gets back.
- **Mail.** Tests check that each placed student is mailed once, and that confirming a request or taking back a no mails nobody. They check that a big draft doesn't hold up the mail about a request, and that a mail about your pairing never reaches the relay after one with later news of it, through outages and restarts.
- **The officers' figures and spreadsheet.** Tests cover how many people have answered a question, who has agreed to be placed, who is shown as kept apart, who made each pairing, and what the office and a roommate are told of a disabled student.
- **The rest of privacy.** Tests check that no query or account call gives away your ticks, your weights, your requests, your lowest score or your address. Nor does one give your answers to an officer or a non-match, or tell a student that they're kept apart. src/access.tests plays each scene with two different secrets, and compares all that outsiders are sent, including a new question's id. The compiler also checks that only the functions listed in src/main.stet can read saved answers.
- **Everything else.** Tests check that any other call which should work does, and the limits on choices, introductions and notes. They try calls that arrive at the same moment, old screens, lost replies, crashes and restarts. test/campus.py takes 300 students through the built server, and compares their draft with a slow model's.
- **Speed.** test/campus.py times the longest search. slow/crowd.py checks that the officers' figures don't keep students waiting, and slow/intake.py drafts and places 2,000 students.

The tests' report lists two things in src/access.tests as "Not tested", and each is covered another way. `questions/add_suggested` can't succeed once there's an answer or a request to hide, so the scenes compare its refusal. `matches/habits` sends no name to recognize, so it has the claims above and a scene of its own.

## Working on the code
`stet prove` and `stet test --scripts` run the checks, which need Node 22.15 or later, Chromium and Python 3. The two scripts in slow/ take a few minutes each, so run them by hand, one at a time, after `stet build`. NOTES.md has the rules, and AGENTS.md says what to keep in step as you change things.

| To see | Read |
|-|-|
| How a score is worked out | src/scoring.stet |
| What's saved, and the rules for every change | src/state.stet and src/rules.stet |
| Who is a match, and who are possible partners | src/matching.stet and src/partners.stet |
| Who may see what | src/access.stet and src/privacy.stet |
| Requests, and their answers | src/requests.stet, src/asking.stet, src/declining.stet and src/pairing.stet |
| How a draft is picked, served and confirmed | src/drafting.stet, src/placement.stet and src/confirming.stet |
| How a student's mail is kept in order | src/news.stet |
| Where the page starts, and how a button saves | site/src/app.stet and site/src/lost_replies.stet |
| What the tests share | src/helpers/ |

The page uses Stet's look, data tables, sortable list, dialogs, menus, toasts, avatars and icons. It leaves out the combobox, since a question's few choices should all stay in view, and tabs, since a student's requests fit on one screen, and a draft is read from top to bottom. Declining uses a plain dialog and not the ready-made confirmation, which would close if the sender withdrew.

## Putting it online
For a hosting service, run `stet release --verify --target x86_64-linux-gnu` and then `stet deploy docker`, which adds a Dockerfile and out/backup. Ship everything in out/, and give it these settings. `stet doc DEPLOY BACKUPS` has the rest.
- HOST=0.0.0.0 serves other machines, and PORT is 8080 by default. HOSTS lists the names that people call it by, separated by commas, such as notes.example.com or a router's nas.lan or nas.fritz.box. The server refuses any other, apart from an address or a local name such as localhost.
- STET_BEHIND_PROXY=https says that a proxy in front of it handles TLS. With no proxy, as on a local network, set it to `none`. Passwords and cookies then travel unencrypted.
- DATA is the folder that it saves in, which has to be on a disk that lasts. After the first start, set DATA_THERE=1, so that it won't start empty if that disk is missing. Back it up with `out/backup --from FOLDER --to NEW_FOLDER`, and never with cp.
- ADMIN_EMAIL and ADMIN_PASSWORD add an admin. Use an address that's yours, since its mail can reset the password. If no admin can sign in, a new address adds another.
- JOIN_DOMAINS lists the college's mail domains, separated by commas, such as `college.example,law.college.example`. Only an address at one of those, with no + in it, can create an account, so list each subdomain too. Invitations can go anywhere, and existing accounts keep working. Without it, anyone can join and read their matches' answers, and the Accounts screen warns of that.
- SMTP is the mail relay's HOST:PORT, and SMTP_LOGIN is user:password@HOST if it needs a login. MAIL_FROM is the sender's address, and SITE_URL is where a mail's links lead.
