# Notes

## Open questions for the owner
There are none.

## Rules that must always hold
The brief's:
1. Nobody is suggested to a person whose deal breaker they fail, in either direction. Nor can those two ask each other, or be paired. This goes by the questions that are asked, and rule 15 covers the retired ones.
2. A pair's score is that of the less satisfied person, and candidates are listed by it, best first.
3. A pair's score is the same on both students' screens.
4. Nobody has two roommates. If two requests are accepted at once, only one pairing is made.
5. Accepting a request takes both students off the list.

Ours:

6. Nobody is paired unless one of the two asked and the other accepted, or the office placed them.
7. Only you can change your answers or your introduction, put yourself on the list, agree to be placed, or send a request in your name.
8. Only a housing officer can write questions, end a pairing, see or confirm a draft, or keep two students apart.
9. A question isn't reworded or deleted once someone has answered it.
10. A request only waits while both students are on the list. Until one comes off it, only its sender can withdraw it, and only its recipient can answer it. A change of score never stops a withdrawal or a no.
11. Only you, an officer or a pairing takes you off the list. An officer's action takes nobody off it but the students whom it names.
12. Nobody is paired at a lower score than they last agreed to, whatever arrives at the same moment. For a placement, that's their lowest score.
13. Nobody asks more than ten different students in 24 hours.
14. Nobody is placed without their own agreement at that moment, whatever arrives at the same time.
15. Nobody is drafted or placed across a deal breaker, a standing no, or the office's keeping apart. That includes a deal breaker on a retired question, if the other's saved answer fails it.
16. No draft has a student twice, or leaves out two who are possible partners.
17. Keeping two apart, or undoing that, never breaks up any other pair on the officer's screen.
18. The pairs that an officer confirms are those in the draft on their screen.
19. Once someone has reversed what a button did, their next press of it is saved the first time, even if the page never heard what became of the last one. The two presses among README.md's known problems are the only exceptions.
20. No pairing is made, by a request or by the office, while either one's no to the other stands. Only you can take back your no.
21. A mail about your pairing never follows one with later news of it.

Who may see and do what:

| Person | Sees | Does |
|-|-|-|
| Visitor | The sign-in screen | Joins, signs in, resets a password |
| Student | The questions, and their own answers, requests and lowest score. Of a match: the name, the introduction, their own answers, and how satisfied each of the two would be. Of a roommate: the email address too, and whether they're disabled | Answers, joins or leaves the list, agrees to be placed or takes that back, sends, withdraws, accepts or declines requests, and takes back a no |
| Housing officer | Each student's name, address and progress, whether they have any match, whether they've agreed to be placed, drafts, who is kept apart, and each pairing with its score. Is never shown anyone's answers, requests or lowest score | Writes questions, places students, keeps two apart, ends pairings, invites and disables students. Can't be on the list |
| Admin | What an officer sees | What an officer does, and gives out roles |

Nobody else is shown which answers you ticked, or how much a question matters to you. Scores may give that away, and the page warns of it. The owner trusts officers, and accepts that drafts let a determined one work out answers, a no or a lowest score. Students aren't told that they're kept apart.

## Other rules
- If JOIN_DOMAINS lists any domains, only an address whose whole domain is one of them, ignoring case, can create an account. Any other is refused before a code is mailed, with a message that names the domains. So is an address with a + in it, with a message that says why. Invitations can go to any address, and existing accounts keep working. The Accounts screen warns when anyone may join.
- A new name, at joining or in an invitation, needs a visible letter or digit, in any script. Names can repeat, and don't change.
- Everyone is in one pool, whatever their gender, hall or year.
- A student has to answer every question to join the list, and only sees matches while they're on it. Coming off it removes their introduction and their agreement to be placed.
- A student stays on the list when a question is added. Until they answer it, they earn nobody's points for it, and fail it for anyone whose deal breaker it is.
- A retired question isn't asked, and matches, scores and requests ignore it, even as a deal breaker. In drafting and confirming, a deal breaker on it still rules out anyone whose saved answer fails it, but not someone who never answered it. The officer is told so when they retire one. Restoring it brings its answers back. If all are retired, everyone on the list matches at 0%.
- A question has 2 to 6 choices, which have to differ by more than case, extra spaces or invisible characters. A student ticks at least one, which needn't be their own answer.
- Matches with equal scores are listed in the order that their accounts were made.
- A student is told how many people a deal breaker rules out, but not who, or whose it was.
- A student can have requests out to several people, but can't ask someone who is already asking them.
- Toward the limit of ten, each student counts for 24 hours from when they were last asked, whatever becomes of that request. Confirming isn't asking. Someone who had already asked more when the limit came in can't ask anyone, even again, until fewer than ten others count. A refusal says how long to wait, rounded up to a minute.
- A request remembers the score that its sender saw. While the pair's score is lower, whoever moved it, the request can be withdrawn or declined but not accepted, and both screens show both scores. The sender can confirm at the current score, if that's the one on their screen, which sends no mail. A request that was saved with no score needs confirming once.
- A recipient can decline a request that's waiting, withdrawn or closed, whether or not either of them is on the list, and even if it has been sent again since they saw it.
- Declining someone also withdraws your waiting request to them, at the same moment, and the dialog says so when there is one. If their acceptance came first, the pairing stands. A request from before this, which waits despite its sender's no, is still shown as waiting, but accepting it is refused while that no stands.
- Someone who has been declined can't ask that person again until that person takes back their no, by asking them or with "Take back my no". That button is beside each "You declined", on or off the list. It closes the request, sends no mail, doesn't count as asking, and leaves the other's no standing. If the no has already gone, it changes nothing.
- Coming off the list closes a student's waiting requests for good. That includes being disabled or made an officer, though neither ends a pairing.
- A pairing keeps the score that it was made at, and lasts even if either student's answers change. Once an officer ends it, each chooses whether to join the list again.
- While a paired student is disabled, the list of pairs marks them, the download's "Disabled" column has their address, and their roommate's screen says to contact the office. The list shows both students' addresses.
- A student is mailed when they're asked, when their request is accepted, when they're placed, and when their pairing is ended. Asking the same person again within a day sends no mail.
- A mail about being accepted, placed or unpaired is dropped if it's out of date by its turn, so a student may hear that a pairing has ended without having heard of it. It waits until the relay has answered for the one before it. A big draft's mail doesn't hold up the mail about a request.
- An introduction or a note has up to 280 characters.
- After lost replies, pressing "Invite" again sends a second invitation. A form that edits something closes if what was typed turns out to have been saved.

Placement:
- A student who agrees to be placed gives the lowest score that they'd take, a whole number from 0 to 100. It's offered when they join the list, switched off, with 70 suggested. While on the list they can agree, change the number or take it back, and an old screen never stops them from taking it back.
- Two students are possible partners if they're a match, both have agreed, their score is at least each one's lowest, neither's saved answer fails the other's deal breaker on a retired question, neither has a standing no from the other, and the office isn't keeping them apart. A withdrawal isn't a no, and both forms for agreeing say so.
- A draft changes nothing. Of those with any possible partner remaining, it takes the one with the fewest, gives them the remaining one with the highest score, and counts again. Both ties go to the earlier account. It shows its pairs in that order, and then everyone else on the list, as agreed but left out or as not agreed, with no other reason.
- A draft for 2,000 students takes under 15 seconds, and keeps no student waiting. It stays on the screen as it was drawn, until the officer asks for another, which starts afresh, confirms it, keeps a pair apart or undoes that.
- Keeping a pair apart takes its row out of the draft on the screen, unless that's refused. After that or an undo, every other pair stays, in order and at the score shown, even if it's out of date. The search, sorting and page stay too, or go to the last page if theirs is gone.
- Everyone on the list who then has no pair is drafted again, as they are at that moment. Any new pairs go at the end, and a message names the pair, or counts them if there are several. The draft can't be confirmed until that's done. If the server can't be reached for it, the draft stays as it was, and confirming skips a pair that's kept apart.
- An officer can keep a drafted pair apart, even if the draft is out of date, unless the two have become roommates. Ending a pairing keeps its two apart too, though not one that was ended before placement came in. That lasts, even off the list, until an officer undoes it. The two can still ask each other and be paired that way, which doesn't undo it.
- Confirming makes each pair on the officer's screen, at its current score, if they're still possible partners and that score is no lower than the one shown. Any other is skipped, and nobody is substituted. The officer is told how many were made and which were skipped, but not why. Drafts aren't saved, so the server takes any list of pairs that has no student twice, and tests each in that way.
- A placement closes both students' waiting requests, even one between the two, and doesn't count as asking. Their roommate screen says that the office placed them. The list of pairs and the download's last column, "Made by", say "Office" or "Students", and older pairings are "Students".
