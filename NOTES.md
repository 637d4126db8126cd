# Notes

## Open questions for the owner
There are none.

## Rules that must always hold
The first four are the brief's.

1. Nobody is suggested to, asks or is paired with a person whose deal breaker they fail, in either direction. That goes by the questions that are asked. A draft or a placement also keeps to a deal breaker on a retired question, if the other's saved answer fails it.
2. A pair's score is that of the less satisfied person, and is the same on both students' screens. Candidates are listed by it, best first.
3. Nobody has two roommates. If two requests are accepted at once, only one pairing is made.
4. Accepting a request takes both students off the list.
5. Nobody is paired unless one of the two asked and the other accepted, or the office placed them. A placement takes both students' agreement at that moment, whatever arrives at the same time.
6. Nobody is paired at a lower score than they last agreed to, whatever arrives at the same moment. For a placement, that's their lowest score.
7. Two students aren't drafted or paired, by a request or by the office, while either one's no to the other stands.
8. Two whom the office is keeping apart aren't drafted or placed.
9. Only you can change your answers or your introduction, put yourself on the list, agree to be placed, send a request in your name, or take back your no.
10. Only a housing officer can write questions, end a pairing, see or confirm a draft, or keep two students apart.
11. Only you, an officer or a pairing takes you off the list. An officer's action takes nobody off it but the students whom it names.
12. A question isn't reworded or deleted once someone has answered it.
13. A request only waits while both students are on the list. Until one comes off it, only its sender can withdraw it, and only its recipient can answer it. A change of score never stops a withdrawal or a no.
14. Nobody asks more than ten different students in 24 hours.
15. No draft has a student twice, or leaves out two who are possible partners.
16. The pairs that an officer confirms are those in the draft on their screen. Keeping two apart, or undoing that, never breaks up any other pair there.
17. Once someone has reversed what a button did, their next press of it is saved the first time, even if the page never heard what became of the last one. The only exceptions are the two second tries among README.md's known problems.
18. A mail about your pairing never follows one with later news of it.
19. Nobody sees or does more than this table gives them. So nobody else is shown your ticks or how much a question matters to you, and students aren't told that they're kept apart. README.md's limits say what scores and drafts can still give away.

| Person | Sees | Does |
|-|-|-|
| Visitor | The sign-in screen | Joins, signs in, resets a password |
| Student | The questions, and their own answers, requests and lowest score. Of a match: the name, the introduction, the match's own answers, and how satisfied each of the two would be. Of a roommate: the email address too, and whether they're disabled | Answers, joins or leaves the list, agrees to be placed or takes that back, sends, confirms, withdraws, accepts or declines requests, and takes back a no |
| Housing officer | Each student's name, address and progress, whether they have any match, whether they've agreed to be placed, drafts, who is kept apart, and each pairing with its score. Is never shown anyone's answers, requests or lowest score | Writes questions, places students, keeps two apart, ends pairings, invites and disables students. Can't be on the list |
| Admin | What an officer sees | What an officer does, and gives out roles |

## Other rules
### Accounts
- JOIN_DOMAINS ignores case. An address that it rules out is refused before a code is mailed, with a message that names the domains, or says why a + isn't allowed.
- The letter or digit that a new name needs can be in any script. A name can't be changed.
- After lost replies, pressing "Invite" again sends a second invitation.

### Questions and answers
- Two choices read the same if they only differ by case, extra spaces or invisible characters.
- A student ticks at least one choice, which needn't be their own answer. The page warns that scores may give their ticks away.
- A student stays on the list when a question is added. Until they answer it, they earn nobody's points for it, and fail it for anyone whose deal breaker it is.
- An officer who retires a question is told what its deal breakers still do. Restoring it brings its answers back. If all are retired, everyone on the list matches at 0%.
- After lost replies, a form that edits an answer, a question, an introduction or a lowest score closes if what was typed turns out to have been saved.

### The list
- Everyone is in one pool, whatever their gender, hall or year.
- A student has to answer every question to join the list, and only sees matches while they're on it.
- Coming off the list, for any reason, removes a student's introduction and their agreement to be placed, and closes their waiting requests for good.
- A student is told how many people a deal breaker rules out, but not who, or whose it was.

### Requests
- A student can have requests out to several people, but can't ask someone who is already asking them.
- Toward the limit of ten, each student counts for 24 hours from when they were last asked. If older data has more than ten, their sender can't ask anyone, even again, until fewer than ten others count. A refusal says how long to wait, rounded up to a minute.
- While a pair's score is lower than the sender agreed to, whoever moved it, both screens show both scores, and the sender is offered "Confirm".
- The dialog for declining someone says so if that will also withdraw your own request to them. If their acceptance came first, the pairing stands. Older data may have a request that waits despite its sender's no, which is shown as waiting but can't be accepted.
- Someone who has been declined can't ask that person again until the no is taken back. "Take back my no" is beside each "You declined".

### Pairings and mail
- A pairing lasts even if either student's answers change. Once an officer ends it, each chooses whether to join the list again.
- The list of pairs shows both students' addresses. While one is disabled, it marks them, the download's "Disabled" column has their address, and their roommate's screen says to contact the office.
- A placed student's screen says that the office placed them. The list of pairs and the download's last column, "Made by", say "Office" or "Students".
- A student is mailed when they're asked, when their request is accepted, when they're placed, and when their pairing is ended. A disabled student isn't mailed, and asking the same person again within a day sends no mail.
- A mail about being accepted, placed or unpaired waits until the relay has answered for the one before it. It's dropped if it's out of date by its turn, so a student may hear that a pairing has ended without having heard of it.

### Placement
- A lowest score is a whole number from 0 to 100. Joining the list offers it, switched off, with 70 suggested. While on the list a student can change it, and an old screen never stops them from taking their agreement back.
- A withdrawal isn't a no, and both forms for agreeing say so.
- Of those with any possible partner remaining, a draft takes the one with the fewest, gives them the remaining one with the highest score, and counts again. Both ties go to the earlier account. It shows its pairs in that order, and then everyone else on the list, as agreed but left out or as not agreed, with no other reason.
- A draft for 2,000 students has to take under 15 seconds.
- A draft stays on the screen as it was drawn until the officer confirms it, keeps a pair apart, undoes that, or asks for another, which starts afresh. Drafts aren't saved.
- After keeping a pair apart or undoing that, the draft's search, sorting and page stay, or it goes to the last page if that one is gone. If keeping them apart is refused, their row stays.
- Everyone on the list who then has no pair is drafted again, as they are at that moment. A message names the new pair, or counts them if there are several. The draft can't be confirmed until that's done. If the server can't be reached for it, the draft stays as it was.
- An officer can keep a drafted pair apart, even if the draft is out of date, unless the two have become roommates. Being kept apart lasts until an officer undoes it, even off the list, and even if the two are paired by a request.
- A placement closes a waiting request even between the two, and doesn't count as asking.
