# Notes

## Open questions for the owner
- **Should one mailbox be able to have several accounts?** Today ann+2@college.example isn't the same account as ann@college.example. If the college delivers both to Ann, she can use the second to get round a no or the limit of ten, until an officer disables it. The alternative is to refuse a + at joining.

## Rules that must always hold
The brief's:
1. Nobody is suggested to a person whose deal breaker they fail, in either direction. Nor can those two ask each other, or be paired.
2. A pair's score is that of the less satisfied person, and candidates are listed by it, best first.
3. A pair's score is the same on both students' screens.
4. Nobody has two roommates. If two requests are accepted at once, only one pairing is made.
5. Accepting a request takes both students off the list.

Ours:

6. Nobody is paired unless one of the two asked and the other accepted.
7. Only you can change your answers or your introduction, put yourself on the list, or send a request in your name.
8. Only a housing officer can write questions or end a pairing.
9. A question isn't reworded or deleted once someone has answered it.
10. A request only waits while both students are on the list. Until one comes off it, only its sender can withdraw it, and only its recipient can answer it. A change of score never stops a withdrawal or a no.
11. Only you, an officer or a pairing takes you off the list. An officer's action takes nobody off it but the student whom it names.
12. Nobody is paired at a lower score than they last agreed to, whatever arrives at the same moment.
13. Nobody asks more than ten different students in 24 hours.

Who may see and do what:

| Person | Sees | Does |
|-|-|-|
| Visitor | The sign-in screen | Joins, signs in, resets a password |
| Student | The questions, and their own answers and requests. Of a match: the name, the introduction, their own answers, and how satisfied each of the two would be. Of a roommate: the email address too, and whether they're disabled | Answers, joins or leaves the list, and sends, withdraws, accepts or declines requests |
| Housing officer | Each student's name, address and progress, whether they have any match, and each pairing with its score. Never anyone's answers or requests | Writes questions, ends pairings, invites and disables students. Can't be on the list |
| Admin | What an officer sees | What an officer does, and gives out roles |

Nobody else is shown which answers you ticked, or how much a question matters to you. Scores may give that away, and the page warns of it.

## Other rules
- If JOIN_DOMAINS lists any domains, only an address whose whole domain is one of them, ignoring case, can create an account. Any other is refused before a code is mailed, with a message that names the domains. Invitations can go to any address, and existing accounts keep working. The Accounts screen warns when anyone may join.
- A new name, at joining or in an invitation, needs a visible letter or digit, in any script. Names can repeat, and don't change.
- Everyone is in one pool, whatever their gender, hall or year.
- A student has to answer every question to join the list, and only sees matches while they're on it. Leaving it removes their introduction.
- A student stays on the list when a question is added. Until they answer it, they earn nobody's points for it, and fail it for anyone whose deal breaker it is.
- A retired question isn't asked or scored, even as a deal breaker. Restoring it brings its answers back. If all are retired, everyone on the list matches at 0%.
- A question has 2 to 6 choices, which have to differ by more than case, extra spaces or invisible characters. A student ticks at least one, which needn't be their own answer.
- Matches with equal scores are listed in the order that their accounts were made.
- A student is told how many people a deal breaker rules out, but not who, or whose it was.
- A student can have requests out to several people, but can't ask someone who is already asking them.
- Toward the limit of ten, each student counts for 24 hours from when they were last asked, whatever becomes of that request. Confirming isn't asking. Someone who had already asked more when the limit came in can't ask anyone, even again, until fewer than ten others count. A refusal says how long to wait, rounded up to a minute.
- A request remembers the score that its sender saw. While the pair's score is lower, whoever moved it, the request can be withdrawn or declined but not accepted, and both screens show both scores. The sender can confirm at the current score, if that's the one on their screen, which sends no mail. A request that was saved with no score needs confirming once.
- A recipient can decline a request that's waiting, withdrawn or closed, whether or not either of them is on the list, and even if it has been sent again since they saw it.
- Someone who has been declined can't ask that person again, unless that person asks them first.
- Coming off the list closes a student's waiting requests for good. That includes being disabled or made an officer, though neither ends a pairing.
- A pairing keeps the score that it was made at, and lasts even if either student's answers change. Once an officer ends it, each chooses whether to join the list again.
- While a paired student is disabled, the list of pairs marks them, the download's last column, "Disabled", has their address, and their roommate's screen says to contact the office. The list shows both students' addresses.
- A student is mailed when they're asked, when their request is accepted, and when their pairing is ended. Asking the same person again within a day sends no mail.
- An introduction or a note has up to 280 characters.
