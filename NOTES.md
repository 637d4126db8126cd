# Notes

## Open questions for the owner
Please answer the first three before a release, since each lets one person harm another.
- **Should a request lapse if the score falls after it's sent?** Today it stands, and only a deal breaker stops it. So its recipient can change their answers and accept before the sender can withdraw, and someone who asked at 100% can be paired at 14%. The alternative is that the sender has to ask again at the lower score.
- **Who counts as a student?** Today, anyone who confirms an email address, and an officer can disable them. So a stranger, or an officer with a second address, can join the list and read each match's name and answers. To admit only people whom the office invites, set `anyone_may_join` to false in share/joining.stet. An officer could still invite themselves.
- **Does it matter that scores can give away ticks?** A student who changes one answer at a time can work out what each match ticked and how much it matters, and whose deal breaker hides whom. With the suggested questions that takes about 40 changes. Today the page warns of it, and nothing limits it. The alternative is to limit how often someone on the list can change an answer.
- **Should asking be limited, or a student be able to block another?** Today one student can ask all their matches, which mails each of them, and do so again every day. A request that's withdrawn at once can't be declined, so only an officer can stop them.
- **Should names be checked, or be changeable?** Today a name is whatever was typed at joining or in the invitation, and stays that. It can be the same as another student's, or an invisible character, and you only see someone's address once you're paired.
- **Should disabling a student end their pairing?** Today it doesn't, and neither their roommate nor the list of pairs says that they've gone.
- **May a student end their own pairing?** Today only an officer can, since the office may already have given the pair a room.
- **Is there data from the first release?** It could leave someone on the list who joined just as they were made an officer, and a start doesn't repair that. Making them a student and then an officer again does.
- **Should gender, hall or year limit who is matched?** Today everyone is in one pool.
- **How much more is "a lot" than "a little"?** Today a question is worth 1 point, 3 points, or 5 for a deal breaker.

## Rules that must always hold
The brief's:
1. Nobody is suggested to a person whose deal breaker they fail, in either direction. Nor can those two ask each other, or be paired.
2. A pair's score is that of the less satisfied person, and candidates are listed by it, best first.
3. A pair's score is the same on both students' screens.
4. Nobody has two roommates. If two requests are accepted at once, only one pairing is made.
5. Accepting a request takes both students off the list.

Ours:

6. Nobody is paired unless one of the two asked and the other accepted.
7. Only you can change your answers or your introduction, put yourself on the list, or send a request in your name.
8. Only a housing officer can write questions or end a pairing.
9. A question isn't reworded or deleted once someone has answered it.
10. A request only waits while both students are on the list. Until one comes off it, only its sender can withdraw it, and only its recipient can answer it. A change of score never stops a withdrawal or a no.
11. Only you, an officer or a pairing takes you off the list.

Who may see and do what:

| Person | Sees | Does |
|-|-|-|
| Visitor | The sign-in screen | Joins, signs in, resets a password |
| Student | The questions, and their own answers and requests. Of a match: the name, the introduction, their own answers, and how satisfied each of the two would be. Of a roommate: the email address too | Answers, joins or leaves the list, and sends, withdraws, accepts or declines requests |
| Housing officer | Each student's name, address and progress, whether they have any match, and each pairing with its score. Never anyone's answers or requests | Writes questions, ends pairings, invites and disables students. Can't be on the list |
| Admin | What an officer sees | What an officer does, and gives out roles |

Nobody else is shown which answers you ticked, or how much a question matters to you.

## Other rules
- A student has to answer every question to join the list, and only sees matches while they're on it. Leaving it removes their introduction.
- A student stays on the list when a question is added. Until they answer it, they earn nobody's points for it, and fail it for anyone whose deal breaker it is.
- A retired question isn't asked or scored, even as a deal breaker. Restoring it brings its answers back. If all are retired, everyone on the list matches at 0%.
- A question has 2 to 6 choices, which have to differ by more than case, extra spaces or invisible characters. A student ticks at least one, which needn't be their own answer.
- Matches with equal scores are listed in the order that their accounts were made.
- A student is told how many people a deal breaker rules out, but not who, or whose it was.
- A student can have requests out to several people, but can't ask someone who is already asking them.
- Someone who has been declined can't ask that person again, unless that person asks them first.
- Coming off the list closes a student's waiting requests for good. That includes being disabled or made an officer, though neither ends a pairing.
- A pairing keeps the score that it was made at, and lasts even if either student's answers change. Once an officer ends it, each chooses whether to join the list again.
- A student is mailed when they're asked, when their request is accepted, and when their pairing is ended. Asking the same person again within a day sends no mail.
- An introduction or a note has up to 280 characters.
