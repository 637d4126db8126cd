# Notes

## Open questions for the owner
- **Who counts as a student?** Today, anyone who confirms an email address, and an officer can disable them. To admit only people whom the office invites, set `anyone_may_join` to false in share/joining.stet.
- **May a student end their own pairing?** Today only an officer can, since the office may already have given the pair a room.
- **How much more is "a lot" than "a little"?** Today a question is worth 1 point, 3 points, or 5 for a deal breaker.

## Rules that must always hold
The brief's:
1. Nobody is suggested to a person whose deal breaker they fail, in either direction. Nor can those two ask each other, or be paired.
2. A pair's score is that of the less satisfied person, and candidates are listed by it, best first.
3. A pair's score is the same on both students' screens.
4. Nobody has two roommates. If two requests are accepted at once, only one pairing is made.
5. Accepting a request takes both students off the list.

Ours:

6. Nobody is paired unless one of the two asked and the other accepted.
7. Only you can change your answers or your introduction, put yourself on the list, or send a request in your name.
8. Only a housing officer can write questions or end a pairing.
9. A question isn't reworded or deleted once someone has answered it.

Who may see and do what:

| Person | Sees | Does |
|-|-|-|
| Visitor | The sign-in screen | Joins, signs in, resets a password |
| Student | The questions, and their own answers and requests. Of a match: the name, the introduction, their own answers, and how satisfied each of the two would be. Of a roommate: the email address too | Answers, joins or leaves the list, and sends, withdraws, accepts or declines requests |
| Housing officer | Each student's name, address and progress, and each pairing with its score. Never anyone's answers or requests | Writes questions, ends pairings, invites and disables students. Can't be on the list |
| Admin | What an officer sees | What an officer does, and gives out roles |

Nobody else is shown which answers you ticked, or how much a question matters to you.
