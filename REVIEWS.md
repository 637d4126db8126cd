# Reviews

## 2027-01-08, at c153f72
Two bugs, both on the page, and both need a bad connection. I found no wrong score, no deal breaker crossed and nobody paired twice.

### What I tried
- The built server: a visitor and a student calling the officers' exports, four confirmations of one draft at once, a restart, an ADMIN_EMAIL that's a student's, and odd names in the search, the draft and the download (a formula, markup, quotes, other scripts, 100 characters).
- Chromium: double clicks and repeated Enter on Keep apart, a double click on Undo, paging and a phone's width. With 2,000 students and 12 questions, a draft shows in 0.5 s, and keeping apart and confirming take 0.1 s each.
- Scenes: keeping apart, undoing and confirming with lost, late and repeated calls, a restart and a two-day-old screen. The page's proved rule held, and no other pair moved. Also odd lowest scores, leaving and joining again, and inviting someone who has an account.

The cases below use the five students of src/dorm.tests, who have all agreed at 0.

### Bugs
**1. Taking back an agreement isn't saved, though the page says that it is, if an earlier try's replies were lost.**
- Input: Ann presses "Take back agreement". It's saved, but every reply is lost for a minute, and the page gives up. With the connection working, and in the same tab, she later agrees at 50, and then presses "Take back agreement" again.
- Right answer: she hasn't agreed, and can't be placed. NOTES.md says that a student on the list can take it back, and that an old screen never stops them.
- What happened: the page said "That was the same as your earlier try, so it's been saved only once", and she was still agreed at 50, as her card showed. The officer's next draft placed her with Cy. It's the same three hours after the outage. One more press does work. A single lost reply followed by a minute offline, or by a crash, didn't cause it.
- The same happens with leaving, joining and leaving again: she stays on the list. And with keeping Ann and Cy apart, undoing that and keeping them apart again: they aren't kept apart, and confirming places them together.

**2. The officer isn't told which pairs were made or skipped, if they press "Make a draft" while confirming.**
- Input: the draft is Ann with Cy, and Bo with Ed. Ed takes back his agreement. The officer confirms, and presses "Make a draft" before the reply comes. Half a second's delay is enough.
- Right answer: "1 pair was made", with Bo and Ed named as skipped. NOTES.md says that the officer is told both.
- What happened: Ann and Cy were placed, but no report was left on the screen, just a new draft of Bo with Di. Nothing else says who was skipped.

To see both, run this. It prints `some(70)` for `none`, and `[]` for the report.

    stet eval src/main.stet <<'EOF'
    import test_tabs { css }
    import ./placement { agreed_dorm, open_draft }
    import ./listing { lowest_score_of }
    d = agreed_dorm()
      t = d.ann.client.open_tab("/matches"); t.set_network(:lost_reply(1000)); t.click("Take back agreement"); wait(1m); t.set_network(:ok); wait(20s)
        t.click("Agree to be placed"); t.click("Agree"); t.click("Take back agreement"); wait(5s); lowest_score_of(d.ann)
      t = open_draft(d.officer); d.ed.client.send(Server.listing.take_back_agreement()); t.set_network(:late_reply(2s), only: "placement/confirm")
        t.click("Confirm the draft"); t.click("Place them"); t.click("Make a draft"); wait(10s); t.texts(css("main .alert"))
    EOF

### For the owner to decide
I saw each of these. They may be what you want, but each could hurt someone.
1. **Should an officer be able to work out answers from drafts?** With every question retired but Music, the draft is Ann with Bo and Cy with Di, both at 100%, which sorts them into Quiet and Loud. By hand-made calls to `placement/draft_the_rest`, Ann scores 100, 0, 0 and 100 with Bo, Cy, Di and Ed. An officer who knows that Ann only takes Quiet then has all four answers. You accepted guesses at a no or a lowest score, but NOTES.md says that an officer never sees answers. That call also tests any two for a no: Ann and Cy are drafted before Cy declines her, and not after.
2. **Should retiring a question let the office place two across its deal breaker?** With only Ann and Ed agreed, the officer retires the bedtime question, confirms a draft and restores it. The two are roommates, though each fails the other's deal breaker. NOTES.md allows it, but the form that they agreed on says "never across a deal breaker".
3. **Should saying no to someone also withdraw your own request to them?** Ann asks Bo and withdraws. Bo asks Ann, and later declines her old request. His own still waits, so she accepts, and he's paired with someone whom he has just said no to.
4. **Should keeping apart add pairs that the officer hasn't read?** This is NOTES.md's open question. With sixty students, keeping two pairs apart on page 1 added two new pairs on page 2. The only sign was a passing "2 pairs were added to the end of the draft", with no names and no mark on their rows. Confirming places them.
5. **Should a placed student's screen say that their pairing was ended?** Their mail says "Sign in to see more", and links to Requests, which says "No requests yet". Two who chose each other see "Ended by the housing office" there.

## 2027-01-08, a second look, at be1a5c6
Three small bugs, none of which loses data or makes a wrong pairing. The program is the same as above, so those bugs still stand, and the numbers go on from them.

### What I tried
- Mail, through a stand-in relay: one that's down or slow, 119 refused or deferred addresses among 2,000 placements, and a kill while sending. Every good address got its mail, and one got it twice after the kill.
- Accounts: twenty odd addresses against JOIN_DOMAINS, joining while invited, inviting twice, old links and codes, an officer changing another's invitation, and a session that ends under an open dialog.
- Data from the release at 5357e94, with a pairing, a no, a waiting request and an unsent mail. All four survived the upgrade.
- Load: with 2,000 students, 800 of them following their matches, and five answers saved a second, no save took over 0.05 s.
- Scenes: two officers editing one question, reordering its choices, rewording under a student's form, one answer in two tabs, the search of Students, Pairs and Accounts, random clicks, and long names and notes on a phone.

### Bugs
**3. Two students who have each said no can never take it back, though the page tells them that they can.**
- Input: Ann asks Bo and withdraws. Bo asks Ann, who declines. Bo then declines her withdrawn request, under "Earlier". Later, both change their minds.
- Right answer: there's a way back, or Bo is warned that there won't be. Each one's dialog said "They won't be able to ask you again, but you can still ask them", and asking is the only way to take back a no.
- What happened: both screens say "They declined", with no button, and the server refuses each with "They've declined, so you can't ask them again." It's the same a day later, after both have left the list and joined again. The office can't help, since its draft leaves them out even when both agree at 0.

**4. A student can be mailed that they've been placed after being mailed that the pairing has ended.**
- Input: the relay takes half a second for each mail. The officer confirms a draft of 2,000 students, and 30 seconds later ends the pairing of one whose account was among the last made.
- Right answer: the two mails come in the order that things happened, or the stale one isn't sent. The student's latest mail shouldn't say that they have a roommate when they've none.
- What happened: "The housing office has ended your pairing" came at 31 s, and "The housing office has placed you with a roommate" at 96 s. The placements took nearly three minutes to send, and a slower relay would leave longer for this.

**5. Searching Accounts for "Housing officer" finds nobody.**
- Input: with an officer in the list, type "Housing officer" or "Housing" in the search.
- Right answer: the rows whose Role reads "Housing officer", as "Student" finds the students.
- What happened: no rows. "officer" alone finds them.

To see 3 and 5, run this. Both requests are refused, and the search gives `[]`.

    stet eval src/main.stet <<'EOF'
    import test_tabs { css }
    import ./dorm { open_dorm }
    import ./people { invited }
    import ./requests { request_with, send_request }
    d = open_dorm()
      send_request(d.ann, d.bo); d.ann.client.send(Server.requests.withdraw(request_with(d.ann, d.bo))); send_request(d.bo, d.ann)
        a = d.ann.client.open_tab("/requests"); a.click("Decline bo"); a.click("Say no"); b = d.bo.client.open_tab("/requests"); b.click("Decline ann"); b.click("Say no")
          send_request(d.ann, d.bo)
          send_request(d.bo, d.ann)
      _ = invited("olga", :officer); t = d.officer.open_tab("/people"); t.type("Search", "Housing officer"); wait(2s); t.texts(css("tbody tr"))
    EOF

### For the owner to decide
6. **Should a student be able to tell two people of one name apart before accepting?** NOTES.md lets names repeat. With a second account called "bo" that has Bo's answers and introduction, Ann's Requests shows two identical cards. She only sees an address once she has accepted, which only the office can undo. Anyone who can join could pose as the friend whom she's expecting.
7. **Should "Disable" and "Make admin" ask first?** Each is one click in a row's menu, with no confirmation, though leaving the list has one. I disabled Ann and enabled her two seconds later. She was off the list, her introduction and agreement were gone, and both her waiting requests were closed for good. One click on "Make admin" made her an admin, who can demote whoever did it.
