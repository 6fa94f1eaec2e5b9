# Reviews

## 2027-01-08, of 516bfbb
Three small bugs. I found no lost data, no panic, no wrong match score or table, and no way for an outsider to read a sealed score, apart from what's under "For the owner to decide".

**What I tried.** I read the server and the page, and ran both in scenes and as built.
- The captain's form: oddly typed scores, two tabs, two captains, lost replies, a squad of 500, a page left open past midnight, and unsaved typing while the squad, the sheet or the week changes. A sheet that changes while the witness is confirming it.
- Strangers' calls, two signatures and a ruling at once, two secretaries disabling each other, the earliest and latest dates, and odd names.
- Restarts after a kill, in other time zones and with the log cut short, which the server reports. An upgrade from the build before the lists.
- Mail with control characters in a club's name, and with one address refused. A match's page and the front page at 360 pixels.

### Bugs, worst first
**1. A space before a name takes a duel from a clubmate.**
- Input: on the club's page, Mull's captain adds "Ann" and " Zed", with a space in front, as a paste can leave. Both shoot 500, and Skye's one archer, Dee, shoots 490. Both sheets are signed.
- Right answer: Ann meets Dee and gets two duel points, and Zed also shot. NOTES.md says that clubmates with the same score stand in alphabetical order, and that extra spaces don't make a name different. The squad list should have Ann before Zed too.
- What it did: the list began "Zed, Ann", with the space unseen. Zed won the duel and its two points, and Ann also shot. That can't be corrected once it's signed. It's the same in a handicap season, and a newcomer typed that way on a sheet goes first too. The clubs' points aren't affected.

**2. An archer's link can show that they were on a sheet that's still sealed.**
- Input: on March 1, Mull's captain adds Zed on the sheet for that week's match. Mull signs, and Skye doesn't. On March 8 Zed shoots in another match, which opens. A visitor reads Zed's link, in the first match's squad list.
- Right answer: the link is the same whether Zed was added on the sealed sheet or on the opened one. By rules 1, 21 and 22, no list or archer's page depends on a sealed sheet.
- What it did: the link ended in `0668a13e149e90…`, and those 14 hex digits are the microsecond at which the sealed sheet was saved, March 1 at 09:00:00 UTC. When Zed was added on the opened sheet instead, they gave March 8. Zed wasn't listed that week, so anyone who decodes them knows that the sealed sheet had Zed on it. No score is given away.

**3. A match that's moved and moved back can be signed without being handed in again.**
- Input: in the week of March 1, Mull hands in its sheet. The captains agree to move the match to March 8, and the sheet shows as the captain's draft. The secretary moves it back to March 1.
- Right answer: it stays with the captain until they hand it in. NOTES.md says "If the match moves, the sheet is theirs again".
- What it did: it went back to the witness by itself, who signed it for good. The scores were those that the captain had first handed in.

### For the owner to decide
I saw each of these. README.md or NOTES.md allows it, but it could hurt someone.
- **A captain can't list a newcomer whose match was removed.** Mull saves a draft with the newcomers Ann and Bo, and the secretary removes the match and sets it again. Mull has "No archers yet." Adding Ann on the club's page is refused, as "already in the squad", and retiring her and bringing her back doesn't list her. So nobody else sees her until she has an opened score. This is NOTES.md's open question.
- **The upgrade holds back the wrong archers, in both directions.** One who was added on Skye's page after its match was called off wasn't listed, and that match will never open. A newcomer on a draft whose match had been removed was listed.
- **A secretary with one friend in a club can take it over, and nobody is mailed.** The secretary makes Mull's witness a captain. The new captain removes the old one and lets the secretary in, who reads the sealed sheet. The only notice is that the witness is now a captain.
- **A captain can sign their own sheet,** by letting a second account in as the witness.
- **One bad score can buy a duel.** Ann shoots 0 in her first match. The next week her 400 beats Dee's 590 (par 500), with a head start of 500.
- **"O'Neil" and "O’Neil" count as two archers,** and a phone and a laptop may type that name differently. So one archer could be added twice, and lose their par.

## 2027-01-08, of 05e41a5
A second look at the same code, where the review above didn't go. Three more bugs: two weaken the checks on who gets into a club, and one is only in the layout. I found no lost saved data, and no wrong result, par or table. The bugs above haven't been fixed, and I didn't try them again.

**What I tried.** I read the server and the page, and ran both in scenes, as built and in Chromium.
- Accounts: namesakes, inviting an address twice or one that's taken, joining while invited, and restarts with an ADMIN_EMAIL that's new, a member's or a demoted secretary's.
- A sealed sheet left on the screen while its reader is removed, signs out in another tab or has their session expire. It went each time.
- Double clicks, an adjustment whose replies are lost, and agreeing a week, ruling or sending back while the match or the sheet changes.
- The club, archer, account, match and notice screens at 360 and 800 pixels, with long names. Sorting and searching the archers, ties among Nordic and Polish names, and browsers in other languages and time zones.
- Long non-Latin names through a local mail relay, a relay that's down for days, and a mistyped TZ.
- Thirty clubs with 500 opened scores each, in ten tabs. No screen took a second.
- Mistyped addresses. One hand-made link, `/sign-in?for_match=..%2F..%2F%2Fevil.example`, panics the page for someone who is signed in. Nobody would come by it honestly, so I don't count it.

I couldn't try out/backup or the Dockerfile, since `stet deploy docker` needs a tool that this machine lacks.

### Bugs, worst first
**1. A secretary can read a sealed sheet alone, and the notices say only that a captain was demoted and restored.**
- Input: Cal, Mull's only captain, hands in a sheet. The secretary invites a second address of their own under the name "Cal", and accepts. They make the real Cal a member, and appoint the second account as captain. That account reads the sheet, makes the real Cal a captain again, and leaves.
- Right answer: Mull can tell that someone new was brought in. README.md says that a secretary can get in by unseating every captain, "but not quietly", and that the notice "says who".
- What it did: the second account read the scores. The board, and the mail to Cal and the witness, had just "Cal is now a member of Mull." and "Cal is now a captain of Mull." Mull's people and posts ended as they began. So the notices that rules 14 and 17 ask for were sent, but they read as a slip that was put right at once, and nothing that the club can see shows otherwise.

**2. On a phone or a tablet, a captain can't read the address of someone who asks to join.**
- Input: two accounts named "Morag MacLeod" ask to join Mull. One is morag.macleod@mull.example, and the other is a rival's, morag.macleod@skye.example. Mull's captain opens the club's page at a width of 360 pixels.
- Right answer: the captain can read each whole address. NOTES.md says that captains see them. Anyone can join under any name, so the address is all that tells the captain who they're letting in to the sealed sheets.
- What it did: the two rows were the same, each with "morag.macleo…". The address was also cut off at 390, 430 and 800 pixels, and was whole at 1024. It has no tooltip, and isn't in the Answer menu, where "Let in as a member" acts at once. I let in the first row, and the rival read Mull's sealed sheet.

**3. A link in a reason, or a long season name, makes a phone's page scroll sideways.**
- Input: the secretary adjusts a club's points and calls off a match, each with the reason "See https://example.com/league/minutes/2027/committee_meeting_march_appendix_b.pdf". They add a second season, "Winter indoor handicap league 2027/28, division two". The screen is 360 pixels wide.
- Right answer: each page fits the screen, as the notice board does with the same reasons.
- What it did: the front page was 536 pixels wide, the match's page 604, and Matches 407, where the season picker ran off the edge. An adjustment can't be edited or removed, so that season's front page stays so.

### For the owner to decide
I saw each of these. README.md or NOTES.md allows it, or doesn't say.
- **Not signing still pays, unless the secretary gives the walkover.** Mull beats Skye 4–2, Skye beats Unst 4–2, and Unst signs against Mull. If Mull signs its 0–6 loss, it's last of the three. While it holds the sheet back it's first, and it stays first if the match is called off.
- **A notice's mail is dropped if the relay is down for three days.** After 60 hours, a captain was still told of their removal. After 80 they never were, and only the server's log said so. Rule 17 has no such exception.
- **Making someone a secretary isn't posted.** It takes one click, with no question asked, and they can then demote or disable every other secretary.
- **With two seasons running at once, a club's page can deny its match.** Unst has a match this week in "Division two", and the front page has "Spring". Unst's page says "This club has no matches this season.", and has no way to choose another.
- **A session ends 30 days after signing in, even in the middle of a sheet.** Signing in again on that screen keeps the typing. After a reload it's all erased, and the page says only that a change may not have been saved.
- **A captain can flood a rival's mailbox.** Proposing the same week 1,000 times took three seconds, and sent 1,000 mails. You settled that this has no limit. It could also use up a hosted relay's allowance, which the codes to join and the notices share.
