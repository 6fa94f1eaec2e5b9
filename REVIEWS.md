# Reviews

## 2027-01-08, of 516bfbb
Three small bugs. I found no lost data, no panic, no wrong match score or table, and no way for an outsider to read a sealed score, apart from what's under "For the owner to decide".

**What I tried.** I read the server and the page, and ran both in scenes and as built.
- The captain's form: oddly typed scores, two tabs, two captains, lost replies, a squad of 500, a page left open past midnight, and unsaved typing while the squad, the sheet or the week changes. A sheet that changes while the witness is confirming it.
- Strangers' calls, two signatures and a ruling at once, two secretaries disabling each other, the earliest and latest dates, and odd names.
- Restarts after a kill, in other time zones and with the log cut short, which the server reports. An upgrade from the build before the lists.
- Mail with control characters in a club's name, and with one address refused. A match's page and the front page at 360 pixels.

### Bugs, worst first
**1. A space before a name takes a duel from a clubmate.**
- Input: on the club's page, Mull's captain adds "Ann" and " Zed", with a space in front, as a paste can leave. Both shoot 500, and Skye's one archer, Dee, shoots 490. Both sheets are signed.
- Right answer: Ann meets Dee and gets two duel points, and Zed also shot. NOTES.md says that clubmates with the same score stand in alphabetical order, and that extra spaces don't make a name different. The squad list should have Ann before Zed too.
- What it did: the list began "Zed, Ann", with the space unseen. Zed won the duel and its two points, and Ann also shot. That can't be corrected once it's signed. It's the same in a handicap season, and a newcomer typed that way on a sheet goes first too. The clubs' points aren't affected.

**2. An archer's link can show that they were on a sheet that's still sealed.**
- Input: on March 1, Mull's captain adds Zed on the sheet for that week's match. Mull signs, and Skye doesn't. On March 8 Zed shoots in another match, which opens. A visitor reads Zed's link, in the first match's squad list.
- Right answer: the link is the same whether Zed was added on the sealed sheet or on the opened one. By rules 1, 21 and 22, no list or archer's page depends on a sealed sheet.
- What it did: the link ended in `0668a13e149e90…`, and those 14 hex digits are the microsecond at which the sealed sheet was saved, March 1 at 09:00:00 UTC. When Zed was added on the opened sheet instead, they gave March 8. Zed wasn't listed that week, so anyone who decodes them knows that the sealed sheet had Zed on it. No score is given away.

**3. A match that's moved and moved back can be signed without being handed in again.**
- Input: in the week of March 1, Mull hands in its sheet. The captains agree to move the match to March 8, and the sheet shows as the captain's draft. The secretary moves it back to March 1.
- Right answer: it stays with the captain until they hand it in. NOTES.md says "If the match moves, the sheet is theirs again".
- What it did: it went back to the witness by itself, who signed it for good. The scores were those that the captain had first handed in.

### For the owner to decide
I saw each of these. README.md or NOTES.md allows it, but it could hurt someone.
- **A captain can't list a newcomer whose match was removed.** Mull saves a draft with the newcomers Ann and Bo, and the secretary removes the match and sets it again. Mull has "No archers yet." Adding Ann on the club's page is refused, as "already in the squad", and retiring her and bringing her back doesn't list her. So nobody else sees her until she has an opened score. This is NOTES.md's open question.
- **The upgrade holds back the wrong archers, in both directions.** One who was added on Skye's page after its match was called off wasn't listed, and that match will never open. A newcomer on a draft whose match had been removed was listed.
- **A secretary with one friend in a club can take it over, and nobody is mailed.** The secretary makes Mull's witness a captain. The new captain removes the old one and lets the secretary in, who reads the sealed sheet. The only notice is that the witness is now a captain.
- **A captain can sign their own sheet,** by letting a second account in as the witness.
- **One bad score can buy a duel.** Ann shoots 0 in her first match. The next week her 400 beats Dee's 590 (par 500), with a head start of 500.
- **"O'Neil" and "O’Neil" count as two archers,** and a phone and a laptop may type that name differently. So one archer could be added twice, and lose their par.
