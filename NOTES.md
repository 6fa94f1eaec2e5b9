# Notes

## Open questions
None.

## Rules that must always hold
### Who may see and do what
- **Anyone** sees the table, the fixtures, which sheets are signed, the squads in a match that has neither a result nor a ruling, the duels of opened matches, the page of each archer who has shot in one, each club's officers and the notice board. That includes visitors with no account, and the archers' names in a result. Anyone can create an account, and ask to join one club.
- **A member** of a club also sees its whole squad, its people and its own sheets.
- **A captain** also keeps the squad, enters the club's scores, lets people in and gives out the club's posts, including the witness's, and agrees a new week with the other club's captain.
- **A witness** signs the club's sheet, or sends it back. They may also shoot.
- **The secretary** adds clubs and seasons, chooses each season's scoring, brings people into a club that has no captain, turns down requests to join, changes or ends the posts of those who are in, sets the fixtures, rules on matches that aren't finished, adjusts points and looks after accounts. They may rule on their own club or adjust its points, in public as for any other. Secretaries can demote or disable each other.

### Sheets
1. Nobody outside a club sees its sheet until both sheets are signed. That includes the secretary. A lone signed sheet stays sealed, even after a walkover or once the match is called off.
2. No par, archer's page or squad list depends on anything in a sealed sheet. For their page, an archer with no opened score gets the same reply as one who doesn't exist. README.md's known limits give the two ways in which a name on a sealed sheet can still be worked out, though never a score: an archer's link, and a draft that was removed before there were lists.
3. An archer who was added on a sheet isn't listed until that match opens, or they have an opened score. That holds even if they're renamed, brought back or taken off the sheet, or the match is moved, ruled on or removed, and a captain can't list them early.
4. Only a club's captain enters its scores, and only its witness signs them. Nobody signs a sheet that they helped to enter.
5. A witness signs just what they were shown, and only if it was handed in since its match last moved. After any move the sheet is the captain's again, scores and all, until they hand it in with a day in the match's week. That's so even if the match moves back, but not if a week is only proposed.
6. A signed sheet was shot in the agreed week, has each archer once, and has no score that the round can't give.
7. A signed sheet never changes, and a signature is never taken back.

### Matches and results
8. Both clubs count the same number of archers: as many as the smaller squad has. The top scores count, and they're paired best against best. That goes by the scores as shot, in any season.
9. Each duel awards exactly two points: both to the higher total, or one each for a tie. A total is the score plus any head start, and a level season has no head starts.
10. A match's clubs and round never change. Once a sheet is signed, its week doesn't either, and it can't be removed.
11. Once one of a season's sheets is signed, its scoring never changes, even if that match is called off.
12. Once both sheets are signed, a match's pars, head starts and result never change, whatever opens later, and even if the league's time zone changes. Nobody can rule the result away.
13. A listed par is the one that the match would use if it opened at that moment.
14. A walkover only goes to the one club that has signed, once the week is over.
15. Conceding a walkover never puts a club higher in the table than signing would have, whatever its scores. That takes the other matches' results as given.

### Clubs and notices
16. Nobody lets themselves into a club, or gives themselves a post. While a club has a captain, nobody gets into it unless one of its captains lets them in.
17. Only a club's captain changes its squad, and doing so changes no result.
18. It's posted on the notice board when a secretary appoints, removes or renames one of a club's people, rules on a match, adjusts points or changes a season's scoring, and when a match is moved or removed. When a secretary ends a captain's post, takes anyone out of a club in any way or brings anyone in, the notice is also mailed to the club's people and to that person, even if they've been disabled. For anyone whom a secretary brings in, including an applicant, it says that they came from outside, and its mail adds their address, which the board never shows.
19. The notice board is never rewritten.
20. An upgrade changes no signed sheet, opened result or posted notice.

## Other rules that a user would notice
- A week runs from Monday to Sunday. A match can be set for this week or one within three years.
- Calling a match off frees its week for both clubs.
- Scores can be entered once the week begins. They can be entered and signed late, until the secretary rules on the match.
- A sheet can't be handed in with no scores. A score of 0 counts, and a blank means that the archer didn't shoot.
- A captain can correct a sheet until it's signed.
- A sheet that was handed in before moves were counted goes back to its captain if the notice board shows that its match may have left that week and come back since the week began. That's so even if it was handed in again afterward, since nothing says when it was.
- What a captain types on a sheet, including new archers, comes back unsaved after a reload or a closed tab, for that account alone. It's erased when it's saved or discarded, when they sign out or another account signs in, and perhaps when their session expires. If the form has gone, or an archer with a typed score has retired, it's all listed instead, to copy.
- A retired archer counts toward the squad's limit of 500. They get no new line on a sheet, but keep a score that was saved or being typed.
- Two archers in a squad can't have the same name, and nor can two clubs or two seasons. Capitals, extra spaces and invisible characters make no difference, but accents do.
- An archer's or a club's name is saved with no spaces at its ends, and one space for any run of spaces or line breaks. An older name sorts as if it had been, in lists and on a sheet that's saved now, and invisible characters don't affect the order. A sheet keeps the order that it was saved in.
- A match's squad lists go below a club's own sheet. Everyone sees the same lists: today's names in alphabetical order, without those who have retired or are held back by rule 3. A name links to the archer's page if they have one. A club with nobody to list has "No archers yet."
- Until a handicap match's week begins, its page says that the listed pars can still change.
- An archer from before there were lists is held back if they could have been added on a sheet that was still sealed at the upgrade. That's when their club's match had been set before they were added, and either its week was less than a day off or had begun, or it may have been moved since. They're listed once those matches open, or they have an opened score.
- A sheet keeps the names that its archers had when it was saved.
- A season has level scoring unless the secretary chooses handicap. A season that was added before there was a choice is level.
- An archer with fewer than five scores on a round gets their par from as many as they have.
- A score that counts toward a par can be from any season, and can be a zero or one that didn't make the duels. If a match moves, its pars are those of the new week. If the time zone changes before it opens, they're those of the new zone.
- A total with a head start can be above the round's maximum. Averages and bests stay as shot.
- Where clubmates stand by name, it's in alphabetical order, whatever the accents. That decides who meets whom, and who takes the last place that counts.
- An archer's page has their opened scores from every season, and the name on the one with the latest week. Its pars use all of those scores, so one can differ from their par for this week's match. They keep the page when they retire.
- The table compares shares as they're shown, to a tenth of a percent.
- A walkover counts as played. A club that hasn't signed concedes nothing until the secretary gives it. The secretary can take back a walkover or a calling off.
- The secretary can't correct a result, but can adjust a club's points by up to 20 at a time, with a public reason.
- A club can have several captains and witnesses. Each person has one post, in one club.
- Withdrawing an invitation takes its account out of its club, as disabling does. Enabling an account doesn't put it back, and a disabled account can't be appointed.
- A secretary who is a club's captain can bring people into it, and that's posted and mailed as any secretary's doing is. A captain who has been invited but hasn't accepted counts as one.
- A notice is mailed to those who are in the club just after the change, including a newcomer but not an applicant. Someone whose invitation is withdrawn is mailed that they were removed. It still goes to someone who is removed or disabled before it's sent.
- Turning down a request to join isn't posted or mailed. Nor is what a captain does about posts, or someone's leaving.
- Only a club's captains and the secretary see its people's email addresses, apart from the one in rule 18's mail. A name is public, even if someone gives an address as theirs.
- A club's page shows each address whole, at any width from 360 pixels.
- A season begins with its earliest match, and a match is unfinished if it has neither a result nor a ruling. Unless another is chosen, every screen but a club's page shows the season that began most recently, of those that have an unfinished match. If all that have begun are finished, it's the one of them whose last match has the latest week, even if that was called off. A tie goes to the one that was added first. Before any has begun, it's the one that was added last.
- A club's page has each season in which it has an unfinished match, and the season of its latest finished match by week, or each of them on a tie. Each has its name and all the club's matches in it, and the one that was added last comes first, as in the season picker. A club with no match has "This club has no matches yet."
- Witnesses are mailed when a sheet is handed in. Captains are mailed when it's sent back, when a week is proposed or changed, and when the match opens.
