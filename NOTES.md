# Notes

## Open questions
None.

## Rules that must always hold
### Who may see and do what
- **Anyone** sees the table, the fixtures, which sheets are signed, the squads in a match that has neither a result nor a ruling, the duels of opened matches, the page of each archer who has shot in one, each club's officers and the notice board. That includes visitors with no account, and the archers' names in a result. Anyone can create an account, and ask to join one club.
- **A member** of a club also sees its whole squad, its people and its own sheets.
- **A captain** also keeps the squad, enters the club's scores, lets people in and gives out the club's posts, including the witness's, and agrees a new week with the other club's captain.
- **A witness** signs the club's sheet, or sends it back. They may also shoot.
- **The secretary** adds clubs and seasons, chooses each season's scoring, brings people into a club that has no captain, turns down requests to join, changes or ends the posts of those who are in, sets the fixtures, rules on matches that aren't finished, adjusts points and looks after accounts. They may rule on their own club or adjust its points, in public as for any other. Secretaries can demote or disable each other.

### The rules
1. Nobody outside a club sees its sheet until both sheets are signed. That includes the secretary. A lone signed sheet stays sealed, even after a walkover or once the match is called off. Rules 21 and 22 each have a limit, by which a name on a sealed sheet can be worked out, but never a score.
2. A signed sheet never changes, and a signature is never taken back.
3. Both clubs count the same number of archers: as many as the smaller squad has.
4. The top scores count, and they're paired best against best. That goes by the scores as shot, in any season.
5. Each duel awards exactly two points: both to the higher total, or one each for a tie. A total is the score plus any head start, and a level season has no head starts.
6. Only a club's captain enters its scores, and only its witness signs them.
7. Nobody signs a sheet that they helped to enter.
8. A witness signs just what they were shown.
9. A signed sheet was shot in the agreed week, has each archer once, and has no score that the round can't give.
10. A match's clubs and round never change. Once a sheet is signed, its week doesn't either, and it can't be removed.
11. Once both sheets are signed, the result stands. Nobody can rule it away.
12. Nobody lets themselves into a club, or gives themselves a post.
13. The notice board is never rewritten.
14. It's posted on the notice board when a secretary appoints, removes or renames one of a club's people, rules on a match, adjusts points or changes a season's scoring, and when a match is moved or removed.
15. A walkover only goes to the one club that has signed, once the week is over.
16. While a club has a captain, nobody gets into it unless one of its captains lets them in.
17. When a secretary ends a captain's post, takes anyone out of a club in any way or brings anyone in, the notice is mailed to the club's people and to that person, even if they've been disabled.
18. Conceding a walkover never puts a club higher in the table than signing would have, whatever its scores. That takes the other matches' results as given.
19. Once one of a season's sheets is signed, its scoring never changes, even if that match is called off.
20. Once a match opens, its pars, head starts and result never change, whatever opens later, and even if the league's time zone changes.
21. No par or archer's page depends on anything in a sealed sheet. For their page, an archer with no opened score gets the same reply as one who doesn't exist. The one limit is that an archer's link has the time at which they were added. So once a sheet's newcomer has an opened score in another match, it can show that they were on the sealed sheet.
22. No squad list depends on anything in a sealed sheet. An archer who was added on a sheet isn't listed until that match opens, or they have an opened score. That holds even if they're renamed, brought back or taken off the sheet, or the match is moved, ruled on or removed, and a captain can't list them early. The one limit is that the newcomers on a draft whose match was removed before there were lists are listed like anyone else.
23. A listed par is the one that the match would use if it opened at that moment.
24. Only a club's captain changes its squad, and doing so changes no result.
25. When a secretary brings anyone into a club, including an applicant, the notice says that they came from outside, and its mail adds their address. The notice board never shows that address.
26. An upgrade changes no signed sheet, opened result or posted notice.
27. A witness can only sign a sheet that was handed in since its match last moved.

## Other rules that a user would notice
- A week runs from Monday to Sunday, in the server's time zone. A match can be set for this week or one within three years.
- A club has at most one match in a week, so that one result can't give away its sheet for another. Calling a match off frees its week.
- Scores can be entered once the week begins. They can be entered and signed late, until the secretary rules on the match.
- A sheet needs at least one score. A score of 0 counts, and a blank means that the archer didn't shoot.
- A captain can correct a sheet until it's signed. After any move the sheet is theirs again, scores and all, until they hand it in with a day in the match's week. That's so even if the match moves back, but not if a week is only proposed.
- A sheet that was handed in before moves were counted goes back to its captain if the notice board shows that its match may have left that week and come back since the week began. That's so even if it was handed in again afterward, since nothing says when it was.
- What a captain types on a sheet, including new archers, comes back unsaved after a reload or a closed tab, for that account alone. It's erased when it's saved or discarded, when they sign out or another account signs in, and perhaps when their session expires. If the form has gone, or an archer with a typed score has retired, it's all listed instead, to copy.
- A squad can have up to 500 archers, counting retired ones. A retired archer gets no new line on a sheet, but keeps a score that was saved or being typed.
- Two archers in a squad can't have the same name, and nor can two clubs or two seasons. Capitals, extra spaces and invisible characters make no difference, but accents do.
- An archer's or a club's name is saved with no spaces at its ends, and one space for any run of spaces or line breaks. An older name sorts as if it had been, in lists and on a sheet that's saved now, and invisible characters don't affect the order. A sheet keeps the order that it was saved in.
- While a match has neither a result nor a ruling, its page lists both squads, below a club's own sheet. Everyone sees the same lists: today's names in alphabetical order, without those who have retired or are held back by rule 22. A name links to the archer's page if they have one. A club with nobody to list has "No archers yet."
- In a handicap match the lists have each archer's par for that match, and until its week begins the page says that pars can still change.
- An archer from before there were lists is held back if they could have been added on a sheet that was still sealed at the upgrade. That's when their club's match had been set before they were added, and either its week was less than a day off or had begun, or it may have been moved since. They're listed once those matches open, or they have an opened score.
- A sheet keeps the names that its archers had when it was saved.
- A season has level scoring unless the secretary chooses handicap. A season that was added before there was a choice is level.
- An archer's par for a match is the middle one, by size, of their last five scores on that round, or of as many as they have. Of two middle scores it's the higher, and with no scores they have no par. "Last" goes by the matches' weeks.
- A score counts toward a par if its match opened before this match's week began. It can be from any season, and can be a zero or one that didn't make the duels. If a match moves, its pars are those of the new week. If the time zone changes before it opens, they're those of the new zone.
- In a handicap duel, the archer with the lower par gets the difference as a head start. If either has no par there's none. A total can be above the round's maximum. Averages and bests stay as shot.
- Clubmates with the same score stand in alphabetical order, whatever the accents. In a handicap season the lowest par comes first, then those with no par, and only then the alphabet. That decides who meets whom, and who takes the last place that counts. The others are shown as having also shot.
- An archer's page has their opened scores from every season, and the name on the one with the latest week. Its pars use all of those scores, so one can differ from their par for this week's match. They keep the page when they retire.
- The club with more duel points wins the match. A win is two points in the table, and a draw is one. So matches won rank the table before duels do, and duels only count as a share, never as a sum.
- Clubs are ranked by points, then by fewer walkovers conceded in that season, and then by share. Shares are compared as they're shown, to a tenth of a percent. Clubs that are level on all three share a place.
- A walkover is a win and a loss with no duels, and counts as played. A club that hasn't signed concedes nothing until the secretary gives it. A match that's called off doesn't count. The secretary can take either ruling back.
- The secretary can't correct a result, but can adjust a club's points by up to 20 at a time, with a public reason.
- A club can have several captains and witnesses. Each person has one post, in one club.
- Disabling an account or withdrawing its invitation takes it out of its club. Enabling it doesn't put it back, and a disabled account can't be appointed.
- A secretary who is a club's captain can bring people into it, and that's posted and mailed as any secretary's doing is. A captain who has been invited but hasn't accepted counts as one.
- A notice is mailed to those who are in the club just after the change, including a newcomer but not an applicant. Someone whose invitation is withdrawn is mailed that they were removed. It still goes to someone who is removed or disabled before it's sent.
- Turning down a request to join isn't posted or mailed. Nor is what a captain does about posts, or someone's leaving.
- Only a club's captains and the secretary see its people's email addresses, apart from the one in rule 25's mail. A name is public, even if someone gives an address as theirs.
- A club's page shows each address whole, at any width from 360 pixels.
- A season begins with its earliest match, and a match is unfinished if it has neither a result nor a ruling. Unless another is chosen, every screen but a club's page shows the season that began most recently, of those that have an unfinished match. If all that have begun are finished, it's the one of them whose last match has the latest week, even if that was called off. A tie goes to the one that was added first. Before any has begun, it's the one that was added last.
- A club's page has each season in which it has an unfinished match, and the season of its latest finished match by week, or each of them on a tie. Each has its name and all the club's matches in it, and the one that was added last comes first, as in the season picker. A club with no match has "This club has no matches yet."
- Witnesses are mailed when a sheet is handed in. Captains are mailed when it's sent back, when a week is proposed or changed, and when the match opens. No mail has a score in it. Mail about proposed weeks has no limit.
