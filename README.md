# Archery Between Islands

This is a web app that runs a league for island archery clubs that can rarely travel. Two clubs shoot the same round at home in an agreed week. Each captain enters the scores on a sheet, and a local witness signs it. Nobody outside a club sees its sheet until both are signed, and then the match opens.

Squads can be of different sizes, so both clubs count as many archers as the smaller one has. Their top scores meet in duels, best against best, and the league table follows. A secretary sets the matches, and rules on any that go unfinished.

## A first match
In this example you play all five people, in one browser. You need Stet, and Node 22.15 or later. Start an empty server from this folder:

    DATA=$(mktemp -d) ADMIN_EMAIL=secretary@example.com ADMIN_PASSWORD=three-gold-arrows stet run

That adds the first secretary, and keeps the data in a new temporary folder. It prints each mail in the terminal, and sends none.

First set the league up, as its secretary.
1. Open http://127.0.0.1:8080, press **Sign in or join**, and sign in with that address and password.
2. Go to **Clubs** and then **Accounts**. Invite Cal, Wyn, Kit and Vi, at cal@example.com, wyn@example.com, kit@example.com and vi@example.com.
3. Go to **Clubs**, press **Add a club**, and add Mull, on the island of Mull. Use **Appoint someone** to make Wyn its witness, and then Cal its captain. Keep to that order, since once a club has a captain, it's the captain who lets people in.
4. Add Skye in the same way, with Vi as its witness and Kit as its captain.
5. Go to **Matches**, press **Start a season**, and call it Spring. Then use **Add a match** to set Mull against Skye, with today's date as its week. Leave the scoring as Level and the round as Portsmouth.

Then be each of the others in turn. Find the mail "You're invited" to them in the terminal, and open its link. Set the same password, press **Sign in with it**, and sign in with their address. The front page has a link to what they need to do.

6. As Cal, press **Add an archer** for each of Ann 540, Bo 510, Cy 480 and Dot 450. Choose the day shot, and press **Hand to witness**.
7. As Wyn, press **Sign as witness** and then **Sign and seal**.
8. As Kit, you can see that Mull has signed, but not what it shot. Hand in Ed 530, Flo 510 and Gus 470.
9. As Vi, sign Skye's sheet.

The match opens to everyone, and its page says "The squads were 4 and 3, so the top 3 from each count." Each duel is worth two points, which are split for a tie. So Mull wins 5–1, and Dot is shown as having also shot.

| Mull | Points | Skye |
|-|-|-|
| Ann 540 | 2–0 | Ed 530 |
| Bo 510 | 1–1 | Flo 510 |
| Cy 480 | 2–0 | Gus 470 |

Go to **League** for the table, where a match that's won is worth two points and a draw is worth one.

| # | Club | Points | Played | Won | Drawn | Lost | Walkovers conceded | Duel points | Share | Form |
|-|-|-|-|-|-|-|-|-|-|-|
| 1 | Mull | 2 | 1 | 1 | 0 | 0 | 0 | 5–1 | 83.3% | W |
| 2 | Skye | 0 | 1 | 0 | 0 | 1 | 0 | 1–5 | 16.7% | L |

Press Ctrl-C to stop the server. For a real league, see "Putting it online".

## Running a season
The front page tells each person what the league is waiting for from them. Usually the secretary appoints only the captains. Everyone else creates an account and asks to join a club, and its captain lets them in. **Draw fixtures** sets a match between every two clubs at once.

Until a sheet is signed, the two captains can agree another week, or the secretary can move the match. The secretary can also call off an unfinished match, or give a walkover to the only club that has signed once the week is over. Moves and rulings are posted on the public notice board.

A season has level or handicap scoring. In a handicap season, an archer's par is the middle one of their last five scores on the round, and in each duel the lower par gets the difference as a head start. Each archer has a page with their opened scores and their pars.

Until a match opens or is ruled on, its page lists both squads for everyone, with their pars in a handicap season. An archer who is added on a sheet, as in the example, isn't listed until that match opens or they have an opened score, since their name would show who is on a sealed sheet. To have someone listed at once, add them on the club's page before they go on a sheet.

NOTES.md says who may do what, and has the rest of the rules.

## What's proved
Stet proves the claims in the code for every input, where a test only tries some. It's proved that nobody outside a club is sent its sheet until both are signed, that a signed sheet never changes, that both clubs count the same number of archers, and that each duel awards exactly two points. What the page shows is only tested.

This section says exactly how far each proof goes. "Known limits" has what they can't prevent.

**Comparing two sheets** (src/duels.stet), for any scores and pars:
- Both clubs count as many archers as the smaller squad has. They're the top scores as shot, paired best against best. Clubmates with the same score stand lowest par first, and then those with none.
- The lower par gets the difference as a head start, and there's none if either has no par. So where both have one, whoever is further above theirs wins.
- Each duel awards exactly two points, to the higher total or one each for a tie, and a club's total is the sum of its duels.
- It makes no difference which club is named first.

That clubmates with the same score and par stand by name, ignoring stray spaces, is only tested.

**Pars** (src/pars.stet and src/club_record.stet).
- Given a club's scores with the latest first, each archer's par is the middle one of their own last five, or the higher of two middle ones. With no scores they have none.
- An earlier match counts toward a par just when it's on the same round, and both its sheets were signed before this match's week began, in the league's time zone. "Latest" goes by the matches' weeks.
- What's on a sealed sheet makes no difference to any par. Neither a par nor an archer's page reads one, or a squad.

That those steps are put together rightly, with each club's own scores, is only tested. So is what the captain's form and an archer's page show.

**Sealed sheets** (the claims in src/main.stet, and src/access.stet). These cover routes that are added later too, apart from the gaps under "Known limits".
- A saved sheet is only read for someone who has been let into its club, or once both sheets are signed. A squad is only read for its club's people, for the lists on a match's page, and by the upgrade's code. Apart from the checks on saved data, no other code reads or even counts them.
- Saving a sheet, sending it back and changing a squad change none of the league's other tables. Signing saves only the witness's id, their name and the time. If it opens a handicap match it also saves the pars, which come from matches that were open already. No other mutation can read a sealed sheet or a squad.
- Mail about a match has nothing from a sheet in it. When a sheet is saved or sent back, only its own club's officers are mailed, and a signature is only mailed when it opens the match.
- As a second check, src/secrecy.stet shows that replacing or removing a sealed sheet changes nothing that an outsider is told on a match's page, including its lists. That takes the squads as given.

**Squad lists** (src/squad_lists.stet and src/public_squads.stet).
- The server gives a match's lists just when it has neither a result nor a ruling.
- Saving a sheet changes no archer who was in the squad already. Whoever it adds is held back, which means that they aren't listed until that match has opened, or they're on an opened sheet. Renaming them or bringing them back can't end that.
- Whoever is listed is in that club's squad under that name, and hasn't retired. Everyone who hasn't retired and isn't held back is picked to be listed. That each of them then appears, and just once, is only tested.
- A listed par is the one that signing would save at that moment, and a level match has none.
- Adding, renaming, retiring or bringing back an archer changes no result.

The order, the links, that an opened score is enough to be listed, and what the page shows are only tested. So is the choice of which archers to hold back from before there were lists (src/old_squads.stet).

**Signing** (src/signing.stet). A signature is only ever added to a sheet whose day, remarks, names and scores are the ones that the witness's call says they were shown. That the page shows them, and sends back what it showed, is only tested. It's proved that the server only offers a sheet for signing if its day is in the agreed week, and it was handed in since the match last moved.

**Saved data** (src/rules.stet and its parts), for every mutation. These are also checked on each save. They're about changes, so they say nothing of rows that an earlier version saved.
- A signed sheet never changes, and a signature is never taken back.
- Only a club's captain enters its scores or changes its squad.
- A sheet is only signed by its club's witness, who didn't enter it, and only if its day is in the agreed week.
- Every move is counted, and a sheet is only signed if it was handed in since the last one. For moves from before they were counted, the first start goes by the notice board (src/old_moves.stet), which is only tested.
- A match keeps its clubs and round. Once a sheet is signed it keeps its week and can't be removed, and once both are, it can't change at all.
- Pars are saved just when a match opens in a handicap season, and never change. A result is made from those and the two signed sheets alone, so neither a later opening nor another time zone can change it.
- Once one of a season's sheets is signed, its scoring can't change.
- Only a secretary sets matches, rules on them or adjusts points. Otherwise a match only moves to a week that one club proposed and the other's captain accepted.
- A walkover only goes to a club that's in the match and has signed, when the other hasn't. That it waits for the end of the week, in the league's time zone, is proved of the one mutation that gives it.
- A post is given by that club's captain or a secretary, and never to themselves.
- While a club has a captain, only its captains bring anyone in.
- When a secretary gives a post, a notice under their name says who, which post and which club, and whether they came from outside. It says nothing else, so it has no address, unless that's what someone gave as their name. A notice is also posted when a secretary removes or renames one of a club's people, and for a ruling, a move, a match's removal, an adjustment and a change of scoring. The words of those are only tested.
- Notices and adjustments are never rewritten.

**Who may do what** (src/access.stet). A caller counts as a secretary just when their account has that role, and each post allows just the actions in a club that NOTES.md gives it. In a club's list of people, only its captains and the secretary see the email addresses. Disabling an account ends its post. A secretary may bring someone into a club just when it has no captain, or they're one of its captains. That each route asks about the right action is only tested, except where a rule above covers it.

**From the sheets to the table** (src/results.stet, src/match_page.stet, src/standings.stet and src/league.stet).
- A match has a result just when both of its sheets are signed. It's the comparison of those two, each under its own club and with its saved pars, and it's what the match's page is sent. With no pars saved, as in a level season, each duel goes to the higher score.
- The club with more duel points wins. A walkover is a win and a loss with no duels, and a match with neither a result nor a walkover doesn't count.
- A season's table has the clubs that have a match in it, and counts each of its matches once. A club gets two points for a win and one for a draw, plus its adjustment.
- A club's share is its part of the duel points, to the nearest tenth of a percent. Clubs are ordered by points, then by fewer walkovers conceded and then by share, and level clubs share a place.
- Conceding a walkover never puts a club higher than signing would have: whatever the duels, each club that would have been ahead of it still is. This takes the other matches' results as given, and says nothing of a match that's left overdue or called off.

Choosing the season, adding up a club's adjustments, that no club is listed twice, and the columns for matches played and form are only tested.

**A club's matches** (src/matches.stet and src/seasons.stet). The server gives a club's page every match that the club has yet to finish, under its own season. Which other seasons and matches it gives, their order and what the page shows are only tested.

## What's checked as it runs
A call that would break one of these is refused, and saves nothing.
- A signed sheet has at least one score, none above the round's maximum, and each archer once.
- A club has at most one match in a week, and its squad can't grow past 500.
- No mutation gives a walkover before its week's Sunday has begun in UTC.
- Only a secretary sets someone else's name.
- A new name for an archer or a club has no space at either end, no two together and no line break.

## What's only tested
Everything else is only tested. That includes the whole page, that a proper request is accepted, accounts, the draw, archers' averages and that mail arrives. The tests run the real server and page for several people at once, with stale screens, races, lost replies and crashes.
- Three tests play matches twice with different sheets, and compare what outsiders are sent. One varies everything on a sheet, and has a former captain and matches that are moved, overdue, awarded and called off.
- src/callers.tests has twelve kinds of person send every call that isn't open to all. It covers the routes that the access test notes as not tested for some callers.
- Who is mailed a notice, and whether with an address, is tested for each thing that a secretary can do to someone in each post.
- The table, the pars, the choice of season and a club's matches are compared with plain models, on generated seasons. So is whose hands a sheet is in, as its match moves.
- A club's page is measured in Chromium, at every 40 pixels from 360 to 1320, with addresses of up to 254 characters.
- Some tests start on data that earlier builds saved, which is in the folders test/before_*/. They're from before handicaps, squad lists, tidy names and counted moves.
- src/first_match.tests follows the steps of "A first match" through the page.
- The scripts in test/ run 40 clubs, squads of 500, and a club of 100 people who are all mailed, through the built server.

## Known limits
**Fair play**
- The proofs are about accounts. They don't stop one person from holding two, so a captain could be their own witness.
- Holding back a losing sheet pays until the secretary gives the walkover. The loss isn't in the table while the match is overdue, or if it's called off.
- Pars can be gamed. A club can lower its pars by shooting badly or holding scores back, or shed one by entering an archer as new. So a club that concedes a walkover might still gain by it in a later handicap match.

**Trusting the secretary**
- A secretary can get into a club by unseating every captain. Each step is posted on the notice board, and mailed to the club's people and to the person concerned. But whoever is brought in can read the sealed sheets at once, before anyone has read the mail.
- A newcomer's notice says that they came from outside, and its mail adds their address. But the secretary chooses the name and the address of an account that they invite, and can choose ones that look like a clubmate's. Nothing shows whose it really is.
- There's a quieter way in, with help from inside, or from a second account that got in earlier. A secretary can make any of a club's people a captain, which is posted but not mailed. That captain can then remove the others and let the secretary in, with no notice or mail.
- Making someone a secretary isn't posted, though they can then demote or disable every other secretary.

**Sealed sheets**
- An archer's id, which is in their link, has the time at which they were added. So once a sheet's newcomer has an opened score in another match, it can show that they were on the sealed sheet. It doesn't show their score.
- The upgrade's code (src/old_squads.stet) finds archers' ids, including those of a sealed sheet's newcomers. No route calls it today, but no claim would stop one.
- Nothing is proved of how long a reply takes, or of when a screen refreshes.
- Whoever can read the server's disk can read every sheet. That none is written to the log is only tested.
- A captain's browser keeps what they've typed until it's saved or they sign out. That no other account is shown it is only tested.

**Squads and names**
- An archer who was added on a sheet whose match was then removed isn't listed until they have an opened score.
- The upgrade to squad lists had to guess who was added on a sealed sheet. So it holds back some archers who were added on the club's page, and lists the newcomers on a draft whose match had already been removed.
- Straight and curly apostrophes make different names. So "O'Neil" and "O’Neil" can be added as two archers, each with their own par.

**Mail**
- A notice's mail is dropped if the relay is down for three days, and only the server's log says so.
- Proposals of another week are mailed without limit, so a captain can flood a rival's mailbox or use up the relay's allowance.

**The page**
- A sign-in expires after 30 days, and a reload after that can erase unsaved typing. Signing in again on the same screen keeps it.
- A link in a reason, or a long season name, can make a phone's page scroll sideways.
- A hand-made sign-in link, such as `/sign-in?for_match=..%2F..%2F%2Fevil.example`, can panic the page for someone who is signed in.

## Finding your way
- src/ is the server. Begin with state.stet for the data, rules.stet, access.stet for who may do what, and the claims in main.stet. Most other files export one feature's queries and mutations, and have a .tests file beside them.
- A match goes through sheets.stet, signing.stet, results.stet and duels.stet, and then reaches the table in standings.stet and league.stet.
- old_squads.stet and old_moves.stet each upgrade an earlier build's data once, as the server starts. Both read it through old_data.stet.
- AGENTS.md says what to keep to when you change the code, and where the tests' helpers are.
- site/ is the page, which starts in site/src/app.stet. share/ has what both use, such as the list of rounds.
- The tables are extra/data_table. The duels, those who also shot and a sheet's scores are plain lists, since their order is their meaning and mustn't be sorted away. So are a match's squads, which are just names in a fixed order, with perhaps a par. Scores are typed in an ordinary form, and not in data_table's grid, so that a whole sheet is saved at once and is easy to fill in on a phone.
- `stet run --watch` serves http://127.0.0.1:8081 as you edit. Check a change with `stet prove` and `stet test --scripts`, and run `stet accept` after changing a saved type.

## Putting it online
Stet's pages are experimental.

For a hosting service, run `stet release --verify --target x86_64-linux-gnu` and then `stet deploy docker`, which adds a Dockerfile and out/backup. Ship everything in out/, and give it these settings. `stet doc DEPLOY BACKUPS` has the rest.
- HOST=0.0.0.0 serves other machines, and PORT is 8080 by default. HOSTS lists the names that people call it by, separated by commas, such as notes.example.com or a router's nas.lan or nas.fritz.box. The server refuses any other, apart from an address or a local name such as localhost.
- STET_BEHIND_PROXY=https says that a proxy in front of it handles TLS. With no proxy, as on a local network, set it to `none`. Passwords and cookies then travel unencrypted.
- DATA is the folder that it saves in, which has to be on a disk that lasts. After the first start, set DATA_THERE=1, so that it won't start empty if that disk is missing. Back it up with `out/backup --from FOLDER --to NEW_FOLDER`, and never with cp. Whoever can read that folder can read the sealed sheets. A build from before moves were counted won't start on this one's data, so back it up before you upgrade.
- TZ is the league's time zone, such as Europe/London, which decides when each week begins and ends.
- ADMIN_EMAIL and ADMIN_PASSWORD add a secretary. Use an address that's yours, since its mail can reset the password. If no secretary can sign in, a new address adds another.
- SMTP is the mail relay's HOST:PORT, and SMTP_LOGIN is user:password@HOST if it needs a login. MAIL_FROM is the sender's address, and SITE_URL is where a mail's links lead.
