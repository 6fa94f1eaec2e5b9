# Archery Between Islands

A league for island archery clubs that can rarely travel. Two clubs shoot the same round at home in an agreed week. Each captain enters the scores and a local witness signs them. When both sheets are signed, the match opens: the top scores meet best against best, and the table follows. A secretary draws the fixtures and rules on matches that go unfinished.

NOTES.md has the rules, who may do what, and the open questions.

## Starting it
    ADMIN_EMAIL=you@example.com ADMIN_PASSWORD=… stet run --watch    # serves http://127.0.0.1:8081
    stet prove
    stet test --scripts

Those two settings add the first secretary. Sign in, and the front page says what to do next: add the clubs, appoint their captains, and draw a season. `stet run` prints each mail that it would send, including the codes to join. It and the tests need Node 22.15 or later.

## What's proved
**Comparing two sheets** (src/duels.stet), for any scores:
- Both clubs count as many archers as the smaller squad has. They're the top scores, paired best against best.
- Each duel awards exactly two points, to the higher score or one each for a tie, and a club's total is the sum of its duels.
- It makes no difference which club is named first.

**Saved data** (src/rules.stet and its parts), for every mutation. These are also checked on each save.
- A signed sheet never changes, and a signature is never taken back.
- Only a club's captain enters its scores or changes its squad.
- A sheet is only signed by its club's witness, who didn't enter it, and only if its day is in the agreed week. That it has at least one score, and none above the round's maximum, is checked on every call.
- A match keeps its clubs and round. Once a sheet is signed it keeps its week and can't be removed, and once both are, it can't change at all.
- Only a secretary sets matches, rules on them or adjusts points. Otherwise a match only moves to a week that one club proposed and the other's captain accepted.
- A post is given by that club's captain or a secretary, and never to themselves.
- Notices and adjustments are never rewritten.

**Sealed sheets** (src/access.stet). Apart from the rules above, only two functions can look inside a saved sheet. One refuses anyone who hasn't been let into that club, and the other gives nothing until both sheets are signed. That no reply gives a sheet away by some other means is only tested.

**The table** (src/standings.stet). From the results that it's given, a club gets two points for a win and one for a draw, plus its adjustments, and clubs are ordered by points and then share. Gathering those results, working out the share and numbering the places are only tested.

## What's only tested
Everything else, including the whole page, that a proper request is accepted, that a witness signs just what they were shown, the draw, archers' averages and the mail. The tests run the real server and page for several people at once, with stale screens, races, lost replies and crashes. Two of them play a match twice with different secrets, and compare what outsiders are sent.

## Finding your way
- src/ is the server. Begin with state.stet for the data, rules.stet, and access.stet for who may do what. Most other files export one feature's queries and mutations, and have a .tests file beside them.
- site/ is the page, which starts in site/src/app.stet. share/ has what both use, such as the list of rounds.
- The tables are extra/data_table. The duels and a sheet's scores are plain lists, since their order is their meaning and mustn't be sorted away. Scores are typed in an ordinary form, and not in data_table's grid, so that a whole sheet is saved at once and is easy to fill in on a phone.
- Run `stet accept` after changing a saved type.

## Putting it online
Stet's pages are experimental.

For a hosting service, run `stet release --verify --target x86_64-linux-gnu` and then `stet deploy docker`, which adds a Dockerfile and out/backup. Ship everything in out/, and give it these settings. `stet doc DEPLOY BACKUPS` has the rest.
- HOST=0.0.0.0 serves other machines, and PORT is 8080 by default. HOSTS lists the names that people call it by, separated by commas, such as notes.example.com or a router's nas.lan or nas.fritz.box. The server refuses any other, apart from an address or a local name such as localhost.
- STET_BEHIND_PROXY=https says that a proxy in front of it handles TLS. With no proxy, as on a local network, set it to `none`. Passwords and cookies then travel unencrypted.
- DATA is the folder that it saves in, which has to be on a disk that lasts. After the first start, set DATA_THERE=1, so that it won't start empty if that disk is missing. Back it up with `out/backup --from FOLDER --to NEW_FOLDER`, and never with cp. Whoever can read that folder can read the sealed sheets.
- TZ is the league's time zone, such as Europe/London, which decides when each week begins and ends.
- ADMIN_EMAIL and ADMIN_PASSWORD add a secretary. Use an address that's yours, since its mail can reset the password. If no secretary can sign in, a new address adds another.
- SMTP is the mail relay's HOST:PORT, and SMTP_LOGIN is user:password@HOST if it needs a login. MAIL_FROM is the sender's address, and SITE_URL is where a mail's links lead.
