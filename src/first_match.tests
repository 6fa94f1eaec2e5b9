// This follows README.md's "A first match" step by step, so change the two together.
import test_tabs { BrowserTab, css, open_tab }
import server/scenarios { checkpoint }
import ./account { mailed_code, sign_in_by_form }
import ./league { rows_in }
import ./main { play }

with scenarios

const password = "three-gold-arrows"

test "a new secretary gets from an empty server to an opened match" with test_tabs {
  set_time_limit(2m)
  play(settings: ["ADMIN_PASSWORD={password}"], () => {
    tab = open_tab("/")
    tab.click("Sign in or join")
    sign_in_by_form(tab, "secretary", password)
    tab.click("Clubs")
    tab.click("Accounts")
    [cal, wyn, kit, vi] = ["Cal", "Wyn", "Kit", "Vi"].map(name => invite(tab, name)) else never
    start_club(tab, "Mull", witness: "Wyn", captain: "Cal")
    start_club(tab, "Skye", witness: "Vi", captain: "Kit")
    set_the_match(tab)

    go_to_match_as(tab, "cal", link: cal)
    enter(tab, [("Ann", 540), ("Bo", 510), ("Cy", 480), ("Dot", 450)])
    go_to_match_as(tab, "wyn", link: wyn)
    sign_by_form(tab)
    go_to_match_as(tab, "kit", link: kit)
    expect tab.is_visible("Signed and sealed") and not tab.screen().contains("540")
    enter(tab, [("Ed", 530), ("Flo", 510), ("Gus", 470)])
    go_to_match_as(tab, "vi", link: vi)
    sign_by_form(tab)

    expect tab.is_visible("The squads were 4 and 3, so the top 3 from each count.")
    expect tab.texts(css(".duels .name, .duels .total, .duels .points")).join(" ")
      == "Ann 540 2–0 Ed 530 Bo 510 1–1 Flo 510 Cy 480 2–0 Gus 470"
    expect tab.texts(css(".reserves li > *")) == ["Dot", "450"]
    expect tab.texts(css(".score")) == ["5 – 1"]
    tab.click("League")
    expect rows_in(tab, ".league-table")
      == ["1 Mull 2 1 1 0 0 0 5–1 83.3% W", "2 Skye 0 1 0 0 1 0 1–5 16.7% L"]
  })
}

// Returns the link that they're mailed.
fn invite(tab: BrowserTab, name: Str) -> Text {
  since = checkpoint()
  tab.type("Their name", name)
  tab.type("Their email", "{name.lower_ascii()}@example.com")
  tab.click("Invite")
  "/reset#{mailed_code(name, since)}"
}

fn start_club(tab: BrowserTab, club: Str, witness: Str, captain: Str) {
  tab.click("Clubs")
  tab.click("Add a club")
  tab.type("Club name", club)
  tab.type("Island", club)
  tab.click("Save club")
  for (name, post) in [(witness, "Witness"), (captain, "Captain")] {
    tab.click("Appoint someone")
    tab.type("Person", "{name} ({name.lower_ascii()}@example.com)")
    tab.type("Post", post)
    tab.click("Appoint")
  }
}

fn set_the_match(tab: BrowserTab) {
  tab.click("Matches")
  tab.click("Start a season")
  tab.type("Season name", "Spring")
  tab.click("Start season")
  tab.click("Add a match")
  tab.type("Club", "Mull")
  tab.type("Against", "Skye")
  tab.type("Week", "2027-03-01")
  tab.click("Add match")
}

fn go_to_match_as(tab: BrowserTab, name: Str, link: Str) {
  tab.visit(link)
  tab.type("Password", password)
  tab.click("Set password")
  tab.click("Sign in with it")
  sign_in_by_form(tab, name, password)
  tab.click(css(".agenda a"))
}

fn enter(tab: BrowserTab, scores: [(Str, Int)]) {
  for (name, score) in scores {
    tab.click("Add an archer")
    tab.type(css(".newcomer:last-child [aria-label$='name']"), name)
    tab.type(css(".newcomer:last-child [aria-label$='score']"), "{score}")
  }

  tab.type("Day shot", "Monday, Mar 1")
  tab.click("Hand to witness")
}

fn sign_by_form(tab: BrowserTab) {
  tab.click("Sign as witness")
  tab.click("Sign and seal")
}
