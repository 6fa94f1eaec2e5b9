import test_tabs { css, open_tab }
import server/scenarios { anonymous }
import ./clubs { add_club }
import ./main { play }

with scenarios

pub fn newest_notice() -> Text {
  copy anonymous().send(Server.notices.list(none)).notices[0].text
}

test "the board has the newest notice first, and older ones on the next page" with test_tabs {
  play(() => {
    tab = open_tab("/notices")
    expect tab.is_visible("Nothing has been posted yet.")
    for number in 1..=41 { _ = add_club("Club {number}") }
    tab.reload()
    expect tab.count(css(".notices li")) == 40
    expect tab.texts(css(".notices p"))[0] == "Club 41 joined the league."
    tab.click("Older notices")
    expect tab.texts(css(".notices p")) == ["Club 1 joined the league."]
    expect tab.texts(css(".notices small")) == ["League secretary · Mar 1, 2027"]
  })
}
