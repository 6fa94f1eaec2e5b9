// Every club in the league.
import ../../src/account
import ../../src/clubs { Badge }
import ./club_forms { NewClubDialog }
import ./layout { Layout }
import ./pennant { Pennant }

view ClubsScreen() at "/clubs" in Layout {
  live all_clubs = await Server.clubs.list()
  live me = await Server.account.me()
  var is_adding = false

  <title>"Clubs"</title>
  <header>
    <h1>"Clubs"</h1>
    if @me?.is_secretary == true {
      <div class="row">
        <a class="button" href="/people">"Accounts"</a>
        <button class="primary" on.click={@is_adding = true}>"Add a club"</button>
      </div>
    }
  </header>
  if @all_clubs.is_empty() {
    <p class="empty">"The secretary hasn't added any clubs yet."</p>
  }
  <ul class="cards">
    for club in @all_clubs {
      <ClubCard club={club} is_mine={@me?.club_id == club.id}/>
    }
  </ul>
  if @is_adding { <NewClubDialog on.close={@is_adding = false}/> }
}

view ClubCard(club: Badge, is_mine: Bool) {
  <li class="card club-card">
    <Pennant club={club}/>
    <hgroup>
      <h2><a class="cover" href="/clubs/{club.id}">{club.name}</a></h2><p>{club.island}</p>
    </hgroup>
    if is_mine { <span class="badge primary">"Yours"</span> }
  </li>
}
