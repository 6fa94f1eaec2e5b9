// Every club in the league.
import widgets/dialog
import ../../src/account
import ../../src/clubs { Badge }
import ../../src/state { Color }
import ./layout { Field, Layout }
import ./pennant { Pennant }

view ClubsScreen() at "/" in Layout {
  live all_clubs = await Server.clubs.list()
  live me = await Server.account.me()
  var is_adding = false

  <title>"Clubs"</title>
  <header>
    <h1>"Clubs"</h1>
    if @me?.is_secretary == true {
      <button class="primary" on.click={@is_adding = true}>"Add a club"</button>
    }
  </header>
  if @all_clubs.is_empty() {
    <p class="empty">"The secretary hasn't added any clubs yet."</p>
  }
  <ul class="cards">
    for club in @all_clubs { <ClubCard club={club}/> }
  </ul>
  if @is_adding { <NewClubDialog on.close={@is_adding = false}/> }
}

view ClubCard(club: Badge) {
  <li class="card club-card">
    <Pennant club={club}/>
    <hgroup><h2>{club.name}</h2><p>{club.island}</p></hgroup>
  </li>
}

view NewClubDialog(on.close) {
  <dialog.Dialog aria-label="New club" on.close={on.close()}>
    <h2>"New club"</h2>
    <form
      on.submit={
        _ = await Server.clubs.add(form)
        await on.close()
      }
    >
      <Field label="Club name" name="name" required autocomplete="off"/>
      <Field label="Island" name="island" required autocomplete="off"/>
      <label>
        "Pennant"
        <select name="color">
          for color in Color.all { <option value={color}>{color.name}</option> }
        </select>
      </label>
      <footer>
        <button type="button" on.click={on.close()}>"Cancel"</button>
        <button class="primary">"Save club"</button>
      </footer>
    </form>
  </dialog.Dialog>
}
