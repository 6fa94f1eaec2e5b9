// Who each club has, until their match opens or is ruled on.
import ../../src/squad_lists { SquadList, SquadLists }

pub view SquadColumns(lists: SquadLists) {
  <div class="stack squad-lists">
    <hgroup>
      <h2>"The squads"</h2>
      <p>"Anyone who is added on a sheet is left out until its match opens."</p>
    </hgroup>
    <div class="sides">
      <SquadColumn list={lists.first} class="first"/>
      <SquadColumn list={lists.second} class="second"/>
    </div>
  </div>
}

view SquadColumn(list: SquadList, ...div) {
  <div ...>
    <h3>{list.club.name}</h3>
    if list.archers.is_empty() {
      <p class="muted">"No archers yet."</p>
    } else {
      <ul>
        for archer in list.archers {
          <li>
            if archer.has_page {
              <a class="name" href="/archers/{list.club.id}/{archer.id}">{archer.name}</a>
            } else {
              <span class="name">{archer.name}</span>
            }
          </li>
        }
      </ul>
    }
  </div>
}
