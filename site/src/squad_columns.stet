// Who each club has, until their match opens or is ruled on.
import ../../src/squad_lists { SquadList, SquadLists }
import ./handicap_note { par_text }

pub view SquadColumns(lists: SquadLists, is_upcoming: Bool) {
  <div class="stack squad-lists">
    <hgroup>
      <h2>"The squads"</h2>
      <p>"A new archer who is added on a sheet isn't listed until its match opens."</p>
      if lists.is_handicap and is_upcoming {
        <p>"Pars can still change before this week begins."</p>
      }
    </hgroup>
    <div class="sides">
      <SquadColumn list={lists.first} shows_pars={lists.is_handicap}/>
      <SquadColumn list={lists.second} shows_pars={lists.is_handicap}/>
    </div>
  </div>
}

view SquadColumn(list: SquadList, shows_pars: Bool) {
  <div>
    <h3>{list.club.name}</h3>
    if list.archers.is_empty() {
      <p class="muted">"No archers yet."</p>
    } else {
      <ul>
        for archer in list.archers {
          <li>
            if archer.has_page {
              <a class="name" href="/archers/{list.club.id}/{archer.id}">{archer.name}</a>
            } else {
              <span class="name">{archer.name}</span>
            }
            if shows_pars { <small class="par muted">{par_text(archer.par)}</small> }
          </li>
        }
      </ul>
    }
  </div>
}
