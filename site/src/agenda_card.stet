// What's waiting for the person who is signed in.
import icons { Icon }
import ../../src/agenda { Screen, Task }

pub view AgendaCard(tasks: [Task]) {
  if tasks.is_empty() { return }

  <div class="card agenda">
    <h2>"Waiting for you"</h2>
    <ul>
      for i, it in tasks key i {
        <li><a href={address_of(it.screen)}>{it.text}<Icon name={icons.arrow_right}/></a></li>
      }
    </ul>
  </div>
}

fn address_of(screen: Screen) -> Href {
  match screen {
    :one_match(id) => "/matches/{id}"
    :one_club(id) => "/clubs/{id}"
    :all_clubs => "/clubs"
    :all_matches => "/matches"
  }
}
