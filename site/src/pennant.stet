// How a club is shown.
import ../../src/clubs { Badge }

pub view Pennant(club: Badge) {
  <svg class="pennant club-{club.color.name}" viewBox="0 0 20 20" aria-hidden="true">
    <path d="M4 2 19 8 4 14Z"/>
    <line x1="3" y1="1.5" x2="3" y2="19"/>
  </svg>
}

pub view ClubLink(club: Badge) {
  <a class="club-link" href="/clubs/{club.id}"><Pennant club={club}/>{club.name}</a>
}
