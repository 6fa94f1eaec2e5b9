// The public record of what's been decided, and by whom.
import server/backend { Tx }
import ./account
import ./state { State }

pub data Notice { key number: Int, at: Moment, author: Text, text: Text }

// `next` is what to pass as `before` for older notices, if there are any.
pub data NoticePage { notices: List<Notice>, next: Text? }

const page_size = 40

pub fn post(edit db: State, tx: Tx, text: Str) {
  author = account.name_of(db, tx.user_id)
  db.notices.insert(db.notices.size() + 1, state.Notice { at: tx.now, author, text })
}

export query list(db: State, before: Text?) -> NoticePage by anyone {
  page = db.notices.all().reversed().page(before else "", page_size, (number, saved) => {
    Notice { number, at: saved.at, author: saved.author, text: saved.text }
  })

  NoticePage { notices: page.items, next: page.next }
}
