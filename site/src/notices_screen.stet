// The notice board.
import locale
import ../../src/notices { Notice }
import ./layout { Layout }

view NoticesScreen(before: Text? = none) at "/notices" in Layout {
  live page = await Server.notices.list(before)

  <title>"Notices"</title>
  <header>
    <hgroup>
      <h1>"Notices"</h1>
      <p>"The secretary's decisions, and each change of week. Nothing is ever taken down."</p>
    </hgroup>
  </header>
  <NoticeList notices={@page.notices}/>
  <nav class="row" aria-label="Pages">
    if before is not none { <a href="/notices">"Newest notices"</a> }
    if @page.next is some(next) {
      <a href="/notices?before={next}" class="end">"Older notices"</a>
    }
  </nav>
}

pub view NoticeList(notices: [Notice]) {
  if notices.is_empty() { <p class="empty">"Nothing has been posted yet."</p> }
  <ul class="list notices">
    for notice in notices {
      <li>
        <div>
          <p>{notice.text}</p>
          <small>"{notice.author} · {locale.moment_date(notice.at)}"</small>
        </div>
      </li>
    }
  </ul>
}
