// The frame around every screen.
import avatar { Avatar }
import drafts
import icons { Icon }
import router
import widgets/dialog
import widgets/toasts
import ../../src/account { Me }
import ./sign_in { SignInAgain }

// This can't await a query, since it also goes around the screen that says one was refused.
pub view Layout(children: view()) {
  live me = Server.account.me()

  // Shows what everyone else does, as they do it.
  task live { await Server.follow_changes() }

  <title>"Archery Between Islands"</title>
  if Server.session_ended { <SignInAgain/> }

  // An invisible screen keeps its typing and its scroll position.
  <div class="shell" class.signed-out={Server.session_ended}>
    <header>
      <a class="brand" href="/"><Roundel/>"Between Islands"</a>
      <nav>
        <NavLink section="" icon={icons.trophy}>"League"</NavLink>
        <NavLink section="matches" icon={icons.calendar_days}>"Matches"</NavLink>
        <NavLink section="archers" icon={icons.bow_arrow}>"Archers"</NavLink>
        <NavLink section="clubs" icon={icons.flag_triangle_right}>"Clubs"</NavLink>
        <NavLink section="notices" icon={icons.megaphone}>"Notices"</NavLink>
      </nav>
      if @me is some(answer) { <AccountLinks me={answer}/> }
    </header>
    <main class="flow">children()<drafts.UnsavedDrafts/></main>
  </div>
  <dialog.ConfirmDialog/>
  <toasts.ToastList/>

  // The last title wins, and the screen's may be private.
  if Server.session_ended { <title>"Sign in again"</title> }
}

// Goes around a screen that's just one small form.
pub view FormLayout(children: view()) in Layout { <div class="stack small-form">children()</div> }

view NavLink(section: Str, icon: icons.Drawing, children: view()) {
  live is_current = (router.segments().first() else "") == section

  <a
    href={if section.is_empty() { "/" } else { "/{section}" }}
    aria-current={if @is_current { "page" }}
  >
    <Icon name={icon}/>
    children()
  </a>
}

view AccountLinks(me: Me?) {
  <div class="row account-links">
    if me is some(person) {
      <a href="/account" class="row" aria-label="Your account">
        <Avatar name={person.name}/>
        <span class="account-name">{person.name}</span>
      </a>
      // This waits for unfinished saves itself, and holds even if the tab is closed meanwhile.
      <button class="ghost small" on.click={Server.sign_out("/")}>"Sign out"</button>
    } else if router.segments().first() != "sign-in" {
      <a href="/sign-in" class="button small" aria-label="Sign in or join">"Sign in or join"</a>
    }
  </div>
}

// A target face, which is the league's mark.
view Roundel() {
  <svg class="roundel" viewBox="-10 -10 20 20" aria-hidden="true">
    <circle r="10" class="ring-blue"/>
    <circle r="6.7" class="ring-red"/>
    <circle r="3.4" class="ring-gold"/>
  </svg>
}

// An input and its label. If what's typed is refused, Stet puts the reason after the label, inside
// the div.
pub view Field(label: Str, ...input) {<div><label>{label} <input .../></label></div>}

pub view DialogButtons(accept: Str, on.cancel) {
  <footer>
    <button type="button" on.click={on.cancel()}>"Cancel"</button>
    <button class="primary">{accept}</button>
  </footer>
}
