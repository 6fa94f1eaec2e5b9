// The secretary's forms for a club.
import editing { Draft }
import router
import text_search
import widgets/combobox
import widgets/dialog
import ../../src/clubs { Badge, ClubDetails }
import ../../src/people
import ../../src/posts
import ../../src/state { Color }
import ./layout { DialogButtons, Field }

pub view NewClubDialog(on.close) {
  var draft = Draft<ClubDetails>.blank()

  <dialog.Dialog aria-label="New club" on.close={on.close()}>
    <h2>"New club"</h2>
    <form
      edits={edit @draft}
      key={1}
      on.submit={
        id = await Server.clubs.add(form)
        router.push("/clubs/{id}")
      }
    >
      <ClubFields club={edit @draft}/>
      <DialogButtons accept="Save club" on.cancel={on.close()}/>
    </form>
  </dialog.Dialog>
}

pub view EditClubDialog(club: Badge, on.close) {
  var draft = Draft.of(ClubDetails { name: club.name, island: club.island, color: club.color })

  <dialog.Dialog aria-label="Club details" on.close={on.close()}>
    <h2>"Club details"</h2>
    <form
      edits={edit @draft}
      key={club.id}
      on.submit={
        await Server.clubs.update(club.id, form)
        await on.close()
      }
    >
      <ClubFields club={edit @draft}/>
      <DialogButtons accept="Save club" on.cancel={on.close()}/>
    </form>
  </dialog.Dialog>
}

view ClubFields(edit club: Draft<ClubDetails>) {
  <Field label="Club name" value={edit @club.name} required autocomplete="off"/>
  <Field label="Island" value={edit @club.island} required autocomplete="off"/>
  <label>
    "Pennant"
    <select value={edit @club.color}>
      for color in Color.all { <option value={color.name}>{color.name}</option> }
    </select>
  </label>
}

pub view AppointDialog(club: Badge, on.close) {
  var search = ""
  var chosen = ""
  live everyone = Server.people.list()
  live options = @everyone.map(accounts => {
    accounts
      .filter(it => it.may_change and it.club.is_empty() and not it.is_disabled)
      .map(it => combobox.Option { value: it.id, label: "{it.name} ({it.email})" })
      .filter(option => text_search.contains(option.label, @search))
  })

  <dialog.Dialog aria-label="Appoint someone" on.close={on.close()}>
    <h2>"Appoint someone to {club.name}"</h2>
    <p class="muted">
      "They'll see the club's sealed sheets, so this goes on the notice board and is mailed to the club. If they have no account, "
      <a href="/people">"invite them"</a>
      " first."
    </p>
    // allow(unchecked-edit): It only adds a post, and is refused if they already have one.
    <form
      on.submit={
        await Server.posts.appoint(club.id, form)
        await on.close()
      }
    >
      <div>
        <label>
          "Person"
          <combobox.SearchableSelect
            name="person_id"
            options={@options}
            no_options="Nobody without a club matches."
            on.search={(@search, @chosen) = (value, "")}
            on.change={@chosen = value}
            required
          />
        </label>
        // The field has only one line, which may not reach the end of the address.
        <small class="address muted">{@chosen}</small>
      </div>
      <label>
        "Post"
        <select name="post">
          <option value="captain">"Captain"</option>
          <option value="witness">"Witness"</option>
          <option value="member">"Member"</option>
        </select>
      </label>
      <DialogButtons accept="Appoint" on.cancel={on.close()}/>
    </form>
  </dialog.Dialog>
}
