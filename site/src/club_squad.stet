// A club's archers, which its captain keeps.
import editing { Draft }
import ../../src/squads { Archer }

pub view ClubSquad(club_id: Text, may_change: Bool) {
  live squad = Server.squads.list(club_id)

  archers = @squad else return

  if archers.is_empty() { <p class="empty">"There's nobody in the squad yet."</p> }
  <ul class="list squad">
    for archer in archers.sorted_by(it => it.is_retired) {
      <ArcherRow club_id={club_id} archer={archer} may_change={may_change}/>
    }
  </ul>
  if may_change { <NewArcherForm club_id={club_id}/> }
}

view NewArcherForm(club_id: Text) {
  <form
    class="row inline-form"
    on.submit={
      await Server.squads.add(club_id, form)
      form.reset()
    }
  >
    <div>
      <input
        name="name"
        aria-label="New archer"
        placeholder="Archer's name"
        required
        autocomplete="off"
      />
    </div>
    <button>"Add to squad"</button>
  </form>
}

view ArcherRow(club_id: Text, archer: Archer, may_change: Bool) {
  live verb = if archer.is_retired { "Bring back" } else { "Retire" }
  var is_renaming = false

  <li tabindex="-1">
    if @is_renaming {
      <RenameForm club_id={club_id} archer={archer} on.close={@is_renaming = false}/>
    } else {
      <div class="name" class.muted={archer.is_retired}>{archer.name}</div>
      if archer.is_retired { <span class="badge">"retired"</span> }
      if may_change {
        <button
          class="ghost small"
          aria-label="Rename {archer.name}"
          on.click={@is_renaming = true}
        >
          "Rename"
        </button>
        <button
          class="ghost small"
          aria-label="{@verb} {archer.name}"
          on.click={await Server.squads.set_retired(club_id, archer.id, not archer.is_retired)}
        >
          {@verb}
        </button>
      }
    }
  </li>
}

view RenameForm(club_id: Text, archer: Archer, on.close) {
  var draft = Draft.of(archer.name)

  <form
    class="row inline-form"
    edits={edit @draft}
    key={archer.id}
    on.submit={
      await Server.squads.rename(club_id, archer.id, form)
      await on.close()
    }
  >
    <div><input aria-label="Archer's name" value={edit @draft} required autofocus/></div>
    <button class="primary">"Save"</button>
    <button type="button" on.click={on.close()}>"Cancel"</button>
  </form>
}
