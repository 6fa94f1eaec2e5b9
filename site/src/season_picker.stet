import ../../src/seasons { Seasons }

// `season` is the screen's parameter, so the choice is kept in the address.
pub view SeasonPicker(seasons: Seasons, edit season: Text?) {
  shown = seasons.shown else return

  if seasons.newest_first.size < 2 { return }

  <select class="season-picker" aria-label="Season" value={shown.id} on.change={@season = value}>
    for each_season in seasons.newest_first {
      <option value={each_season.id}>{each_season.name}</option>
    }
  </select>
}
