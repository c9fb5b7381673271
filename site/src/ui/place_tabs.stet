// The row of places above the canvas, each with how much of its lawn is just right.
import widgets/tabs
import ../rules/places { Place }
import ./game

pub view PlaceTabs() {
  <tabs.Tabs
    id="places"
    class="place-tabs"
    aria-label="Places"
    items={game.company.sites.map(site => site.place)}
    selected={game.site.place}
    on.select={game.look_at(value)}
  >
    view label(place) { <PlaceLabel place={place}/> }
  </tabs.Tabs>
}

view PlaceLabel(place: Place) {
  lawn = game.company.site(place)?.lawn else return

  {place.title}
  if not lawn.squares.is_empty() {
    <span class="gauge" aria-hidden="true">
      <b style.width="{100 * lawn.survey().right / lawn.squares.size}%"></b>
    </span>
  }
}
