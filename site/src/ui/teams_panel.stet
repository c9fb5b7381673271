// The board on which households are moved between teams.
import extra/sortable
import ../rules/pigs { Pig, quarrels }
import ../rules/places { Place }
import ../rules/site { Site }
import ./game
import ./order_button { OrderButton }
import ./portrait { Portrait }

// A card is a whole household, so there's nothing to take hold of that would part two companions.
data Card { bond: Int, pigs: List<Pig> }

fn Card.names(self) -> Text { @pigs.map(pig => pig.character.name).join(" & ") }

// The bonds of the cards that have been dragged into some order. The others follow them.
var arranged = List<Int>()

live staff = game.company.staff
live places = game.company.sites.map(site => site.place).sorted_by(place => place == :shed)
live columns = @places.map(place => cards_at(place))

fn cards_at(place: Place) -> List<Card> {
  heads = @staff.team(place).filter(pig => pig.id == pig.bond)
  cards = heads.map(head => Card { bond: head.bond, pigs: @staff.household(head.bond) })
  cards.sorted_by(card => @arranged.find(card.bond) else @arranged.size)
}

fn move_card(move: sortable.Move<Int>) {
  var bonds = @columns.flatten().map(card => card.bond)
  if not game.give(:post(move.id, @places[move.to.list])) { return }
  move.apply(edit bonds, bond => bond)
  @arranged = bonds
}

pub view TeamsPanel() {
  live board = sortable.board(
    @columns,
    card => card.bond,
    card => card.names(),
    flow: :across,
    on.move: move_card(value),
  )

  <p class="muted">"Drag staff from one team to another. Bonded pairs always go together."</p>
  for at, place in @places key place {
    site = game.company.site(place) else continue
    team = @staff.team(place)
    <section class="team" id="team-{place.name}">
      <TeamHeading site={site} size={team.size}/>
      <sortable.Column class="cards" board={@board} index={at} label={place.title}>
        view row(card) { <CardFace card={card}/> }
      </sortable.Column>
      if place != :shed { <Troubles team={team}/> }
    </section>
  }
}

view TeamHeading(site: Site, size: Int) {
  <header>
    <h3>{site.place.title}</h3>
    if site.place == :shed {
      <small>"{size} eating hay"</small>
    } else {
      <small>"{size} of {site.capacity()} places"</small>
      if site.allows_another_pen() {
        <OrderButton
          class="small"
          aria-label="Add a pen at {site.place.title}"
          order={:at(site.place, :buy_pen)}
        >
          "Add a pen"
        </OrderButton>
      }
    }
  </header>
}

view CardFace(card: Card) {
  <div class="face">
    <div class="huddle">
      for pig in card.pigs { <Portrait coat={pig.character.coat}/> }
    </div>
    <strong>{card.names()}</strong>
    <small>{card.pigs.map(pig => "{pig.character.temper.label}").join(", ")}</small>
  </div>
}

view Troubles(team: List<Pig>) {
  for pig in team {
    if pig.mood_in(team) == :lonely {
      <p class="trouble">"{pig.character.name} has no friend here, and won't work."</p>
    }
  }

  for (pig, rivals) in quarrels(team) key pig.id {
    names = rivals.map(rival => rival.character.name).join(", ")
    <p class="trouble">"{pig.character.name} quarrels with {names}, which halves their pace."</p>
  }
}
