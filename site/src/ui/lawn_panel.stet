// The contract for the lawn that's on the canvas, and how the work is going.
import ../rules/books { dollars }
import ../rules/grazing { Activity }
import ../rules/orders { shearing_price }
import ../rules/pigs { Mood, Pig }
import ../rules/places
import ../rules/site { Site }
import ./game
import ./portrait { Portrait }
import ./promise { Promise }

pub view LawnPanel() {
  place = game.site.place

  <hgroup>
    <h2>{place.title}</h2>
    <p class="letter">
      if place == :shed {
        {places.letter(place)}
      } else {
        "“{places.letter(place)}” " <cite>{places.client(place)}</cite>
      }
    </p>
  </hgroup>
  if place != :shed {
    <Progress site={game.site}/>
    <Promise site={game.site}/>
  }
  <Crew site={game.site}/>
}

view Progress(site: Site) {
  survey = site.lawn.survey()
  groups = [
    ("right", "just right", survey.right),
    ("short", "too short", survey.short),
    ("long", "too long", survey.long),
    ("tall", "too tall to eat", survey.tall),
  ]

  <section class="progress">
    <p id="terms">
      "Pays "
      <strong>{dollars(site.rate())}</strong>
      " each evening for every square at exactly "
      <strong>"{site.place.wanted} cm"</strong> "."
    </p>
    if game.company.season() == :winter {
      <p id="fee">"Under snow until spring"</p>
    } else {
      <p id="fee">
        "{survey.right.with_noun("square", "squares")} × {dollars(site.rate())} = "
        <strong>{dollars(site.fee())}</strong>
      </p>
      <div class="survey" aria-hidden="true">
        for (name, _, count) in groups key name {
          <b class="is-{name}" style.flex-grow={count}></b>
        }
      </div>
      <ul class="legend">
        for (name, words, count) in groups key name {
          <li><b class="is-{name}"></b>"{count} {words}"</li>
        }
      </ul>
    }
    <p class="muted" id="coverage">
      reached = site.lawn.squares.count(square => site.lawn.is_sheltered(square.spot))
      "{reached} of {site.lawn.squares.size} squares are within reach of shelter."
      if site.inspection is some(last) and last.fee > 0 { " Last paid {dollars(last.fee)}." }
    </p>
    if site.sheared_this_morning > 0 {
      <p id="sheared">
        "The standing order sheared {site.sheared_this_morning.with_noun("square", "squares")} "
        "this morning, for {dollars(site.sheared_this_morning * shearing_price)}."
      </p>
    }
  </section>
}

view Crew(site: Site) {
  live present = game.company.present_at(site.place)

  <section>
    <h3>
      if site.place == :shed { "At home" } else { "On the job" }
    </h3>
    if @present.is_empty() { <p class="muted">{excuse(site)}</p> }
    <ul class="crew">
      for pig in @present {
        mood = if site.place == :shed { Mood.happy } else { pig.mood_in(@present) }
        <li>
          <Portrait coat={pig.character.coat}/>
          <div>
            <strong>{pig.character.name}</strong>
            <small class.upset={mood != :happy}>
              {doing(game.company.motions[pig.id].activity, mood)}
            </small>
          </div>
        </li>
      }
    </ul>
  </section>
}

fn excuse(site: Site) -> Str {
  if site.place == :shed { return "Everyone is out at work." }
  if game.company.season() == :winter { return "The staff spend the winter in the shed." }
  "Nobody works here yet. Hire a team, or send one over from another lawn."
}

table doing(activity: Activity, mood: Mood) -> Str {
  :running             | _           => "Running for it"
  :begging             | _           => "Begging at the door"
  _                    | :lonely     => "Has no friend here"
  _                    | :quarreling => "Quarreling"
  :grazing or :walking | _           => "Busy"
  :waiting             | _           => "Waiting for a friend"
  :resting or :hiding  | _           => "Resting"
}
