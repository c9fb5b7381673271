// The panel beside the canvas, where the company is run from.
import icons { Icon }
import widgets/tabs
import ../rules/advice { advice }
import ./books_panel { BooksPanel }
import ./clients_panel { ClientsPanel }
import ./game
import ./hire_panel { HirePanel }
import ./lawn_panel { LawnPanel }
import ./portrait { Portrait }
import ./teams_panel { TeamsPanel }
import ./winter_panel { WinterPanel }

pub table Desk | label: Str | icon: icons.Drawing {
  lawn         | "Lawn"     | icons.sprout
  teams        | "Teams"    | icons.users
  hire         | "Hire"     | icons.heart_handshake
  clients      | "Clients"  | icons.mail
  winter       | "Winter"   | icons.snowflake
  books        | "Books"    | icons.book_open
}

var desk = Desk.lawn

pub view Office() {
  <aside class="office">
    <tabs.Tabs
      id="desks"
      class="desk-tabs"
      aria-label="Office"
      items={Desk.all}
      selected={@desk}
      on.select={@desk = value}
    >
      view label(item) {
        <Icon name={item.icon}/>{item.label}
        if item == :clients and not game.company.offers().is_empty() {
          <span class="news" role="img" aria-label="with an offer"></span>
        }
      }
    </tabs.Tabs>
    <tabs.Panel id="desks" class="desk" key={@desk}>
      match @desk {
        :lawn => <LawnPanel/>
        // The board knows its teams by position, so a drag has to end if one of them goes.
        :teams => <TeamsPanel key={game.company.sites.size}/>
        :hire => <HirePanel/>
        :clients => <ClientsPanel on.sign={@desk = :lawn}/>
        :winter => <WinterPanel/>
        :books => <BooksPanel/>
      }
    </tabs.Panel>
    <footer class="foreman">
      <Portrait coat={0}/>
      <p><strong>"Pip, the foreman: "</strong><span id="advice">{advice(game.company)}</span></p>
    </footer>
  </aside>
}
