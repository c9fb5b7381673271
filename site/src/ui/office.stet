// The panel beside the canvas, where the company is run from.
import icons { Icon }
import widgets/tabs
import ./books_panel { BooksPanel }
import ./clients_panel { ClientsPanel }
import ./hire_panel { HirePanel }
import ./lawn_panel { LawnPanel }
import ./teams_panel { TeamsPanel }
import ./winter_panel { WinterPanel }

table Desk | label: Str | icon: icons.Drawing {
  lawn     | "Lawn"     | icons.sprout
  teams    | "Teams"    | icons.users
  hire     | "Hire"     | icons.heart_handshake
  clients  | "Clients"  | icons.mail
  winter   | "Winter"   | icons.snowflake
  books    | "Books"    | icons.book_open
}

var desk = Desk.lawn

pub view Office() {
  <aside class="office">
    <tabs.Tabs
      id="desks"
      class="desk-tabs"
      aria-label="Office"
      items={Desk.all}
      selected={@desk}
      on.select={@desk = value}
    >
      view label(item) {
        <Icon name={item.icon}/>{item.label}
        if item == :clients and not clients_panel.offers.is_empty() {
          <span class="news" role="img" aria-label="with an offer"></span>
        }
      }
    </tabs.Tabs>
    <tabs.Panel id="desks" class="desk" key={@desk}>
      match @desk {
        :lawn => <LawnPanel/>
        :teams => <TeamsPanel/>
        :hire => <HirePanel/>
        :clients => <ClientsPanel on.sign={@desk = :hire}/>
        :winter => <WinterPanel/>
        :books => <BooksPanel/>
      }
    </tabs.Panel>
  </aside>
}
