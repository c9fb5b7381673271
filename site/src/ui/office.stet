// The panel beside the canvas, where the company is run from.
import icons { Icon }
import widgets/tabs
import ./lawn_panel { LawnPanel }

pub table Desk | label: Str {
  lawn         | "Lawn"
}

table icon(desk: Desk) -> icons.Drawing { :lawn => icons.sprout }

var desk = Desk.lawn

pub view Office() {
  <aside class="office">
    <tabs.Tabs
      id="desks"
      class="desk-tabs"
      aria-label="Office"
      items={Desk.all}
      selected={@desk}
      on.select={@desk = value}
    >
      view label(item) { <Icon name={icon(item)}/>{item.label} }
    </tabs.Tabs>
    <tabs.Panel id="desks" class="desk" key={@desk}>
      match @desk {
        :lawn => <LawnPanel/>
      }
    </tabs.Panel>
  </aside>
}
