// The notices that come with an evening or a morning.
import widgets/toasts
import ../rules/calendar { Season }
import ../rules/company { Company }
import ./promise

pub fn announce_reviews(company: Company) {
  reviewed = company.clients().filter(client => client.has_review_on(company.day()))
  pleased = reviewed.filter(client => client.missing() == 0).map(client => client.place.title)
  if not pleased.is_empty() {
    news = "{company.season().label}'s promise was kept at {pleased.join(", ")}."
    toasts.show(news, kind: :success, duration: 8s)
  }

  for client in reviewed.filter(client => client.missing() > 0) {
    news = "{client.place.title} has complained. {promise.shortfall(client)}"
    toasts.show(news, kind: :warning, duration: 12s)
  }
}

// Only those who hadn't heard of the company at its old reputation are news.
pub fn announce_offers(company: Company, old_reputation: Int) {
  for place in company.offers() {
    if place.reputation > old_reputation {
      toasts.show("{place.title} would like to hire you.", kind: :success)
    }
  }
}

pub fn greet(season: Season) { toasts.show(greeting(season), duration: 8s) }

table greeting(season: Season) -> Str {
  :spring => "The thaw! Every lawn starts afresh, and every team is back at work."
  :summer => "Summer. The grass is at its fastest, and hay is at its cheapest."
  :autumn => "Autumn. There's one week of fees left before the snow."
  :winter => "Winter. The lawns are asleep, and the staff are not."
}
