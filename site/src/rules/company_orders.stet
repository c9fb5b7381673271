// How a company carries out the player's orders. Their prices and refusals are in orders.stet.
part of company

pub fn Company.carry_out(edit self, order: Order) {
  claim succeeds == (orders.refusal(old self, order) is none)
  claim if fails { identical(self, old self) }
  claim if succeeds {
    @books.cash == old @books.cash - orders.price(old self, order)
  }

  claim order_spec.leaves_the_day_alone(old self, self)
  claim if succeeds { order_spec.stocks_the_loft(order, old self, self) }
  claim if succeeds { order_spec.moves_the_staff(order, old self, self) }
  claim if succeeds { order_spec.tends_the_sites(order, old self, self) }

  // Terms are switched only in winter, and neither to Trial nor from it.
  claim if succeeds and order is :at(place, :renew(terms)) {
    @day() % 28 >= 21
      and terms != :trial
      and every was in old @sites { was.place != place or was.contract.terms != :trial }
  }

  // No order puts the company in debt, or adds to what it owes for food.
  claim @books.cash >= min(old @books.cash, 0)

  if orders.refusal(self, order) is some(reason) { fail reason }
  @books.spend(orders.price(self, order))
  @apply(order)
}

fn Company.apply(edit self, order: Order) {
  proved require orders.obstacle(self, order) is none
  claim @books == old @books
  claim day_spec.keeps_its_commitments(old self, self)
  claim order_spec.leaves_the_day_alone(old self, self)
  claim order_spec.stocks_the_loft(order, old self, self)
  claim order_spec.moves_the_staff(order, old self, self)
  claim order_spec.tends_the_sites(order, old self, self)

  match order {
    :sign(place) => @sites.push(Site(place, @day()))
    :give_up(place) => @end_contracts([place])
    :buy_hay(bales) => @loft += Int(bales) * helpings_a_bale
    :hire(hutch, posting) => {
      applicant = @applicants[hutch].take() else panic("the hutch was checked")
      @hire(applicant.characters, posting)
    }
    :advertise => @advertise()
    :post(bond, posting) => @post(bond, posting)
    :at(place, chore) => for at, edit site in @sites {
      invariant every done in 0..at { order_spec.tends(order, (old @sites)[done], @sites[done]) }

      invariant every later in at..@sites.size { @sites[later] == (old @sites)[later] }

      if site.place == place { chore.apply(edit site) }
    }
  }
}

spec fn Company.has_room(self, place: Place, arrivals: Int) -> Bool {
  any site in @sites {
    site.place == place
      and @staff.pigs.count(pig => pig.posting == place) + arrivals <= site.capacity()
  }
}

fn Company.hire(edit self, newcomers: [Character], posting: Place) {
  proved require @has_room(posting, newcomers.size)
  proved require @staff.pigs.size + newcomers.size <= most_staff

  arrivals = List.filled(newcomers.size, @arrival(posting))
  @staff.hire(newcomers, posting, @day())
  @motions += arrivals
}

fn Company.post(edit self, bond: Int, posting: Place) {
  proved require @has_room(
    posting,
    @staff.pigs.count(pig => pig.bond == bond and pig.posting != posting),
  )

  travelers = @staff.household(bond).map(pig => (pig.id, @whereabouts(pig)))
  @staff.post(bond, posting)
  for (id, origin) in travelers {
    pig = @staff.pigs[id]
    if @whereabouts(pig) != origin {
      @motions[id] = Motion { ..@arrival(posting), bites: @motions[id].bites }
    }
  }
}

// Brings a new applicant to every hutch at the rescue.
fn Company.advertise(edit self) {
  @adverts = Size(@adverts + 1)
  @applicants = rescue.fresh_applicants(@staff.pigs, [@seed, @day(), @adverts])
}
