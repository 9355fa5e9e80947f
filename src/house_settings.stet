// The names of the house and its flats, and its time zone.
import calls { Edit }
import tzdata
import server/backend { Staff, Tx, User }
import ../share/house { House }
import ./access
import ./state { State }

export query details(user: User, db: State) -> House {
  claim succeeds == access.is_in_house(db, user)

  _ = access.viewer(db, user)
  db.house
}

export query time_zones(_: Staff) -> List<Text> { tzdata.names() }

// allow(mass-assignment): every field of a House is the landlord's to set.
export mutation update(landlord: Staff, edit db: State, edit tx: Tx, change: Edit<House>) -> House {
  edited = change.over(db.house)
  if tzdata.load(edited.time_zone) is none {
    fail calls.invalid("Choose a time zone from the list.", field: "time_zone")
  }

  // Offers are saved as instants, so another zone would show them at hours that nobody offered.
  viewer = access.as_landlord(landlord)
  has_offers = viewer.flats().any(flat => {
    access.offers(db, viewer, flat).any(offer => tx.now < offer.period.end)
  })

  // A visit may have hours that are held for it alone.
  has_visits = not db.standing_visits(tx.now).is_empty()
  if (has_offers or has_visits) and edited.time_zone != db.house.time_zone {
    fail calls.invalid(
      "The time zone can't change while tenants have times on offer.",
      field: "time_zone",
    )
  }

  if edited.time_zone != db.house.time_zone and db.has_asked_time_to_come(tx.now) {
    fail calls.invalid(
      "The time zone can't change while a time that you've asked about is to come.",
      field: "time_zone",
    )
  }

  db.house = edited
  db.house
}
