// Carries what's proved of a situation's outages over to the cards that are sent to the page.
part of board

spec fn is_card_of(card: Outage, outage: grouping.Outage, tiles: [Tile]) -> Bool {
  card.id == blamed_place(outage) and every room: Int {
    lists(card, room)
      == (situation.has_room(outage, room) and any tile in tiles { tile.id == room })
  }
}

proof fn cards_keep_the_rules(
  db: State,
  outages: [grouping.Outage],
  tiles: [Tile],
  cards: [Outage],
) {
  require situation.are_sound(db, outages)
  require every id: Int {
    if db.places.row(id)?.is_removed == false {
      any tile in tiles { tile.id == id }
    }
  }

  require cards.size == outages.size
    and every i in 0..cards.size { is_card_of(cards[i], outages[i], tiles) }
  claim if db.is_valid() { has_each_complaint_once(db, cards) }
  claim every card in cards { is_fair(db, card) }

  prove every serial: Int {
    if db.is_valid() and db.live_room(serial) is some(room) {
      cards.count(card => lists(card, room)) == 1
    }
  }

  prove every i in 0..cards.size { is_fair(db, cards[i]) } by {
    prove every down in cards[i].rooms_down {
      lists(cards[i], down.id) and situation.has_room(outages[i], down.id)
    }
  }
}
