// Carries what's proved of a situation's outages over to the cards that are sent to the page.
part of board

spec fn has_serials(serials: [Int], complaints: [grouping.Complaint]) -> Bool {
  every serial: Int {
    serials.has(serial) == situation.has_serial(complaints, serial)
  }
}

spec fn is_card_of(card: Outage, outage: grouping.Outage, tiles: [Tile]) -> Bool {
  card.id == blamed_place(outage)
    and has_serials(card.complaints, outage.complaints)
    and every room: Int {
      lists(card, room)
        == (situation.has_room(outage, room) and any tile in tiles { tile.id == room })
    }
}

proof fn cards_keep_the_rules(
  db: State,
  outages: [grouping.Outage],
  tiles: [Tile],
  cards: [Outage],
) {
  require situation.are_sound(db, outages)
  require every id: Int {
    if db.places.row(id)?.is_removed == false {
      any tile in tiles { tile.id == id }
    }
  }

  require cards.size == outages.size
    and every i in 0..cards.size { is_card_of(cards[i], outages[i], tiles) }
  claim every serial: Int {
    if db.is_valid() and db.live_room(serial) is some(room) {
      cards.count(card => lists(card, room))
        == (if db.waiting_rooms.row(room) is none { 1 } else { 0 })
    }
  }

  claim every card in cards { is_fair(db, card) }
  claim if db.is_valid() {
    every card in cards { are_live_in(db, card.complaints, card.rooms_down) }
  }

  prove every serial: Int {
    if db.is_valid() and db.down_room(serial) is some(room) {
      cards.count(card => lists(card, room)) == 1
    }
  }

  prove every i in 0..cards.size { is_fair(db, cards[i]) } by {
    prove every down in cards[i].rooms_down {
      lists(cards[i], down.id) and situation.has_room(outages[i], down.id)
    }
  }
}

spec fn is_recovery_card_of(card: Recovery, recovery: situation.Recovery, tiles: [Tile]) -> Bool {
  card.id == recovery.device
    and has_serials(card.complaints, recovery.complaints)
    and every room: Int {
      waits_for(card, room)
        == (situation.waits_for(recovery, room) and any tile in tiles { tile.id == room })
    }
}

proof fn recovery_cards_keep_the_rules(
  db: State,
  recoveries: [situation.Recovery],
  tiles: [Tile],
  cards: [Recovery],
) {
  require situation.are_the_recoveries(db, recoveries)
  require every id: Int {
    if db.places.row(id)?.is_removed == false {
      any tile in tiles { tile.id == id }
    }
  }

  require cards.size == recoveries.size and every i in 0..cards.size {
    is_recovery_card_of(cards[i], recoveries[i], tiles)
      and cards[i].position.serial == db.last_serial()
  }

  claim every serial: Int {
    if db.is_valid() and db.live_room(serial) is some(room) {
      cards.count(card => waits_for(card, room))
        == (if db.waiting_rooms.row(room) is none { 0 } else { 1 })
    }
  }

  claim every card in cards { is_current(db, card) }
  claim if db.is_valid() {
    every card in cards { are_live_in(db, card.complaints, card.rooms) }
  }

  prove every i in 0..cards.size { is_current(db, cards[i]) } by {
    prove every waiting in cards[i].rooms {
      waits_for(cards[i], waiting.id) and situation.waits_for(recoveries[i], waiting.id)
    }
  }
}
