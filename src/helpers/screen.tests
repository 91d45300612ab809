// What a tab shows. Each list is in the order of the page.
import test_tabs { BrowserTab, css }
import ../board { Status }

pub fn headline(tab: BrowserTab) -> Text { tab.texts(css("h1")).join("") }

// Returns the title of each outage and recovery.
pub fn cards(tab: BrowserTab) -> List<Text> { tab.texts(css(".outage h3 a")) }

// Returns the names of the devices and rooms that the diagram shows with this status.
pub fn drawn(tab: BrowserTab, status: Status) -> List<Text> {
  tab.texts(
    css(".diagram :is(.device[data-status={status.name}] b, .room[data-status={status.name}])")
  )
}

// ## The cards that a selector picks, which is every room's unless one is given

pub const room_cards = ".room-card"
pub const outage_cards = ".outage"  // This includes the recoveries.
pub const recovery_cards = ".recovery"

pub fn room_card(name: Str) -> Text { "{room_cards}[aria-label='{name}']" }

pub fn badges(tab: BrowserTab, card: Str = room_cards) -> List<Text> {
  tab.texts(css("{card} .badge"))
}

pub fn advice(tab: BrowserTab, card: Str = room_cards) -> List<Text> {
  tab.texts(css("{card} .advice"))
}

pub fn news(tab: BrowserTab, card: Str = room_cards) -> List<Text> {
  tab.texts(css("{card} .news .note"))
}

// ## A thread

// Returns who did what, as in "Ann said Room 101 is down".
pub fn deeds(tab: BrowserTab) -> List<Text> { tab.texts(css(".timeline .deed")) }

// Returns what they typed with those.
pub fn notes(tab: BrowserTab) -> List<Text> { tab.texts(css(".timeline .note")) }
