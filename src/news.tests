// The technicians' posts that a card shows.
import random
import test_tabs { css, in_row }
import server/scenarios { TestClient, wait }
import ./board
import ./main { play }
import ./posts
import ./reports { Note }
import ./rooms
import ./thread
import ./helpers/actions { keep_rooms, post_repair, say_all_down, say_down, say_working }
import ./helpers/sample_school {
  biology, core_switch, first_floor, load_sample, main_building, room_101, room_102, room_103,
  room_104, room_201, second_floor,
}
import ./helpers/screen { deeds, news, outage_cards, recovery_cards, room_card }

with scenarios, test_tabs

const still_open = "A repair was posted, but this is still open."

test "a repair above a room that's still down doesn't read Repaired, or hide the advice about it" {
  play(() => {
    (tom, ann, bo) = load_sample()
    _ = say_down(ann, room_104)
    say_working(bo, room_103)
    say_all_down(bo, [room_201, biology])
    update = "Socket is dead. Use Room 103 until Friday."
    tom.send(Server.posts.update(room_104, update))
    tom.open_tab("/").click(in_row("Core switch", "Mark repaired"))

    wait(5m)
    for tab in [ann.open_tab("/"), ann.open_tab("/places/{room_104}")] {
      for card in [room_card("Room 104"), outage_cards] {
        expect news(tab, card) == [still_open, update]
        expect tab.texts(css("{card} .news small"))
          == ["Tom on Core switch, 5 minutes ago", "Tom on Room 104, 5 minutes ago"]
      }
    }

    expect news(bo.open_tab("/"), room_card("Room 201")) == ["Repaired."]
    expect deeds(ann.open_tab("/places/{room_104}"))[0] == "Tom repaired Core switch"
  })
}

test "a repair that leaves a complaint open takes the place of an update on its own device" {
  play(() => {
    (tom, ann, _) = load_sample()
    (ticked, _) = (say_down(ann, room_101), say_down(ann, room_102))
    tom.send(Server.posts.update(first_floor, "On my way."))
    _ = post_repair(tom, first_floor, 3, [ticked], "New power supply.")
    tab = ann.open_tab("/")
    for card in [room_card("Room 102"), outage_cards] {
      expect news(tab, card) == ["{still_open} New power supply."]
    }

    expect news(tab, room_card("Room 101")) == ["Repaired. New power supply."]
  })
}

// ## Any run of posts and reports, against a plain model of NOTES.md

table Site | id: Int       | above: List<Int> {
  core     | core_switch   | []
  building | main_building | [core_switch]
  floor    | first_floor   | [core_switch, main_building]
  upstairs | second_floor  | [core_switch, main_building]
  one      | room_101      | [core_switch, main_building, first_floor]
  two      | room_102      | [core_switch, main_building, first_floor]
  three    | room_201      | [core_switch, main_building, second_floor]
}

fn site_of(id: Int) -> Site {
  Site.all.first_where(it => it.id == id) else panic("no such site")
}

type RoomSite = Site where it is :one | :two | :three

type Step =
  | down(RoomSite)
  | working(RoomSite)
  | update(Site)
  | repair(Site, is_ticked: Bool)
  | days_pass

data Posted { site: Site, is_repair: Bool, note: Text, at: Moment }

// A card has an update from `updates_since` on, and a repair from `repairs_since` on.
data Card { site: Site, has_complaint: Bool, updates_since: Moment, repairs_since: Moment }

fn Card.words(self, all: [Posted]) -> List<Text> {
  var words = List<Text>(), later_repairs = List<Site>()
  for post in all.reversed() {
    if post.site != @site and not @site.above.has(post.site.id) { continue }
    if not post.is_repair {
      is_kept = later_repairs.all(it => @has_complaint and post.site.above.has(it.id))
      if is_kept and post.at >= @updates_since { words.push(post.note) }
      break
    }

    if later_repairs.is_empty() and post.at >= @repairs_since {
      words.push("{if @has_complaint { still_open } else { "Repaired." }} {post.note}")
    }

    later_repairs.push(post.site)
  }

  words
}

// situation.tests checks which cards there are, so this goes by the server's.
fn check_cards(ann: TestClient, all: [Posted]) {
  (shown, tab) = (ann.send(Server.board.overview()), ann.open_tab("/"))
  outages = shown.outages.map(it => (it.id, it.since))
  recoveries = shown.recoveries.map(it => (it.id, it.since))
  for (kind, cards) in [
    (".outage:not(.recovery)", copy outages),
    (recovery_cards, copy recoveries),
  ] {
    for (id, since) in cards {
      card = Card {
        site: site_of(id),
        has_complaint: true,
        updates_since: since,
        repairs_since: since,
      }

      expect news(tab, "{kind}:has(h3 a[href='/places/{id}'])") == card.words(all)
    }
  }

  week_ago = Clock.now() - 168h
  for room in ann.send(Server.rooms.mine()) {
    causes = if room.status is :check_again { recoveries } else { outages }
    began = causes.first_where(it => it.0 == room.cause?.place.id)?.1 else week_ago
    card = Card {
      site: site_of(room.id),
      has_complaint: room.status is :down | :check_again,
      updates_since: min(began, week_ago),
      repairs_since: began,
    }

    expect news(tab, room_card(room.name)) == card.words(all)
  }

  tab.close()
}

fn play_steps(steps: [Step]) {
  play(() => {
    (tom, ann, _) = load_sample()
    keep_rooms(ann, [room_101, room_102, room_201])
    var all = List<Posted>()
    for turn, step in steps {
      (note, at) = (Note("Post {turn}."), Clock.now())
      match step {
        :down(room) => _ = say_down(ann, room.id)
        :working(room) => say_working(ann, room.id)
        :update(site) => {
          tom.send(Server.posts.update(site.id, note))
          all.push(Posted { site, is_repair: false, note, at })
        }
        :repair(site, is_ticked) => {
          thread = tom.send(Server.thread.of(site.id, none))
          ticked = thread.complaints.filter(_ => is_ticked).map(it => it.serial)
          _ = tom.send(Server.posts.repair(site.id, thread.position, ticked, note))
          all.push(Posted { site, is_repair: true, note, at })
        }
        :days_pass => wait(100h)
      }

      wait(1s)
      check_cards(ann, all)
    }
  })
}

test "every card has the right posts in the right words, whatever is posted or reported" {
  set_time_limit(10m)
  var dice = random.new(each(1..=8))
  play_steps(List.filled_by(40, turn => {
    (site, room) = (Site.all[dice.below(7)], RoomSite(Site.all[4 + dice.below(3)]))
    match (turn % 12, dice.below(12)) {
      (11, _) => :days_pass
      (_, 0..=2) => :down(room)
      (_, 3) => :working(room)
      (_, 4..=7) => :update(site)
      else => :repair(site, dice.below(4) == 0)
    }
  }))
}
