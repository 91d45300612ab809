import calls { Edit }
import random
import tasks
import test_tabs { css }
import unicode
import server/scenarios { TestClient, checkpoint, kill, start, wait }
import server/two_worlds
import ./account { UserName }
import ./main { play }
import ./network { PlaceName }
import ./people
import ./roles { Role }
import ./sample
import ./helpers/accounts { accept, id_of, invite, invited, joined_as, signed_in }
import ./helpers/actions { new_device, remove_branch, rename_place, say_down }
import ./helpers/presses { pause }
import ./helpers/sample_school { load_sample, room_101 }
import ./helpers/screen { deeds }

with scenarios

const taken = "That name is taken."

fn own_name(client: TestClient) -> UserName { copy client.send(Server.account.me()).name }

fn rename(client: TestClient, name: UserName) {
  saved = client.send(Server.account.rename(Edit.of(own_name(client), name)))
  expect saved == name
}

test "a teacher can't take a technician's name, but can change the case of her own" with test_tabs {
  play(() => {
    (tom, ann, _) = load_sample()
    _ = say_down(ann, room_101)
    tab = ann.open_tab("/account")
    tab.type("Your name", " tom ")
    tab.click("Change name")
    expect deeds(tom.open_tab("/places/{room_101}")) == ["Ann said Room 101 is down"]
    expect tab.is_visible(taken) and tab.value("Your name") == " tom "

    pause()
    tab.type("Your name", "ANN")
    tab.click("Change name")
    expect tab.texts(css(".own-name")) == ["ANN"] and not tab.is_visible(taken)
  })
}

test "nobody can take a name by adding a character that doesn't show" {
  play(() => {
    (_, _, bo) = load_sample()
    for unseen in ["\u{fff9}", "\u{2800}", "\u{1}", "\u{7f}"] {
      expect rename(bo, UserName("Tom{unseen}")) fails e and e.message == taken
    }

    rename(bo, "Tom.")
  })
}

test "an invitation in a name that's taken is refused, and sends no mail" with test_tabs {
  play(() => {
    (tom, _, _) = load_sample()
    if each(false, true) { tom.send(Server.people.set_disabled(id_of(tom, "bo"), true)) }
    (tab, since) = (tom.open_tab("/people"), checkpoint())
    tab.click("Invite someone")
    tab.type("Their name", "Bo")
    tab.type("Their email", "new@example.com")
    tab.click("Invite")
    wait(1m)
    expect since.outgoing_calls("MAIL").is_empty() and tab.is_visible(taken)
    expect tom.send(Server.people.list()).size == 4
  })
}

test "someone can be invited twice, and their name is held until that's withdrawn" {
  play(() => {
    (tom, ann, _) = load_sample()
    links = [1, 2].map(_ => invite(tom, "Cy", :teacher))
    expect links[0] != links[1]
    expect rename(ann, "Cy") fails e and e.message == taken
    tom.send(Server.people.withdraw(id_of(tom, "cy")))
    rename(ann, "Cy")
  })
}

test "strangers may join under any name, and are numbered when they're let in" with test_tabs {
  play(() => {
    (tom, _, _) = load_sample()
    strangers = ["one", "two"].map(mailbox => joined_as("Tom", mailbox))
    expect strangers.map(it => own_name(it)) == ["Tom", "Tom"]
    tom.open_tab("/people").click("Let one@example.com in")
    signed_in("admin").send(Server.people.set_role(id_of(tom, "two"), :teacher))
    expect strangers.map(it => own_name(it)) == ["Tom 2", "Tom 3"] and own_name(tom) == "Tom"
    expect strangers[0].open_tab("/").texts(css(".own-name")) == ["Tom 2"]
  })
}

test "someone who is set back to waiting keeps their name, and can't take another's" {
  play(() => {
    (tom, ann, bo) = load_sample()
    if each(true, false) { _ = say_down(bo, room_101) }
    signed_in("admin").send(Server.people.set_role(id_of(tom, "bo"), :waiting))
    expect rename(bo, "Tom") fails e and e.message == taken
    expect rename(ann, "Bo") fails e and e.message == taken
    tom.send(Server.people.let_in(id_of(tom, "bo")))
    expect own_name(bo) == "Bo"
  })
}

test "a name is shortened to make room for its number" {
  play(() => {
    (admin, long) = (signed_in("admin"), "é".repeat(97) + " ab")
    for number in 1..=10 {
      stranger = joined_as(UserName(long), "n{number}")
      admin.send(Server.people.let_in(id_of(admin, "n{number}")))
      expect own_name(stranger) == if number == 1 { long } else { "{"é".repeat(97)} {number}" }
    }
  })
}

test "an admin who's added at start-up gets a name that's free" {
  play(() => {
    start(["ADMIN_EMAIL=second@example.com"])
    rename(signed_in("admin"), "Ms Okafor")
    start(["ADMIN_EMAIL=third@example.com"])
    names = ["admin", "second", "third"].map(mailbox => own_name(signed_in(mailbox)))
    expect names == ["Ms Okafor", "Admin 2", "Admin"]
  })
}

test "a stranger can't tell which names are held" {
  set_time_limit(5m)
  two_worlds.run(play, worlds => {
    (admin, stranger, _) = (signed_in("admin"), joined_as("Sam", "sam"), invited("Ann"))
    _ = worlds.secretly_either(
      owner: admin,
      outsiders: [copy stranger],
      () => admin.post_call(Server.people.invite("Tom", "new@example.com", :teacher)),
      () => admin.post_call(Server.people.invite("Tim", "new@example.com", :teacher)),
    )
    rename(stranger, "Tom")
    expect stranger.send(Server.sample.load()) fails _
  })
}

test "when a rename, an invitation and a newcomer race for a name, just one gets it" {
  play(() => simulate(only: [], () => {
    (admin, (ann, _), _) = (signed_in("admin"), invited("Ann"), joined_as("Cy", "stranger"))
    stranger_id = id_of(admin, "stranger")
    refusals = tasks.map_index(
      3,
      i => {
        match i {
          0 => rename(ann, "Cy")
          // The helper `invite` takes a checkpoint first, and so would never win.
          1 => admin.send(Server.people.invite("Cy", "cy@example.com", :teacher))
          else => admin.send(Server.people.let_in(stranger_id))
        }

        ""
      } catch e {
        e.message
      },
    )

    names = admin.send(Server.people.list()).map(it => it.name).filter(it => it.starts_with("Cy"))
    if refusals == [taken, taken, ""] {
      expect names == ["Cy"]
    } else {
      expect refusals.sorted() == ["", "", taken] and names.sorted() == ["Cy", "Cy 2"]
    }
  }))
}

// The ranges are written out from Unicode's charts, and don't come from the code's library.
test "every character that doesn't show counts for nothing, and every letter, digit or sign counts" {
  for code in 0..=0x10ffff {
    c = Char.of(code) else continue
    is_unseen = code is 0..=0x20 | 0x7f..=0xa0 | 0xad | 0x115f | 0x1160 | 0x2000..=0x200f
      | 0x2028..=0x202f | 0x205f..=0x206f | 0x2800 | 0x3000 | 0x3164 | 0xfe00..=0xfe0f | 0xfeff
      | 0xffa0 | 0xfff9..=0xfffb | 0xe0000..=0xe0fff
    if is_unseen
        or unicode.is_letter(c)
        or unicode.is_digit(c)
        or unicode.is_punctuation_or_symbol(c) {
      expect (code, key("To{c}m") == key("Tom")) == (code, is_unseen)
    }
  }
}

// ## Any run of changes to accounts, against a plain model of NOTES.md

// Two names are the same if they have the same `letters`, which are worked out by hand.
table Spelling | typed: Str            | letters: Str {
  tom          | "Tom"                 | "tom"
  shouted      | " TOM "               | "tom"
  hidden_gap   | "T\u{200b}om"         | "tom"
  controlled   | "\u{1}Tom\u{7f}"      | "tom"
  annotated    | "To\u{fffa}m\u{2800}" | "tom"
  dotted       | "Tom."                | "tom."
  second       | "Tom 2"               | "tom2"
  third        | "tom  3"              | "tom3"
  two_words    | "Zoë Lee"             | "zoëlee"
  odd_space    | "ZOË\u{a0}\tlee"      | "zoëlee"
  no_space     | "Zoe\u{308}Lee"       | "zoëlee"
  no_accent    | "Zoe Lee"             | "zoelee"
  admin        | "admin"               | "admin"
}

type Mailbox = a | b | c | d | e | f

type Action =
  | join(Spelling)
  | invite(Spelling, role: Role, is_accepted: Bool)
  | rename(Spelling)
  | let_in
  | set_role(Role)
  | set_disabled(Bool)
  | withdraw
  | restart

data Account {
  name: Text,
  letters: Text,
  holds_name: Bool = false,
  is_invited: Bool = false,
  is_disabled: Bool = false,
}

type Model { accounts: Map<Text, Account> = Map() }

fn Model.is_taken(self, letters: Str, asker: Str) -> Bool {
  letters == "admin"
    or @accounts.any((mailbox, it) => mailbox != asker and it.holds_name and it.letters == letters)
}

fn Model.let_in(edit self, mailbox: Str, was: Account) {
  if was.holds_name { return }
  var now = Account { ..was, holds_name: true }, number = 2
  while @is_taken(now.letters, mailbox) {
    now.name = "{was.name.trim()} {number}"
    now.letters = "{was.letters}{number}"
    number += 1
  }

  @accounts[mailbox] = now
}

fn Model.act(edit self, admin: TestClient, mailbox: Str, action: Action) {
  found = copy @accounts.get(mailbox)
  match (action, found) {
    (:join(spelling), none) => {
      _ = joined_as(UserName(spelling.typed), mailbox)
      @accounts[mailbox] = Account { name: spelling.typed, letters: spelling.letters }
    }
    (:invite(spelling, role, is_accepted), _) => {
      if found is some(was) and (was.is_disabled or not was.is_invited) { return }
      @invite(admin, mailbox, spelling, role, is_accepted)
    }
    (:rename(spelling), some(was)) if not was.is_invited and not was.is_disabled => {
      (client, name) = (signed_in(mailbox), UserName(spelling.typed))
      if was.holds_name and @is_taken(spelling.letters, mailbox) {
        expect rename(client, name) fails e and e.message == taken
      } else {
        rename(client, name)
        @accounts[mailbox] = Account { ..was, name, letters: spelling.letters }
      }
    }
    (:let_in, some(was)) => {
      admin.send(Server.people.let_in(id_of(admin, mailbox)))
      @let_in(mailbox, was)
    }
    (:set_role(role), some(was)) => {
      admin.send(Server.people.set_role(id_of(admin, mailbox), role))
      if role is not :waiting { @let_in(mailbox, was) }
    }
    (:set_disabled(is_disabled), some(was)) => {
      admin.send(Server.people.set_disabled(id_of(admin, mailbox), is_disabled))
      @accounts[mailbox] = Account { ..was, is_disabled }
    }
    (:withdraw, some(was)) if was.is_invited => {
      admin.send(Server.people.withdraw(id_of(admin, mailbox)))
      _ = @accounts.swap_remove(mailbox)
    }
    (:restart, _) => {
      kill()
      start([])
    }
    else => {}
  }
}

fn Model.invite(
  edit self,
  admin: TestClient,
  mailbox: Str,
  spelling: Spelling,
  role: Role,
  is_accepted: Bool,
) {
  name = UserName(spelling.typed)
  if @is_taken(spelling.letters, mailbox) {
    expect invite(admin, name, role, mailbox: Text(mailbox)) fails e and e.message == taken
    return
  }

  code = invite(admin, name, role, mailbox: Text(mailbox))
  if is_accepted { expect accept(code) }
  @accounts[mailbox] = Account {
    name,
    letters: spelling.letters,
    holds_name: true,
    is_invited: not is_accepted,
  }
}

fn play_steps(steps: [(Mailbox, Action)]) {
  play(() => {
    admin = signed_in("admin")
    var model = Model {}
    for (mailbox, action) in steps {
      model.act(admin, mailbox.name, action)
      listed = admin.send(Server.people.list()).map(it => "{it.email}: {it.name}")
      others = model.accounts.map((owner, it) => "{owner}@example.com: {it.name}")
      expect listed.sorted() == (others + ["admin@example.com: Admin"]).sorted()
    }
  })
}

test "names stay apart through any changes to accounts" (steps: List<(Mailbox, Action)>) {
  set_time_limit(5m)
  play_steps(steps)
}

// Generated runs are short, and seldom get as far as a third person with the same name.
test "names stay apart through a long run of them" {
  set_time_limit(5m)
  var dice = random.new(each(1..=12))
  play_steps(List.filled_by(50, _ => {
    spelling = Spelling.all[dice.below(Spelling.all.size)]
    role = Role.all[dice.below(Role.all.size)]
    action: Action = match dice.below(16) {
      0..=2 => :join(spelling)
      3 | 4 => :invite(spelling, role, dice.below(2) == 0)
      5..=8 => :rename(spelling)
      9 => :let_in
      10 | 11 => :set_role(role)
      12 => :set_disabled(dice.below(2) == 0)
      13 | 14 => :withdraw
      else => :restart
    }

    (Mailbox.all[dice.below(Mailbox.all.size)], action)
  }))
}

// ## The names of devices and rooms, which are compared in the same way

type PlaceAction = add_room | add_device | rename | remove

test "places' names stay apart through any changes to the network" {
  set_time_limit(5m)
  var dice = random.new(each(1..=6))
  play(() => {
    admin = signed_in("admin")
    core = new_device(admin, "Core", none)
    var places = Map<Int, Spelling>(), next_id = core + 1
    for _ in 0..60 {
      (spelling, action) =
        (Spelling.all[dice.below(Spelling.all.size)], PlaceAction.all[dice.below(4)])
      is_new = action is :add_room | :add_device
      id = if is_new {
        next_id
      } else {
        places.keys().get(dice.below(max(places.size, 1))) else continue
      }

      if action is :remove {
        remove_branch(admin, id)
        _ = places.swap_remove(id)
        continue
      }

      name = PlaceName(spelling.typed)
      is_taken = places.any((other, it) => other != id and it.letters == spelling.letters)
      refusal = {
        match action {
          :add_room => admin.send(Server.network.add_rooms(core, name))
          :add_device => _ = new_device(admin, name, core)
          else => rename_place(admin, id, name)
        }

        ""
      } catch e {
        e.message
      }

      expect if is_taken { refusal.starts_with("There's already a ") } else { refusal == "" }
      if is_taken { continue }
      places[id] = spelling
      if is_new { next_id += 1 }
    }
  })
}
