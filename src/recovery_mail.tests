import server/scenarios { checkpoint, kill, now, set_peer, start, wait }
import ./main { play }
import ./network
import ./people
import ./helpers/accounts { id_of, invited, signed_in }
import ./helpers/actions {
  post_repair, rename_place, say_all_down, say_down, say_working, stop_call,
}
import ./helpers/answers { all_rooms, mail_count, mails_to, outages }
import ./helpers/sample_school {
  art_studio, biology, first_floor, lab_a, library, load_sample, room_101, room_102, room_103,
  room_104, room_201,
}

with scenarios

test "an author gets one mail for a whole outage, and no more as its rooms come back" {
  play(() => {
    (_, ann, bo) = load_sample()
    (rooms, since) = (all_rooms(ann), checkpoint())
    say_all_down(ann, rooms)
    say_working(bo, room_101)
    for room in [room_201, biology, lab_a, art_studio] { say_working(bo, room) }
    expect mails_to("ann", since) is [links]
      and links.size == 19
      and links == rooms.filter(room => room != room_101)
    expect mail_count(since) == 1
  })
}

test "a second mail has only the rooms that have just started waiting" {
  play(() => {
    (_, ann, bo) = load_sample()
    since = checkpoint()
    say_all_down(ann, [room_101, room_102, room_201, biology])
    say_working(bo, room_101)
    expect mails_to("ann", since) == [[biology, room_102, room_201]]
    say_all_down(ann, [room_201, biology])
    say_working(bo, room_201)
    expect mails_to("ann", since) == [[biology, room_102, room_201], [biology]]
  })
}

test "there's no mail without a recovery" {
  play(() => {
    (_, ann, bo) = load_sample()
    since = checkpoint()
    say_all_down(ann, [room_101, room_201])
    for room in [library, room_101] { say_working(bo, room) }
    expect mail_count(since) == 0
  })
}

test "two authors of one room each get their own mail, without the other's address" {
  play(() => {
    (tom, ann, bo) = load_sample()
    since = checkpoint()
    say_all_down(ann, [room_101, room_102, room_103])
    _ = say_down(bo, room_102)
    say_working(tom, room_101)
    expect mails_to("ann", since) == [[room_102, room_103]]
      and mails_to("bo", since) == [[room_102]]
    for name in ["ann", "bo", "tom"] {
      places = since.places_reached("{name}@example.com")
      expect places.all(place => place == :mail("{name}@example.com"))
    }

    expect since.outgoing_calls("MAIL bo@example.com")[0].body == """
      Room 101 is working again, so the network may be back. Please check again, and say whether it works now in:

      Room 102
      https://app.example/places/9

      """
  })
}

fn shut_out(id: Text, is_disabled: Bool) {
  admin = signed_in("admin")
  if is_disabled {
    admin.send(Server.people.set_disabled(id, true))
  } else {
    admin.send(Server.people.set_role(id, :waiting))
  }
}

test "the sender and anyone who's shut out get no mail, and the relay can't hold up the report" {
  play(() => {
    ((tom, ann, bo), (cy, cy_id)) = (load_sample(), invited("Cy"))
    say_all_down(ann, [room_101, room_102])
    _ = (say_down(bo, room_103), say_down(cy, room_104))
    shut_out(cy_id, each(true, false))
    relay: scenarios.PeerResponse = each(:ok, :down, :stall)
    set_peer("smtp", relay)
    (since, pressed_at) = (checkpoint(), now())
    say_working(ann, room_101)
    expect now() - pressed_at < 500
    expect outages(tom) == ["First floor (waiting): Room 102, Room 103, Room 104"]

    tom.send(Server.people.set_disabled(cy_id, false))
    tom.send(Server.people.let_in(cy_id))
    set_peer("smtp", :ok)
    wait(15m)

    // A relay that stalls has taken the mail without saying so, and is sent the same one again.
    tries = if relay is :stall { 2 } else { 1 }
    expect mails_to("bo", since) == List.filled(tries, [room_103].list())
      and mail_count(since) == tries
    message_ids = since.outgoing_calls("MAIL ").map(sent => sent.header("message-id"))
    expect message_ids.all(id => id != "" and id == message_ids[0])
  })
}

test "a mail that's held up outlasts a restart, unless its author is shut out meanwhile" {
  play(() => {
    (tom, ann, bo) = load_sample()
    say_all_down(ann, [room_101, room_102])
    _ = say_down(bo, room_103)
    set_peer("smtp", :down)
    say_working(tom, room_101)
    wait(1m)
    shut_out(id_of(tom, "ann"), each(true, false))
    kill()
    since = checkpoint()
    set_peer("smtp", :ok)
    start([])
    wait(15m)
    expect mails_to("bo", since) == [[room_103]] and mail_count(since) == 1
  })
}

test "a mail that's held up is dropped once none of its own rooms is waiting" {
  play(() => {
    (tom, ann, bo) = load_sample()
    set_peer("smtp", :down)
    say_all_down(bo, [biology, lab_a])
    say_working(tom, biology)  // Bo's other room goes on waiting.
    serials = [room_101, room_102, room_103].map(room => say_down(ann, room))
    say_working(bo, room_101)
    wait(1m)
    match each("repaired", "working", "still down", "stopped") {
      "repaired" => _ = post_repair(tom, first_floor, serials[2], serials)
      "working" => for room in [room_102, room_103] { say_working(bo, room) }
      "still down" => say_all_down(ann, [room_102, room_103])
      else => tom.send(stop_call(tom))
    }

    since = checkpoint()
    set_peer("smtp", :ok)
    wait(15m)
    expect mails_to("bo", since) == [[lab_a]] and mail_count(since) == 1
  })
}

test "a mail that's held up goes as written while any of its rooms is waiting" {
  play(() => {
    (_, ann, bo) = load_sample()
    say_all_down(ann, [room_101, room_102, room_103])
    set_peer("smtp", :down)
    say_working(bo, room_101)
    wait(1m)
    say_working(bo, each(room_102, room_103))
    since = checkpoint()
    set_peer("smtp", :ok)
    wait(15m)
    expect mails_to("ann", since) == [[room_102, room_103]] and mail_count(since) == 1
  })
}

test "a mail that's held up is given up after three days, though its room is still waiting" {
  (days, count) = each((2, 1), (4, 0))
  play(() => {
    (tom, ann, _) = load_sample()
    set_peer("smtp", :down)
    say_all_down(ann, [room_101, room_102])
    say_working(tom, room_101)
    wait(24h * days)
    since = checkpoint()
    set_peer("smtp", :ok)
    wait(12h)
    expect mails_to("ann", since) == List.filled(count, [room_102].list())
    expect outages(tom) == ["First floor (waiting): Room 102"]
  })
}

test "a room's name can't keep its mail from being sent" {
  play(() => {
    (tom, ann, bo) = load_sample()
    name: network.PlaceName =
      each("Café ☕", ".", "A\r\n.\r\nBcc: x@example.com", "A\rB", "A\u{0}B")
    rename_place(tom, room_102, name)
    since = checkpoint()
    say_all_down(ann, [room_101, room_102])
    say_working(bo, room_101)
    expect mails_to("ann", since) == [[room_102]] and mail_count(since) == 1
  })
}
