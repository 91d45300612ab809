// This plays random days against the real server. After each step it holds the board, the room
// cards and a thread to a plain model of the brief and NOTES.md, which shares no code with them.
import random
import server/scenarios { TestClient, kill, power_loss, start }
import ./board
import ./log { Position }
import ./main { play }
import ./network
import ./posts
import ./recovery
import ./reports
import ./rooms
import ./thread
import ./helpers/accounts { teacher }
import ./helpers/actions {
  move, new_device, post_repair, remove_branch, say_down, say_working, take_back,
}
import ./helpers/answers { on_card }
import ./helpers/small_school { annex, build_school, core, east, west }

// Chooses among the rooms, devices or complaints that there are when its step is played.
type Pick = Int where 0 <= it < 60

fn pick(ids: [Int], choice: Pick) -> Int? {
  if ids.is_empty() { none } else { ids[choice % ids.size] }
}

type Step =
  | down(room: Pick, is_tom: Bool)
  | working(room: Pick)
  | come_back(complaint: Pick)  // This says that a complaint's room works.
  | press_working(room: Pick)   // This one is held up, until it's picked to arrive.
  | arrive(press: Pick)
  | withdraw(complaint: Pick)
  | load_screen
  | stop_waiting(card: Pick)   // This is pressed on a card from when the screen was loaded.
  | mark_repaired(card: Pick)  // So is this.
  | update(place: Pick)
  | repair(place: Pick, unticked: Pick?)
  | add_device(parent: Pick?)
  | add_room(device: Pick)
  | move(place: Pick, to: Pick?)
  | remove(place: Pick)
  | restart(is_power_cut: Bool)

// ## The model

data Node { parent: Int?, is_room: Bool = false, is_removed: Bool = false }

data Said {
  serial: Int,
  room: Int,
  is_tom: Bool = false,
  through: List<Int> = [],
  waits_at: Int? = none,
}

data Mended { complaint: Said, place: Int }
data Card { place: Int, complaints: List<Int> }
data Press { room: Int, log_size: Int, card: List<Position> }

type Model {
  // Each place, from id 1, starting with those that `build_school` records.
  nodes: List<Node> = [none, some(core), some(core), some(west)].map(parent => Node { parent })
    + [core, west, west, east, annex].map(parent => Node { parent, is_room: true }),
  log: List<Int> = [],  // the place that each entry is about, from serial 1
  live: List<Said> = [],
  repaired: List<Mended> = [],  // the complaints that repairs have closed, and what was repaired
  working: List<Said> = [],
  began_by: Map<Int, Int> = Map(),  // the report that began each device's latest recovery
  held_up: List<Press> = [],
  screen: Int = 0,
  cards: List<board.Recovery> = [],  // the recoveries on that screen
  on_cards: List<Int> = [],          // the complaints on those that have been waiting ever since
  repairable: List<Card> = [],       // every card on that screen
}

fn Model.places(self) -> List<Int> {
  List.filled_by(@nodes.size, at => at + 1).filter(id => not @nodes[id - 1].is_removed)
}

fn Model.rooms(self) -> List<Int> { @places().filter(id => @nodes[id - 1].is_room) }
fn Model.devices(self) -> List<Int> { @places().filter(id => not @nodes[id - 1].is_room) }

// From the place itself up to the top.
fn Model.route(self, id: Int) -> List<Int> {
  var route: List<Int> = [id]
  while @nodes[route[route.size - 1] - 1].parent is some(parent) { route.push(parent) }
  route
}

fn Model.down(self) -> List<Said> { @live.filter(it => it.waits_at is none) }
fn Model.waiting_at(self, device: Int) -> List<Said> { @live.filter(it => it.waits_at == device) }

fn Model.has_worked_since(self, device: Int, serial: Int) -> Bool {
  @working.any(it => it.serial > serial and it.through.any(id => @route(id).has(device)))
}

fn Model.explains(self, device: Int, complaint: Said) -> Bool {
  @route(complaint.room).has(device) and not @has_worked_since(device, complaint.serial)
}

// Trying every set of devices doubles in cost with each one.
const most_devices = 8

// A room that has to have an outage of its own needs no device for its newer complaints either.
fn Model.fewest_devices(self) -> Int {
  devices = @devices()
  unexplained = @down().filter(it => not devices.any(device => @explains(device, it)))
  explained = @down().filter(it => not unexplained.any(other => other.room == it.room))
  suspects = explained.map(it => devices.filter(device => @explains(device, it)))
  var sets: List<List<Int>> = [[]]
  for device in devices { sets = sets + sets.map(set => set + [device]) }
  enough = sets.filter(set => suspects.all(some_of => some_of.any(device => set.has(device))))
  enough.map(set => set.size).min() else panic("all of them are enough")
}

// ## Taking a step, on both the server and the model

fn Model.post(edit self, place: Int) -> Int {
  @log.push(place)
  @log.size
}

// Returns none if there's nothing for the step to pick.
fn Model.play_step(edit self, step: Step, tom: TestClient, ann: TestClient) -> ()? {
  match step {
    :down(choice, is_tom) => {
      room = try pick(@rooms(), choice)
      serial = @post(room)
      expect say_down(if is_tom { tom } else { ann }, room) == serial
      @live.retain(it => it.room != room or it.is_tom != is_tom)
      for edit said in @live {
        if said.room == room { said.waits_at = none }
      }

      @live.push(Said { serial, room, is_tom })
    }
    :working(choice) | :come_back(choice) => {
      room = try pick(if step is :working(_) { @rooms() } else { @live.map(it => it.room) }, choice)
      before = ann.send(Server.board.overview())
      say_working(ann, room)
      @accept_working(before, room)
    }
    :press_working(choice) => {
      room = try pick(@rooms(), choice)
      @held_up.push(Press { room, log_size: @log.size, card: on_card(ann, room) })
    }
    :arrive(choice) => {
      press = @held_up.remove(try pick(List.filled_by(@held_up.size, at => at), choice))
      @arrive(ann, press)
    }
    :withdraw(choice) => {
      said = @live.remove(try pick(List.filled_by(@live.size, at => at), choice))
      take_back(if said.is_tom { tom } else { ann }, said.serial)
      _ = @post(said.room)
    }
    :load_screen => {
      @screen = @log.size
      shown = tom.send(Server.board.overview())
      @cards = shown.recoveries
      @repairable = shown.outages.map(it => Card { place: it.id, complaints: it.complaints })
        + shown.recoveries.map(it => Card { place: it.id, complaints: it.complaints })
      @on_cards = @live.filter(it => it.waits_at is not none).map(it => it.serial)
    }
    :stop_waiting(choice) => {
      card = copy @cards[try pick(List.filled_by(@cards.size, at => at), choice)]
      @stop_waiting(tom, card)
    }
    :mark_repaired(choice) => {
      card = copy @repairable[try pick(List.filled_by(@repairable.size, at => at), choice)]
      @mark_repaired(tom, card)
    }
    :update(choice) => {
      place = try pick(@places(), choice)
      tom.send(Server.posts.update(place, "On my way"))
      _ = @post(place)
    }
    :repair(choice, unticked) => @repair(tom, try pick(@places(), choice), unticked)
    :add_device(choice) => if @devices().size < most_devices {
      parent = @pick_parent(choice)
      @nodes.push(Node { parent })
      expect new_device(tom, "Switch {@nodes.size}", parent) == @nodes.size
    }
    :add_room(choice) => {
      parent = try pick(@devices(), choice)
      @nodes.push(Node { parent, is_room: true })
      tom.send(Server.network.add_rooms(parent, "Class {@nodes.size}"))
    }
    :move(choice, to) => @move(tom, try pick(@places(), choice), @pick_parent(to))
    :remove(choice) => @remove(tom, try pick(@places(), choice))
    :restart(is_power_cut) => {
      if is_power_cut { power_loss() } else { kill() }
      start([])
    }
  }

  waiting = @live.filter(it => it.waits_at is not none).map(it => it.serial)
  @on_cards.retain(serial => waiting.has(serial))
  some(())
}

// The model doesn't choose what to blame, so it goes by the board, which it has just checked.
fn Model.accept_working(edit self, before: board.Board, room: Int) {
  @live.retain(it => it.room != room)
  serial = @post(room)
  @working.push(Said { serial, room, through: @route(room) })

  outage = before.outages.first_where(it => ids(it.rooms_down).has(room)) else return
  if outage.kind is :room { return }
  if @waiting_at(outage.id).is_empty() { @began_by[outage.id] = serial }
  for edit said in @live {
    if ids(outage.rooms_down).has(said.room) { said.waits_at = outage.id }
  }
}

fn Model.arrive(edit self, ann: TestClient, press: Press) {
  call = Server.reports.working(press.room, press.card, "")
  if not @rooms().has(press.room) {
    expect ann.send(call) fails e and e.kind is :not_found
  } else if @live.any(it => it.room == press.room and it.serial > press.log_size) {
    expect ann.send(call) fails e and e.message.contains("has just been reported down")
  } else {
    before = ann.send(Server.board.overview())
    ann.send(call)
    @accept_working(before, press.room)
  }
}

fn Model.stop_waiting(edit self, tom: TestClient, card: board.Recovery) {
  call = Server.recovery.stop_waiting(card.id, card.position)
  freed = @waiting_at(card.id).map(it => it.serial).filter(serial => @on_cards.has(serial))
  if freed.is_empty() {
    expect tom.send(call) fails e
      and e.kind == if @places().has(card.id) { :invalid } else { :not_found }
    return
  }

  tom.send(call)
  _ = @post(card.id)
  for edit said in @live {
    if freed.has(said.serial) { said.waits_at = none }
  }
}

fn Model.pick_parent(self, choice: Pick?) -> Int? { pick(@devices(), try choice) }

// This asks to close far too much: every serial there has been, whatever it was and wherever.
fn Model.repair(edit self, tom: TestClient, place: Int, unticked: Pick?) {
  spared = if unticked is some(choice) { pick(@live.map(it => it.serial), choice) } else { none }
  chosen = List.filled_by(@log.size + 2, serial => serial).filter(serial => serial != spared)
  left =
    @live.filter(it => it.serial > @screen or it.serial == spared or not @route(it.room).has(place))
  @close_all_but(left, tom, place, chosen)
}

// `check_board` has held the card's complaints to the model. Some may have ended or moved since.
fn Model.mark_repaired(edit self, tom: TestClient, card: Card) {
  if not @places().has(card.place) {
    expect post_repair(tom, card.place, @screen, card.complaints) fails e and e.kind is :not_found
    return
  }

  left =
    @live.filter(it => not card.complaints.has(it.serial) or not @route(it.room).has(card.place))
  @close_all_but(left, tom, card.place, card.complaints)
}

fn Model.close_all_but(
  edit self,
  left: List<Said>,
  tom: TestClient,
  place: Int,
  chosen: List<Int>,
) {
  expect post_repair(tom, place, @screen, chosen) == @live.size - left.size
  @repaired.extend(@live
    .filter(it => not left.has(it))
    .map(complaint => Mended { complaint, place }))
  @live = left
  _ = @post(place)
}

fn Model.move(edit self, tom: TestClient, id: Int, to: Int?) {
  if (if to is some(parent) { @route(parent).has(id) } else { @nodes[id - 1].is_room }) {
    expect move(tom, id, to) fails e and e.kind is :invalid
    return
  }

  move(tom, id, to)
  @nodes[id - 1].parent = to
  for at in 0..@live.size {
    if @live[at].waits_at is some(device) and not @route(@live[at].room).has(device) {
      @live[at].waits_at = none
    }
  }
}

fn Model.remove(edit self, tom: TestClient, id: Int) {
  if @live.any(it => @route(it.room).has(id)) {
    expect remove_branch(tom, id) fails e and e.message.contains("has an open complaint")
    return
  }

  remove_branch(tom, id)
  for gone in @places().filter(it => @route(it).has(id)) { @nodes[gone - 1].is_removed = true }
}

// ## What the server has to show

fn ids(links: [board.Link]) -> List<Int> { links.map(it => it.id).sorted() }

fn Model.complaints_in(self, outage: board.Outage) -> List<Said> {
  @live.filter(it => ids(outage.rooms_down).has(it.room))
}

// The lowest place that's blamed, at or above this one.
fn Model.blamed_above(self, shown: board.Board, id: Int) -> Int? {
  @route(id).first_where(place => shown.outages.any(outage => outage.id == place))
}

fn Model.check_board(self, shown: board.Board) {
  expect shown.position.serial == @log.size
  for complaint in @live {
    own = shown.outages.filter(outage => ids(outage.rooms_down).has(complaint.room))
    recoveries = shown.recoveries.filter(recovery => ids(recovery.rooms).has(complaint.room))
    if complaint.waits_at is some(device) {
      expect own.is_empty() and recoveries.map(it => it.id) == [device]
    } else {
      expect own.size == 1 and own[0].id == @blamed_above(shown, complaint.room)
      expect recoveries.is_empty()
    }
  }

  for recovery in shown.recoveries {
    own = @waiting_at(recovery.id)
    expect own.size > 0 and recovery.report.serial == @began_by.get(recovery.id)
    expect recovery.complaints.sorted() == own.map(it => it.serial)
    expect ids(recovery.rooms) == @rooms().filter(room => own.any(it => it.room == room))
  }

  recovery_order = shown.recoveries.map(recovery => (-recovery.rooms.size, recovery.since))
  expect recovery_order == recovery_order.sorted()

  expect shown.outages.count(outage => outage.kind is :device) == @fewest_devices()
  for outage in shown.outages { @check_outage(outage) }
  order = shown.outages.map(outage => (-outage.rooms_down.size, outage.since))
  expect order == order.sorted()

  expect shown.tiles.map(tile => tile.id).sorted() == @places()
  for tile in shown.tiles {
    expect (tile.above + [tile.id]).reversed() == @route(tile.id)
    expect tile.status == @status(shown, tile.id)
  }
}

// A complaint stands against a place until a newer report goes through it, unless it's withdrawn or
// replaced. So does one that a repair on it or above it closed. No day here is long enough for good
// news to lapse.
fn Model.status(self, shown: board.Board, id: Int) -> board.Status {
  blamed = @blamed_above(shown, id)
  if @live.any(it => it.room == id and it.waits_at is not none) { return :check_again }
  if blamed == id or @live.any(it => it.room == id) { return :down }
  if blamed is not none { return :at_risk }

  reports = @working.filter(it => it.through.has(id))
  standing = (@live + @repaired.map(it => it.complaint)).filter(complaint => {
    @route(complaint.room).has(id) and reports.all(report => report.serial < complaint.serial)
  })

  if standing.any(it => it.room == id) { return :repaired }
  above = @repaired.filter(it => @route(id).has(it.place))
  is_confirmed = reports.any(report => above.all(it => it.complaint.serial < report.serial))
  if standing.is_empty() and is_confirmed { :working } else { :quiet }
}

fn Model.check_outage(self, outage: board.Outage) {
  own = @complaints_in(outage)
  expect outage.complaint_count == own.size and own.size > 0
  expect outage.complaints.sorted() == own.map(it => it.serial)
  expect ids(outage.rooms_down) == @rooms().filter(room => own.any(it => it.room == room))
  expect ids(outage.rooms_to_check)
    == @rooms().filter(room => @route(room).has(outage.id) and @live.all(it => it.room != room))

  explaining = @devices().filter(device => own.all(it => @explains(device, it)))
  expect ids(outage.other_suspects) == explaining.filter(device => device != outage.id)
  if outage.kind is :room {
    expect ids(outage.rooms_down) == [outage.id] and explaining.is_empty()
  } else {
    expect explaining.max_by(device => @route(device).size) == outage.id
  }

  // The card names the lowest device that's ruled out, and the newest report that went through it.
  ruled_out = @route(outage.id)[1..].first_where(device => not explaining.has(device))
  report = @working.last_where(it => it.through.any(id => @route(id).any(up => up == ruled_out)))
  expect outage.alibi?.device.id == ruled_out and outage.alibi?.room.id == report?.room
}

fn Model.check_card(self, shown: board.Board, card: rooms.RoomCard) {
  outage = shown.outages.first_where(it => it.id == @blamed_above(shown, card.id))
  expect card.status == @status(shown, card.id)
  if @live.first_where(it => it.room == card.id)?.waits_at is some(device) {
    expect card.cause?.place.id == device
    expect card.cause?.complaint_count == @waiting_at(device).size
  } else {
    expect card.cause?.place.id == outage?.id
    expect card.cause?.complaint_count == outage?.complaint_count
  }

  expect card.own_complaint?.serial
    == @live.first_where(it => it.room == card.id and not it.is_tom)?.serial
}

fn Model.check_thread(self, shown: board.Board, found: thread.Thread) {
  id = found.place.id
  expect found.position.serial == @log.size
  if found.room is some(card) { @check_card(shown, card) }

  // It has the latest 40 entries from the place itself, and from all that's above it or below it.
  related = @places().filter(place => @route(id).has(place) or @route(place).has(id))
  serials = List.filled_by(@log.size, at => @log.size - at).filter(it => related.has(@log[it - 1]))
  expect found.posts.map(post => post.serial) == serials[..min(40, serials.size)]
  for post in found.posts {
    expect post.is_live == @live.any(it => it.serial == post.serial)
  }

  below = @live.filter(it => @route(it.room).has(id))
  expect found.complaints.map(it => it.serial).sorted() == below.map(it => it.serial)
  for outage in shown.outages {
    own = @complaints_in(outage)
    is_suspect = found.room is not none or not @has_worked_since(id, own[0].serial)
    for listed in found.complaints.filter(listed => own.any(it => it.serial == listed.serial)) {
      expect listed.is_explained == is_suspect
    }
  }

  for listed in found.complaints {
    expect listed.is_explained or @down().any(it => it.serial == listed.serial)
  }

  expect found.branch.recoveries == shown.recoveries.filter(recovery => related.has(recovery.id))
}

// Every day begins with a second device at the top, which has a room.
const second_site: List<Step> = [:add_device(none), :add_room(4)]

fn play_day(steps: [Step]) {
  play(() => {
    (tom, ann) = (build_school(), teacher("ann"))
    var model = Model {}
    day = second_site + steps.list()
    for turn, step in day {
      _ = model.play_step(step, tom, ann)
      shown = ann.send(Server.board.overview())
      model.check_board(shown)
      for card in ann.send(Server.rooms.mine()) { model.check_card(shown, card) }

      // The threads take turns, and all of them are read at the end.
      places = model.places()
      for at, id in places {
        if at == turn % places.size or turn == day.size - 1 {
          model.check_thread(shown, ann.send(Server.thread.of(id, none)))
        }
      }
    }
  })
}

test "the board keeps the brief's rules through any day" (steps: List<Step>) with scenarios {
  set_time_limit(5m)
  play_day(steps)
}

// ## Long days, whose steps are rolled from a seed

type Dice { rng: random.Rng }

fn Dice.below(edit self, limit: Int) -> Int { @rng.below(limit) }
fn Dice.flip(edit self) -> Bool { @below(2) == 0 }
fn Dice.pick(edit self) -> Pick { Pick(@below(60)) }
fn Dice.two_picks(edit self) -> (Pick, Pick) { (@pick(), @pick()) }

fn Dice.mostly(edit self, choice: Pick) -> Pick? {
  if @below(5) == 0 { none } else { choice }
}

// `roll` is given the dice and the turn's number.
fn play_rolled_day(seed: Int, turns: Size, roll: fn(edit Dice, Int) -> Step) {
  var dice = Dice { rng: random.new(seed) }
  play_day(List.filled_by(turns, turn => roll(edit dice, turn)))
}

// Generated days are short, and seldom have several outages at once.
test "the board keeps them through a long day that's mostly complaints" with scenarios {
  set_time_limit(5m)
  play_rolled_day(each(1..=6), 400, (dice, _) => {
    (first, second) = dice.two_picks()
    mostly = dice.mostly(second)
    match dice.below(40) {
      0..=13 => :down(first, dice.flip())
      14..=20 => :working(first)
      21 | 22 => :withdraw(first)
      23 | 24 => :load_screen
      25 => :update(first)
      26..=28 => :repair(first, mostly)
      29 => :add_device(mostly)
      30 | 31 => :add_room(first)
      32..=36 => :move(first, mostly)
      37 | 38 => :remove(first)
      else => :restart(dice.flip())
    }
  })
}

// On a busy day, a report is soon overtaken. Here a few have to outlast many changes to the tree.
test "the board keeps them while the network is rebuilt under old reports" with scenarios {
  set_time_limit(5m)
  play_rolled_day(each(1..=24), 40, (dice, turn) => {
    (first, second) = dice.two_picks()
    match (turn % 20, dice.below(6)) {
      (0..=2, _) => :down(first, dice.flip())
      (3 | 4, _) => :working(first)
      (_, 0) => :remove(first)
      (_, 1) => if dice.flip() { :add_device(second) } else { :add_room(second) }
      else => :move(first, dice.mostly(second))
    }
  })
}

test "the board keeps them while It's working is held up behind other reports" with scenarios {
  set_time_limit(5m)
  play_rolled_day(each(1..=8), 80, (dice, _) => {
    choice = dice.pick()
    match dice.below(16) {
      0..=3 => :down(choice, dice.flip())
      4..=7 => :press_working(choice)
      8..=10 => :arrive(choice)
      11 => :working(choice)
      12 => :withdraw(choice)
      13 => :load_screen
      14 => :repair(choice, none)
      else => :restart(dice.flip())
    }
  })
}

// A place's own status only shows while nothing above it is blamed, which is rare on a busy day.
test "the board keeps them when each outage is soon repaired" with scenarios {
  set_time_limit(5m)
  play_rolled_day(each(1..=12), 80, (dice, turn) => {
    (first, second) = dice.two_picks()
    match (turn % 8, dice.below(3)) {
      (0..=2, _) | (4, 0) => :working(first)
      (3 | 4, _) => :down(first, dice.flip())
      (5, _) => :load_screen
      (6, _) => :repair(Pick(dice.below(4)), none)  // These are the school's four devices.
      (_, 0) => :move(first, second)
      (_, 1) => :withdraw(first)
      else => :repair(first, second)
    }
  })
}

// Here most working reports come from a room that's down, so recoveries start, grow and break up.
test "the board keeps them while outages come back room by room" with scenarios {
  set_time_limit(5m)
  play_rolled_day(each(1..=12), 100, (dice, _) => {
    (first, second) = dice.two_picks()
    match dice.below(28) {
      0..=10 => :down(first, dice.flip())
      11..=14 => :come_back(first)
      15 => :withdraw(first)
      16 | 17 => :repair(first, second)
      18 | 19 => :add_room(first)
      20..=22 => :move(first, second)
      23 | 24 => :load_screen
      25 | 26 => :stop_waiting(first)
      else => :restart(dice.flip())
    }
  })
}

// Working reports split the outages here, so that several cards are often below one device.
test "the board keeps them while cards are marked repaired" with scenarios {
  set_time_limit(5m)
  play_rolled_day(each(1..=8), 100, (dice, _) => {
    (first, second) = dice.two_picks()
    match dice.below(24) {
      0..=9 => :down(first, dice.flip())
      10 | 11 => :working(first)
      12 | 13 => :come_back(first)
      14 => :move(first, second)
      15 => :remove(first)
      16..=19 => :load_screen
      else => :mark_repaired(first)
    }
  })
}
