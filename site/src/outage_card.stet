// The cards of outages, with the reasons for where each is blamed, and of recoveries.
import icons { Icon }
import locale
import ../../src/board { Board, Link, Outage, Recovery }
import ../../src/recovery
import ./ago { Ago }
import ./double_press
import ./layout { PlaceIcon }
import ./mark_repaired { MarkRepaired, Positions }
import ./posts { News }

// More names than this are cut short, since the diagram has them all.
const most_names = 6

// A technician has "Stop waiting" on every screen, and "Mark repaired" only on the board.
pub type Reader = teacher | technician_at_place | technician_at_board(Positions)

// Cards that are drawn together, with the outages first.
pub data Group { outages: List<Outage> = [], recoveries: List<Recovery> = [] }

pub fn Group.of(board: Board) -> Group {
  Group { outages: board.outages, recoveries: board.recoveries }
}

// `is_kept` is given the id of each card's place.
pub fn Group.filter(self, is_kept: fn(Int) -> Bool) -> Group {
  Group {
    outages: @outages.filter(it => is_kept(it.id)),
    recoveries: @recoveries.filter(it => is_kept(it.id)),
  }
}

pub view Cards(group: Group, reader: Reader) {
  for outage in group.outages { <OutageCard outage={outage} reader={reader}/> }
  for recovery in group.recoveries { <RecoveryCard recovery={recovery} reader={reader}/> }
}

view OutageCard(outage: Outage, reader: Reader) {
  live complaints = outage.complaint_count.with_noun("complaint", "complaints")
  live rooms = outage.rooms_down.size.with_noun("room", "rooms")

  <article class="card outage">
    <h3>
      <PlaceIcon kind={outage.kind}/>
      <a href="/places/{outage.id}">{outage.name}</a>
      if not outage.location.is_blank() { <small class="muted">{outage.location}</small> }
    </h3>
    <p class="tally">
      <strong>"{@complaints} from {@rooms}"</strong>
      <span class="muted">"Began " <Ago at={outage.since}/></span>
    </p>
    if outage.kind is :device { <p class="down">"Down: {names(outage.rooms_down)}"</p> }
    <Reasons outage={outage}/>
    <News latest={outage.news} kept_update={outage.kept_update} has_complaint={true}/>
    if reader is :technician_at_board(it) {
      <footer>
        <MarkRepaired place={outage.id} complaints={outage.complaints} positions={it}/>
      </footer>
    }
  </article>
}

view RecoveryCard(recovery: Recovery, reader: Reader) {
  live report = recovery.report
  live rooms = recovery.rooms.size.with_noun("room", "rooms")

  <article class="card outage recovery">
    <h3>
      <Icon name={icons.refresh_cw}/>
      <a href="/places/{recovery.id}">"Checking again: {recovery.name}"</a>
      if not recovery.location.is_blank() { <small class="muted">{recovery.location}</small> }
    </h3>
    <p class="tally"><strong>"{@rooms} to check again"</strong></p>
    <p class="waiting">"Waiting: {names(recovery.rooms)}"</p>
    <ul class="reasons">
      <li>
        <Icon name={icons.check}/>
        <span>
          "{@report.author} said {@report.place.name} was working again "
          <Ago at={@report.at}/>
          "."
        </span>
      </li>
    </ul>
    <News latest={recovery.news} kept_update={recovery.kept_update} has_complaint={true}/>
    if reader is not :teacher {
      <footer>
        <button
          class="small"
          title="Count these rooms as down again, and work out what to blame"
          on.click={
            double_press.guard()
            await Server.recovery.stop_waiting(recovery.id, recovery.position)
          }
        >
          "Stop waiting"
        </button>
        if reader is :technician_at_board(it) {
          <MarkRepaired place={recovery.id} complaints={recovery.complaints} positions={it}/>
        }
      </footer>
    }
  </article>
}

view Reasons(outage: Outage) {
  <ul class="reasons">
    if outage.kind is :room {
      <li><Icon name={icons.plug}/>"Probably this room's own cable, socket or access point."</li>
    }
    if outage.alibi is some(alibi) {
      <li>
        <Icon name={icons.shield_check}/>
        <span>
          "{alibi.device.name} is ruled out: {alibi.room.name} was working through it "
          <Ago at={alibi.at}/>
          "."
        </span>
      </li>
    }
    if not outage.other_suspects.is_empty() {
      <li>
        <Icon name={icons.arrow_up}/>"Not ruled out above it: {names(outage.other_suspects)}."
      </li>
    }
    if not outage.rooms_to_check.is_empty() {
      <li><Icon name={icons.search}/>"To narrow it down, check {names(outage.rooms_to_check)}."</li>
    }
  </ul>
}

fn names(links: [Link]) -> Text {
  all = links.map(link => link.name)
  if all.size <= most_names { return locale.list(all) }
  locale.list(all[..most_names - 1].list() + ["{all.size - most_names + 1} more"])
}
