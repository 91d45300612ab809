// The card on which a teacher says how a room is, and sees what's being done about it.
import icons { Icon }
import widgets/toasts
import ../../src/reports { Note }
import ../../src/rooms { RoomCard }
import ./double_press
import ./posts { News }
import ./status { StatusBadge }

pub view Room(room: RoomCard) {
  <article class="card room-card" data-status={room.status.name} aria-label={room.name}>
    <header>
      <h3><a href="/places/{room.id}">{room.name}</a></h3>
      <StatusBadge status={room.status} kind={:room}/>
      <button
        class="ghost icon small pin"
        aria-label="Keep {room.name} in your rooms"
        title={if room.is_mine { "Take it out of your rooms" } else { "Add it to your rooms" }}
        aria-pressed={room.is_mine}
        on.click={
          double_press.guard()
          await Server.rooms.set_mine(room.id, not room.is_mine)
        }
      >
        <Icon name={icons.pin}/>
      </button>
    </header>
    <p class="advice"><Advice room={room}/></p>
    if room.status is :at_risk {
      <p class="limit muted">
        "This room has no open complaint, so saying that it works only narrows the fault down. "
        "If the network is back, say so for a room that's down, and the others will be asked to "
        "check again."
      </p>
    }
    <News
      latest={room.news}
      kept_update={room.kept_update}
      has_complaint={not room.complaints.is_empty()}
    />
    <ReportButtons room={room}/>
  </article>
}

view Advice(room: RoomCard) {
  if room.cause is some(cause) {
    if room.status is :check_again {
      "The network may be back at "
      <a href="/places/{cause.place.id}">{cause.place.name}</a>
      ". Does it work here now?"
    } else if cause.place.id == room.id {
      "Its switch has worked since, so the fault is probably in this room's own wiring."
    } else {
      if room.status is :down { "It's part of the outage at " } else { "There's an outage at " }
      <a href="/places/{cause.place.id}">{cause.place.name}</a>
      ", with {cause.complaint_count.with_noun("complaint", "complaints")}."
      if room.status is :at_risk { " Saying how this room is will help to find the fault." }
    }
  } else if room.status is :repaired {
    "A technician has made a repair. Does the network work here now?"
  } else {
    "Does the school's network work in this room?"
  }
}

view ReportButtons(room: RoomCard) {
  live down_label = if room.own_complaint is none { "It's down" } else { "Still down" }
  var note: Note = ""

  // They may have typed more while it was on its way.
  fn clear_note(sent: Note) {
    if @note == sent { @note = "" }
  }

  fn say_down() {
    sent = @note
    double_press.guard()
    _ = await Server.reports.down(room.id, sent)
    clear_note(sent)
    toasts.show("Your complaint about {room.name} is on the board.")
  }

  fn say_working() {
    sent = @note
    double_press.guard()
    await Server.reports.working(room.id, room.complaints, sent)
    clear_note(sent)
    toasts.show("Thanks. {room.name} is marked as working.", kind: :success)
  }

  <input
    aria-label="Details about {room.name}"
    placeholder="Add details, if you like"
    maxlength="1000"
    value={edit @note}
  />
  <div class="answers">
    <button
      class="toned"
      data-status="down"
      aria-label="{room.name}: {@down_label}"
      on.click={await say_down()}
    >
      <Icon name={icons.wifi_off}/>
      {@down_label}
    </button>
    <button
      class="toned"
      data-status="working"
      aria-label="{room.name}: It's working"
      on.click={await say_working()}
    >
      <Icon name={icons.wifi}/>
      "It's working"
    </button>
  </div>
  if room.own_complaint is some(complaint) {
    <button
      class="link withdraw"
      on.click={
        double_press.guard()
        await Server.reports.withdraw(complaint)
      }
    >
      "Wrong room? Withdraw your complaint"
    </button>
  }
}
