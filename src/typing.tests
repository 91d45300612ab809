// Whatever someone has typed stays in its field until they send it. List each new field here.
import test_tabs { BrowserTab, role }
import server/scenarios { wait }
import ./main { play }
import ./helpers/accounts { teacher }
import ./helpers/actions { say_down }
import ./helpers/small_school { build_school, gym }

with scenarios, test_tabs

// `opener` is pressed to get to the field, and `sender` sends what's in it. Either may be blank.
table Field | address: Str | opener: Str      | label: Str                   | sender: Str {
  update    | "/places/9"  | "Update"         | "What should teachers know?" | "Post the update"
  repair    | "/places/9"  | "Repair"         | "What was done?"             | "Post the repair and close 0 complaints"
  down      | "/places/9"  | ""               | "Details about Lab"          | "Lab: It's down"
  working   | "/places/9"  | ""               | "Details about Lab"          | "Lab: It's working"
  notes     | "/places/9"  | "Edit the notes" | "Notes"                      | ""
  own_room  | "/"          | ""               | "Which room are you in?"     | ""
  rooms     | "/network/2" | ""               | "Rooms to connect to it"     | "Add the rooms"
  place     | "/network/2" | ""               | "Where it is"                | "Save"
  name      | "/account"   | ""               | "Your name"                  | "Change name"
}

fn open(field: Field) -> BrowserTab {
  tab = build_school().open_tab(field.address)
  if field.opener != "" { tab.click(field.opener) }
  tab
}

test "what's typed outlasts someone else's report, a lost connection and a look at the other tool" {
  set_time_limit(2m)
  field = each(Field.all)
  play(() => {
    tab = open(field)
    tab.type(field.label, "Half a thought")
    _ = say_down(teacher("ann"), gym)
    tab.set_network(:offline)
    wait(40s)
    tab.set_network(:ok)
    wait(40s)
    if field.address == "/places/9" {
      for tool in ["Repair", "Update", if field is :repair { "Repair" } else { "Update" }] {
        tab.click(tool)
      }
    }

    expect tab.value(field.label) == "Half a thought"
  })
}

test "what's typed while the last thing is being sent isn't cleared with it" {
  set_time_limit(2m)
  field = each(Field.all.filter(it => it.sender != ""))
  play(() => {
    tab = open(field)
    tab.type(field.label, "First")
    tab.set_network(:late_reply(1500ms))
    tab.click(field.sender)
    tab.type(field.label, "Second")
    wait(5s)
    expect tab.value(field.label) == "Second"
  })
}

test "nor is the name of the next room to add" {
  play(() => {
    tab = open(:own_room)
    tab.type("Which room are you in?", "la")
    tab.set_network(:late_reply(1500ms))
    tab.click(role(:option, "Lab"))
    tab.type("Which room are you in?", "gy")
    wait(5s)
    expect tab.value("Add another room") == "gy"
  })
}
