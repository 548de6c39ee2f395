// The forms that add and correct a sighting.
import test_tabs { BrowserTab }
import server/scenarios { wait }
import ../share/whales { Side }
import ./corrections
import ./matching { play_with_look_alikes }
import ./sightings { Entry, entry }

with scenarios, test_tabs

table Form   | path: Str           | save: Str      | number: u32 {
  adding     | "/sightings/new"    | "Add sighting" | 2
  correcting | "/sightings/1/edit" | "Save"         | 1
}

type Detour = reload | link_and_back | link_and_return

fn full_entry(side: Side) -> Entry {
  markings = copy side.checklist()[1..3]
  Entry {
    ..entry(markings, date: "2025-06-14", place: "Icy Strait", side: side),
    remarks: "A big adult.",
    field_notes: "57.05 N",
  }
}

fn fill_in(tab: BrowserTab, typed: Entry) {
  tab.type("Date", "{typed.date}")
  tab.type("Place", typed.place)
  tab.type("Side seen", typed.side.name)
  for it in typed.side.checklist() {
    if tab.is_checked(it.label) != typed.markings.has(it) { tab.click(it.label) }
  }

  tab.type("Remarks", typed.remarks)
  tab.type("Field notes", typed.field_notes)
}

test "all that she typed is saved, whichever way she left the form and came back" {
  form = each(Form.adding, Form.correcting)
  typed = full_entry(each(:left, :right, :flukes))
  detour = each(Detour.reload, Detour.link_and_back, Detour.link_and_return)
  play_with_look_alikes(1, rae => {
    tab = rae.open_tab(form.path)
    fill_in(tab, typed)
    if detour != :reload { tab.click("Animals") }
    match detour {
      :reload => tab.reload()
      :link_and_back => tab.back()
      :link_and_return => tab.visit(form.path)
    }

    wait(1s)
    tab.click(form.save)
    expect rae.send(Server.corrections.editable(form.number)).entry == typed
  })
}
