// The forms that add and correct a sighting.
import test_tabs { BrowserTab }
import server/scenarios { wait }
import ../share/whales { Marking, Side }
import ./corrections
import ./helpers { correct_to, entry, remove_sightings, sign_in_by_form }
import ./scenes { play_with_look_alikes }
import ./sightings { Entry }

with scenarios, test_tabs

table Form   | path: Str           | save: Str      | number: u32 {
  adding     | "/sightings/new"    | "Add sighting" | 2
  correcting | "/sightings/1/edit" | "Save"         | 1
}

type Detour = reload | link_and_back | link_and_return

fn full_entry(side: Side) -> Entry {
  markings = copy side.checklist()[1..3]
  Entry {
    ..entry(markings, date: "2025-06-14", place: "Icy Strait", side: side),
    remarks: "A big adult.",
    field_notes: "57.05 N",
  }
}

fn fill_in(tab: BrowserTab, typed: Entry) {
  tab.type("Date", "{typed.date}")
  tab.type("Place", typed.place)
  tab.type("Side seen", typed.side.name)
  for it in typed.side.checklist() {
    if tab.is_checked(it.label) != typed.markings.has(it) { tab.click(it.label) }
  }

  tab.type("Remarks", typed.remarks)
  tab.type("Field notes", typed.field_notes)
}

test "all that she typed is saved, whichever way she left the form and came back" {
  form = each(Form.adding, Form.correcting)
  typed = full_entry(each(:left, :right, :flukes))
  detour = each(Detour.reload, Detour.link_and_back, Detour.link_and_return)
  play_with_look_alikes(1, rae => {
    tab = rae.open_tab(form.path)
    fill_in(tab, typed)
    if detour != :reload { tab.click("Animals") }
    match detour {
      :reload => tab.reload()
      :link_and_back => tab.back()
      :link_and_return => tab.visit(form.path)
    }

    wait(1s)
    tab.click(form.save)
    expect rae.send(Server.corrections.editable(form.number)).entry == typed
  })
}

test "what she typed is forgotten if she cancels or signs out" {
  (form, cancel) = each((Form.adding, "Back to the sightings"), (Form.correcting, "Cancel"))
  play_with_look_alikes(1, rae => {
    tab = rae.open_tab(form.path)
    fill_in(tab, full_entry(:flukes))
    if each(true, false) {
      tab.click(cancel)
    } else {
      tab.set_allowed(:dialogs, true)
      tab.click("Sign out")
      sign_in_by_form(tab, "admin", "a-password")
    }

    tab.visit(form.path)
    expect (tab.value("Side seen"), tab.value("Field notes")) == ("left", "")
    expect not tab.screen().contains("57.05")
  })
}

test "she can still read her correction if its sighting is removed" {
  play_with_look_alikes(1, rae => {
    tab = rae.open_tab(Form.correcting.path)
    fill_in(tab, full_entry(:left))
    remove_sightings(rae, [1])
    wait(3s)
    expect tab.is_visible("S-1 isn't in the catalog.") and tab.screen().contains("57.05 N")
  })
}

test "she can untick her markings after a colleague has changed the side" {
  play_with_look_alikes(1, rae => {
    tab = rae.open_tab(Form.correcting.path)
    tab.click("Rope scars")
    correct_to(rae, 1, entry([:dark_spots], side: :flukes))
    wait(3s)
    tab.click("Save")
    wait(1s)
    tab.click("Keep mine")
    for label in ["Knuckles on tail stock", "Rope scars", "Barnacle rings"] { tab.click(label) }
    tab.click("Save")
    expect rae.send(Server.corrections.editable(1)).entry == entry([:barnacle_rings], side: :flukes)
  })
}

test "after any clash over the side, the checklist shows just the ticks that she chose to keep" {
  (was, now) = (each(Side.left, Side.right, Side.flukes), each(Side.left, Side.right, Side.flukes))
  keeps_hers = each(true, false)
  (hers, theirs) = (copy was.checklist()[..2], copy now.checklist()[2..4])
  play_with_look_alikes(1, rae => {
    correct_to(rae, 1, entry([hers[0]], side: was))
    tab = rae.open_tab(Form.correcting.path)
    tab.click(hers[1].label)
    correct_to(rae, 1, entry(theirs, side: now))
    wait(3s)
    tab.click("Save")
    wait(1s)
    tab.click(if keeps_hers { "Keep mine" } else { "Use theirs" })
    ticked = Marking.all.filter(it => tab.is_visible(it.label) and tab.is_checked(it.label))
    expect ticked == if keeps_hers { hers } else { theirs }
  })
}
