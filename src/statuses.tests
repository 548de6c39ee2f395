import test_tabs { css }
import server/scenarios
import ./helpers { answering, column, dismiss_all, joined, last_column, say, status_of }
import ./scenes { play_with_each_status }

with scenarios, test_tabs

test "Animals gives each one's status, and can be filtered by it" {
  play_with_each_status(rae => {
    tab = rae.open_tab("/animals")
    expect column(tab, 1) == ["W-1", "W-4", "W-7", "W-9"]
    expect column(tab, 6) == ["Disputed", "Unconfirmed", "Confirmed", "Seen once"]
    for (name, animal) in [("disputed", "W-1"), ("confirmed", "W-7"), ("seen_once", "W-9")] {
      tab.visit("/animals?filter=status:{name}")
      expect column(tab, 1) == [animal]
    }

    tab.visit("/animals?filter=status:unconfirmed,status:disputed&search=s-5")
    expect column(tab, 1) == ["W-4"]
  })
}

test "the spreadsheet's last column has each sighting's status" {
  play_with_each_status(rae => {
    expect last_column(rae) == [
      "Status", "Disputed", "Disputed", "Disputed", "Unconfirmed", "Unconfirmed", "Unconfirmed",
      "Confirmed", "Confirmed", "Seen once",
    ]
  })
}

test "a history gives the status, and marks just the weak links" {
  play_with_each_status(rae => {
    tab = rae.open_tab("/animals/6")
    expect tab.texts(css(".animal-status")) == ["Unconfirmed"]
    expect tab.texts(css(".matches li p"))
      == ["S-4 and S-5", "S-5 and S-6 Weak link", "S-4 and S-5"]
  })
}

test "a dispute outranks a confirmation until it's dismissed" {
  play_with_each_status(rae => {
    expect joined("cy").send(answering(7, 8, :different)) is :refused(_)
    expect status_of(rae, 8) == :disputed
    dismiss_all(rae)
    expect status_of(rae, 8) == :confirmed
  })
}

test "a change of status doesn't stop a renaming" {
  play_with_each_status(rae => {
    tab = rae.open_tab("/animals/4")
    tab.click("Give it a nickname")
    tab.type("Nickname", "Salt")
    say(rae, 5, 6, :same)
    tab.click("Save")
    expect tab.texts(css("h1")) == ["W-4 Salt"]
      and tab.texts(css(".animal-status")) == ["Confirmed"]
  })
}
