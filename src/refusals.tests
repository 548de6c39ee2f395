// What a volunteer is asked once she has read a refusal, however long that took her.
import calls { Seen }
import test_tabs { BrowserTab }
import server/scenarios { TestClient, wait }
import ./animals { judge }
import ./corrections
import ./keys { play_with_two_pairs }
import ./matching { say, shown_pair }
import ./sighting_details

with scenarios, test_tabs

// Rae matches the pair that's on Ann's screen, and Ann answers "different".
fn open_refusal(rae: TestClient, ann: TestClient) -> BrowserTab {
  tab = ann.open_tab("/match")
  say(rae, 1, 2, :same)
  tab.click("Different")
  expect tab.is_visible("Your answer wasn't saved")
  tab
}

pub fn remove_sighting(rae: TestClient, number: u32) {
  card = rae.send(Server.sighting_details.of(number)).card
  rae.send(Server.corrections.remove(Seen.of([card])))
}

test "a pair that's settled or removed while she reads a refusal isn't asked" {
  play_with_two_pairs((rae, ann) => {
    tab = open_refusal(rae, ann)
    if each(true, false) { judge(rae, rae, 3, 4, :different) } else { remove_sighting(rae, 4) }
    wait(each(0s, 1m))
    tab.click("Continue")
    expect tab.is_visible("You're all caught up") and shown_pair(tab).is_empty()
  })
}
