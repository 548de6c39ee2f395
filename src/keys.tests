// The keys S, D and U, which answer the question that's on the screen.
import test_tabs
import extra/data_table { Query }
import server/scenarios { TestClient }
import ../share/whales { Verdict }
import ./account { joined }
import ./answers
import ./matching { play_with_look_alikes }

with scenarios, test_tabs

fn saved_verdicts(rae: TestClient) -> List<Verdict> {
  rae.send(Server.answers.list(Query { sort: "at" })).rows.map(it => it.verdict)
}

test "a key answers after a click on the Match link" {
  play_with_look_alikes(2, rae => {
    tab = joined("ann").open_tab("/match")
    tab.click("Match")
    tab.press("d")
    expect saved_verdicts(rae) == [:different]
  })
}
