import server/scenarios { TestClient }
import ./account { joined }
import ./matching { play_with_look_alikes, say }
import ./overview
import ./withdrawals { withdraw_answers }

with scenarios

pub fn weak_link_count(person: TestClient) -> Int {
  person.send(Server.overview.totals()).weak_links
}

test "a match is a weak link until other people's matches join its sightings" {
  play_with_look_alikes(3, rae => {
    (ann, bo) = (joined("ann"), joined("bo"))
    say(ann, 1, 2, :same)
    say(bo, 2, 3, :same)
    say(bo, 1, 2, :unsure)
    expect weak_link_count(ann) == 2
    say(joined("cy"), 1, 3, :same)
    expect weak_link_count(ann) == 0
    withdraw_answers(rae, [4])
    expect weak_link_count(ann) == 2
  })
}

test "nobody's matches support each other, even a researcher's" {
  play_with_look_alikes(3, rae => {
    for (first, second) in [(u32(1), u32(2)), (2, 3), (1, 3)] { say(rae, first, second, :same) }
    expect weak_link_count(rae) == 3
  })
}
