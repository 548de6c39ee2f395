import test_tabs { css }
import server/scenarios { becomes_true }
import ./helpers { entry, joined, say, signed_in }
import ./sample
import ./scenes { play, play_with_look_alikes }

with scenarios

test "the home page counts animals, weak links, and the pairs that are answered, skipped and open"
    with test_tabs {
  play_with_look_alikes(5, rae => {
    (ann, bo) = (joined("ann"), joined("bo"))
    _ = rae.send(Server.sightings.add(entry([:dark_spots], side: :flukes)))
    tab = ann.open_tab("/")
    say(ann, 1, 2, :same)
    say(bo, 1, 2, :same)
    say(bo, 2, 3, :same)
    say(ann, 4, 5, :unsure)
    say(ann, 3, 4, :different)
    say(ann, 1, 5, :different)
    expect becomes_true(2s, () => tab.is_visible("1 still open"))
    expect tab.texts(css(".stats dd")) == ["6", "4", "1", "1"]
    expect tab.is_visible("10 pairs of similar sightings")
    expect tab.texts(css(".legend strong")) == ["4", "5", "1"]
    expect tab.attribute(css(".bar .skipped"), "x") == "4"
    expect tab.attribute(css(".bar .skipped"), "width") == "5"
  })
}

test "a researcher can load the sample, but only into an empty catalog" with test_tabs {
  play(() => {
    (rae, ann) = (signed_in("admin"), joined("ann"))
    expect not ann.open_tab("/").is_visible("Load a sample catalog")
    expect ann.send(Server.sample.load()) fails e and e.kind is :forbidden
    tab = rae.open_tab("/")
    tab.click("Load a sample catalog")
    found = ann.send(Server.overview.totals())
    expect found.sightings == 60 and found.answered_pairs == 36
    expect found.skipped_pairs > 0 and found.open_pairs > 0
    expect rae.send(Server.sample.load()) fails e and e.kind is :invalid
  })
}
