import test_tabs { css }
import server/scenarios
import ../share/moves { Move }
import ./account { joined, signed_in }
import ./exercises { Details, library, publish }
import ./main { play }
import ./practice { by_headings, walk }

pub const by_links: List<Move> = List.filled(5, Move.next_link)

expect best_of([:under_way]) is none
expect best_of([:gave_up(1), :gave_up(4), :under_way]) == some(:gave_up(4))
expect best_of([:reached(4, 2), :reached(9, 8), :gave_up(0)]) == some(:reached(9, 8))

test "a learner's list has the published exercises, and their own best at each"
    with scenarios, test_tabs {
  play(() => {
    (tutor, ann) = (signed_in("admin"), joined("ann"))
    expect ann.open_tab("/").is_visible("Your tutor hasn't published any exercises yet.")

    ids = ["Bank", "Clinic", "Depot", "Ferry"].map(title => publish(tutor, Details {
      ..library,
      title,
    }))

    _ = tutor.send(Server.exercises.add(library))
    _ = (walk(ann, ids[0], by_headings), walk(ann, ids[0], by_links))
    _ = (walk(ann, ids[1], by_links), walk(ann, ids[2], [:next_item]))
    _ = walk(joined("bo"), ids[3], by_headings)

    tab = ann.open_tab("/")
    expect tab.texts(css("h3")) == ["Bank", "Clinic", "Depot", "Ferry"]
    expect tab.texts(css(".offers button")) == ["Retry", "Retry", "Continue", "Start"]
    expect tab.texts(css(".best"))
      == ["Your best: 3 moves, the fewest", "Your best: 5 moves, 2 extra"]
    expect tab.is_visible("You've found a shortest route in 1 of 4.")

    tab.click("Continue Depot")
    expect tab.texts(css(".said")) == ["Link: Home"]
  })
}
