import test_tabs { css }
import server/scenarios { anonymous }
import ./account { joined, signed_in }
import ./main { play }

test "only tutors get the list of exercises, which starts empty" with scenarios, test_tabs {
  play(() => {
    tab = signed_in("admin").open_tab("/exercises")
    expect tab.has_text(css("main"), "There are no exercises yet.")
    expect joined("ann").send(Server.exercises.list()) fails e and e.kind is :forbidden
    expect anonymous().send(Server.exercises.list()) fails e and e.kind is :signed_out
  })
}
