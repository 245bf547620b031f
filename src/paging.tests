// Scenes in which a table has more rows than fit on a page.
import test_tabs { BrowserTab, css }
import server/scenarios { TestClient, wait }
import ./exercises { Details }
import ./helpers { as_seen, id_of, library, play, signed_in }
import ./people

// These sort as they're numbered.
fn name_at(index: Int) -> Text { "row{index.zero_pad(3)}" }

fn add_learners(tutor: TestClient, count: Int) {
  for name in List.filled_by(count, name_at) {
    tutor.send(Server.people.invite(name, "{name}@example.com", :learner))
  }
}

fn add_exercise(tutor: TestClient, title: Str) -> Text {
  tutor.send(Server.exercises.add(Details { ..library, title }))
}

fn names_shown(tab: BrowserTab) -> List<Text> { tab.texts(css("tbody a")) }

// The rows that the paging buttons lead to, from the first page to the last.
fn names_reached(tab: BrowserTab) -> List<Text> {
  if not tab.is_visible("Next page") { return names_shown(tab) }
  while tab.is_enabled("Previous page") { tab.click("Previous page") }
  var names = names_shown(tab)
  while tab.is_enabled("Next page") {
    tab.click("Next page")
    names.append(names_shown(tab))
  }

  names
}

test "at ten rows a page, 26 learners that drop to 25 can all still be reached"
    with scenarios, test_tabs {
  play(() => {
    (tutor, (pages_on, count)) = (signed_in("admin"), each((0, "1–10 of 25"), (2, "21–25 of 25")))
    add_learners(tutor, 26)
    tab = tutor.open_tab("/learners")
    tab.type("Rows per page", "10")
    for _ in 0..pages_on { tab.click("Next page") }

    tutor.send(Server.people.set_disabled(id_of(tutor, name_at(25)), true))
    wait(5s)
    expect tab.is_visible(count)
    expect names_reached(tab) == List.filled_by(25, name_at)

    fresh = tutor.open_tab("/learners")
    expect names_shown(fresh).size == 25
    expect not fresh.is_visible("Next page") and not fresh.is_visible("Rows per page")
  })
}

test "so can 26 exercises, once one has been deleted" with scenarios, test_tabs {
  play(() => {
    tutor = signed_in("admin")
    ids = List.filled_by(26, name_at).map(title => add_exercise(tutor, title))
    tab = tutor.open_tab("/exercises")
    tab.type("Rows per page", "10")

    tab.hide()
    tutor.send(Server.exercises.delete(as_seen(tutor, ids[25])))
    wait(1m)
    tab.show()
    expect tab.is_visible("1–10 of 25")
    expect names_reached(tab) == List.filled_by(25, name_at)

    tab.type("Rows per page", "25")
    expect names_shown(tab).size == 25 and tab.is_focused("Rows per page")
  })
}

test "at any length and page size, a table shows every row, or their count and a way to the rest"
    with scenarios, test_tabs {
  set_time_limit(5m)
  play(() => {
    tutor = signed_in("admin")
    var ids = List.filled_by(27, name_at).map(title => add_exercise(tutor, title))
    tab = tutor.open_tab("/exercises")
    tab.type("Rows per page", each("10", "25", "50"))

    // It shrinks to one row, and grows back.
    for count in List.filled_by(52, step => (step - 25).abs() + 1) {
      tab.hide()
      if count > ids.size {
        ids.push(add_exercise(tutor, name_at(ids.size)))
      } else {
        tutor.send(Server.exercises.delete(as_seen(tutor, ids.remove(count))))
      }

      wait(1m)
      tab.show()
      expect names_shown(tab).size == count or tab.has_text(css("main"), " of {count}")

      // This ends on the last page, which is the one that the next change may take away.
      expect names_reached(tab) == List.filled_by(count, name_at)
    }
  })
}
