import test_tabs { BrowserTab, css }
import server/scenarios { TestClient }
import ../share/moves { Move }
import ../share/pretend_page { Jumps }
import ./exercises { Details }
import ./helpers {
  by_headings, by_links, give_up_after, joined, library, play, publish, rows_of, short_library,
  signed_in, walk,
}

expect best_of([:under_way]) is none
expect best_of([:gave_up(1), :gave_up(4), :under_way]) == some(:gave_up(4))
expect best_of([:reached(4, 2), :reached(9, 8), :gave_up(0)]) == some(:reached(9, 8))

test "a learner's list has the published exercises, and their own best at each"
    with scenarios, test_tabs {
  play(() => {
    (tutor, ann) = (signed_in("admin"), joined("ann"))
    expect ann.open_tab("/").is_visible("Your tutor hasn't published any exercises yet.")

    ids = ["Bank", "Clinic", "Depot", "Ferry"].map(title => publish(tutor, Details {
      ..library,
      title,
    }))

    _ = tutor.send(Server.exercises.add(library))
    _ = (walk(ann, ids[0], by_headings), walk(ann, ids[0], by_links))
    _ = (walk(ann, ids[1], by_links), walk(ann, ids[2], [:next_item]))
    _ = walk(joined("bo"), ids[3], by_headings)

    tab = ann.open_tab("/")
    expect tab.texts(css("h3")) == ["Bank", "Clinic", "Depot", "Ferry"]
    expect tab.texts(css(".offers button")) == ["Retry", "Retry", "Continue", "Start"]
    expect tab.texts(css(".best"))
      == ["Your best: 3 moves, the fewest", "Your best: 5 moves, 2 extra"]
    expect tab.is_visible("You've found a shortest route in 1 of 4.")

    tab.click("Continue Depot")
    expect tab.texts(css(".said")) == ["Link: Home."]
  })
}

test "a learner's progress has their habits, and their attempts newest first"
    with scenarios, test_tabs {
  play(() => {
    (id, ann) = (publish(signed_in("admin"), library), joined("ann"))
    tab = ann.open_tab("/progress")
    expect tab.has_text(css("main"), "There are no attempts yet.")

    // The shortcuts lead to the heading Welcome and the links News and Renew. The first route
    // misses all three, the second takes both links, the third takes Welcome and Renew, and the
    // last is still under way.
    for route in [List.filled(9, Move.next_item), by_links, by_headings, [:next_item]] {
      _ = walk(ann, id, route)
    }

    tab.reload()
    expect tab.is_visible("Worth practicing: Next heading.")
    expect rows_of(tab.texts(css(".habits td")), 4) == [
      "Previous heading | Not needed yet | 0 | 0",
      "Next heading | Neglected | 1 | 2",
      "Previous heading by level | Not needed yet | 0 | 0",
      "Next heading by level | Not needed yet | 0 | 0",
      "Previous link | Not needed yet | 0 | 0",
      "Next link | In use | 3 | 2",
      "Previous field | Not needed yet | 0 | 0",
      "Next field | Not needed yet | 0 | 0",
    ]
    expect tab.texts(css(".attempts .badge"))
      == ["Under way", "3 moves, the fewest", "5 moves, 2 extra", "9 moves, 6 extra"]
    expect tab.count(css(`a[href="/attempts/4"]`)) == 1
  })
}

test "a miss is forgotten after 20 more attempts that met a shortcut have ended" with scenarios {
  play(() => {
    (id, ann) = (publish(signed_in("admin"), library), joined("ann"))
    _ = walk(ann, id, by_links)
    for _ in 0..19 { _ = walk(ann, id, by_headings) }
    _ = walk(ann, id, [])
    expect ann.send(Server.progress.my_record()).habits.sum(habit => habit.missed) == 1
    _ = walk(ann, id, by_headings)
    expect ann.send(Server.progress.my_record()).habits.sum(habit => habit.missed) == 0
  })
}

test "an attempt that's finished late counts, however long ago it began" with scenarios {
  play(() => {
    (tutor, ann) = (signed_in("admin"), joined("ann"))
    (hard_id, easy_id) = (publish(tutor, library), publish(tutor, library))
    _ = walk(ann, hard_id, [])
    for _ in 0..20 { _ = walk(ann, easy_id, by_headings) }
    expect walk(ann, hard_id, by_links) == 1
    expect ann.send(Server.progress.my_record()).habits.sum(habit => habit.missed) == 1
  })
}

// This has no shortcut.
const notice = Details {
  title: "Notice",
  lines: "text: One\ntext: Two",
  target: "text: Two",
  jumps: Jumps {},
}

// Returns Ann, who has walked to the short library's heading item by item, and that exercise's id.
fn after_one_miss(tutor: TestClient) -> (TestClient, Text) {
  (ann, id) = (joined("ann"), publish(tutor, short_library))
  _ = walk(ann, id, List.filled(4, Move.next_item))
  (ann, id)
}

fn next_heading_row(tab: BrowserTab) -> Text { copy rows_of(tab.texts(css(".habits td")), 4)[1] }

test "a jump stays neglected after 20 give-ups with no moves" with scenarios, test_tabs {
  play(() => {
    tutor = signed_in("admin")
    (ann, id) = after_one_miss(tutor)
    for _ in 0..20 { give_up_after(ann, id, []) }
    expect next_heading_row(ann.open_tab("/progress")) == "Next heading | Neglected | 0 | 1"
    expect ann.send(Server.progress.my_record()).attempts.size == 21

    tab = tutor.open_tab("/learners")
    expect tab.texts(css("td")) == ["ann", "Next heading missed 1 of 1", "21"]
    which_count = "the last 20 attempts to end that took or missed at least one shortcut."
    expect tab.has_text(css("main"), which_count)
    tab.click("ann")
    expect tab.has_text(css("main"), which_count)
    expect next_heading_row(tab) == "Next heading | Neglected | 0 | 1"
  })
}

test "a jump stays neglected after 25 finishes of a page with no shortcut"
    with scenarios, test_tabs {
  play(() => {
    tutor = signed_in("admin")
    ((ann, _), notice_id) = (after_one_miss(tutor), publish(tutor, notice))
    for _ in 0..25 { _ = walk(ann, notice_id, [:next_item, :next_item]) }
    expect next_heading_row(ann.open_tab("/progress")) == "Next heading | Neglected | 0 | 1"
  })
}

test "only an attempt that met a shortcut takes one of the 20 places" with scenarios, test_tabs {
  play(() => {
    (ann, id) = after_one_miss(signed_in("admin"))
    for _ in 0..19 { _ = walk(ann, id, [:next_heading]) }
    for _ in 0..5 { give_up_after(ann, id, []) }
    expect next_heading_row(ann.open_tab("/progress")) == "Next heading | In use | 19 | 1"
    _ = walk(ann, id, [:next_heading])
    expect next_heading_row(ann.open_tab("/progress")) == "Next heading | In use | 20 | 0"
  })
}

test "an attempt that's given up counts if it missed a shortcut" with scenarios, test_tabs {
  play(() => {
    (ann, id) = after_one_miss(signed_in("admin"))
    give_up_after(ann, id, [:next_item])
    expect next_heading_row(ann.open_tab("/progress")) == "Next heading | Neglected | 0 | 2"
  })
}

test "a give-up with no moves shows no habit, but is still a try" with scenarios, test_tabs {
  play(() => {
    tutor = signed_in("admin")
    id = publish(tutor, short_library)
    give_up_after(joined("ann"), id, [])
    expect tutor.open_tab("/learners").texts(css("td")) == ["ann", "Too early to tell", "1"]
    expect tutor.open_tab("/exercises/{id}").texts(css("td"))
      == ["ann", "Gave up after 0 moves", "Gave up after 0 moves", "1"]
  })
}

type Lesson = bank | clinic | depot
type Times = Int where 1 <= it <= 20
type Visit = leave_open(Lesson) | finish(Lesson, Way, Times)
type Visits = List<Visit> where it.size <= 6

// What each way to end an attempt does with its shortcuts. The last two are at the notice.
table Way         | taken: Int | missed: Int {
  headings        | 2          | 0
  links           | 2          | 1
  items           | 0          | 3
  give_up_on_step | 0          | 1
  give_up_on_jump | 1          | 0
  give_up_at_once | 0          | 0
  finish_notice   | 0          | 0
  give_up_notice  | 0          | 0
}

fn end_attempt(learner: TestClient, way: Way, library_id: Str, notice_id: Str) {
  match way {
    :headings => _ = walk(learner, library_id, by_headings)
    :links => _ = walk(learner, library_id, by_links)
    :items => _ = walk(learner, library_id, List.filled(9, Move.next_item))
    :give_up_on_step => give_up_after(learner, library_id, [:next_item])
    :give_up_on_jump => give_up_after(learner, library_id, [:next_heading])
    :give_up_at_once => give_up_after(learner, library_id, [])
    :finish_notice => _ = walk(learner, notice_id, [:next_item, :next_item])
    :give_up_notice => give_up_after(learner, notice_id, [:next_link, :next_item])
  }
}

test "habits come from the last 20 attempts to end that met a shortcut, in whatever order they began" (
  visits: Visits,
) with scenarios {
  set_time_limit(5m)
  play(() => {
    (tutor, ann) = (signed_in("admin"), joined("ann"))
    (ids, notice_id) = (Lesson.all.map(_ => publish(tutor, library)), publish(tutor, notice))
    for id in ids { _ = walk(ann, id, []) }

    twenty: List<Visit> = [:finish(:bank, :headings, 20)]
    coming_back = Lesson.all.reversed().map(lesson => Visit.finish(lesson, :items, 1))
    var latest = List<Way>()
    for visit in twenty + visits + coming_back {
      match visit {
        :leave_open(lesson) => _ = walk(ann, ids[Int(lesson)], [])
        :finish(lesson, way, times) => for _ in 0..times {
          end_attempt(ann, way, ids[Int(lesson)], notice_id)
          if way.taken + way.missed > 0 { latest.insert(0, way) }
        }
      }

      latest.truncate(20)
      found = ann.send(Server.progress.my_record()).habits
      expect found.sum(it => it.taken) == latest.sum(way => way.taken)
      expect found.sum(it => it.missed) == latest.sum(way => way.missed)
    }
  })
}
