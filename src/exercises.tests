import test_tabs { css }
import server/scenarios { TestClient, anonymous }
import ./helpers { as_seen, invited, joined, library, play, publish, signed_in }

test "only tutors get the list of exercises, which starts empty" with scenarios, test_tabs {
  play(() => {
    tab = signed_in("admin").open_tab("/exercises")
    expect tab.has_text(css("main"), "There are no exercises yet.")
    expect joined("ann").send(Server.exercises.list()) fails e and e.kind is :forbidden
    expect anonymous().send(Server.exercises.list()) fails e and e.kind is :signed_out
  })
}

test "another tutor can copy an exercise, but only its author or an admin changes it"
    with scenarios {
  play(() => {
    ((tess, _), (tom, _)) = (invited("tess", :tutor), invited("tom", :tutor))
    id = publish(tess, library)
    (seen, renaming) = (as_seen(tom, id), Edit.of(library, Details { ..library, title: "Books" }))
    expect not tom.send(Server.exercises.sheet(id)).may_change
    expect tom.send(Server.exercises.update(id, renaming)) fails e and e.kind is :forbidden
    expect tom.send(Server.exercises.set_published(seen, false)) fails e and e.kind is :forbidden
    expect tom.send(Server.exercises.delete(seen)) fails e and e.kind is :forbidden

    _ = tom.send(Server.exercises.duplicate(id))
    _ = signed_in("admin").send(Server.exercises.update(id, renaming))
    expect tom.send(Server.exercises.list()).map(it => "{it.title}, {it.author}, {it.is_published}")
      == ["Books, tess, true", "Copy of Library, tom, false"]
  })
}

test "a copy is a draft, whose title says that it's a copy if there's room" with scenarios {
  (length, beginning) = each((72, "Copy of "), (73, ""))
  play(() => {
    (tutor, title) = (signed_in("admin"), "é".repeat(length))
    copy_id = tutor.send(Server.exercises.duplicate(publish(tutor, Details { ..library, title })))
    copied = tutor.send(Server.exercises.sheet(copy_id)).exercise
    expect copied.title == "{beginning}{title}" and not copied.is_published
  })
}

test "an exercise isn't saved, published or deleted from a screen that's behind" with scenarios {
  play(() => {
    tutor = signed_in("admin")
    id = tutor.send(Server.exercises.add(library))
    seen = as_seen(tutor, id)
    _ = tutor.send(Server.exercises.update(id, Edit.of(library, Details { ..library, title: "A" })))
    late_edit = Edit.of(library, Details { ..library, title: "B" })
    expect tutor.send(Server.exercises.update(id, late_edit)) fails e
      and e.code == "changed_elsewhere"
    expect tutor.send(Server.exercises.set_published(seen, true)) fails e
      and e.code == "changed_elsewhere"
    expect tutor.send(Server.exercises.delete(seen)) fails e and e.code == "changed_elsewhere"
  })
}

test "the target has to be one item of the page, which no other sounds like" {
  expect content_of(library).page.target == 9
  expect content_of(Details { ..library, lines: "h: Renew\n{library.lines}" }).page.target == 10
  expect content_of(Details { ..library, target: "field: Renew" }) fails e
    and e.message.contains("Choose one of the page's items")
  expect content_of(Details { ..library, lines: "{library.lines}\nl: RENEW" }) fails e
    and e.message.contains("reads the same")
}

test "the target is told from a heading of another level, and both come back written in full" {
  target = each("heading 2: Prices", "heading 3: Prices")
  saved =
    details_of(content_of(Details { ..library, lines: "H2: Prices\nheading3: Prices", target }))
  expect saved.lines == "heading 2: Prices\nheading 3: Prices" and saved.target == target
}

// ## Through the page

test "a tutor reads an exercise, publishes it, copies it and deletes the copy"
    with scenarios, test_tabs {
  play(() => {
    tutor = signed_in("admin")
    _ = tutor.send(Server.exercises.add(library))
    tab = tutor.open_tab("/exercises")
    expect tab.texts(css("td")) == ["Library", "Draft", "Admin", "13"]

    tab.click("Library")
    expect tab.is_visible("3 moves. Item by item, it takes 9.")
    expect tab.texts(css(".directions li"))
      == ["Next heading twice, to the heading “Borrowing”.", "Next link, to the link “Renew”."]
    expect tab.count(css(".outline li")) == 13
    expect tab.texts(css(".is-target")) == ["Link: Renew Target"]

    tab.click("Publish")
    tab.click("Make a copy")
    expect tab.texts(css("h1")) == ["Copy of Library"]
    tab.click("Delete")
    tab.click("Delete it")
    expect tab.texts(css("td")) == ["Library", "Published", "Admin", "13"]
  })
}

test "the editor's preview follows the page and its jumps, and saves what it showed"
    with scenarios, test_tabs {
  play(() => {
    tab = signed_in("admin").open_tab("/exercises")
    tab.click("New exercise")
    tab.type("Title", "Library")
    tab.type("The page", library.lines)
    expect tab.is_visible("Choose a target to see the route to it.")
    tab.type(css("select"), "field: Search")
    expect tab.is_visible("1 move. Item by item, it takes 12.")
    tab.click("By field")
    expect tab.is_visible("6 moves. Item by item, it takes 12.")
    tab.click("Jumps wrap around the ends of the page")
    expect tab.is_visible("2 moves. Item by item, it takes 12.")

    tab.click("Save")
    expect tab.texts(css("h1")) == ["Library"]
    expect tab.is_visible("Jumps by heading and link, which wrap around the ends of the page.")
    expect tab.texts(css(".directions li"))
      == ["Previous link, to the link “Help”.", "Previous item, to the field “Search”."]
  })
}

test "a mistake in an edit is explained, and the target follows its item"
    with scenarios, test_tabs {
  play(() => {
    tutor = signed_in("admin")
    tab = tutor.open_tab("/exercises/{publish(tutor, library)}")
    tab.click("Edit")
    tab.type("The page", "Cookies\n{library.lines}")
    tab.click("Save")
    expect tab.has_text(css(".field-error"), "Line 1, “Cookies”, has to begin with")

    tab.type("The page", "t: Cookies\n{library.lines}")
    tab.click("Save")
    expect tab.texts(css("h1")) == ["Library"]
    expect tab.is_visible("3 moves. Item by item, it takes 10.")
  })
}

test "the editor explains levels, shows them, and gives them back in full"
    with scenarios, test_tabs {
  play(() => {
    tab = signed_in("admin").open_tab("/exercises/new")
    expect tab.has_text(css("#page-hint"), "A heading may have a level from 1 to 6")
    tab.type("Title", "Shop")
    tab.type("The page", "H2: Prices\nh: Offers\nheading3: Prices")
    tab.type(css("select"), "heading 3: Prices")
    outline: List<Text> = [
      "Heading level 2: Prices",
      "Heading: Offers",
      "Heading level 3: Prices Target",
    ]
    expect tab.texts(css(".outline li")) == outline

    tab.click("Save")
    expect tab.texts(css(".outline li")) == outline
    expect tab.has_text(css("main"), "The target is the level 3 heading “Prices”.")
    tab.click("Edit")
    expect tab.value("The page") == "heading 2: Prices\nheading: Offers\nheading 3: Prices"
  })
}
