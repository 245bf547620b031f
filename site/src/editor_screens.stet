// Where a tutor writes an exercise, beside a preview that follows their typing.
import drafts
import editing { Draft }
import router
import ../../share/page_text
import ../../share/pretend_page { Item, Jumps, PretendPage }
import ../../src/exercises { Details }
import ./layout { Field, Heading, Shell }
import ./page_outline { PageOutline, Solution }

view NewExerciseScreen() at "/exercises/new" in Shell {
  var draft = Draft<Details>.blank()

  <Heading text="New exercise"/>
  <form
    class="editor"
    edits={edit @draft}
    key={1}
    on.submit={
      id = await Server.exercises.add(form)
      form.reset()
      router.push("/exercises/{id}")
    }
  >
    <drafts.Autosave name="new exercise"/>
    <Editor draft={edit @draft}>
      <button
        type="button"
        on.click={
          form.reset()
          router.push("/exercises")
        }
      >
        "Cancel"
      </button>
    </Editor>
  </form>
}

view EditExerciseScreen(id: Text) at "/exercises/{id}/edit" in Shell {
  live saved = await Server.exercises.to_edit(id)
  var draft = Draft.of(@saved)

  <hgroup>
    <Heading text="Edit {@saved.title}"/>
    <p>"Attempts that have already begun keep the page as it was."</p>
  </hgroup>
  <form
    class="editor"
    edits={edit @draft}
    key={id}
    on.submit={
      await Server.exercises.update(id, form)
      router.push("/exercises/{id}")
    }
  >
    <drafts.Autosave name="exercise {id}"/>
    <Editor draft={edit @draft}>
      <button
        type="button"
        on.click={
          form.reset()
          router.push("/exercises/{id}")
        }
      >
        "Cancel"
      </button>
    </Editor>
  </form>
}

const example = """
  For example:
  link: Home
  heading: Visit us
  text: We open at nine.
  field: Your postcode
  """

// The items that have been typed, or else what's wrong with them.
data Reading { items: List<Item> = [], mistake: Text? = none }

fn read_lines(lines: Str) -> Reading {
  items = page_text.parse(lines) catch mistake { return Reading { mistake: mistake.message } }
  Reading { items }
}

// `children` goes beside Save.
view Editor(edit draft: Draft<Details>, children: view()) {
  live reading = read_lines(@draft.lines.text())

  <div class="columns">
    <div class="stack">
      <Field label="Title" value={edit @draft.title} required/>
      <div>
        <label>
          "Instructions for the learner (optional)"
          <textarea value={edit @draft.instructions}></textarea>
        </label>
      </div>
      <div>
        <label>
          "The page"
          <textarea
            class="page-text"
            aria-describedby="page-hint"
            placeholder={example}
            value={edit @draft.lines}
            required
          ></textarea>
        </label>
        <small id="page-hint">
          "Write one item on each line. Begin it with heading, link, field or text, and then a colon. The first letter will do, as in “h: Visit us”. A heading may have a level from 1 to 6, as in “heading 2: Sport” or “h2: Sport”."
        </small>
      </div>
      <TargetField target={edit @draft.target} items={@reading.items}/>
      <JumpFields jumps={edit @draft.jumps}/>
      <div class="row">
        <button class="primary">"Save"</button>
        children()
      </div>
    </div>
    <Preview
      reading={@reading}
      target={@draft.target.text()}
      jumps={@draft.jumps.value() else Jumps {}}
    />
  </div>
}

view TargetField(edit target: Draft<Text>, items: [Item]) {
  live choices = Set.of(items.map(page_text.line_of))
  live chosen = @target.text()

  <div>
    <label>
      "Target"
      <select value={edit @target}>
        <option value="">"Choose an item"</option>
        for line in @choices { <option value={line}>{line}</option> }

        // The choice outlasts a mistake on another line, so that saving reports that mistake.
        if not (@chosen.is_empty() or @choices.has(@chosen)) {
          <option value={@chosen}>{@chosen}</option>
        }
      </select>
    </label>
  </div>
}

view JumpFields(edit jumps: Draft<Jumps>) {
  <fieldset>
    <legend>"Jumps that the learner has"</legend>
    <label><input type="checkbox" checked={edit @jumps.headings}/>"By heading"</label>
    <label><input type="checkbox" checked={edit @jumps.links}/>"By link"</label>
    <label><input type="checkbox" checked={edit @jumps.fields}/>"By field"</label>
    <label><input type="checkbox" checked={edit @jumps.level_1}/>"By heading level 1"</label>
    <label><input type="checkbox" checked={edit @jumps.level_2}/>"By heading level 2"</label>
    <label><input type="checkbox" checked={edit @jumps.level_3}/>"By heading level 3"</label>
    <label><input type="checkbox" checked={edit @jumps.level_4}/>"By heading level 4"</label>
    <label><input type="checkbox" checked={edit @jumps.level_5}/>"By heading level 5"</label>
    <label><input type="checkbox" checked={edit @jumps.level_6}/>"By heading level 6"</label>
    <label>
      <input type="checkbox" checked={edit @jumps.wrap}/>"Jumps wrap around the ends of the page"
    </label>
  </fieldset>
}

view Preview(reading: Reading, target: Str, jumps: Jumps) {
  <div class="stack preview">
    <h2>"A shortest route"</h2>
    if page_text.position_of(reading.items, target) is some(position) {
      page = PretendPage { items: reading.items, target: position, jumps }
      <Solution page={page}/>
      <h2>"The whole page"</h2>
      <PageOutline page={page}/>
    } else {
      <p class="empty">{reading.mistake else "Choose a target to see the route to it."}</p>
    }
  </div>
}
