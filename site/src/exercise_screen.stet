// One exercise, as a tutor sees it.
import calls
import router
import widgets/dialog
import widgets/toasts
import ../../share/words
import ../../src/exercises { ShownExercise }
import ../../src/reports
import ./attempt_screen { start_practicing }
import ./layout { Heading, Shell }
import ./page_outline { PageOutline, Solution }
import ./results_table { ResultsTable }

view ExerciseScreen(id: Text) at "/exercises/{id}" in Shell {
  live sheet = await Server.exercises.sheet(id)
  live results = await Server.reports.results(id)
  live exercise = @sheet.exercise

  task live { await Server.follow_changes() }

  <header>
    <hgroup>
      <Heading text={@exercise.title}/>
      <p>
        "By {@sheet.author}. "
        if @exercise.is_published {
          "Published for all learners."
        } else {
          "A draft, which learners can't see."
        }
      </p>
    </hgroup>
    <div class="row">
      <button on.click={await start_practicing(id)}>"Try it"</button>
      if @sheet.may_change { <AuthorButtons exercise={@exercise}/> }
      <button
        on.click={
          copy_id = await Server.exercises.duplicate(id)
          router.push("/exercises/{copy_id}")
        }
      >
        "Make a copy"
      </button>
    </div>
  </header>
  if not @results.is_empty() {
    <section><h2>"Results"</h2><ResultsTable rows={@results}/></section>
  }
  <div class="columns">
    <div class="stack parts">
      <section>
        <h2>"The task"</h2>
        <p>"{@exercise.instructions} The target is {@exercise.page.target_item().named()}."</p>
        <p>{words.jumps_offered(@exercise.page.jumps)}</p>
      </section>
      <section><h2>"A shortest route"</h2><Solution page={@exercise.page}/></section>
    </div>
    <section><h2>"The whole page"</h2><PageOutline page={@exercise.page}/></section>
  </div>
}

view AuthorButtons(exercise: ShownExercise) {
  live decision = calls.deciding_on(exercise)

  fn set_published(is_published: Bool) {
    await Server.exercises.set_published(@decision.seen, is_published)
    toasts.show(
      if is_published { "Learners can now practice this." } else { "This is a draft again." }
    )
  }

  fn delete() {
    question = "Delete “{exercise.title}”?"
    detail = "Learners keep the attempts that they've begun."
    if not await dialog.confirm(
      question,
      detail: detail,
      accept: "Delete it",
      is_destructive: true,
    ) {
      return
    }

    await Server.exercises.delete(@decision.seen)
    router.replace("/exercises")
    toasts.show("The exercise has been deleted.")
  }

  <button
    class.primary={not exercise.is_published}
    on.click={await set_published(not exercise.is_published)}
  >
    if exercise.is_published { "Unpublish" } else { "Publish" }
  </button>
  <a class="button" href="/exercises/{exercise.id}/edit">"Edit"</a>
  <button on.click={await delete()}>"Delete"</button>
}
