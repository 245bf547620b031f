// Where a learner moves through a page, and then hears how they did.
import icons { Icon }
import router
import widgets/dialog
import ../../share/moves { Move }
import ../../share/words
import ../../src/attempt_view { Review, ShownAttempt }
import ../../src/practice
import ./comparison { Comparison, headline }
import ./heard
import ./layout { Heading, Shell }
import ./move_pad { KeyHelp, MovePad }

pub fn start_practicing(exercise_id: Str) {
  number = await Server.practice.start(exercise_id)
  router.push("/attempts/{number}")
}

// This doesn't follow changes, so that the position only changes when this window is used.
view AttemptScreen(number: Int) at "/attempts/{number}" in Shell {
  live attempt = await Server.practice.my_attempt(number)

  if @attempt.review is some(review) {
    <Ending attempt={@attempt} review={review}/>
  } else {
    <Practice number={number} attempt={@attempt}/>
  }
}

view Ending(attempt: ShownAttempt, review: Review) {
  <hgroup>
    <Heading text={headline(review)}/>
    <p>"{attempt.title}. The target was {attempt.target.named()}."</p>
  </hgroup>
  <div class="row">
    <a class="button primary" href="/">"Choose another exercise"</a>
    <button on.click={await start_practicing(attempt.exercise_id)}>"Try again"</button>
  </div>
  <Comparison review={review} trail={attempt.trail} trail_title="Your route"/>
}

view Practice(number: Int, attempt: ShownAttempt) {
  var repeats = 0

  // A tab can outlast its release, and a later one may have moves that this one has never heard of.
  live buttons = moves.offered(attempt.jumps)

  // Quick presses all count, each from where the one before it landed. If one fails, those behind
  // it were meant for somewhere else, so they're dropped.
  var waiting: List<Move> = []

  // One run sends all that are waiting, so those queued behind it find nothing left to do.
  action send_waiting(first_seen: Int) {
    queue if running  // Otherwise the page would take a quick second press for a slip, and drop it.

    var moves_seen = first_seen
    while not @waiting.is_empty() {
      move = @waiting.remove(0)
      has_arrived = await Server.practice.press(number, moves_seen, move, @buttons) catch error {
        @waiting.clear()
        fail error
      }

      if has_arrived { @waiting.clear() }
      moves_seen += 1
      @repeats = 0
    }
  }

  fn give_up() {
    moves_seen = attempt.trail.size
    detail = "This ends your attempt, and tells you a shortest route."
    if await dialog.confirm(
      "Give up?",
      detail: detail,
      accept: "Yes, give up",
      decline: "Keep going",
    ) {
      await Server.practice.give_up(number, moves_seen, @buttons)
    }
  }

  <hgroup>
    <Heading text={attempt.title}/>
    if not attempt.instructions.is_blank() { <p>{attempt.instructions}</p> }
  </hgroup>
  <div class="columns with-help">
    <div class="stack wide">
      <h2 class="target"><Icon name={icons.target}/>"Your target is {attempt.target.named()}"</h2>
      <Speech attempt={attempt} repeats={@repeats}/>
      <MovePad
        jumps={attempt.jumps}
        on.move={
          @waiting.push(value)
          send_waiting(attempt.trail.size)
        }
      />
      <div class="row">
        <button on.click={@repeats += 1}>"Repeat position and target"</button>
        <button class="end" on.click={await give_up()}>"Give up"</button>
      </div>
    </div>
    <div class="stack parts">
      <section>
        <h2>"How you can move"</h2>
        <p>"{words.jumps_offered(attempt.jumps)} A move counts even if it finds nothing."</p>
        <KeyHelp jumps={attempt.jumps}/>
      </section>
      <section><h2>"Your moves so far"</h2><heard.Trail trail={attempt.trail}/></section>
    </div>
  </div>
}

// A screen reader speaks this whenever it changes, while the focus stays on the button. The count
// makes it change even if two items in a row read the same.
view Speech(attempt: ShownAttempt, repeats: Int) {
  live last = attempt.trail.last()

  <div class="speech" role="status" aria-atomic="true">
    <p class="said">{heard.sentence(@last)}</p>
    <p key={repeats}>
      " {words.move_count(attempt.trail.size)}."
      if repeats > 0 { " Your target is {attempt.target.named()}." }
    </p>
  </div>
}
