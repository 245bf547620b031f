// An attempt that has ended, beside a shortest route. A learner and their tutor see the same.
import ../../share/moves
import ../../share/pretend_page { PretendPage }
import ../../share/words
import ../../src/attempt_view { HeardMove, Review }
import ../../src/habits { JudgedMove }
import ./heard { Trail }
import ./page_outline { Directions, PageOutline }

// This is the screen's heading, so that it's the first thing that a screen reader says.
pub fn headline(review: Review) -> Text {
  (made, fewest) = (review.judged.size, review.shortest.size)
  ending = if review.is_reached { "Target reached in" } else { "Gave up after" }
  comparison = if review.is_reached and made == fewest {
    "No route is shorter!"
  } else {
    "The shortest route takes {fewest}."
  }

  "{ending} {words.move_count(made)}. {comparison}"
}

pub view Comparison(review: Review, trail: [HeardMove], trail_title: Str) {
  live advice = advice_on(review.page, review.judged)
  live stops = moves.stops(review.page, review.shortest)

  <div class="columns">
    <div class="stack parts">
      <section>
        <h2>"A shortest route: {words.move_count(review.shortest.size)}"</h2>
        <Directions sentences={words.directions(review.page, review.shortest)}/>
      </section>
      <section>
        <h2>"{trail_title}: {words.move_count(trail.size)}"</h2>
        <Trail trail={trail}>
          view advice(index) {
            if @advice.get(index) is some(sentence) { <span class="advice">" {sentence}"</span> }
          }
        </Trail>
      </section>
    </div>
    <section>
      <h2>"The whole page"</h2>
      <PageOutline page={review.page}>
        view marks(position) {
          if @stops.find_where(stop => stop == position) is some(index) {
            <span class="badge primary">" Shortest route, move {index + 1}"</span>
          }
        }
      </PageOutline>
    </section>
  </div>
}

// A sentence for each shortcut that was missed, under the index of the first move that missed it.
fn advice_on(page: PretendPage, route: [JudgedMove]) -> Map<Int, Text> {
  var advice = Map<Int, Text>(), mentioned = Set<(moves.Move, Int)>()
  for index, judged in route {
    :missed_shortcut(jump) = judged.verdict else continue
    end = moves.landing(page, judged.start, jump)
    if mentioned.add((jump, end)) {
      advice[index] = "Quicker: {jump.label} would have gone to {words.place(page, end)}."
    }
  }

  advice
}
