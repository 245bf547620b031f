// The first screen, where a learner chooses what to practice.
import ../../src/progress { Offer }
import ./attempt_screen { start_practicing }
import ./layout { Heading, Shell }
import ./score_badge { ScoreBadge, is_shortest }
import ../../src/account

view HomeScreen() at "/" in Shell {
  live offers = await Server.progress.my_exercises()
  live is_tutor = await Server.account.is_tutor()
  live mastered = @offers.count(offer => is_shortest(offer.best))

  task live { await Server.follow_changes() }

  <hgroup>
    <Heading text="Practice"/>
    <p>"Reach the target on a pretend web page, in as few moves as you can."</p>
  </hgroup>
  <div class="columns with-help">
    <section class="wide">
      <h2>"Exercises"</h2>
      if not @offers.is_empty() {
        <p>"You've found a shortest route in {@mastered} of {@offers.size}."</p>
        <ul class="list offers">
          for offer in @offers { <OfferRow offer={offer}/> }
        </ul>
      } else if @is_tutor {
        <p class="empty">"Nothing is published yet. "<a href="/exercises">"Add an exercise"</a></p>
      } else {
        <p class="empty">"Your tutor hasn't published any exercises yet."</p>
      }
    </section>
    <HowItWorks/>
  </div>
}

view OfferRow(offer: Offer) {
  live verb = if offer.is_under_way {
    "Continue"
  } else if offer.best is none {
    "Start"
  } else {
    "Retry"
  }

  <li>
    <div>
      <h3>{offer.title}</h3>
      if not offer.instructions.is_blank() { <p class="muted">{offer.instructions}</p> }
      if offer.best is some(best) {
        <p class="best">"Your best: "<ScoreBadge score={best}/></p>
      }
    </div>
    <button
      class.primary={offer.is_under_way}
      aria-label="{@verb} {offer.title}"
      on.click={await start_practicing(offer.id)}
    >
      {@verb}
    </button>
  </li>
}

view HowItWorks() {
  <section>
    <h2>"How it works"</h2>
    <ol class="route">
      <li>
        "You start at the top of a page of headings, links, fields and text, and are told which item to find."
      </li>
      <li>
        "Step to the next or previous item, or jump by heading, link or field. Each move tells you where you landed."
      </li>
      <li>
        "At the target, you get your count and a shortest route. There's no clock, so take your time."
      </li>
    </ol>
  </section>
}
