// What a learner is told about their moves.
import ../../src/attempt_view { HeardMove }

// Where a move left them. Before the first move, `heard` is none.
pub fn sentence(heard: HeardMove?) -> Text {
  place = heard?.item?.spoken() else "Top of the page."
  last = heard else return place
  match last.effect {
    :moved => place
    :wrapped if last.move.is_forward => "Wrapped to the top. {place}"
    :wrapped => "Wrapped to the bottom. {place}"
    :found_nothing => {
      same_place = last.item?.named() else "the top of the page"
      "No {last.move.label.lower_ascii()}. Still at {same_place}."
    }
  }
}

// `advice` adds to the move at each index.
pub view Trail(trail: [HeardMove], advice: view(Int)) {
  if trail.is_empty() {
    <p class="muted">"No moves."</p>
  } else {
    <ol class="route trail">
      for index, heard in trail key index {
        <li><strong>"{heard.move.label}. "</strong>{sentence(heard)} advice(index)</li>
      }
    </ol>
  }
}
