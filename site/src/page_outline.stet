// A whole pretend page and its shortest route, for tutors and for learners who have finished.
import icons { Icon }
import ../../share/pretend_page { Kind, PretendPage }
import ../../share/shortest
import ../../share/words

// `marks` adds to the item at each position.
pub view PageOutline(page: PretendPage, marks: view(Int)) {
  <ol class="outline">
    for index, item in page.items key index {
      is_target = index + 1 == page.target
      <li class="is-{item.kind.name}" class.is-target={is_target}>
        <KindIcon kind={item.kind}/>
        <span class="spoken">"{item.role()}: "<span class="label">{item.label}</span>" "</span>
        if is_target { <span class="badge warning">"Target"</span> }
        marks(index + 1)
      </li>
    }
  </ol>
}

pub view KindIcon(kind: Kind) {
  match kind {
    :heading => <Icon name={icons.heading}/>
    :link => <Icon name={icons.link}/>
    :field => <Icon name={icons.text_cursor_input}/>
    :text => <Icon name={icons.pilcrow}/>
  }
}

pub view Directions(sentences: [Text]) {
  <ol class="route directions">
    for index, sentence in sentences key index { <li>{sentence}</li> }
  </ol>
}

// Lets a tutor see what a page will teach.
pub view Solution(page: PretendPage) {
  live route = shortest.route(page)

  <p class="solution">
    <strong>"{words.move_count(@route.size)}."</strong>
    " Item by item, it takes {page.target}."
  </p>
  <Directions sentences={words.directions(page, @route)}/>
}
