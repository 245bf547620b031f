// The first screen, where a learner chooses what to practice.
import ./layout { Heading, Shell }

view HomeScreen() at "/" in Shell {
  <hgroup>
    <Heading text="Practice"/>
    <p>"Reach the target on a pretend web page, in as few moves as you can."</p>
  </hgroup>
}
