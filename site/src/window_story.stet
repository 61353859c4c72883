// The story of one window on a finished wall.
import icons { Icon }
import ../../share/notebook
import ../../share/pie { Slot }
import ../../src/booths { Round }
import ./narration

pub view WindowStory(round: Round, slot: Slot, on.close) {
  live lines = notebook.story(round.sight, slot)

  <section
    id="story"
    class="story card stack"
    aria-labelledby="story-title"
    tabindex="-1"
    on.keydown.escape={on.close()}
  >
    <div class="row">
      <h2 id="story-title">{narration.window_name(round.sight, slot)}</h2>
      <button class="ghost icon small end" aria-label="Close the story" on.click={on.close()}>
        <Icon name={icons.x}/>
      </button>
    </div>
    if @lines.is_empty() {
      <p>"You made no moves at this window."</p>
    } else {
      <ol>
        for line in @lines {
          <li class.opened={line.event.action is :opened(_, _)}>
            {narration.tell(round, slot, line)}
          </li>
        }
      </ol>
    }
    if round.sight.takers[slot] is none {
      <p class="muted">"It never opened, so anyone else's moves here stay secret."</p>
    }
  </section>
}
