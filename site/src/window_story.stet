// The story of one window on a finished wall.
import browser
import icons { Icon }
import ../../share/notebook
import ../../share/pie { Slot }
import ./narration
import ./shown_wall { ShownWall }

pub view WindowStory(wall: ShownWall, slot: Slot, on.close) {
  live lines = notebook.story(wall.sight, slot)

  // This hears a key before anything else does, since a tooltip would keep Escape for itself.
  task close_on_escape {
    window.on_keydown(press => if is_escape_from_story(press) { on.close() }, capture: true)
  }

  <section id="story" class="story card stack" aria-labelledby="story-title" tabindex="-1">
    <div class="row">
      <h2 id="story-title">{narration.window_name(wall.sight, slot)}</h2>
      <button class="ghost icon small end" aria-label="Close the story" on.click={on.close()}>
        <Icon name={icons.x}/>
      </button>
    </div>
    if @lines.is_empty() {
      <p>"You made no moves at this window."</p>
    } else {
      <ol>
        for line in @lines {
          <li class.opened={line.event.action is :opened(_, _)}>
            {narration.tell(wall, slot, line)}
          </li>
        }
      </ol>
    }
    if wall.sight.takers[slot] is none {
      <p class="muted">"It never opened, so anyone else's moves here stay secret."</p>
    }
  </section>
}

// Escape is for a dialog if one is open, and holding it down there mustn't close the story too.
fn is_escape_from_story(press: KeyboardEvent) -> Bool {
  press.key == "Escape" and not press.repeat and document.query_selector("dialog[open]") is none
}
