// Every move so far, as this player knows it, with the newest first.
import icons { Icon }
import ../../share/notebook
import ./narration
import ./shown_wall { ShownWall }

pub view MoveLog(wall: ShownWall) {
  live unplaced = notebook.unplaced_coins(wall.sight)

  <section class="card stack">
    <h2>"What you've heard{narration.on_wall(wall)}"</h2>
    <p class="unplaced">
      if @unplaced == 0 {
        "Every coin is accounted for."
      } else {
        "You can't place {narration.coins(@unplaced)} that you heard fall."
      }
    </p>
    <ol class="log" reversed tabindex="0" aria-label="Moves">
      for i, event in reverse wall.sight.events key i {
        is_secret = narration.is_own_secret(wall.sight, event)
        <li class.secret={is_secret} class.opened={event.action is :opened(_, _)}>
          {narration.describe(wall, event)}
          if is_secret {
            <span role="img" aria-label="Only you know where" data-tip="Only you know where">
              <Icon name={icons.lock}/>
            </span>
          }
        </li>
      }
    </ol>
  </section>
}
