// The games that someone is in, and those that they've finished.
import extra/data_table
import widgets/relative_time { RelativeTime }
import ../../src/my_games { OpenGame, PastGame }
import ./slice_art { SliceArt }

pub view OpenGames(games: List<OpenGame>) {
  <section class="stack">
    <h2>"Your booths"</h2>
    <ul class="booths">
      for game in games {
        <li>
          <a class="card" href="/booth/{game.code}">
            <SliceArt flavor={game.flavor} class="thumbnail" aria-hidden="true"/>
            <b class="clipped">
              if game.rivals.is_empty() { "Just you so far" } else { "With {game.rivals}" }
            </b>
            <span class="row">
              match game.progress {
                :your_turn => <span class="badge primary">"Your turn"</span>
                :awaited => <span class="badge primary">"Ready?"</span>
                :under_way => <span class="badge">"Under way"</span>
                :waiting => <span class="badge">"Waiting to start"</span>
              }
              if game.wall_count > 1 { <small class="muted">{which_wall(game)}</small> }
            </span>
          </a>
        </li>
      }
    </ul>
  </section>
}

fn which_wall(game: OpenGame) -> Text {
  if game.progress is :waiting { return "{game.wall_count} walls" }
  "Wall {game.wall_index + 1} of {game.wall_count}"
}

pub view PastGames(games: List<PastGame>) {
  live columns = [
    data_table.column("rivals", "Against", cell_class: "wrap"),
    data_table.column("is_won", "Result", cell_class: "card-top"),
    data_table.column("slices", "Slices"),
    data_table.column("points", "Points"),
    data_table.column("ended", "Ended"),
  ]
  live table = data_table.table(games, game => game.code, @columns, default_sort: "-ended")
  live best_plate = games.map(game => game.points).max() else 0

  <section class="stack">
    <h2>
      if games.size == 1 { "Your last game" } else { "Your last {games.size} games" }
    </h2>
    <div class="card stack">
      <dl class="stats">
        <div><dt>"Wins"</dt><dd>{games.count(game => game.is_won)}</dd></div>
        <div><dt>"Slices eaten"</dt><dd>{games.sum(game => game.slices)}</dd></div>
        <div><dt>"Best plate"</dt><dd>{@best_plate.with_noun("pt", "pts")}</dd></div>
      </dl>
      <data_table.Table table={@table} label="Finished games">
        view cell(game, field) {
          match field {
            "rivals" => <a class="row-link" href="/booth/{game.code}">{game.rivals}</a>
            "is_won" => <span class="badge" class.success={game.is_won}>
              if game.is_won { "Won" } else { "Lost" }
            </span>
            "ended" => <RelativeTime at={game.ended} is_past={true}/>
            else => "{@table.cell_text(game, field)}"
          }
        }
      </data_table.Table>
      if @table.page_count > 1 { <data_table.Footer table={@table}/> }
    </div>
  </section>
}
