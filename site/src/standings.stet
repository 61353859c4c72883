// Each player's points on every wall so far, and in all, with the best first.
import fields
import icons { Icon }
import extra/data_table
import ../../share/match_sight { MatchSight }
import ../../share/plates

data Standing { seat: Int, name: Text, by_wall: List<Int>, total: Int, is_winner: Bool }

Standing is fields.Fields

fn standings(contest: MatchSight) -> List<Standing> {
  walls = contest.walls()
  plates.ranking(walls, contest.diners.size).map(seat => Standing {
    seat,
    name: contest.name_at(seat),
    by_wall: walls.map(sight => plates.points(sight.wall, sight.takers, seat)),
    total: plates.total(walls, seat),
    is_winner: contest.is_over and plates.is_best(walls, seat),
  })
}

// A wall's column is named by its index.
fn columns_for(wall_count: Int) -> List<data_table.Column> {
  walls = List.filled_by(wall_count, index => {
    data_table.column("{index}", "Wall {index + 1}", numeric: true, has_data: false)
  })

  [data_table.column("name", "Player", sortable: false)]
    + walls
    + [data_table.column("total", "Total", sortable: false)]
}

pub view Standings(contest: MatchSight) {
  live columns = columns_for(contest.wall_index() + 1)
  live table = data_table.table(standings(contest), row => "{row.seat}", @columns)

  <div class="standings">
    <data_table.Table table={@table} label="Standings" cards={false}>
      view cell(row, field) {
        match field {
          "name" => <span class="player" class.winner={row.is_winner}>
            <span class="clipped">{row.name}</span>
            if row.is_winner { <WinnerMark/> }
          </span>
          "total" => <b>{row.total}</b>
          else => if field.to_int() is some(index) and row.by_wall.get(index) is some(points) {
            {points}
          }
        }
      }
    </data_table.Table>
  </div>
}

pub view WinnerMark() {
  <span class="mark" role="img" aria-label="Winner" data-tip="Winner">
    <Icon name={icons.trophy}/>
  </span>
}
