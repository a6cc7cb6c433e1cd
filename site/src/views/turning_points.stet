// Each person's costliest moves, and what the Ancient would have done instead.
import ../review
import ../rules/game { Side }
import ../rules/hindsight { Judgment }
import ../rules/shell
import ../rules/tile { Tile }
import ../session
import ./gem { GemIcon }
import ./geometry
import ./wording

pub view TurningPoints() {
  <div class="turning-points">
    for side in Side.all if session.record.is_person(side) {
      <div class={side.name} role="group" aria-label="{side.label}'s turning points">
        <h3>"{side.label}'s turning points"</h3>
        if review.turning_points?.filter(point => point.side() == side) is some(points) {
          if points.is_empty() {
            <p class="none">"No turning point: no move cost half a warm turn or more."</p>
          } else {
            <ol>
              for point in points { <li><Point point={point}/></li> }
            </ol>
          }
        } else {
          <p class="none">"The Ancient is looking over the game…"</p>
        }
      </div>
    }
    <p class="opinion">"This is the Ancient's opinion. Costs are in warm turns."</p>
  </div>
}

view Point(point: Judgment) {
  <button
    class="plain point"
    aria-current={point.moves_before == session.moves_shown}
    on.click={session.look_back_to(point.moves_before)}
  >
    <span>
      <b>"Turn {point.turn()}"</b>" cost "<b>{wording.in_warm_turns(point.cost)}</b>" "
    </span>
    <span class="taken">"{point.taken.name()} taken "</span>
    <span class="better">"{point.better.name()} better"</span>
  </button>
}

// The two meals that the mover could have had, just before a turning point.
pub view Alternatives(point: Judgment) {
  <ul class="alternatives">
    <Alternative tile={point.taken} kind="taken"/>
    <Alternative tile={point.better} kind="better"/>
  </ul>
}

view Alternative(tile: Tile, kind: Literal) {
  meal = session.game.floor.at(tile)

  <li>
    <GemIcon mineral={meal}/>
    <span>
      <b class={kind}>"{tile.name()} {kind}: "</b>
      "{meal.movement()}, "
      if shell.season_of(session.game.snail(session.game.mover()).shell.lip()) is some(season) {
        "for {wording.turns(season)}"
      } else {
        "too late to come round"
      }
    </span>
  </li>
}

// The same two tiles, marked on the seafloor. The tags come last, since the tiles may touch.
pub view Fork(point: Judgment) {
  <Outline tile={point.taken} kind="taken"/>
  <Outline tile={point.better} kind="better"/>
  <Tag tile={point.taken} kind="taken"/>
  <Tag tile={point.better} kind="better"/>
}

view Outline(tile: Tile, kind: Literal) {
  <path
    class="fork {kind}"
    role="img"
    aria-label="{tile.name()}, {kind}"
    d={geometry.hexagon}
    transform="translate({geometry.center_of(tile).text()})"
  />
}

view Tag(tile: Tile, kind: Literal) {
  <g class="tag {kind}" aria-hidden="true" transform="translate({geometry.center_of(tile).text()})">
    <rect x="-28" y="25" width="56" height="20" rx="10"/>
    <text y="40.5">{kind}</text>
  </g>
}
