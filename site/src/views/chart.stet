// Each snail's score as a finished game went on, with a flag for each turning point.
import ../review
import ../rules/game { Game, Side, move_count, turn_count }
import ../rules/hindsight { Judgment }
import ../rules/snail { Snail }
import ../session

// Only the lines are stretched to fit. The rest is placed by percentages, so text keeps its size.
pub view Chart(last: Game) {
  // There are four rules above the floor, and the top one is just high enough.
  live step = max(max(last.brass.warmth(), last.steel.warmth()).ceil_div(4), 1)
  live top = 4 * @step
  live leader: Side = if last.steel.warmth() > last.brass.warmth() { :steel } else { :brass }

  <div class="history">
    <svg class="plot" role="img" aria-label="Each snail's warm turns, as the game went on">
      <text class="title" x="-30" y="50%">"Warm turns"</text>
      for i in 0..=4 {
        y = down(i * @step, @top)
        <line class="rule" x2="100%" y1="{y}%" y2="{y}%"/>
        <text class="warmth" x="-6" y="{y}%" dy="4">{i * @step}</text>
      }
      <text class="turn first" y="100%" dy="14">"Turn"</text>
      for turn in 5..=turn_count by 5 {
        <text class="turn" x="{across(turn, turn_count)}%" y="100%" dy="14">{turn}</text>
      }
      <line
        class="cursor"
        x1="{across(session.moves_shown, move_count)}%"
        x2="{across(session.moves_shown, move_count)}%"
        y2="100%"
      />
      <svg viewBox="0 {turn_count - @top} {turn_count} {@top}" preserveAspectRatio="none">
        for side in Side.all {
          <polyline class={side.name} points={race_line(last.snail(side))}/>
        }
      </svg>
      for side in Side.all {
        warmth = last.snail(side).warmth()
        <text
          class="total {side.name}"
          x="100%"
          y="{down(warmth, @top)}%"
          dx="6"
          dy={if side == @leader { -2 } else { 12 }}
        >
          "{side.label} {warmth}"
        </text>
      }
      for point in review.turning_points else [] {
        <Flag point={point} snail={last.snail(point.side())} top={@top}/>
      }
    </svg>
  </div>
}

// Each side has its own row of flags, since both may have a turning point on one turn.
view Flag(point: Judgment, snail: Snail, top: Int) {
  x = across(point.turn(), turn_count)
  y = down(snail.trail[..point.turn()].count(tile => tile.is_beside_vent()), top)
  row = if point.side() == :brass { -4 } else { -19 }

  // A number leans away from one on the next turn, or the one before.
  same_row = (review.turning_points else []).filter(other => other.side() == point.side())
  lean = 4 * same_row.map(other => point.turn() - other.turn()).filter(gap => gap.abs() == 1).sum()

  <g class="flag {point.side().name}">
    <line x1="{x}%" x2="{x}%" y1={row + 2} y2="{y}%"/>
    <circle cx="{x}%" cy="{y}%" r="4"/>
    <text x="{x}%" y={row} dx={lean}>{point.turn()}</text>
  </g>
}

fn across(part: Int, whole: Int) -> F64 { 100.0 * F64(part) / F64(whole) }

fn down(warmth: Int, top: Int) -> F64 { 100.0 * F64(top - warmth) / F64(top) }

// The snail's score after each turn, with 0 at the bottom.
fn race_line(snail: Snail) -> Text {
  var points = "0,{turn_count}", warmth = 0
  for i, tile in snail.trail {
    if tile.is_beside_vent() { warmth += 1 }
    points.add(" {i + 1},{turn_count - warmth}")
  }

  points
}
