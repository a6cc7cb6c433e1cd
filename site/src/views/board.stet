// The seafloor, with the vent and the snails on it.
import ../rules/game { Game, Side }
import ../rules/mineral { Mineral }
import ../rules/tile { Tile, all_tiles }
import ./gem { Gem }
import ./geometry
import ./snail_token { SnailToken }
import ./vent { Vent }

pub view Board(game: Game) {
  <svg class="board" viewBox="-308 -278 616 556" role="group" aria-label="The seafloor">
    for tile in all_tiles key tile {
      <Ground
        tile={tile}
        mineral={game.floor.at(tile)}
        is_covered={tile == game.brass.tile or tile == game.steel.tile}
      />
    }
    <Vent/>
    for side in Side.all { <SnailToken snail={game.snail(side)} side={side}/> }
  </svg>
}

// A tile's mineral moves aside when a snail is on it, so that it can still be read.
view Ground(tile: Tile, mineral: Mineral, is_covered: Bool) {
  <g
    class="tile ring-{tile.steps_from_vent()}"
    class.covered={is_covered}
    role="img"
    aria-label="{tile.name()}: {mineral.movement()}"
    transform="translate({geometry.center_of(tile).text()})"
  >
    <path class="ground" d={geometry.hexagon}/>
    <text class="name" y="-29">{tile.name()}</text>
    <g class="deposit"><g class="growth" key={mineral}><Gem mineral={mineral}/></g></g>
  </g>
}
