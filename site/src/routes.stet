// The route that each side has planned. Like the game, it's saved, and is the same in every tab.
import json { Json }
import storage

import ./rules/game { Side }
import ./rules/tile { Tile }

data Routes { brass: List<Tile> = [], steel: List<Tile> = [] }
Routes is Json

live saved = storage.slot("routes", Routes {})

// A saved route may have been cut short by a move, or edited, so follow it only by Plan.along.
pub fn of(side: Side) -> List<Tile> {
  if side == :brass { @saved.value.brass } else { @saved.value.steel }
}

pub fn set(side: Side, route: [Tile]) {
  @saved.change(it => if side == :brass { it.brass = route } else { it.steel = route })
}

pub fn clear() { @saved.set(Routes {}) }
