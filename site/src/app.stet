import ./rules/game { Game, Side }
import ./rules/plan { Plan }
import ./views/board { Board }
import ./views/panel { Panel }

var game = Game(1)

view Page() {
  <div class="page dark">
    <header><h1>"The Iron Shell Remembers"</h1></header>
    <main>
      <div class="seafloor"><Board game={@game}/></div>
      for side in Side.all {
        <Panel
          side={side}
          player=""
          snail={@game.snail(side)}
          plan={Plan(@game, side)}
          next_meal={none}
          is_moving={@game.mover() == side}
        ></Panel>
      }
    </main>
  </div>
}
