import ./rules/game { Game }
import ./views/board { Board }

view Page() {
  <div class="page dark">
    <header><h1>"The Iron Shell Remembers"</h1></header>
    <main><Board game={Game(1)}/></main>
  </div>
}
