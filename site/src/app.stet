import ./deal
import ./views/board { Board }

var game = deal.new_game(1)

view Page() {
  <main>
    <header><h1>"The Swarm Makes Up Its Mind"</h1></header>
    <div class="scene"><Board game={@game}/></div>
  </main>
}
