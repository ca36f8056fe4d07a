import widgets/tooltips
import ./game { Game }
import ./station { Station }

var game = Game(1, :shell)

view Page() {
  <main class="dark">
    <h1>"Seven Arms, No Money"</h1>
    <Station port={@game.port}/>
    <tooltips.Tooltips/>
  </main>
}
