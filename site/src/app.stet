import ./player
import ./rules/launch { show_of }
import ./rules/stock { sample_card }

var card = sample_card()
live show = Frozen.of(show_of(@card))

view Page() {
  <main class="workbench">
    <div class="stage"><player.Screen card={@card} show={@show}/></div>
    <player.Transport show={@show}/>
  </main>
}
