// A card by itself, as the person who's sent it sees it.
import ./player
import ./rules/card { Card }
import ./rules/launch { show_of }

// `children` are the buttons that lead away.
pub view Viewer(card: Card, children: view()) {
  live show = Frozen.of(show_of(card))

  <main class="viewer">
    if not card.greeting.is_blank() { <title>{card.greeting}</title> }
    <div class="stage"><player.Screen card={card} show={@show}/></div>
    <div class="row">
      <player.PlayButton/>
      children()
    </div>
  </main>
}
