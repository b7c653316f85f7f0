// Every bicycle that's in the shop.
import ../../src/board
import ./layout { ShopLayout }

view WorkshopScreen() at "/" in ShopLayout {
  live cards = await Server.board.workshop()

  <title>"Workshop"</title>
  <h1>"Workshop"</h1>
  if @cards.is_empty() { <p class="empty">"There are no bicycles in the shop."</p> }
  <ul class="list">
    for card in @cards {
      <li><a href="/tickets/{card.number}">{card.bicycle}</a></li>
    }
  </ul>
}
