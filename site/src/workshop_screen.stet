// Every bicycle that's in the shop, in a column for each stage.
import icons { Icon }
import widgets/relative_time { RelativeTime }
import ../../share/stage { Stage }
import ../../src/board { Card }
import ./badges { BookedBadge }
import ./layout { ShopLayout }
import ./parts { Tag }

view WorkshopScreen() at "/workshop" in ShopLayout {
  live cards = await Server.board.workshop()

  <title>"Workshop"</title>
  <h1>"Workshop"</h1>
  if @cards.is_empty() {
    <p class="empty">"There are no bicycles in the shop."</p>
  } else {
    <div class="board">
      for stage in Stage.all key stage {
        <Column stage={stage} cards={@cards.filter(card => card.stage == stage)}/>
      }
    </div>
  }
}

view Column(stage: Stage, cards: List<Card>) {
  <div class="column stage-{stage.name}">
    <h2>{stage.title} " " <span class="muted">"{cards.size}"</span></h2>
    for card in cards { <BicycleCard card={card}/> }
    if cards.is_empty() { <p class="muted none">"None right now."</p> }
  </div>
}

view BicycleCard(card: Card) {
  <a class="bicycle" href="/tickets/{card.number}">
    <div class="title"><strong>{card.details.bicycle}</strong><Tag number={card.number}/></div>
    <small class="muted">
      "{card.details.customer} · came in " <RelativeTime at={card.checked_in} is_past={true}/>
    </small>
    if card.stage is :to_inspect and not card.details.request.is_blank() {
      <p class="wish">{card.details.request}</p>
    }
    for repair in card.to_do {
      <p class="job" class.started={repair.has_begun()}>
        <Icon name={if repair.has_begun() { icons.wrench } else { icons.circle }}/>
        <span>
          if repair.has_begun() { "{repair.title} (in progress)" } else { {repair.title} }
          " " <BookedBadge repair={repair}/>
        </span>
      </p>
    }
    for repair in card.stopped {
      <p class="job danger">
        <Icon name={icons.triangle_alert}/>
        <span>
          if repair.answer is :no {
            "Stopped part-way: put “{repair.title}” back together"
          } else {
            "Stopped part-way: {repair.title}"
          }
          " " <BookedBadge repair={repair}/>
        </span>
      </p>
    }
    if not card.to_ask.is_empty() {
      <p class="job warning">
        <Icon name={icons.phone}/>
        "{card.to_ask.size.with_noun("repair needs", "repairs need")} an answer"
      </p>
    }
  </a>
}
