// The first screen, which has every run that's under way.
import avatar { Avatar }
import icons { Icon }
import widgets/relative_time { RelativeTime }
import ../../src/board { Card }
import ./shell { Shell }

view BoardScreen() at "/" in Shell {
  live cards = await Server.board.under_way()

  <title>"Runs under way"</title>
  <header>
    <h1>"Runs under way"</h1>
    <a class="button primary" href="/runbooks"><Icon name={icons.play}/>"Choose a runbook"</a>
  </header>
  if @cards.is_empty() {
    <p class="empty">"Nothing is running. Choose a runbook to start a run."</p>
  }
  <Group title="Yours" cards={@cards.filter(card => card.standing is :mine)}/>
  <Group title="Waiting for someone" cards={@cards.filter(card => card.standing is :waiting)}/>
  <Group title="With colleagues" cards={@cards.filter(card => card.standing is :held_by(_))}/>
}

view Group(title: Str, cards: [Card]) {
  if cards.is_empty() { return }
  <div class="stack group">
    <h2>{title}</h2>
    <ul class="run-cards">
      for card in cards { <li><RunCard card={card}/></li> }
    </ul>
  </div>
}

view RunCard(card: Card) {
  <a class="card run-card" href="/runs/{card.id}">
    <div>
      <h3>{card.title}</h3>
      <p class="muted label">{card.label}</p>
    </div>
    <div class="track" aria-hidden="true">
      for index in card.course {
        <span
          class.done={index < card.position}
          class.next={index == card.position}
          class.stale={card.to_repeat.has(index)}
        ></span>
      }
    </div>
    <p class="place">
      if card.is_rolling_back { <span class="badge warning">"Rolling back"</span> " " }
      "Step {card.place}: {card.next_step}"
    </p>
    <div class="row">
      if card.standing is :held_by(name) {
        <span class="person"><Avatar name={name}/><span class="holder">{name}</span></span>
      }
      <small class="muted">"Started " <RelativeTime at={card.started_at} is_past/></small>
      if not card.to_repeat.is_empty() {
        <span class="badge danger end">
          "{card.to_repeat.size.with_noun("check", "checks")} to repeat"
        </span>
      }
    </div>
  </a>
}
