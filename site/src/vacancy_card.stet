// An open panel: whom to call about it, and the buttons that record what came of the call.
import calls
import icons { Icon }
import widgets/dialog
import widgets/relative_time { RelativeTime }
import widgets/toasts
import ../../src/moves
import ../../src/offers
import ../../src/vacancies { NextUp, OfferMade, ReasonToWait, Vacancy }
import ./contact_links { ContactLinks }
import ./wording { dollars, price_change }

// `on.move` is told which panel a recorded move has opened, if any. `children` go in the footer.
pub view VacancyCard(vacancy: Vacancy, is_manager: Bool, on.move: Int?, children: view()) {
  <div class="card vacancy" role="group" aria-label="Open panel {vacancy.panel}">
    <header class="row">
      <span class="panel-plate grade-{vacancy.grade.name}">"{vacancy.panel}"</span>
      <div>
        <strong>"{vacancy.grade.label} panel, {dollars(vacancy.price)}"</strong>
        <small>"Opened " <RelativeTime at={vacancy.since} is_past={true}/></small>
      </div>
    </header>
    if vacancy.next is some(next) {
      <Caller next={next}/>
      if overtaken_warning(next) is some(warning) {
        <p class="alert warning">{warning}</p>
      }
      if vacancy.wait is some(wait) { <WaitAdvice name={next.name} wait={wait}/> }
      <Answers next={next} is_manager={is_manager} on.move={on.move(value)}/>
    } else {
      <p class="muted">
        "Nobody is left in line. It stays open until a sponsor asks for it, or a newcomer joins the waiting list."
      </p>
    }
    <footer class="row">
      if vacancy.step is some(number) {
        <a href="/plan#step-{number}">"Step {number} of the plan"</a>
      } else {
        <a href="/plan">"The plan leaves it open"</a>
      }
      children()
    </footer>
  </div>
}

view WaitAdvice(name: Str, wait: ReasonToWait) {
  <p class="alert wait">
    <span>
      <strong>"Wait."</strong>
      " {name} would end up on panel {wait.ends_on}, and {wait.goes_to else "nobody"} would get this one."
    </span>
  </p>
}

fn overtaken_warning(next: NextUp) -> Text? { wording.overtaken(try next.overtaken_by, next.name) }

view Caller(next: NextUp) {
  <div class="caller">
    <p class="row">
      match next.turn.stage {
        :to_offer => <span class="badge primary">"First in line"</span>
        :offered => <span class="badge warning">"On offer"</span>
        :accepted => <span class="badge success">"Said yes"</span>
      }
      if next.offer is some(offer) { <OfferAge offer={offer}/> }
    </p>
    <h3><a href="/sponsors/{next.turn.sponsor_id}">{next.name}</a></h3>
    <p class="reason">
      if next.turn.from is some(from) and next.first_year is some(year) {
        "Sponsor since {year}, now on panel {from}. {price_change(next.extra_cost)}"
      } else {
        "A newcomer from the waiting list."
      }
    </p>
    <ContactLinks person={next.person} phone={next.phone} email={next.email}/>
  </div>
}

view OfferAge(offer: OfferMade) {
  <small>"Offered " <RelativeTime at={offer.at} is_past={true}/> " by {offer.by}"</small>
  if offer.is_overdue { <span class="badge danger">"Time to call again"</span> }
}

view Answers(next: NextUp, is_manager: Bool, on.move: Int?) {
  live decision = calls.deciding_on(next.turn)
  live (name, panel) = (next.name, next.turn.panel)

  fn record_move() {
    (mover, to, from) = (copy @name, @panel, next.turn.from)
    warned_of = copy next.overtaken_by  // The line may change while the question is open.
    var detail = if from is some(freed) {
      "Panel {freed} opens at the same time."
    } else {
      "{mover} comes off the waiting list."
    }

    if overtaken_warning(next) is some(warning) { detail = "{warning} {detail}" }

    if await dialog.confirm(
      "Move {mover} to panel {to}?",
      detail: "{detail} A move can't be undone.",
      accept: "Move them",
    ) {
      await Server.moves.record(@decision.seen, warned_of)
      toasts.show("{mover} is now on panel {to}.", kind: :success)
      await on.move(from)
    }
  }

  <div class="row answers">
    if next.turn.stage is :to_offer {
      <button
        class="primary"
        aria-label="Offer panel {@panel} to {@name}"
        on.click={await Server.offers.make(@decision.seen)}
      >
        <Icon name={icons.phone_outgoing}/>"Offer panel {@panel}"
      </button>
    } else {
      if is_manager {
        <button class="primary" on.click={await record_move()}>"Record the move"</button>
      }
      if next.turn.stage is :offered {
        <button
          class.primary={not is_manager}
          on.click={await Server.offers.record_yes(@decision.seen)}
        >
          "They said yes"
        </button>
      } else if not is_manager {
        <span class="muted">"The manager will record the move."</span>
      }
      <button on.click={await Server.offers.record_pass(@decision.seen)}>"They passed"</button>
      if is_manager {
        <button class="ghost" on.click={await Server.moves.withdraw_offer(@decision.seen)}>
          "Withdraw"
        </button>
      }
    }
  </div>
}
