// The saved plans, and the screen where the desk reviews one.
import icons { Icon }
import router
import widgets/dialog
import ../../share/desk { Desk }
import ../../share/piece { Piece }
import ../../share/plan_figures { PlanFigures }
import ../../share/savings
import ../../share/service { Service }
import ../../src/account
import ../../src/inventory
import ../../src/plans { Plan }
import ./layout { DeskLayout }
import ./parts { Bar, Byline, Missing, Stat }
import ./piece_table { PieceTable }
import ./ticks
import ./wording { dollars }

view PlansScreen() at "/plans" in DeskLayout {
  live desk = await Server.inventory.whole_desk()
  live saved = await Server.plans.list()

  <title>"Plans"</title>
  <header>
    <hgroup>
      <h1>"Plans"</h1>
      <p>"Sets of pieces that someone proposes to freeze, and how far each has got."</p>
    </hgroup>
  </header>
  if @saved.is_empty() {
    <div class="empty">
      <Icon name={icons.bookmark}/>
      <h2>"No plans have been saved"</h2>
      <p>
        "A developer or an editor can save what they've ticked in the planner, for the desk to review."
      </p>
    </div>
  }
  <div class="plans">
    for plan in @saved { <PlanCard desk={@desk} plan={plan}/> }
  </div>
}

view PlanCard(desk: Desk, plan: Plan) {
  live figures = PlanFigures(desk, plan.piece_ids)

  <article class="card stack">
    <div class="titled">
      <h2><a href="/plans/{plan.id}">{plan.name}</a></h2>
      <small><Byline verb="Saved" mark={plan.mark}/></small>
    </div>
    <p>
      if @figures.left.pieces.is_empty() {
        "Nothing is left to freeze."
      } else {
        <strong>"{dollars(@figures.left.monthly_saving)} a month"</strong>
        " still to save, for {wording.hours(@figures.left.hours)} of work."
      }
    </p>
    if not @figures.ready.is_empty() {
      <p>
        <strong class="warning">"{dollars(@figures.ready_cost)} a month"</strong>
        " ready to shut down."
      </p>
    }
    <Bar part={@figures.frozen_count} whole={@figures.pieces.size}/>
    <div class="row">
      <span class="muted">"{@figures.frozen_count} of {@figures.pieces.size} frozen"</span>
      if @figures.protected_count > 0 {
        <span class="badge warning end">
          <Icon name={icons.shield}/>"{@figures.protected_count} protected"
        </span>
      }
    </div>
  </article>
}

view PlanScreen(id: Text) at "/plans/{id}" in DeskLayout {
  live me = await Server.account.me()
  live desk = await Server.inventory.whole_desk()
  live saved = await Server.plans.list()

  if @saved.first_where(it => it.id == id) is some(plan) {
    figures = PlanFigures(@desk, plan.piece_ids)
    <title>{plan.name}</title>
    <header>
      <hgroup><h1>{plan.name}</h1><p><Byline verb="Saved" mark={plan.mark}/></p></hgroup>
      <PlanButtons plan={plan} pieces={figures.pieces}/>
    </header>
    <dl class="stats">
      <Stat
        label="Still to save each month"
        figure={dollars(figures.left.monthly_saving)}
        note={wording.names(figures.left.freed)}
      />
      if not figures.ready.is_empty() {
        <Stat
          label="Ready to shut down"
          figure={dollars(figures.ready_cost)}
          note="still paid each month"
        />
      }
      <Stat
        label="Work left"
        figure={wording.hours(figures.left.hours)}
        note={wording.piece_count(figures.left.pieces.size)}
      />
      <Stat label="Frozen" figure="{figures.frozen_count} of {figures.pieces.size}"/>
    </dl>
    if not figures.ready.is_empty() {
      <ReadyServices desk={@desk} services={savings.in_shutdown_order(@desk, figures.ready)}/>
    }
    <section>
      <h2>"Its pieces"</h2>
      <PieceTable
        desk={@desk}
        pieces={figures.pieces}
        empty="Its pieces have all been deleted."
        may_protect={@me.may_protect}
      />
    </section>
  } else {
    <Missing noun="plan" list="/plans"/>
  }
}

view ReadyServices(desk: Desk, services: List<Service>) {
  <section>
    <h2>"Services to shut down"</h2>
    <p class="muted">
      "No live piece uses these, but they're still running. Each cost is for a month."
    </p>
    <ul class="list ready">
      for service in services {
        awaited = desk.running_services_needing(service.id)
        <li>
          <div>
            <a href="/services/{service.id}">{service.details.name}</a>
            if not awaited.is_empty() { <small>{wording.waiting_for(awaited)}</small> }
          </div>
          <strong class="number">{dollars(service.details.monthly_cost)}</strong>
        </li>
      }
    </ul>
  </section>
}

view PlanButtons(plan: Plan, pieces: List<Piece>) {
  fn open_in_planner() {
    ticks.replace_with(pieces.filter(it => it.is_live()))
    router.push("/")
  }

  action delete() {
    skip if running

    if await dialog.confirm(
      "Delete “{plan.name}”?",
      "Its pieces stay as they are.",
      accept: "Delete it",
      is_destructive: true,
    ) {
      await Server.plans.delete(plan.id)
      router.push("/plans")
    }
  }

  if plan.may_delete {
    <button class="ghost" on.click={delete()}>"Delete"</button>
  }
  <button class="primary" on.click={open_in_planner()}>"Open in the planner"</button>
}
