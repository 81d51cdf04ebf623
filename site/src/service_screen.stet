// One service: what it costs, and what stands between it and being shut down.
import icons { Icon }
import ../../share/desk { Desk }
import ../../share/piece { total_hours }
import ../../share/ranking { Prospect, prospect }
import ../../share/readiness { Readiness }
import ../../share/service { Service }
import ../../src/account
import ../../src/history
import ../../src/inventory
import ./badges { ServiceBadge, service_stage }
import ./history_screen { HistoryList }
import ./layout { DeskLayout }
import ./parts { Byline, Missing, Stat }
import ./piece_table { PieceTable }
import ./service_buttons { ServiceButtons }
import ./service_list { ServiceList }
import ./wording { dollars }

view ServiceScreen(id: Text) at "/services/{id}" in DeskLayout {
  live me = await Server.account.me()
  live desk = await Server.inventory.whole_desk()
  live events = await Server.history.page(id, none)

  if @desk.services.first_where(it => it.id == id) is some(service) {
    ranked = prospect(@desk, service)
    readiness = Readiness(@desk, ranked)
    <title>{service.details.name}</title>
    <header>
      <hgroup>
        <h1>{service.details.name}</h1>
        <p class="row">
          <ServiceBadge stage={service_stage(@desk, service)}/>{service.details.purpose}
        </p>
      </hgroup>
      if @me.may_develop {
        <ServiceButtons desk={@desk} service={service} readiness={readiness}/>
      }
    </header>
    if service.shut_down is some(mark) {
      <div class="alert primary">
        <Icon name={icons.power}/><div><Byline verb="Shut down" mark={mark}/></div>
      </div>
    }
    if readiness is :waiting(awaited) {
      <div class="alert">
        <Icon name={icons.hourglass}/><div>"{wording.waiting_for(awaited)}."</div>
      </div>
    }
    <Facts ranked={ranked}/>
    <Needs desk={@desk} service={service}/>
    <section>
      <h2>"Its pieces"</h2>
      <PieceTable
        desk={@desk}
        pieces={@desk.pieces_using(id)}
        empty="No piece depends on this service."
        service_id={id}
        may_protect={@me.may_protect}
      />
    </section>
    <section><h2>"History"</h2><HistoryList page={@events} about={id}/></section>
  } else {
    <Missing noun="service" list="/services"/>
  }
}

view Facts(ranked: Prospect) {
  live cost = ranked.service.details.monthly_cost

  <dl class="stats">
    <Stat label="Monthly cost" figure={dollars(@cost)} note={wording.yearly(@cost)}/>
    <Stat label="Live pieces" figure="{ranked.live_pieces.size}"/>
    match ranked.outlook {
      :unused => {}
      :freeable(per_hour) => {
        <Stat label="Time to freeze them" figure={wording.hours(total_hours(ranked.live_pieces))}/>
        <Stat label="Each hour saves" figure={dollars(per_hour)} note="a month"/>
      }
      :held => <Stat
        label="Protected"
        figure="{ranked.live_pieces.count(it => it.is_protected())}"
        note="so it has to keep running"
      />
    }
  </dl>
}

view Needs(desk: Desk, service: Service) {
  live needed = desk.services.filter(it => service.needs(it.id))
  live needing = desk.directly_needing(service.id)

  if not @needed.is_empty() or not @needing.is_empty() {
    <div class="columns">
      <section aria-label="Needs">
        <h2>"Needs"</h2>
        if @needed.is_empty() { <p class="muted">"It needs no other service."</p> }
        <ServiceList desk={desk} services={@needed}/>
      </section>
      <section aria-label="Needed by">
        <h2>"Needed by"</h2>
        if @needing.is_empty() { <p class="muted">"No other service needs it."</p> }
        <ServiceList desk={desk} services={@needing}/>
      </section>
    </div>
  }
}
