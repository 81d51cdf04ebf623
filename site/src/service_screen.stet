// One service: what it costs, and what stands between it and being shut down.
import icons { Icon }
import ../../share/piece { total_hours }
import ../../share/ranking { Prospect, prospect }
import ../../src/account
import ../../src/history
import ../../src/inventory
import ./badges { ServiceBadge, service_stage }
import ./history_screen { HistoryList }
import ./layout { DeskLayout }
import ./parts { Byline, Missing, Stat }
import ./piece_table { PieceTable }
import ./service_buttons { ServiceButtons }
import ./wording { dollars }

view ServiceScreen(id: Text) at "/services/{id}" in DeskLayout {
  live me = await Server.account.me()
  live desk = await Server.inventory.whole_desk()
  live events = await Server.history.page(id, none)

  if @desk.services.first_where(it => it.id == id) is some(service) {
    stage = service_stage(@desk, service)
    awaited = @desk.awaited_by(id)
    <title>{service.details.name}</title>
    <header>
      <hgroup>
        <h1>{service.details.name}</h1>
        <p class="row">
          <ServiceBadge stage={stage}/>{service.details.purpose}
        </p>
      </hgroup>
      if @me.may_develop { <ServiceButtons desk={@desk} service={service}/> }
    </header>
    if service.shut_down is some(mark) {
      <div class="alert primary">
        <Icon name={icons.power}/><div><Byline verb="Shut down" mark={mark}/></div>
      </div>
    }
    if stage is :unused and not awaited.is_empty() {
      <div class="alert">
        <Icon name={icons.hourglass}/><div>"{wording.waiting_for(awaited)}."</div>
      </div>
    }
    <Facts ranked={prospect(@desk, service)}/>
    <section>
      <h2>"Its pieces"</h2>
      <PieceTable
        desk={@desk}
        pieces={@desk.pieces_using(id)}
        empty="No piece lists this service."
        may_protect={@me.may_protect}
      />
    </section>
    <section><h2>"History"</h2><HistoryList page={@events} about={id}/></section>
  } else {
    <Missing noun="service" list="/services"/>
  }
}

view Facts(ranked: Prospect) {
  live cost = ranked.service.details.monthly_cost

  <dl class="stats">
    <Stat label="Monthly cost" figure={dollars(@cost)} note={wording.yearly(@cost)}/>
    <Stat label="Live pieces" figure="{ranked.live_pieces.size}"/>
    match ranked.outlook {
      :unused => {}
      :freeable(per_hour) => {
        <Stat label="Time to freeze them" figure={wording.hours(total_hours(ranked.live_pieces))}/>
        <Stat label="Each hour saves" figure={dollars(per_hour)} note="a month"/>
      }
      :held => <Stat
        label="Protected"
        figure="{ranked.live_pieces.count(it => it.is_protected())}"
        note="so it has to keep running"
      />
    }
  </dl>
}
