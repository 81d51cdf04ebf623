// One piece: where it stands, what it runs on, and what this person can do about it.
import icons { Icon }
import locale
import ../../share/desk { Desk }
import ../../share/piece { Piece }
import ../../share/service { Service }
import ../../src/account
import ../../src/history
import ../../src/inventory
import ./badges { PieceBadge, piece_stage }
import ./history_screen { HistoryList }
import ./layout { DeskLayout }
import ./parts { Byline, Missing, Stat }
import ./piece_buttons { DeveloperButtons, EditorButtons }
import ./service_list { ServiceList }
import ./wording

view PieceScreen(id: Text) at "/pieces/{id}" in DeskLayout {
  live me = await Server.account.me()
  live desk = await Server.inventory.whole_desk()
  live events = await Server.history.page(id, none)

  if @desk.pieces.first_where(it => it.id == id) is some(piece) {
    <title>{piece.details.title}</title>
    <header>
      <hgroup>
        <h1>{piece.details.title}</h1>
        <p class="row"><PieceBadge stage={piece_stage(piece)}/><PublishedLink piece={piece}/></p>
      </hgroup>
      if @me.may_develop {
        <DeveloperButtons piece={piece} services={@desk.services}/>
      }
      if @me.may_protect { <EditorButtons piece={piece}/> }
    </header>
    <StatusNotice piece={piece}/>
    <Facts piece={piece}/>
    <div class="columns">
      <ServicesUsed desk={@desk} piece={piece}/>
      <section><h2>"History"</h2><HistoryList page={@events} about={id}/></section>
    </div>
  } else {
    <Missing noun="piece" list="/pieces"/>
  }
}

view PublishedLink(piece: Piece) {
  if piece.details.link is some(link) and safe_href(link) is some(href) {
    <a class="published" href={href} target="_blank" rel="noreferrer">{link}</a>
  }
}

view StatusNotice(piece: Piece) {
  match piece.status {
    :freezable => {}
    :protected(mark, reason) => {
      <div class="alert warning">
        <Icon name={icons.shield}/>
        <div class="titled">
          <strong>{reason}</strong>
          <small><Byline verb="Protected" mark={mark}/>" Only an editor can lift this."</small>
        </div>
      </div>
    }
    :frozen(mark) => {
      <div class="alert primary">
        <Icon name={icons.snowflake}/><div><Byline verb="Marked frozen" mark={mark}/></div>
      </div>
    }
  }
}

view Facts(piece: Piece) {
  <dl class="stats">
    <Stat label="Time to freeze" figure={wording.hours(piece.details.hours)}/>
    if piece.details.year is some(year) { <Stat label="Published" figure="{year}"/> }
    if piece.details.monthly_views is some(views) {
      <Stat label="Views a month" figure={locale.number(views)}/>
    }
  </dl>
}

view ServicesUsed(desk: Desk, piece: Piece) {
  live listed = desk.listed_by(piece)
  live indirect = desk.used_only_indirectly_by(piece)

  <section class="stack">
    <section aria-label="Services">
      <h2>
        if piece.is_live() { "Runs on" } else { "Ran on" }
      </h2>
      if @listed.is_empty() { <p class="empty">"It lists no paid services."</p> }
      <SharedServices desk={desk} piece={piece} services={@listed}/>
    </section>
    if not @indirect.is_empty() {
      <section aria-label="Through those services">
        <h2>"Through those services"</h2>
        <SharedServices desk={desk} piece={piece} services={@indirect}/>
      </section>
    }
  </section>
}

view SharedServices(desk: Desk, piece: Piece, services: List<Service>) {
  <ServiceList desk={desk} services={services}>
    view note(service) {
      others = desk.live_pieces_using(service.id).count(it => it.id != piece.id)
      <small>
        if others == 0 {
          "No other live piece uses it"
        } else {
          "Used by {others.with_noun("other live piece", "other live pieces")}"
        }
      </small>
    }
  </ServiceList>
}
