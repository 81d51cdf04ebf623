// The running services, with the best return on an hour of freezing first.
import fields
import locale
import extra/data_table { column }
import ../../share/desk { Desk }
import ../../share/piece { total_hours }
import ../../share/ranking { Outlook, Prospect, ranking }
import ../../share/readiness { Readiness }
import ../../share/units { Hours, Usd }
import ./badges { ServiceBadge }
import ./parts { Bar }
import ./service_buttons { ShutDownButton }
import ./ticks { TickBox }
import ./wording { dollars }

// `position` is the row's place in the ranking. The last column sorts by `merit`, which is highest
// for the best, so that its arrow points the way that its figures run.
data RankedRow { id: Text, position: Int, merit: Int, name: Text, cost: Usd, hours: Hours? }

RankedRow is fields.Fields

fn row_for(position: Int, ranked: Prospect) -> RankedRow {
  RankedRow {
    id: ranked.service.id,
    position,
    merit: -position,
    name: ranked.service.details.name,
    cost: ranked.service.details.monthly_cost,
    hours: if ranked.outlook is :freeable(_) { total_hours(ranked.live_pieces) } else { none },
  }
}

fn rate_of(outlook: Outlook) -> Usd {
  if outlook is :freeable(per_hour) { per_hour } else { 0 }
}

pub view RankingTable(desk: Desk, may_develop: Bool) {
  live all = ranking(desk)
  live best_rate = @all.map(it => rate_of(it.outlook)).max() else 0
  live columns = [
    column("name", "Service", cell_class: "wrap"),
    column("cost", "Monthly cost"),
    column("hours", "To freeze"),
    column("merit", "Saved per hour"),
  ]
  live rows = List.filled_by(@all.size, position => row_for(position, @all[position]))
  live table = data_table.table(@rows, row => row.id, @columns, default_sort: "-merit")

  <data_table.Table table={@table} label="Services by money saved per hour">
    view cell(row, field) {
      ranked = @all.get(row.position) else return
      match field {
        "name" => <div class="tickable">
          <TickBox pieces={ranked.live_pieces} label="Tick every piece on {row.name}"/>
          <div class="titled">
            <a href="/services/{row.id}">{row.name}</a>
            <small>{explanation(desk, ranked, @all)}</small>
          </div>
        </div>
        "cost" => "{dollars(row.cost)}"
        "hours" => if row.hours is some(hours) { "{wording.hours(hours)}" }
        else => <Verdict
          ranked={ranked}
          best_rate={@best_rate}
          may_shut_down={may_develop and Readiness(desk, ranked) is :ready}
        />
      }
    }
  </data_table.Table>
  <data_table.Footer table={@table}/>
}

fn explanation(desk: Desk, ranked: Prospect, all: [Prospect]) -> Text {
  count = ranked.live_pieces.size.with_noun("live piece", "live pieces")
  match ranked.outlook {
    :unused => if Readiness(desk, ranked) is :waiting(awaited) {
      wording.waiting_for(awaited)
    } else {
      "No live piece uses it"
    }
    :held =>
      "{count} · held by {wording.titles(ranked.live_pieces.filter(it => it.is_protected()))}"
    :freeable(_) => {
      others = ranked.also_frees(desk, all)
      if others.is_empty() { count } else { "{count} · also frees {wording.names(others)}" }
    }
  }
}

view Verdict(ranked: Prospect, best_rate: Usd, may_shut_down: Bool) {
  match ranked.outlook {
    :unused if may_shut_down => <ShutDownButton service={ranked.service} class="small"/>
    :unused => <ServiceBadge stage={:unused}/>
    :held => <ServiceBadge stage={:held}/>
    :freeable(per_hour) => {
      <span class="rate">
        <Bar part={per_hour.units} whole={best_rate.units}/>
        <strong>{locale.money(per_hour, "USD")}</strong>
      </span>
    }
  }
}
