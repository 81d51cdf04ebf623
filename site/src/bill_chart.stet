// The monthly bill, in figures and as a strip with a block for each running service.
import ../../share/bill { Bill }
import ../../share/desk { Desk }
import ../../share/ranking { Outlook, ranking }
import ../../share/service { Service }
import ./parts { Stat }
import ./wording { dollars, yearly }

pub view BillChart(desk: Desk, freed: List<Service>) {
  live bill = Bill(desk)
  live billed = ranking(desk).filter(it => it.service.details.monthly_cost > 0)

  <dl class="stats bill">
    <Stat label="Monthly bill" figure={dollars(@bill.total())} note={yearly(@bill.total())}/>
    <Stat
      label="Unused"
      figure={dollars(@bill.unused)}
      note="can be shut down now"
      class="keyed unused"
    />
    <Stat
      label="Within reach"
      figure={dollars(@bill.freeable)}
      note="by freezing pieces"
      class="keyed freeable"
    />
    <Stat label="Held" figure={dollars(@bill.held)} note="by protected pieces" class="keyed held"/>
    <Stat
      label="No longer paid"
      figure={dollars(@bill.no_longer_paid)}
      note={yearly(@bill.no_longer_paid)}
    />
  </dl>

  // The ranking has the same facts in words.
  <div class="strip" aria-hidden="true">
    for ranked in @billed key ranked.service.id {
      details = ranked.service.details
      has_room = details.monthly_cost * 16 >= @bill.total()
      <span
        class={color_of(ranked.outlook)}
        class.struck={freed.any(it => it.id == ranked.service.id)}
        style.flex-grow={details.monthly_cost.units}
        data-tip="{details.name}, {dollars(details.monthly_cost)}"
      >
        if has_room { <span>{details.name}</span> }
      </span>
    }
  </div>
}

table color_of(outlook: Outlook) -> Literal {
  :unused      => "unused"
  :freeable(_) => "freeable"
  :held        => "held"
}
