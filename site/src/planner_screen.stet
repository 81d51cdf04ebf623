// The first screen, which shows what's worth freezing next.
import icons { Icon }
import widgets/tabs
import ../../share/savings
import ../../src/account
import ../../src/inventory
import ./bill_chart { BillChart }
import ./budget_form { BudgetForm }
import ./layout { DeskLayout }
import ./piece_table { PieceTable }
import ./preview_panel { PreviewPanel, RunningTotal }
import ./ranking_table { RankingTable }
import ./ticks

table Chooser | label: Str {
  service     | "By service"
  piece       | "By piece"
}

view PlannerScreen(edit pick: Chooser = :service) at "/" in DeskLayout {
  live me = await Server.account.me()
  live desk = await Server.inventory.whole_desk()
  live preview = savings.preview(@desk, ticks.ids)

  <title>"Planner"</title>
  <header>
    <hgroup>
      <h1>"What should we freeze next?"</h1>
      <p>"A service can be shut down only when every live piece that uses it is a still page."</p>
    </hgroup>
    if @desk.pieces.any(it => it.is_freezable()) { <BudgetForm desk={@desk}/> }
  </header>
  if @desk.services.is_empty() {
    <NothingListed may_develop={@me.may_develop}/>
  } else {
    <BillChart desk={@desk} freed={@preview.freed}/>
    <div class="planner">
      <div class="stack">
        <tabs.Tabs
          id="chooser"
          aria-label="How to choose"
          items={Chooser.all}
          selected={@pick}
          on.select={@pick = value}
        >
          view label(tab) { {tab.label} }
        </tabs.Tabs>
        <tabs.Panel id="chooser" class="stack">
          match @pick {
            :service => <RankingTable desk={@desk} may_develop={@me.may_develop}/>
            :piece => <PieceTable
              desk={@desk}
              pieces={@desk.pieces.filter(it => it.is_live())}
              empty="There are no live pieces."
              has_ticks={true}
            />
          }
        </tabs.Panel>
        if not @preview.pieces.is_empty() { <RunningTotal preview={@preview}/> }
      </div>
      <PreviewPanel desk={@desk} preview={@preview} me={@me}/>
    </div>
  }
}

view NothingListed(may_develop: Bool) {
  <div class="empty">
    <Icon name={icons.snowflake}/>
    <h2>"There's nothing to plan yet"</h2>
    if may_develop {
      <p>"List the services that the desk pays for, and then the pieces that use them."</p>
      <a class="button primary" href="/services">"List the services"</a>
    } else {
      <p>"A developer has to list the desk's services and pieces first."</p>
    }
  </div>
}
