// The history of the whole desk, and of one piece or service.
import icons { Icon }
import widgets/relative_time { RelativeTime }
import ../../share/deed { Deed, Subject }
import ../../src/history { Entry, HistoryPage }
import ./layout { DeskLayout }
import ./wording { dollars }

view HistoryScreen(about: Text = "", before: Text? = none) at "/history" in DeskLayout {
  live page = await Server.history.page(if about.is_empty() { none } else { about }, before)

  <title>"History"</title>
  <header><hgroup><h1>"History"</h1><p>"Who did what, with the newest first."</p></hgroup></header>
  <HistoryList page={@page} about={about}/>
}

// `about` is the id of the piece or service that `page` is for, if any.
pub view HistoryList(page: HistoryPage, about: Str) {
  if page.entries.is_empty() { <p class="empty">"Nothing has happened yet."</p> }
  <ul class="list history">
    for entry in page.entries { <EntryRow entry={entry}/> }
  </ul>
  if page.older is some(cursor) { <a href="/history?about={about}&before={cursor}">"Older"</a> }
}

view EntryRow(entry: Entry) {
  live words = words_around(entry.deed)

  <li>
    <DeedIcon deed={entry.deed}/>
    <p>"{entry.mark.person} {@words.0} "<SubjectLink subject={entry.subject}/>{@words.1}</p>
    <RelativeTime at={entry.mark.at} is_past={true} class="muted"/>
  </li>
}

// Returns what goes before the subject's name, and what goes after it.
fn words_around(deed: Deed) -> (Text, Text) {
  match deed {
    :added => ("listed", "")
    :edited => ("edited", "")
    :deleted => ("deleted", "")
    :protected(reason) => ("protected", ": {reason}")
    :lifted => ("lifted the protection on", "")
    :frozen => ("marked", " frozen")
    :thawed => ("made", " live again")
    :shut_down(cost) => ("shut down", ", which took {dollars(cost)} a month off the bill")
    :restored => ("marked", " as running again")
  }
}

view SubjectLink(subject: Subject) {
  match subject.kind {
    :piece => <a href="/pieces/{subject.id}">{subject.name}</a>
    :service => <a href="/services/{subject.id}">{subject.name}</a>
  }
}

view DeedIcon(deed: Deed) {
  match deed {
    :added => <Icon name={icons.plus} class="muted"/>
    :edited => <Icon name={icons.pencil} class="muted"/>
    :deleted => <Icon name={icons.trash} class="muted"/>
    :protected(_) => <Icon name={icons.shield} class="warning"/>
    :lifted => <Icon name={icons.shield_off} class="warning"/>
    :frozen => <Icon name={icons.snowflake} class="primary"/>
    :shut_down(_) => <Icon name={icons.power} class="success"/>
    :thawed | :restored => <Icon name={icons.undo} class="muted"/>
  }
}
