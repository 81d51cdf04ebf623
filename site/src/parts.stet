// Small views that several screens use.
import locale
import ../../share/mark { Mark }

// An input and its label. If what's typed is refused, Stet puts the reason after the label, inside
// the div.
pub view Field(label: Str, ...input) {<div><label>{label} <input .../></label></div>}

pub view FormButtons(submit: Str, on.cancel) {
  <footer>
    <button type="button" on.click={on.cancel()}>"Cancel"</button>
    <button class="primary">{submit}</button>
  </footer>
}

// One figure in a `<dl class="stats">`.
pub view Stat(label: Str, figure: Str, note: Str = "", ...div) {
  <div ...>
    <dt>{label}</dt>
    <dd>{figure}</dd>
    if not note.is_empty() { <dd>{note}</dd> }
  </div>
}

pub view Byline(verb: Str, mark: Mark) {
  "{verb} by {mark.person} on {locale.moment_date(mark.at)}."
}

// Takes the place of a record's screen if there's no such record.
pub view Missing(noun: Str, list: Href) {
  <div class="empty">
    <h1>"That {noun} isn't listed"</h1>
    <p>"Someone may have deleted it."</p>
    <a href={list}>"See every {noun}"</a>
  </div>
}

// Draws a share of a whole. The figure itself is always written beside it.
pub view Bar(part: Int, whole: Int) {
  live percent = if whole == 0 { 0 } else { part * 100 / whole }

  <span class="bar" aria-hidden="true"><span style.width="{@percent}%"></span></span>
}
