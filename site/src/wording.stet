// How amounts and roles are written on every screen.
import locale
import ../../share/piece { Piece }
import ../../share/service { Service }
import ../../share/units { Hours, Usd }
import ../../src/roles { Role }

// Whole dollars are written without their cents.
pub fn dollars(amount: Usd) -> Text {
  locale.money(amount, "USD", decimals: if amount.units % 100 == 0 { 0 } else { 2 })
}

pub fn yearly(monthly: Usd) -> Text { "{dollars(monthly * 12)} a year" }

pub fn hours(amount: Hours) -> Text { "{locale.number(amount, max_decimals: 2)} h" }

pub fn piece_count(count: Int) -> Text { count.with_noun("piece", "pieces") }

pub fn service_count(count: Int) -> Text { count.with_noun("service", "services") }

pub fn names(services: [Service]) -> Text { services.map(it => Text(it.details.name)).join(", ") }

pub fn waiting_for(services: [Service]) -> Text {
  "Waits for {locale.list(services.map(it => Text(it.details.name)))} to be shut down"
}

// Names up to three pieces, and otherwise the first two.
pub fn titles(pieces: [Piece]) -> Text {
  quoted: List<Text> = pieces.map(piece => "“{piece.details.title}”")
  if quoted.size <= 3 { return locale.list(quoted) }
  "{quoted[0]}, {quoted[1]} and {quoted.size - 2} more"
}

pub table role_name(role: Role) -> Str {
  :viewer    => "Viewer"
  :developer => "Developer"
  :editor    => "Editor"
  :admin     => "Admin"
}

pub table role_summary(role: Role) -> Str {
  :viewer    => "sees the desk and previews savings"
  :developer => "lists, freezes and shuts down"
  :editor    => "protects pieces and lifts protections"
  :admin     => "a developer who also manages people"
}
