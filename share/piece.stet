// An interactive graphic, as the page knows it. A form shows the message that follows each `where`.
import ./mark { Mark }
import ./units { Hours }

pub type Title = Text
  where not it.is_blank() and it.char_count() <= 200, "Enter a title of up to 200 characters."

pub type Link = Text
  where (it.starts_with("https://") or it.starts_with("http://")) and it.size <= 2_000,
    "Enter a link that starts with https:// or http://, of up to 2,000 characters."

pub type Year = Int where 1900 <= it <= 9999, "Enter a year, such as 2016."
pub type Views = Int where it >= 0, "Views can't be negative."
pub type FreezingHours = Hours where 0 < it <= 10_000, "Enter hours above 0 and up to 10,000."

// What a developer types in about a piece.
pub data PieceDetails {
  title: Title,
  hours: FreezingHours,
  service_ids: List<Text> = [],
  link: Link? = none,
  year: Year? = none,
  monthly_views: Views? = none,
}

pub type Reason = Text
  where not it.is_blank() and it.char_count() <= 500, "Give a reason of up to 500 characters."

pub type Status = freezable | protected(mark: Mark, reason: Text) | frozen(Mark)

pub data Piece { key id: Text, details: PieceDetails, status: Status = :freezable }

// A piece is live until it's frozen, whether or not it's protected.
pub fn Piece.is_live(self) -> Bool { @status is not :frozen(_) }
pub fn Piece.is_protected(self) -> Bool { @status is :protected(_, _) }
pub fn Piece.is_freezable(self) -> Bool { @status is :freezable }

pub fn Piece.lists(self, service_id: Str) -> Bool { @details.service_ids.has(service_id) }

pub fn Piece.lists_any(self, service_ids: Set<Text>) -> Bool {
  @details.service_ids.any(id => service_ids.has(id))
}

pub fn listing_any(pieces: [Piece], service_ids: Set<Text>) -> List<Piece> {
  claim result == pieces.filter(piece => piece.lists_any(service_ids))

  // This is the usual case, in which a page compares ids far faster than it looks them up.
  if service_ids.size == 1 {
    only = service_ids.keys()[0]
    return pieces.filter(piece => piece.lists(only))
  }

  pieces.filter(piece => piece.lists_any(service_ids))
}

pub fn total_hours(pieces: [Piece]) -> Hours { pieces.sum(piece => piece.details.hours) }
