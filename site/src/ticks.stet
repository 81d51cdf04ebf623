// The pieces that this person has ticked. They stay ticked on other screens, and through any search
// or filter, until the page is reloaded.
import ../../share/piece { Piece }

pub var ids = Set<Text>()

// Whether they're just as Suggest left them, and it couldn't be sure that they're the best.
pub var are_a_guess = false

pub fn set(pieces: [Piece], is_ticked: Bool) {
  @are_a_guess = false
  for piece in pieces {
    if is_ticked { _ = @ids.add(piece.id) } else { _ = @ids.swap_remove(piece.id) }
  }
}

pub fn replace_with(pieces: [Piece], is_a_guess: Bool = false) {
  @ids = Set.of(pieces.map(piece => piece.id))
  @are_a_guess = is_a_guess
}

pub fn clear() { replace_with([]) }

// One box for all of these pieces. It's off if any of them can't be frozen.
pub view TickBox(pieces: List<Piece>, label: Str) {
  live can_tick = not pieces.is_empty() and pieces.all(piece => piece.is_freezable())

  <input
    type="checkbox"
    aria-label={label}
    disabled={not @can_tick}
    checked={@can_tick and pieces.all(piece => @ids.has(piece.id))}
    on.change={set(pieces, checked)}
  />
}
