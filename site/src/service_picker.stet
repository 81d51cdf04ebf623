// The field in which a developer chooses several services.
import editing { Draft }
import text_search
import widgets/combobox { MultiSelect, Option }
import ../../share/names { name_key }
import ../../share/service { Service }

// `ids` has all that the field shows: its chips, and any service whose whole name is typed after
// them. Any other text stops the form.
pub view ServicePicker(
  label: Str,
  edit ids: Draft<List<Text>>,
  services: List<Service>,
  running_only: Bool = true,
) {
  var typed = ""
  var typed_id: Text? = none  // It's in `ids` only because its name is typed, so it has no chip.
  live chip_ids = (@ids.value() else []).filter(id => some(id) != @typed_id)
  live offered = services.filter(it => it.is_running() or not running_only)
  live named_id = @offered.first_where(it => is_called(it, @typed))?.id
  live kind = if running_only { "running" } else { "other" }

  fn choose(take chips: List<Text>) {
    @typed_id = if @named_id is some(id) and not chips.has(id) { id } else { none }
    if @typed_id is some(id) { chips.push(id) }
    @ids.set(chips)
  }

  // Someone else's change can alter what the text names, or replace `ids`.
  task follow_the_text {
    restart on @named_id, @ids.value()

    if @named_id is not none or @typed_id is not none { choose(copy @chip_ids) }
  }

  <div class="picker">
    <label for="picked-services">{label}</label>
    <MultiSelect
      id="picked-services"
      chosen={Map.of(@chip_ids, id => (id, chip_for(id, services))).values()}
      options={options_for(@typed, @offered, @chip_ids)}
      no_options="No {@kind} service has that name."
      form-part={edit @ids}
      form-problem={
        if @named_id is none and not @typed.is_blank() {
          "No {@kind} service is called “{@typed.trim()}”. Choose one from the list, or clear this."
        }
      }
      on.search={
        @typed = value
        choose(copy @chip_ids)
      }
      on.change={choose(value.map(option => option.value).filter(id => id != already_chosen))}
    />
  </div>
}

fn is_called(service: Service, typed: Str) -> Bool {
  name_key(service.details.name) == name_key(typed)
}

// MultiSelect hides an option that has a chip's value, so this one stands in for it.
const already_chosen = ""

// Enter picks the first, so a whole name goes there even if it already has a chip.
fn options_for(typed: Str, offered: [Service], chip_ids: [Text]) -> List<Option> {
  if typed.is_blank() and not typed.is_empty() { return [] }  // A stray space picks nothing.
  wanted = name_key(typed)
  matches = offered.filter(it => text_search.contains(name_key(it.details.name), wanted))
  named = matches.first_where(it => is_called(it, typed)) else return matches.map(option_for)
  value: Text = if chip_ids.has(named.id) { already_chosen } else { named.id }
  [Option { value, label: named.details.name }]
    + matches.filter(it => it.id != named.id).map(option_for)
}

// A service that's deleted while the form is open keeps its chip, so that it can be taken off.
fn chip_for(id: Str, services: [Service]) -> Option {
  found = services.first_where(it => it.id == id)
    else return Option { value: id, label: "A deleted service" }
  option_for(found)
}

pub fn option_for(service: Service) -> Option {
  Option { value: service.id, label: service.details.name }
}
