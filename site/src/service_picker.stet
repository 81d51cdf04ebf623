// The field in which a developer chooses several services.
import editing { Draft }
import text_search
import widgets/combobox { MultiSelect, Option }
import ../../share/names { name_key }
import ../../share/service { Service }

// `ids` has all that the field shows: its chips, and any service whose whole name is typed after
// them. Any other text stops the form.
pub view ServicePicker(
  label: Str,
  edit ids: Draft<List<Text>>,
  services: List<Service>,
  running_only: Bool = true,
) {
  var text = ""
  var chipless_id: Text? = none  // It's in `ids` only because its name is typed.
  live chip_ids = chips_among(@ids.value() else [], @chipless_id)
  live offered = services.filter(it => it.is_running() or not running_only)
  live no_service = if running_only { "No running service" } else { "No other service" }

  // Only this puts a typed service in `ids`, or takes it out. It follows `offered` and `ids` too,
  // since someone else's change can alter what the text names, or replace the list.
  //
  // Setting `ids` restarts it, but leaves `chip_ids` as they were. So the second run sets the same
  // values again, and there's no third.
  task follow_the_text {
    restart on @text, @offered, @ids.value()

    chips = copy @chip_ids
    wanted: Text? = if service_called(@text, @offered) is some(it) and not chips.has(it.id) {
      it.id
    } else {
      none
    }

    if wanted is none and @chipless_id is none { return }
    @ids.set(with_chipless(chips, wanted))
    @chipless_id = wanted
  }

  <div class="picker">
    <label for="picked-services">{label}</label>
    <MultiSelect
      id="picked-services"
      chosen={Map.of(@chip_ids, id => (id, chip_for(id, services))).values()}
      options={options_for(@text, @offered)}
      no_options="{@no_service} has that name."
      form-part={edit @ids}
      form-problem={
        if not @text.is_blank() and service_called(@text, @offered) is none {
          "{@no_service} is called “{@text.trim()}”. Choose one from the list, or clear this."
        }
      }
      on.search={@text = value}
      on.change={
        @ids.set(Set.of(value.map(id_of)).keys())
        @chipless_id = none
      }
    />
  </div>
}

fn chips_among(ids: [Text], chipless_id: Text?) -> List<Text> {
  ids.filter(id => some(id) != chipless_id)
}

fn with_chipless(chip_ids: [Text], chipless_id: Text?) -> List<Text> {
  // This is why `follow_the_text` settles.
  claim if chipless_id is none or not chip_ids.any(id => some(id) == chipless_id) {
    chips_among(result, chipless_id) == chip_ids
  }

  if chipless_id is some(id) { chip_ids + [id] } else { chip_ids }
}

fn service_called(text: Str, offered: [Service]) -> Service? {
  wanted = name_key(text)
  offered.first_where(it => name_key(it.details.name) == wanted)
}

// Enter picks the first, so a whole name goes there even if it already has a chip.
fn options_for(text: Str, offered: [Service]) -> List<Option> {
  if text.is_blank() and not text.is_empty() { return [] }  // A stray space picks nothing.
  wanted = name_key(text)
  matches = offered.filter(it => text_search.contains(name_key(it.details.name), wanted))
  named = service_called(text, matches) else return matches.map(option_for)
  [Option { value: "{whole_name_prefix}{named.id}", label: named.details.name }]
    + matches.filter(it => it.id != named.id).map(option_for)
}

// MultiSelect hides an option that has a chip's value, so a whole name's has this before its id.
const whole_name_prefix = "whole name of "

fn id_of(option: Option) -> Text {
  option.value.strip_prefix(whole_name_prefix) else option.value
}

// A service that's deleted while the form is open keeps its chip, so that it can be taken off.
fn chip_for(id: Str, services: [Service]) -> Option {
  found = services.first_where(it => it.id == id)
    else return Option { value: id, label: "A deleted service" }
  option_for(found)
}

pub fn option_for(service: Service) -> Option {
  Option { value: service.id, label: service.details.name }
}
