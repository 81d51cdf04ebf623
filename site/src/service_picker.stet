// The field in which a developer chooses several services.
import editing { Draft }
import text_search
import widgets/combobox { MultiSelect, Option }
import ../../share/service { Service }

pub view ServicePicker(
  label: Str,
  edit ids: Draft<List<Text>>,
  services: List<Service>,
  running_only: Bool = true,
) {
  var search = ""
  live chosen_ids = @ids.value() else []
  live offered = services.filter(
    it => (it.is_running() or not running_only) and text_search.contains(it.details.name, @search)
  )

  <div class="picker">
    <label for="picked-services">{label}</label>
    <MultiSelect
      id="picked-services"
      chosen={Map.of(@chosen_ids, id => (id, chip_for(id, services))).values()}
      options={@offered.map(option_for)}
      no_options={
        if running_only {
          "No running service has that name."
        } else {
          "No other service has that name."
        }
      }
      on.search={@search = value}
      on.change={@ids.set(value.map(option => option.value))}
    />
  </div>
}

// A service that's deleted while the form is open keeps its chip, so that it can be taken off.
fn chip_for(id: Str, services: [Service]) -> Option {
  found = services.first_where(it => it.id == id)
    else return Option { value: id, label: "A deleted service" }
  option_for(found)
}

pub fn option_for(service: Service) -> Option {
  Option { value: service.id, label: service.details.name }
}
