// The house's name and time zone.
import editing { Draft }
import text_search
import widgets/combobox { Option }
import widgets/toasts
import ../../src/house { Details }
import ./layout { Field }

pub view HouseForm(details: Details, time_zones: [Text]) {
  var draft = Draft.of(details)
  var search = ""
  live matches =
    time_zones.map(zone_option).filter(option => text_search.contains(option.label, @search))

  // The key says that this is always for the one house, so what's typed comes back after a reload.
  <form
    class="card"
    edits={edit @draft}
    key={1}
    on.submit={
      await Server.house.set_up(form)
      toasts.show("The house's details are saved.", kind: :success)
    }
  >
    <h2>"Name and time zone"</h2>
    <Field label="House name" value={edit @draft.name} required/>
    <label>
      "Time zone"
      <combobox.SelectField
        value={edit @draft.time_zone}
        options={@matches}
        saved={details.time_zone.map(zone_option)}
        on.search={@search = value}
        placeholder="Type a city"
        required
      />
    </label>
    <small class="muted">"Trials begin and lapse at midnight there."</small>
    <footer><button>"Save"</button></footer>
  </form>
}

fn zone_option(name: Text) -> Option { Option { value: name, label: name.replace("_", " ") } }
