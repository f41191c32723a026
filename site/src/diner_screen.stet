// Where a cook names the diner, sets its clock, and limits its stove.
import editing { Draft }
import text_search
import widgets/combobox { Option }
import widgets/toasts
import ../../src/diner
import ./layout { Field, Shell }

view DinerScreen() at "/diner" in Shell {
  live details = await Server.diner.details()
  live zones = await Server.diner.zones()
  var draft = Draft.of(@details)
  var search = ""
  live matches = @zones.map(zone_option).filter(it => text_search.contains(it.label, @search))

  <title>"The diner"</title>
  <main class="flow narrow">
    <h1>"The diner"</h1>
    <form
      class="card"
      edits={edit @draft}
      key="diner"
      on.submit={
        await Server.diner.update(form)
        toasts.show("Saved", kind: :success)
      }
    >
      <Field label="Name" value={edit @draft.name} required/>
      <label>
        "Time zone"
        <combobox.SelectField
          value={edit @draft.zone}
          options={@matches}
          saved={@details.zone.map(zone_option)}
          on.search={@search = value}
          placeholder="Type a city"
        />
      </label>
      <p class="muted">
        "Everyone sees times by the diner's clock, even a driver who is still a zone away. With no zone, each device uses its own."
      </p>
      <Field
        label="Dishes on the stove at once"
        inputmode="numeric"
        value={edit @draft.stove_limit}
      />
      <p class="muted">
        "Drivers are only offered what there's room to cook. Leave it blank if there's always room. Changing it moves no order."
      </p>
      <footer><button class="primary">"Save"</button></footer>
    </form>
  </main>
}

fn zone_option(zone: Text) -> Option { Option { value: zone, label: zone.replace("_", " ") } }
