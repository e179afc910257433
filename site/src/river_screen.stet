// Where a manager says what the river is called, and where trips start and end.
import editing { Draft }
import icons { Icon }
import router
import text_search
import widgets/combobox { Option }
import ../../src/river
import ../../src/sample
import ./layout { Field, Shell }

view RiverScreen() at "/river" in Shell {
  live overview = await Server.river.overview()
  live zones = await Server.river.time_zones()
  var draft = Draft.of(@overview.settings)
  var zone_search = ""
  live zone_options = @zones
    .map(zone => zone_option(zone))
    .filter(option => text_search.contains(option.label, @zone_search))

  <title>"The river"</title>
  <main class="flow narrow">
    <hgroup>
      <h1>"The river"</h1>
      <p>"Every trip runs from the put-in to the take-out. Miles count up as you go downstream."</p>
    </hgroup>
    <form
      class="card"
      edits={edit @draft}
      key={1}
      on.submit={
        await Server.river.save(form)
        router.push("/camps")
      }
    >
      <Field label="River's name" value={edit @draft.name} required/>
      <div class="field-pair">
        <Field label="Put-in" value={edit @draft.put_in.name} required/>
        <Field label="Put-in mile" value={edit @draft.put_in.mile} inputmode="decimal" required/>
        <Field label="Take-out" value={edit @draft.take_out.name} required/>
        <Field
          label="Take-out mile"
          value={edit @draft.take_out.mile}
          inputmode="decimal"
          required
        />
      </div>
      <div class="stack" style.--gap=".35rem">
        <label for="time-zone">"Time zone"</label>
        <combobox.SelectField
          id="time-zone"
          value={edit @draft.time_zone}
          options={@zone_options}
          saved={@overview.settings?.time_zone.map(zone => zone_option(zone))}
          placeholder="Type a nearby city, such as Denver"
          on.search={@zone_search = value}
        />
        <small class="muted">"This decides when a launch date has passed."</small>
      </div>
      <footer>
        <button type="button" on.click={router.push("/camps")}>"Cancel"</button>
        <button class="primary">"Save"</button>
      </footer>
    </form>
  </main>
}

fn zone_option(zone: Str) -> Option { Option { value: zone, label: zone.replace("_", " ") } }

// Takes the place of a screen's content until the river has been set up.
pub view NoRiverYet(is_manager: Bool) {
  <div class="empty">
    <Icon name={icons.waves}/>
    <h2>"Every trip starts with a river"</h2>
    if is_manager {
      <p>"Say where trips put in and take out, and then list the camps in between."</p>
      <div class="row" style.margin-top="1rem">
        <a class="button primary" href="/river">"Set up the river"</a>
        <button on.click={await Server.sample.load()}>"Try a sample river"</button>
      </div>
    } else {
      <p>"Your operations manager hasn't set up the river yet."</p>
    }
  </div>
}
