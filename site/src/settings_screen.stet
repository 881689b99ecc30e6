// Where an admin sets the minimum batch size and the time zone.
import editing { Draft }
import text_search
import widgets/combobox { Option }
import widgets/toasts
import ../../src/company
import ./layout { Shell }

const most_suggestions = 30

view SettingsScreen() at "/settings" in Shell {
  live saved = await Server.company.settings()
  live zones = await Server.company.time_zones()
  var draft = Draft.of(@saved)
  var search = ""
  live found =
    @zones.map(name => zone_option(name)).filter(it => text_search.contains(it.label, @search))

  <title>"Settings"</title>
  <main class="flow narrow">
    <h1>"Settings"</h1>
    <form
      class="card"
      edits={edit @draft}
      key={1}
      on.submit={
        await Server.company.change_settings(form)
        toasts.show("The settings have been saved.", kind: :success)
      }
    >
      <label>
        "Minimum batch size"
        <input aria-label="Minimum batch size" type="number" value={edit @draft.minimum} required/>
        <small>
          "From 3 to 50 replies. A larger batch hides each person better, but takes longer to fill. If you lower this, those who have already replied keep the size that they were promised."
        </small>
      </label>
      <label>
        "Time zone"
        <combobox.SelectField
          aria-label="Time zone"
          value={edit @draft.time_zone}
          options={@found[..min(@found.size, most_suggestions)]}
          saved={@saved.time_zone.map(name => zone_option(name))}
          on.search={@search = value}
        />
        <small>
          "Type a large city near you. The date that a leaver chooses begins at midnight there. If you change this, a reply that has been sent waits until its date has begun in both zones."
        </small>
      </label>
      <footer><button class="primary">"Save"</button></footer>
    </form>
  </main>
}

fn zone_option(name: Str) -> Option { Option { value: name, label: name.replace("_", " ") } }
