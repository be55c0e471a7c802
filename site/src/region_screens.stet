// The screens on which a lead adds a region, and changes one.
import editing { Draft }
import locale
import router
import text_search
import widgets/combobox
import widgets/toasts
import ../../share/region { Region, Weekend }
import ../../src/regions
import ./layout { Field, Shell }
import ./region_header { RegionHeader }

view NewRegionScreen() at "/new-region" in Shell {
  var draft = Draft<Region>.blank()

  <title>"Add a region"</title>
  <header><h1>"Add a region"</h1></header>
  <form
    class="card form-card"
    edits={edit @draft}
    key={1}
    on.submit={
      id = await Server.regions.add(form)
      router.push("/regions/{id}/entries")
    }
  >
    <RegionFields draft={edit @draft}/>
    <footer>
      <button type="button" on.click={router.push("/")}>"Cancel"</button>
      <button class="primary">"Add region"</button>
    </footer>
  </form>
}

view SettingsScreen(id: Text) at "/regions/{id}/settings" in Shell {
  live page = await Server.regions.one(id)

  <RegionHeader page={@page} current={:settings}/>
  if @page.may_change {
    <RegionEditor id={id} region={@page.region}/>
  } else {
    <p class="empty">"Only a desk lead can change a region."</p>
  }
  <p class="muted">"Last saved by {@page.changed_by} on {locale.moment_date(@page.changed_at)}."</p>
}

view RegionEditor(id: Text, region: Region) {
  var draft = Draft.of(region)

  <form
    class="card form-card"
    edits={edit @draft}
    key={id}
    on.submit={
      await Server.regions.update(id, form)
      toasts.show("The region has been saved.", kind: :success)
    }
  >
    <RegionFields draft={edit @draft}/>
    <footer><button class="primary">"Save"</button></footer>
  </form>
}

view RegionFields(edit draft: Draft<Region>) {
  <Field label="Name" value={edit @draft.name} required autocomplete="off"/>
  <div>
    <label>
      "Weekend"
      <select value={edit @draft.weekend}>
        for weekend in Weekend.all { <option value={weekend.name}>{weekend.title}</option> }
      </select>
    </label>
    <small class="muted">"This labels every date in the region, past and future."</small>
  </div>
  <TimeZoneField zone={edit @draft.time_zone}/>
  <div>
    <label>"Records begin" <input type="date" value={edit @draft.records_begin} required/></label>
    <small class="muted">
      "Earlier days are never offered, since a holiday that nobody entered would pass for a working day."
    </small>
  </div>
}

view TimeZoneField(edit zone: Draft<Text>) {
  live zones = Server.regions.time_zones()
  live matching = (@zones else []).filter(
    it => text_search.contains(it.replace("_", " "), @zone.text().replace("_", " "))
  )

  <div>
    <label>
      "Time zone"
      <combobox.Combobox
        text={@zone.text()}
        options={@matching[..min(50, @matching.size)]}
        mode={:auto_highlight}
        placeholder="Type a city, such as Berlin"
        form-part={edit @zone}
        on.input={@zone.set(value)}
        on.pick={@zone.set(value)}
      >
        view row(name) { {name} }
      </combobox.Combobox>
    </label>
    <small class="muted">"A day can be compared once it has ended there."</small>
  </div>
}
