// The state of the whole group, and its map.
import icons { Icon }
import ../map/network_map { Legend, NetworkMap }
import ../map/scenario { Scenario }
import ../parts/layout { Layout }
import ../rules/devices { DeviceId, ImageType, ids_of, sites_of }
import ../rules/feeds { relying_on }
import ../rules/finding { in_typing_order }
import ../rules/plans { remaining_steps }
import ../store
import ../words

pub view Overview() at "/" in Layout {
  live in_service = store.devices.count(device => not device.is_retired)
  live sites = sites_of(store.devices).size

  <title>"Connection Register"</title>
  if @in_service == 0 {
    <div class="empty">
      <Icon name={icons.waypoints}/>
      <h1>"Nothing is in service yet"</h1>
      <p>
        "Add an archive and a scanner, and record what each one’s address book says about the other. The map draws itself from there."
      </p>
      <a class="button primary" href="/devices">"Go to Devices"</a>
    </div>
  } else {
    <header>
      <hgroup>
        <h1>"Can every scanner reach an archive?"</h1>
        <p>
          "{@in_service.with_noun("device", "devices")} in service at {@sites.with_noun("site", "sites")}"
        </p>
      </hgroup>
    </header>
    <Figures/>
    <MapPanel/>
  }
}

view Figures() {
  live reaching = store.scanners.count(id => store.reach(id) == :fully)
  live edits =
    store.open_plans.sum(id => remaining_steps(store.devices, store.register.plans[id]).size)

  problems = store.problem_count

  <div class="figures">
    <a class="card" href="/paths">
      <strong class={if @reaching < store.scanners.size { "danger" } else { "success" }}>
        "{@reaching} of {store.scanners.size}"
      </strong>
      <span>"scanners reach an archive with every image type"</span>
    </a>
    <a class="card" href="/problems">
      <strong class={if problems > 0 { "warning" } else { "success" }}>
        {problems}
      </strong>
      <span>
        "{if problems == 1 { "problem" } else { "problems" }} in the address books and settings"
      </span>
    </a>
    <a class="card" href="/checklists">
      <strong>{@edits}</strong>
      <span>"planned {if @edits == 1 { "edit" } else { "edits" }} waiting to be confirmed"</span>
    </a>
  </div>
}

view MapPanel() {
  var image: ImageType? = none
  var chosen: DeviceId? = none
  var chosen_site: Text? = none
  live sites = sites_of(store.devices)
  live site = @sites.first_where(name => @chosen_site == name)
  live servers =
    in_typing_order(store.devices, ids_of(store.devices, :router) + ids_of(store.devices, :archive))
  live down = @servers.first_where(id => @chosen == id)
  live scenario = Scenario(store.devices, @image, @down)

  <section class="map-panel">
    <header>
      <Legend/>
      <div class="row no-print">
        <select aria-label="Site on the map" value={@site} on.change={@chosen_site = value}>
          <option value="">"All sites"</option>
          for name in @sites { <option value={name}>{name}</option> }
        </select>
        <select aria-label="Image type" value={edit @image}>
          <option value="">"All image types"</option>
          for choice in ImageType.all { <option value={choice.name}>{choice.label}</option> }
        </select>
        <select aria-label="Try an outage" value={@down} on.change={@chosen = value}>
          <option value="">"Try an outage…"</option>
          for id in @servers {
            <option value="{id}">"{store.devices[id].name()} is down"</option>
          }
        </select>
      </div>
    </header>
    if @down is some(id) {
      <OutageNote id={id} image={@image} on.end={@chosen = none}/>
    }
    <NetworkMap scenario={@scenario} site={@site} key={@site else ""}/>
  </section>
}

view OutageNote(id: DeviceId, image: ImageType?, on.end) {
  live lost = relying_on(store.devices, id).filter(feed => image is none or image == feed.image)

  victims = if @lost.is_empty() { "nothing more" } else { words.feed_list(store.devices, @lost) }

  <p class="alert outage {if @lost.is_empty() { "success" } else { "warning" }}" role="status">
    <span>"Losing {store.devices[id].name()} would cut off {victims}."</span>
    <button class="link" on.click={on.end()}>"End the trial"</button>
  </p>
}
