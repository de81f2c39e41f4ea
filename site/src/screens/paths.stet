// Traces every scanner's images, with those that reach no archive first.
import ../parts/labels { DeviceLink, ReachStatus }
import ../parts/layout { Layout }
import ../parts/trace_list { TraceList }
import ../store

pub view Paths() at "/paths" in Layout {
  live scanners = store.scanners.sorted_by(id => Int(store.reach(id)))

  <title>"Paths · Connection Register"</title>
  <header>
    <hgroup>
      <h1>"Paths to an archive"</h1>
      <p>"The shortest working path for each type of image, or else where it breaks."</p>
    </hgroup>
  </header>
  if @scanners.is_empty() {
    <p class="empty">"There are no scanners in service to trace."</p>
  }
  <ul class="scanners">
    for id in @scanners {
      <li>
        <div class="scanner">
          <DeviceLink id={id}/>
          <small class="muted">{store.devices[id].profile.site}</small>
        </div>
        <TraceList scanner={id}/>
        <ReachStatus reach={store.reach(id)}/>
      </li>
    }
  </ul>
}
