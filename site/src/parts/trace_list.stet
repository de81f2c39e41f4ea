// Draws where a scanner's images go: a chain of devices that ends at an archive, or at a break.
import icons { Icon }
import ../rules/devices { DeviceId }
import ../rules/traces { DeadEnd }
import ../store
import ../words
import ./labels { DeviceLink, ImageBadges }

pub view TraceList(scanner: DeviceId) {
  live traces = store.atlas.traces(scanner)

  <ul class="traces">
    for i, trace in @traces key i {
      <li>
        <ImageBadges images={trace.images}/>
        <div class="branches">
          match trace.outcome {
            :arrives(route) => <p class="chain"><Hops path={route}/></p>
            :stops(ends) => for j, end in ends key j { <BrokenChain end={end}/> }
          }
        </div>
      </li>
    }
  </ul>
}

// The scanner is named beside its traces, so a chain begins with its first hop.
view Hops(path: [DeviceId]) {
  for id in path[1..] {
    <span class="hop">
      <span class="wire" role="img" aria-label="to"></span><DeviceLink id={id}/>
    </span>
  }
}

view BrokenChain(end: DeadEnd) {
  <p class="chain">
    <Hops path={end.path}/>
    <span class="hop blocked">
      <span class="wire" role="img" aria-label="blocked"><Icon name={icons.x}/></span>
      if end.blockage is some(blockage) { <DeviceLink id={blockage.receiver}/> }
    </span>
    <span class="reason">{words.explain_dead_end(store.devices, end)}</span>
  </p>
}
