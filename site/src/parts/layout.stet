// The frame round every screen.
import icons { Icon }
import router

pub view Layout(children: view()) {
  <div class="shell side">
    <header>
      <a class="brand" href="/"><Icon name={icons.scan_line}/>"Connection Register"</a>
      <nav>
        <NavLink section="paths" label="Paths"><Icon name={icons.route}/></NavLink>
        <NavLink section="devices" label="Devices"><Icon name={icons.server}/></NavLink>
      </nav>
    </header>
    <main class="flow">children()</main>
  </div>
}

view NavLink(section: Str, label: Str, children: view()) {
  live is_current = (router.segments().first() else "") == section

  <a href="/{section}" aria-current={if @is_current { "page" }}>
    children(){label}
  </a>
}
