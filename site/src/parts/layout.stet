// The frame round every screen.
import icons { Icon }
import router

pub view Layout(children: view()) {
  live section = router.segments().first() else ""

  <div class="shell side">
    <header>
      <a class="brand" href="/"><Icon name={icons.scan_line}/>"Connection Register"</a>
      <nav>
        <a href="/devices" aria-current={if @section == "devices" { "page" }}>
          <Icon name={icons.server}/>"Devices"
        </a>
      </nav>
    </header>
    <main class="flow">children()</main>
  </div>
}
