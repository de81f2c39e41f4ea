// The frame round every screen.
import icons { Icon }
import router
import widgets/dialog
import widgets/toasts
import widgets/tooltips
import ../store
import ./commands { DeviceFinder }
import ./file_menu { FileMenu, StorageNotice }

pub view Layout(children: view()) {
  <div class="shell side" on.keydown={commands.hear(event)}>
    <header>
      <a class="brand" href="/"><Icon name={icons.scan_line}/>"Connection Register"</a>
      <nav>
        <NavLink to="/" label="Overview"><Icon name={icons.waypoints}/></NavLink>
        <NavLink to="/problems" label="Problems" count={store.problem_count}>
          <Icon name={icons.triangle_alert}/>
        </NavLink>
        <NavLink to="/paths" label="Paths"><Icon name={icons.route}/></NavLink>
        <NavLink to="/devices" label="Devices"><Icon name={icons.server}/></NavLink>
        <NavLink to="/checklists" label="Checklists" count={store.open_plans.size}>
          <Icon name={icons.list_checks}/>
        </NavLink>
      </nav>
      <Tools/>
    </header>
    <main class="flow"><StorageNotice/>children()</main>
    <DeviceFinder/>
    <dialog.ConfirmDialog/>
    <toasts.ToastList/>
    <tooltips.Tooltips/>
  </div>
}

view NavLink(to: Href, label: Str, count: Int = 0, children: view()) {
  live is_current = "/{router.segments().first() else ""}" == "{to}"

  <a href={to} aria-current={if @is_current { "page" }}>
    children()
    {label}
    if count > 0 { <span class="badge count">{count}</span> }
  </a>
}

view Tools() {
  <div class="row tools">
    <FileMenu/>
    <button
      class="ghost icon"
      aria-label="Find a device"
      data-tip="Find a device"
      on.click={commands.find_device()}
    >
      <Icon name={icons.search}/>
    </button>
    <button
      class="ghost icon"
      aria-label="Undo"
      data-tip="Undo"
      disabled={not store.can_undo}
      on.click={store.undo_change()}
    >
      <Icon name={icons.undo_2}/>
    </button>
    <button
      class="ghost icon"
      aria-label="Redo"
      data-tip="Redo"
      disabled={not store.can_redo}
      on.click={store.redo_change()}
    >
      <Icon name={icons.redo_2}/>
    </button>
  </div>
}
