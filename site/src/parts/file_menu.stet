// Backups, sheets, and other ways to change the whole register.
import browser { window }
import icons { Icon }
import json
import router
import uploads
import widgets/dialog
import widgets/menus { Menu, MenuItem }
import ../download { download }
import ../imports/import_dialog { ImportDialog, SheetKind }
import ../rules/devices { Device }
import ../rules/register { Register }
import ../sheets { address_book_sheet, inventory_sheet }
import ../store

pub view FileMenu() {
  var is_restoring = false
  var importing: SheetKind? = none

  <Menu class="ghost" aria-label="File">
    view label() {
      <Icon name={icons.folder}/><span class="wide-only">"File"</span>
    }
    <MenuItem on.click={download_newest()}>"Download a backup"</MenuItem>
    <MenuItem on.click={@is_restoring = true}>"Restore a backup…"</MenuItem>
    <MenuItem on.click={download_sheet("devices.csv", inventory_sheet)}>
      "Download the devices as CSV"
    </MenuItem>
    <MenuItem on.click={download_sheet("address-books.csv", address_book_sheet)}>
      "Download the address books as CSV"
    </MenuItem>
    for kind in SheetKind.all {
      <MenuItem on.click={@importing = kind}>"Import {kind.noun}…"</MenuItem>
    }
    if store.has_unread_text {
      <MenuItem on.click={download_unread()}>
        "Download the register that couldn’t be read"
      </MenuItem>
    }
    <hr/>
    <MenuItem on.click={ask_to_start_empty()}>"Start an empty register"</MenuItem>
    <MenuItem on.click={ask_to_load_example()}>"Load the example"</MenuItem>
  </Menu>
  if @is_restoring { <RestoreDialog on.close={@is_restoring = false}/> }
  if @importing is some(kind) { <ImportDialog kind={kind} on.close={@importing = none}/> }
}

fn download_backup(register: Register) {
  download("connection-register.json", json.encode(register))
}

fn download_newest() {
  store.catch_up()
  download_backup(store.register)
}

// A sheet that had missed another tab's save would undo it when it was imported.
fn download_sheet(name: Str, write: fn([Device]) -> Text) {
  store.catch_up()
  download(name, write(store.devices))
}

fn download_unread() { download("unreadable-register.json", store.unread_text()) }

// An example that nobody has touched isn't worth asking about.
fn may_replace(accept: Str) -> Bool {
  store.catch_up()
  if store.is_untouched { return true }

  detail = "Its {store.devices.size.with_noun("device", "devices")} and its checklists will go. Undo can bring them back until you make {store.undo_limit} more changes, you reload or another tab saves, so download a backup if you may want them later."
  await dialog.confirm(
    "Replace this register?",
    detail: detail,
    accept: accept,
    is_destructive: true,
  )
}

action ask_to_start_empty() {
  skip if running

  if not await may_replace("Start empty") { return }
  router.push("/devices")
  store.replace_register(Register(), "Started an empty register")
}

action ask_to_load_example() {
  skip if running

  if not await may_replace("Load it") { return }
  router.push("/")
  store.load_example()
}

view RestoreDialog(on.close) {
  var complaint: Text? = none

  action restore(files: List<File>) {
    skip if running

    file = files.first() else return
    text = await Files.read_text(file) else ""
    register = json.decode<Register>(text) catch error {
      @complaint = "That isn’t a backup of a register, so nothing has changed ({error})."
      return
    }

    @complaint = none
    if not await may_replace("Restore") { return }
    router.push("/")
    store.replace_register(
      register,
      "Restored {register.network.devices.size.with_noun("device", "devices")}",
    )
    await on.close()
  }

  <dialog.Dialog class="form-dialog" aria-label="Restore a backup" on.close={on.close()}>
    <form on.submit={on.close()}>
      <h2>"Restore a backup"</h2>
      <uploads.DropZone class="empty" on.files={restore(value)}>
        <p>"Drop a backup here. It takes the place of the register in this browser."</p>
        <uploads.FileButton
          accept=".json,application/json"
          multiple={false}
          on.files={restore(value)}
        >
          "Choose a file"
        </uploads.FileButton>
      </uploads.DropZone>
      if @complaint is some(message) { <p class="alert danger" role="alert">{message}</p> }
      <footer><button>"Cancel"</button></footer>
    </form>
  </dialog.Dialog>
}

// Says so wherever what's on the screen isn't the person's own, saved register.
pub view StorageNotice() {
  if store.unsaved is some(register) {
    <p class="alert danger notice" role="alert" on.mount={ask_before_closing()}>
      "This browser couldn’t save your last change. "
      <button class="link" on.click={download_backup(register)}>"Download a backup"</button>
      " before you leave."
    </p>
  } else if store.is_unreadable {
    <p class="alert danger notice" role="alert">
      "The register that’s saved here can’t be read, so this is the example. "
      <button class="link" on.click={download_unread()}>"Download what was saved"</button>
    </p>
  } else if store.is_example {
    <p class="alert notice no-print">
      "This is a made-up hospital group to try things on. "
      <button class="link" on.click={ask_to_start_empty()}>"Start your own register"</button>
    </p>
  }
}

// Links lose nothing, so router.ask_before_leaving would ask too often.
fn ask_before_closing() { window.on_beforeunload(event => event.prevent_default()) }
