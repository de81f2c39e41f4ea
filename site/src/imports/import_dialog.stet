// Takes a sheet, and lists its errors or previews it.
import locale
import uploads
import widgets/dialog
import ../columns { Column, book_columns, device_columns }
import ../rules/previews { Preview }
import ../rules/register { Register }
import ../store
import ./book_sheet { read_book_sheet }
import ./device_sheet { read_device_sheet }
import ./preview_panel { PreviewPanel }
import ./rows { RowError }

pub table SheetKind | noun: Str       | effect: Str {
  devices           | "devices"       | "A row updates the device with that name, or else adds one."
  address_books     | "address books" | "A device’s rows replace its whole address book."
}

type Verdict = rejected(List<RowError>) | previewed(Preview)

fn judge(kind: SheetKind, register: Register, file: [u8]) -> Verdict {
  sheet = match kind {
    :devices => read_device_sheet(register.network.devices, file)
    :address_books => read_book_sheet(register, file)
  } catch rejection {
    return :rejected(rejection.errors)
  }

  :previewed(Preview(register, sheet) catch _ { panic("a sheet with no errors fits its register") })
}

pub view ImportDialog(kind: SheetKind, on.close) {
  var file = List<u8>()
  var verdict: Verdict? = none
  var complaint: Text? = none
  var readings = 0

  fn look_at_file() {
    store.catch_up()
    @verdict = judge(kind, store.register, @file)
    @readings += 1
  }

  action open(files: List<File>) {
    restart if running

    chosen = files.first() else return
    (@verdict, @complaint) = (none, none)
    @file = await Files.read_bytes(chosen) else {
      @complaint = "That file couldn’t be read. Choose it again."
      return
    }

    look_at_file()
  }

  fn accept(preview: Preview) {
    store.change("Imported the {kind.noun}", [], it => preview.accept(edit it)) catch _ {
      @complaint = "The register has changed since that preview, so nothing was imported. This is the sheet as things stand now."
      return look_at_file()
    }

    on.close()
  }

  <dialog.AlertDialog
    class="form-dialog import-dialog"
    aria-label="Import {kind.noun}"
    on.close={on.close()}
  >
    <div class="stack" tabindex="-1">
      <h2>"Import {kind.noun}"</h2>
      if @complaint is some(message) {
        <p class="alert danger refusal" role="alert" tabindex="-1" autofocus key={@readings}>
          {message}
        </p>
      }
      match @verdict {
        none => <Chooser kind={kind} on.files={open(value)}/>
        some(:rejected(errors)) => {
          <ErrorList errors={errors}/>
          <Chooser kind={kind} on.files={open(value)}/>
        }
        some(:previewed(preview)) => if preview.alterations.is_empty() {
          <p class="alert success" role="status">"This sheet would change nothing."</p>
        } else {
          <PreviewPanel preview={preview} key={@readings}/>
        }
      }
      <footer class="row">
        <button type="button" on.click={on.close()}>"Cancel"</button>
        if @verdict is some(:previewed(preview)) and not preview.alterations.is_empty() {
          <button type="button" class="primary" on.click={accept(preview)}>"Accept"</button>
        }
      </footer>
    </div>
  </dialog.AlertDialog>
}

fn headings_of(kind: SheetKind, is_optional: Bool) -> List<Text> {
  columns: [Column] = if kind == :devices { device_columns } else { book_columns }
  columns.filter(column => column.is_optional == is_optional).map(column => "{column.heading}")
}

view Chooser(kind: SheetKind, on.files: List<File>) {
  <uploads.DropZone class="empty" on.files={on.files(value)}>
    <p>"Drop a CSV file here. {kind.effect} You’ll see a preview first."</p>
    <p>
      "It needs the columns {locale.list(headings_of(kind, false))}, and may have {locale.list(headings_of(kind, true))}."
    </p>
    <uploads.FileButton accept=".csv,text/csv" multiple={false} on.files={on.files(value)}>
      "Choose a file"
    </uploads.FileButton>
  </uploads.DropZone>
}

view ErrorList(errors: List<RowError>) {
  <p class="alert danger" role="alert">
    "The sheet has {errors.size.with_noun("error", "errors")}, so nothing has been imported."
  </p>
  <ul class="row-errors">
    for at, error in errors key at {
      <li><strong>"Row {error.row}: "</strong>{error.reason}</li>
    }
  </ul>
}
