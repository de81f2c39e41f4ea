// The dialog and the fields that the forms share.
import widgets/dialog
import ../rules/drafts { SettingsDraft }
import ../rules/settings { Field }

// A stray click outside doesn't close it, since that would lose what has been typed.
pub view FormDialog(
  title: Str,
  accept: Str,
  refusal: Str?,
  children: view(),
  buttons: view(),
  on.submit,
  on.close,
) {
  <dialog.AlertDialog class="form-dialog" aria-label={title} on.close={on.close()}>
    <form novalidate on.submit={on.submit()}>
      <h2>{title}</h2>
      children()
      if refusal is some(message) { <p class="alert danger" role="alert">{message}</p> }
      <footer>
        buttons()
        <button type="button" on.click={on.close()}>"Cancel"</button>
        <button class="primary">{accept}</button>
      </footer>
    </form>
  </dialog.AlertDialog>
}

pub view Complaint(text: Str?) {
  if text is some(message) { <small class="field-error" role="alert">{message}</small> }
}

// Complaints wait until the form has been sent once, so that nobody is scolded while typing.
pub view SettingsFields(edit draft: SettingsDraft, was_sent: Bool) {
  fn complaint(field: Field) -> Text? {
    if was_sent { @draft.complaint(field) } else { none }
  }

  <div class="settings-fields">
    <CodeField field={:ae_title} text={edit @draft.ae_title} complaint={complaint(:ae_title)}/>
    <CodeField field={:host} text={edit @draft.host} complaint={complaint(:host)}/>
    <CodeField field={:port} text={edit @draft.port} complaint={complaint(:port)}/>
  </div>
}

view CodeField(field: Field, edit text: Text, complaint: Str?) {
  <div class="field">
    <label>
      {field.label}
      <input
        class="mono"
        autocomplete="off"
        autocapitalize="off"
        spellcheck="false"
        inputmode={if field == :port { "numeric" }}
        aria-invalid={complaint is not none}
        value={edit @text}
      />
    </label>
    <Complaint text={complaint}/>
  </div>
}
