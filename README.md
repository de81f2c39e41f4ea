# Imaging Device Connection Register

A hospital's scanners send their images to archives, sometimes by way of routers. Each of these
devices has an **AE title**, which is its name on the imaging network, and a host and a port.
Together those are its *settings*. Each also keeps an **address book**, which is a hand-typed list
with an *entry* for the settings of every device that it talks to. So when a server moves, one
forgotten entry stops a scanner's images from being archived.

This page records the devices and what their address books say. It finds the entries that don't
match, traces whether each scanner can reach an archive, and lists every device to update after a
move. It holds no patient data and contacts no device, so "working" always means "as recorded".

## Running it

    stet run --watch    # serves it at http://127.0.0.1:8080
    stet test           # runs the tests, some of them in Chromium
    stet prove          # proves the claims
    stet release        # writes the site to site/dist

Serve site/dist at the top of a site, from a host that answers unknown paths with index.html.

### An example: moving an archive

The first visit shows a made-up hospital group, and **File › Load the example** brings it back. Its
Overview says that 8 of 11 scanners reach an archive, with 4 problems and 13 edits waiting.

1. Under **Devices**, open Main PACS and choose **Move**. Change Host to `10.10.0.21`, and choose
   **Create checklist**. It has 0 of 8 edits confirmed: one at Data Centre, five at Riverside
   General and two at St Brigid’s. No device has changed yet.
2. Choose **Confirm** beside Main PACS's own edit, as you would once the server had moved. The
   Overview now has 1 of 11 scanners, 10 problems and 21 edits waiting, since the other devices have
   the old host.
3. Go back to it under **Checklists**, confirm the other seven edits, and choose **Close
   checklist**. It says Finished. The Overview has 9 of 11 scanners, 3 problems and 13 edits
   waiting. That's better than at the start, because MRI 2's entry was already out of date and has
   been put right on the way.

### Your own register

Choose **Start your own register**, and then add your devices or import them from **File**.

- **Overview** has a map, where you can show one site or image type, or try an outage.
- **Devices** opens each device, to record its address book or to edit, move, replace or retire it.
- **Problems** lists by site the entries that are *stale* (with the wrong settings), *one-sided*
  (missing at one end) or *leftover* (for a retired device), and suggests a fix for each. It also
  lists shared addresses, connections with no image type in common, forwarding loops and unknown
  entries.
- **Paths** follows each scanner's images to an archive, or to where they stop.
- **Checklists** has the edits for each move or replacement, to confirm, print or download.

Ctrl+K finds a device by name, AE title or address, and Ctrl+Z undoes a change. The register is kept
in this browser only, so download a backup from **File**.

## The rules that must always hold

The code's comments refer to these by number.

1. A connection works only when each end's entry has the other's real settings, both are in service,
   and both handle the image type.
2. A planned edit counts only once it's confirmed.
3. A device can't be retired while it's another scanner's only path to an archive for some image
   type, whether that path works or only needs its stale and one-sided entries mended.
4. Confirming a move never puts a device at the host and port of another that's in service.
5. Problems lists a forwarding entry as a loop exactly when it's part of one.
6. An import makes exactly the changes that its preview showed, or none.
7. After an import, each device or address book that the sheet names is as the sheet says, and no
   other has changed. An existing device enters or leaves service only where its own row says so.
8. Importing a fresh download changes nothing, except to match unknown entries.
9. No device is retired, or moved by a checklist, while another in service has exactly its settings
   as an *unknown entry*, which is one that an import could match to no device.

Undo, Redo and replacing the whole register put a register in place just as it was, so rules 2, 3
and 9 don't bind them.

## The other rules

### Devices, names and settings

- The register records what's so. Unless a rule refuses it, an edit that breaks a path is accepted,
  with a warning that names the scanners. Editing a device changes no address book.
- Devices are retired and never deleted, and can be put back in service.
- Capitals matter in an AE title, but not in a host name. A host name never matches an IP address. A
  padded address such as 010.010.000.020 is read as 10.10.0.20.
- Two devices at one host and port still count as working, since one server can have two AE titles.
- Names that differ only in capitals, spacing or invisible characters are the same, and the form
  refuses one that's taken. A site that's the same in that way takes the spelling that another
  device has, even a retired one. The form can respell a site that has no other device, but a sheet
  can't.
- In a new entry and in Ctrl+K, a name that's typed in full comes first, and Enter chooses it. If
  that device can't be given the entry, Enter chooses none. Next in Ctrl+K is an exact AE title,
  host, or host and port, and then any partial match. The lists of successors and outages put a name
  ahead of longer ones that begin with it.

### Routers

- Images never go through a scanner or out of an archive. They go from one router to another only
  where the first one's entry is marked as forwarding, and a mark counts only between two routers.
- An entry that makes a loop can be recorded. Problems lists each entry of the loop once, under its
  own router's site, and suggests no fix. A replacement can't start if either router forwards to the
  other by way of others, and the refusal names those. Both checks count every mark between routers
  in service, whatever the settings and image types.
- A marked entry to or from a router that's being replaced can't be removed, by hand or by a sheet,
  while the checklist has yet to take that forwarding over. The refusal names the checklist. Untick
  the mark first to stop the forwarding on purpose.

### Checklists

- A move changes the device first, and then the entries for it. A replacement connects the successor
  beside the old device, retires that, and then removes the entries for it.
- What's left is worked out afresh from the register, so a device that's connected halfway through
  joins the checklist. Problems offers no fix that an open checklist is holding back.
- A move needs new settings, and a successor is another device of the same kind that's in service. A
  device is in at most one open checklist. A checklist can't start if another device in service has
  the host and port that it ends at, and a move can't start if another open move is going there.
- If a device takes that address later, the move's own edit is on hold and names it, on the screen,
  on paper and in the spreadsheet. Any other clash of addresses is only a warning, which isn't in
  the spreadsheet.
- While the device that was to carry on is retired, its checklist is on hold and can only be
  canceled.

### A scanner's only path (rule 3)

- A path doesn't stop a retirement if neither end of a connection has an entry, if a device on it is
  retired, is of the wrong kind or lacks the image type, or if a router isn't marked as forwarding.
  Mending never guesses a mark.
- On a checklist, a retirement that this rule forbids is on hold once its turn comes.
- A sheet's retirements are judged together, as if made before its other changes and again as if
  made after. They're refused if either way they take the last path of images that end up with none.
  So a sheet may retire a router with all of its scanners, or an archive while it gives them
  another. Editing a device in the row that retires it doesn't get round the rule, and a row with a
  bad value counts as changing only its State.
- A refusal, or a checklist's warning, names each scanner and image type. It says whether that path
  through the device works now, needs mending, or depends on the sheet's or the checklist's other
  changes. A sheet's error is in each row that would cut the images off, alone or with others.

### Unknown entries (rule 9)

- An unknown entry is kept once in its address book, carries no images, and is on no checklist. It
  stays unknown until a later import matches it. While its device is in service, it can be removed,
  and Problems lists it. That names any other device with exactly its settings, in service or not,
  and says what to do.
- A checklist can still start, but the edit that retires or moves the device is on hold, even before
  its turn. A hold or a refusal names the devices with such entries, also on paper and in the
  spreadsheet, and says to import their address books again or remove the entries. It comes ahead of
  rule 3's reason in the Retire dialog and on the device's page.
- For a sheet, the rule goes by the retired device's settings before the import, and the other's
  State after it. It's an error of its own in that row. Adding a device that's already Retired isn't
  a retirement.

### Sheets

**File** downloads and imports two kinds of CSV sheet. An import reads commas or semicolons, in
UTF-8 or Windows-1252. The first row that isn't empty has the headings, in any order or capitals.
Other columns and empty rows are ignored, and names and values are read as the forms read them.

**Devices** has Site, Device, Kind, AE title, Host, Port, Image types, State and Notes.

- A row updates the device with that name, or else adds one. It never renames a device.
- State is Retired or In service. A row may change it along with other values, and the order of the
  rows makes no difference to that. A device that's retired and stays so can't be changed, and nor
  can its address book.
- Leaving out State or Notes keeps what's recorded, and so does a blank State. A blank note clears
  the note.

**Address books** has Device, For, AE title, Host, Port and Forwards. For and Forwards may be left
out.

- A device's rows replace its whole book. A row with only Device gives no entry, so alone it empties
  the book.
- Forwards is Yes, No, or blank to keep the mark. Yes needs two routers, of which the entry's may be
  retired. A download leaves it blank for any other pair.
- With no For, an entry is for the device with all three settings, or else that AE title, or else
  that host and port. The book's own device counts too. At each step a device in service beats a
  retired one, and any other tie is an error. An entry that matches none is unknown.

Any error stops the whole import, and each is listed with its row as a spreadsheet numbers it.
Breaking a rule above is an error, and so is a column that's missing or doubled, a device that's in
Devices twice, or a name that two devices have. In Address books, so is a name that isn't in the
register, an entry for the book's own device, or two in one book for one device.

Otherwise a preview shows each change with its old and new values, counting a device once, and the
scanners that would be cut off. It names the open checklists whose edits would change, or whose
device that's to carry on would change State. Accepting is one step for Undo, and confirms no edit.
If the register has changed since the preview, accepting is refused and the sheet is previewed
again.

### Saving

- A change is refused if another tab has altered the device, entry or checklist that it's about.
- If a save fails, the page says so, asks before it's closed, and offers that register as a backup
  until its next save. A saved register that can't be read stays under **File**, to download.
- A saved register or a backup is checked as it's read, and is refused if a setting or a list of
  image types isn't valid, or if an entry or a checklist names a device that isn't there. One with a
  repeated name, a device in two open checklists, or two moves to one address still opens, and can
  be put right by renaming or canceling. Of two devices with one name, typing chooses the one that's
  spelled exactly so, or else the first.

### What's shown

- With a site chosen, the map shows its devices and whatever their lines lead on to, working or
  broken. The figures and a trial outage's warning are still those of the whole group. On a phone
  the map scrolls sideways.
- The map cuts a name short after two lines. Anywhere else a name is whole: it wraps, or its table
  scrolls.

## What's proved

These hold for any register, by the claims in site/src/rules and in imports/only_paths.stet. A
change *cuts a scanner off* if an image type that it still makes reached an archive before, and no
longer does.

- **Paths.** A connection is called working exactly when rule 1 holds, and images are said to reach
  an archive exactly when a chain of such connections leads to one. Each route that's given is such
  a chain. Where there's none, the images do get as far as is shown, and any fault that's blamed is
  real.
- **Problems.** Every problem, including each loop (rule 5) and each unknown entry of a device in
  service, is listed once, and nothing else is. A suggested fix mends its problem and cuts no
  scanner off.
- **Retiring.** No change to the register breaks rule 3 or rule 9, or deletes a device. Retiring a
  device in service by hand is refused only for those rules. The scanners that rely on it, and the
  devices with an unknown entry for it, are found exactly. A path is said to work now, or to need
  mending, only if those images do reach an archive, or would once mended.
- **A checklist's rows.** Each edit that's left is listed once, under its own site and never above
  one that it waits for. It's offered exactly when confirming it would be accepted, and each reason
  for a hold is true.
- **Confirming.** Starting or closing a checklist changes no device, and confirming makes just that
  edit and logs it once (rule 2). It keeps rule 4. It cuts no scanner off, unless it's a move's
  change of the device's own settings. A refusal changes nothing, and no confirmation is ever
  dropped.
- **Starting and finishing.** A checklist starts exactly when the rules above allow it. It's
  Finished exactly when no edit is left and the device that carries on is in service, and the move
  or replacement has then come about.
- **Never stuck.** One of the edits that are left can always be confirmed, so long as the device
  that carries on is in service, rule 9 holds none of them, a move's address is free, and a
  successor has the old device's kind and all of its image types.
- **Forwarding.** A successor takes over the forwarding in both directions, and no change removes a
  marked entry before that, so long as no device is in two open checklists.
- **Imports.** Rules 6 and 7 hold for what a sheet has been read as saying. A preview names exactly
  the scanners and checklists described above, and an entry with no For gets just its best matches.

The proofs end at the lists that the rules hand to the screens. They say nothing of Undo or of
replacing the whole register, or of a call that panics or never ends. The claims have their own
definitions of a working or mendable connection, a loop and the order of edits. They share a few
small helpers with the code, such as `is_in_service` and `without`, which have claims of their own.
They also share `Import.fits`, which has none. Some claims assume that the helpers which they call
return.

## What's only tested

- The words, the screens, the map and the printed checklist are tested, with long names too. So is
  the example above.
- Reading settings and sheets, comparing names, choosing by typing, saving, backups, Undo and two
  tabs are tested.
- Rule 8 is tested on generated registers, and both kinds of sheet are compared with plain models.
  That covers which rows, scanners and paths an error names, and that a sheet isn't refused without
  good reason.
- Plain models also check that a path is the shortest, that every break is shown, that a checklist's
  forecast comes true, that overlapping checklists can be finished, and that following one
  replacement makes no new loop.
- It's only tested that a hold gives all of its reasons, that a path is said to depend on other
  changes only when it does, and that Problems withholds a fix that's held back.

## Limits

**Some faults go unreported.**

- A router that isn't marked as forwarding isn't a problem. Its scanners show as cut off, but the
  only archive beyond it can be retired.
- Replacing a router that lacks its entry for the next gives the successor an unmarked one, without
  asking. The checklist finishes and the problem goes, but the scanners are still cut off.
- Two devices with one AE title aren't reported, though many archives keep one address for each
  title.
- An unknown entry holds nothing up unless it matches all three of a device's present settings. So a
  partial match, or an edit to the device, lets a retirement or a finished checklist leave it
  behind.
- A trial outage counts only the image type that's chosen, and doesn't say so. It also takes down
  just one device, even if another is the same server.
- The map draws no broken line where a router sends an image type on to an archive that doesn't take
  it.

**Checklists have these gaps.**

- A server with two AE titles can't be moved by checklist, and nor can either title be changed by
  one, since the two devices would share a host and port.
- A replacement is checked for a loop only when it starts. If a hand-edited backup has two
  replacements of one router, one can remove an entry whose forwarding the other has yet to take
  over.

**Imports have these.**

- A preview doesn't name a checklist that the import would hold under rule 9, or a move whose new
  address it would give to another device, as by putting that one back in service. The checklist
  says so afterward.
- Cells beyond the last heading are dropped with no error, so an unquoted `CT,PET` at the end of a
  row is read as CT. The preview does show the shortened value.
- A fresh download is refused if an unknown entry has come to tie, or to match its own device or one
  that its book already lists. Remove that entry, or say who it's for.

**The page itself has these.**

- Undo goes back at most 50 changes, and forgets them on a reload or when another tab saves.
  Replacing the register counts as one, so the old register is lost at the 50th change after that.
- Two tabs that save within a few milliseconds of each other, as by accepting two imports at once,
  can lose one change.
- A toast can cover a dialog's buttons, such as Accept and Cancel in a long preview, and stays while
  the pointer is on it.
- The lists of successors and outages use the browser's own matching, and typing there is tested
  only from blank.
- Stet's pages are experimental, and this one has been tried only in Chromium. No test uses a file
  from Excel itself, checks where printed pages break, or has more than 422 devices. In a trial with
  about 2,000, Paths took 7 seconds to open.

## The code

In site/src, rules/ has the rules and no views. Start there with devices.stet, network.stet and
register.stet, and see holds.stet for what holds an edit up. In the code, a checklist is a *plan*,
its edits are *steps*, the device that carries on is its *survivor*, and one scanner's image type is
a *feed*. store.stet has the saved state, words.stet has the sentences, imports/ reads sheets, and
screens/, forms/, parts/ and map/ draw the page. Tests sit beside what they test, and share
helpers.tests and rules/fixtures.tests.

The page uses Stet's look, icons, data table, zoomable, undo, uploads, dialogs, toasts, menus,
tooltips, combobox and shortcuts. It leaves out these parts that might have fitted:

- The shortcuts' **Palette** can't put an exact match first, so Ctrl+K is a combobox in a dialog.
- **MultiSelect** is slower to read and tick than ten checkboxes.
- **diff_view** compares lines or prose, and an entry is three short fields.
- **tree_view** doesn't suit paths, which merge at routers and archives.
- **data_table** isn't used for problems, paths, checklists or errors, which are sentences in a set
  order.
- **zoomable** isn't used in a window under 960 pixels wide, where it would shrink the names too
  far.
- **tabs** aren't needed, since each screen has its own address.
