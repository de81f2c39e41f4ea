# Imaging Device Connection Register

Every scanner and image archive in a hospital group keeps its own hand-typed address book of the
others. This page records what each one says, finds the entries that don't match, traces whether each
scanner can reach an archive, and lists every device to update when a server moves or is replaced.
It holds no patient data and contacts no device, so "working" always means "as recorded".

It's written in Stet, whose pages are experimental, and it has only been tried in Chromium.

    stet run --watch    # serves it at http://127.0.0.1:8080
    stet test           # runs the tests, some of them in Chromium
    stet prove          # proves the claims
    stet release        # writes the site to site/dist

Serve site/dist at the top of a site, from a host that answers unknown paths with index.html.

## Using it

The first visit shows a made-up hospital group. Choose **Start your own register** when you're ready.

- **Overview** is a map of the network. Point at a device to pick out its paths, show one site or
  one image type, or try an outage to see who would be cut off. On a phone it scrolls sideways.
- **Devices** is the inventory. Open a device to record its address book, or to edit, move, replace
  or retire it.
- **Problems** lists stale, one-sided and leftover entries by site, with what each should say. It
  also finds devices that share an address, connected ones that share no image type, forwarding
  loops, and imported entries that match no device.
- **Paths** follows each type of image from each scanner to an archive, or to where it stops and why.
- **Checklists** has the edits for each move or replacement, by site, to confirm, print or download.

Ctrl+K finds a device by name, AE title or address, and Ctrl+Z undoes a change. The register is kept
in this browser only, so use **File** to download a backup or to take it to another computer. **File**
also downloads and imports the devices and their address books as spreadsheets.

Undo goes back at most 50 changes, and forgets them all on a reload or when another tab saves. Replacing
the register with the example, an empty one or a backup counts as one, so the old register is lost at the
50th change after that.

## The rules

1. A connection works only when each end's entry has the other's real AE title, host and port, both
   are in service, and both handle the image type.
2. A planned edit counts only once it's confirmed.
3. A device can't be retired while it's some scanner's only path to an archive, whether that path
   works or only needs its entries mended.
4. Confirming a move never puts a device at the host and port of another that's in service.
5. Problems lists a forwarding entry as a loop exactly when it's part of one.
6. An import makes exactly the changes that its preview showed, or none.
7. Afterwards each device or address book that the sheet names is as the sheet says, and no other has
   changed. An existing device enters or leaves service only where its own row says so.
8. Importing a fresh download changes nothing, except to match unknown entries.
9. No device is retired, or moved by a checklist, while another in service has an unknown entry with
   exactly its AE title, host and port.

Where the brief was silent, the page decides as follows.

- There's a third kind of device, the router, which passes images on. Images never go through a
  scanner or out of an archive, and go between two routers only where one is marked as forwarding.
- Paths are judged for each image type. An archive that's the only one to take a scanner's
  tomosynthesis can't be retired, even if its mammograms can go elsewhere.
- A retirement, on a checklist or off one, is refused if it would cut off another scanner's image type,
  either now or once every stale and one-sided entry was mended. The refusal names each scanner and type,
  and says whether its path works now or needs mending. A checklist's warning says so of the register as it
  stands, or else that the path depends on the checklist's other edits.
- A path that's broken in any other way doesn't stop a retirement: where neither end has an entry, a
  device on it is retired, is of the wrong kind or lacks the image type, or a router isn't marked as
  forwarding. A router with no entry for the next isn't marked, and mending doesn't guess that it was.
- Capitals matter in an AE title, and not in a host name. A name and an IP address never match.
  A padded address such as 010.010.000.020 is read as 10.10.0.20, in a form or a sheet.
- The register records what's so. Unless a rule here refuses it, an edit that breaks a path is
  accepted, with a warning that names the scanners. Undo and a restored backup put an earlier register
  back just as it was.
- A replacement runs in three stages: connect the successor beside the old device, retire the old
  one, and remove its entries. So the successor needs its own address. A move changes the device
  first, and then the entries for it.
- A checklist can't start if another device in service has the host and port that it ends at, and a move
  can't start if another open move is going there. A saved register with two such moves still opens.
- A move's change of the device's own settings is on hold while another device in service has that host
  and port, and names it on the screen, on paper and in the spreadsheet. Any other clash is only a
  warning, which isn't in the spreadsheet.
- Two devices at one host and port still count as working, since one server can answer to two AE titles.
  Problems reports them.
- A successor is refused if either of the two routers forwards to the other by way of one or more others,
  and the routers on one such way are named. That's asked when the checklist starts, and not again.
- Problems lists each forwarding entry that's part of a loop once, under its own router's site, and
  suggests no fix. An entry that makes a loop can still be recorded. Here and for a successor, each entry
  that's marked as forwarding between two routers in service counts, whatever its settings and their
  image types.
- What's left on a checklist is worked out afresh from the register, so a device that's connected
  halfway through joins it. A device is in at most one open checklist.
- While the device that was to carry on is retired, its checklist is on hold, and can only be canceled.
- Devices are retired, and never deleted. The form refuses a name that's taken, or that differs from
  one only in capitals, spacing or invisible characters.
- In a new entry and in Ctrl+K, a name that's typed in full, compared in that way, comes first, and Enter
  chooses it. If that device can't be given the entry, Enter chooses none. In Ctrl+K an exact AE title, host,
  or host and port comes next, and then the partial matches. In the lists of successors and outages, where
  the browser does the matching, a name is ahead of any longer one that begins with it.
- A hand-edited backup with a repeated name, or a device in two open checklists, is accepted. It can be
  put right by renaming or canceling. Until then, one of two replacements of a router can remove an
  entry whose forwarding the other has yet to take over.
- Problems offers no fix that an open checklist is holding back.
- An entry that's marked as forwarding, to a router that's being replaced or from it, can't be removed
  while the checklist still has the edit that takes that over. The refusal names the checklist. To stop
  the forwarding on purpose, untick it and save the entry, which can then be removed.
- A change is refused if another tab has altered the device, entry or checklist that it's about.
- If a save fails, the page says so, asks before it's closed, and offers that register as a backup until
  its next save. A saved register that can't be read stays under **File**, to download.
- With a site chosen, the map shows that site's devices, and the routers and archives that their lines
  lead on to, working or broken. The figures and a trial outage's warning stay those of the whole group.
  A name that's too wide for its box wraps, and is cut short after two lines.
- Anywhere else a name is shown in full. It wraps, in the middle of a word if it must, or its table scrolls.

### Importing

**File** downloads and imports two kinds of CSV sheet, with commas or semicolons, in UTF-8 or
Windows-1252. The first row that isn't empty has the headings, in any order or capitals. Other columns
and empty rows are ignored, and values are checked as the forms check them.

**Devices** has Site, Device, Kind, AE title, Host, Port, Image types, State and Notes.

- A row updates the device with that name, compared as the form does, or else adds one, which may be
  Retired. It never renames, and no address book follows a device's new settings.
- Retired retires a device that's in service, and In service puts a retired one back. That row may change
  the device's other values too. The order of the rows makes no difference to any device's state.
- Rule 3 binds a sheet too, and its retirements are judged together. They're refused if a scanner's image
  type would end up with no path, where the devices to be retired are its only ones, either now or once the
  sheet's other rows are taken in. That's asked of working paths, and again with the entries mended.
- So one sheet may retire a router with all of its scanners, or an archive while it gives them another.
  Changing a device in the row that retires it doesn't get round the rule. An edit that cuts a scanner off
  in some other way is still only a warning.
- Rule 3's error says that a path works now if, before the import, a chain of working connections takes those
  images through that row's device to an archive, and that it needs mending if mending entries alone would
  give one. Otherwise it says that the path depends on the sheet's other changes.
- Rule 9 goes by the retired device's settings from before the import, and the other's State from after it.
  Adding a device that's already Retired isn't a retirement.
- Leaving out State or Notes keeps what's recorded, and so does a blank State. A blank under Notes
  clears the note.
- A site that differs from a known one only as names may, such as in capitals, takes the known spelling.

**Address books** has Device, For, AE title, Host, Port and Forwards. For and Forwards may be left out.

- A device's rows replace its whole book. A row with only Device gives no entry, so by itself it means an
  empty book.
- Forwards is Yes, No, or blank to keep the present mark. Yes needs two routers, of which the entry's may
  be retired. The download leaves it blank for any other pair.
- Where For is blank or left out, an entry is for the device with all three settings, or else that AE
  title, or else that host and port. At each step a device in service beats a retired one, and any other
  tie is an error. The book's own device counts too.
- If none matches, it's kept as an **unknown entry**, and only once if it's repeated. That shows in its
  address book. While its device is in service it's also under Problems, and can be removed. It carries no
  images, is on no checklist, and stays unknown until a later import matches it.
- Under rule 9 a checklist may still start, but its edit that retires the device or changes its own settings
  is on hold, even before its turn. The refusal or hold names the devices that have such entries, also on
  paper and in the spreadsheet, and says to import their books again or remove the entries. Problems says so
  beside each entry, and names each other device that it matches, in service or not.
- An entry that matches only in part holds nothing up, so a retirement or a finished checklist can leave it
  behind. Editing a device is still accepted, and an entry with its old settings then holds nothing up.

Any error stops the whole import, and each is listed with its row as a spreadsheet numbers it. Besides a
value that a form would refuse, these are errors:

- A column that's missing or is there twice, or a device twice in Devices.
- Changing anything about a device that's retired and stays so, including its book.
- A retirement that rule 3 refuses. The error names the scanners and types, and is in the rows that would
  cut them off, alone or together. For this, a row with a bad value counts as changing only its State.
- A retirement that rule 9 refuses, which is an error of its own in that device's row.
- In Address books, a name that isn't in the register, an entry for the device itself, or two in one book
  for one device. So a fresh download is refused if an unknown entry has come to match a device that its
  book already lists, or its own, or to tie. Remove that entry, or say who it's for.
- Dropping an entry that can't, before the import, be removed by hand.
- A name that two devices have, as they can after a hand-edited backup.

Otherwise a preview shows each device and entry that would change, with its old and new values, the
scanners and image types that would be cut off, and the open checklists that would have other edits left.
It also names one that would go on hold, or come off it, because the device that's to carry on changes State.
A device counts once as changed, whether that's its State, its other values or both.
Accepting is one step for Undo, and logs nothing as confirmed. If anything in the register has changed
since the preview, accepting is refused and the sheet is previewed again.

## What's proved

These hold for any register, by the claims in the files named. A change *cuts a scanner off* if one of its
image types reached an archive before, is still one that it makes, and no longer does. So that leaves
out a scanner that's added or put back with no path, and one whose path was already broken.

**Connections and paths**

- A connection is reported as working exactly when rule 1 holds, and otherwise the fault that's named
  is really there. Images go just the ways that are listed above (connections.stet).
- A scanner's image type is reported as reaching an archive exactly when a chain of working
  connections leads to one, and each route that's found is such a chain (routes.stet, feeds.stet).
- A scanner is "Cut off" when none of its types arrives, "Partly cut off" when some do and some don't,
  and otherwise "Reaches archive" (feeds.stet).
- Paths has each of a scanner's image types once. A path to an archive is given exactly when one works.
  Otherwise at least one dead end is given, the images do get that far, and any device that's blamed
  there has the fault that's named (traces.stet).

**Devices and problems**

- Retiring a device in service is refused exactly when rule 9 forbids it, or it would cut another scanner
  off, either now or once every stale and one-sided entry was mended. No method of the network or the
  register gets round that, though an import judges its retirements together, as below. None deletes a
  device (network.stet, register.stet).
- The devices that are found to hold another up under rule 9 are just the others in service that have an
  unknown entry with exactly those settings (devices.stet).
- Outside an import, the refusal lists just those scanners and types, and is right about whether each
  path works now or needs mending (mending.stet).
- A sheet's error or a checklist's warning says that a path works now only of images that do reach an
  archive now, and that it needs mending only of those that would once mended (checklists.stet,
  imports/only_paths.stet).
- Editing a device, or putting it back in service, changes no other device and no address book, so an
  entry that it makes stale stays stale (network.stet, register.stet).
- The list of problems has every problem of the six kinds once, and nothing else. If it's empty, each
  entry that a device in service has for another is half of a connection that works for some image type.
  A second list has just the unknown entries of the devices in service, each once (problems.stet).
- An entry is listed as a loop exactly when it's marked as forwarding between two routers in service, and
  a chain of such entries leads back to its own router (loops.stet, problems.stet).
- A suggested fix mends its problem and cuts no scanner off, and an entry that it corrects forwards as
  it did. Unless an open checklist is holding it back, it takes no other edit off that checklist, so
  long as the device that carries on is in service (problems.stet).

**Checklists**

- A move has just these edits left: the device's own settings, and the entries for it on devices in
  service, wherever they aren't yet the new ones. Each entry keeps its forwarding (plans.stet).
- A replacement has just these left: each entry that's wrong or missing between the successor and a
  device in service that the old one lists or is listed by, the retirement, and each entry for the old
  device on one in service. The successor takes over its forwarding in both directions
  (replacement.stet).
- A replacement never starts while either router forwards to the other by way of others, and a way that's
  found is a real one (loops.stet, register.stet).
- Removing an entry by hand, on a device in service, is refused exactly when an open replacement has yet
  to take over its forwarding. No other method removes such an entry either, so long as no device is in
  two open checklists (plans.stet, register.stet).
- An open checklist has each edit that's left once, and each confirmation once, under its own device's
  site. At a site, no edit comes before one that it waits for (checklists.stet).
- An edit is ready exactly when confirming it would be accepted. That's when it's on that open
  checklist, no edit of an earlier stage is left, the device that carries on is in service, rule 3
  allows a retirement, rule 9 allows a retirement or a move, and a move's new address is free. One that
  rule 9 forbids is on hold (checklists.stet, register.stet).
- Confirming an edit never changes a device's settings while another in service has them as an unknown
  entry (register.stet).
- Confirming an edit never puts a device at the host and port of another that's in service. If no two
  open moves are going to one address, no method makes two that are (register.stet).
- Starting or closing a checklist changes no device. Confirming an edit makes that edit and no other,
  logs it once, and takes just that edit off the checklist. A refusal changes nothing (register.stet).
- Confirming an edit of a replacement never cuts a scanner off. In a move, only the change of the
  device's own settings can (register.stet, handover.stet).
- While an open checklist has edits left, one of them can be confirmed. That needs the device that
  carries on to be in service, rule 9 to hold none of them, a move's new address to be free, and a
  successor to be of the old device's kind and to handle all of its image types (takeover.stet).
- A checklist is closed as "Finished" exactly when no edit is left and the device that carries on is in
  service. After a move, that device and every entry for it on one in service have the new settings.
  After a replacement, the old device is retired, no device in service lists it, and each one in
  service that it listed agrees with the successor at both ends (register.stet).
- A clash is named exactly when another device in service has the host and port that a checklist ends
  at, or an open move would put another device there (clashes.stet).
- No method drops a confirmation or changes a checklist that's closed. If no device is in two open
  checklists, no method puts one there (register.stet).

**Imports**

These start from what a sheet has been read as saying. Reading it is only tested.

- A preview lists a new device, a changed one, or an entry that's added, changed or removed, exactly when
  the import would make that change, with its old and new values. Nothing that a device records can
  change without being listed (previews.stet).
- It names just the scanners and image types that would be cut off. It names an open checklist exactly
  when its remaining edits would change, or the device that's to carry on would leave service or come
  back (previews.stet).
- Accepting is refused exactly when the register differs from the one that was previewed, and then changes
  nothing. Otherwise it makes just the changes that were listed (previews.stet).
- Each device and address book that an import gives is then as given, and no other has changed. An
  existing device enters or leaves service just where the import says so of it, one that stays retired
  doesn't change, and no checklist gains a confirmation (imports.stet, register.stet).
- An import is refused if it would leave a scanner's image type with no path, and its retirements are
  to blame. They are if they'd cut it off when made before the sheet's other changes, or when made after
  them. That's asked of working paths, and again with the entries mended (retirements.stet, network.stet).
- So retirements alone never cut a scanner off. If an accepted import does, some other edit broke a path
  whose devices are all still in service (network.stet, register.stet).
- An import is refused if it retires a device whose earlier settings are an unknown entry on another that
  ends up in service (network.stet, register.stet).
- The register refuses an import that drops an entry whose forwarding is yet to be taken over
  (register.stet).
- The devices that are found for an entry's settings are just the best matches: by all three, the AE
  title, and then the address, with those in service first at each step (matching.stet).
- Only an import or a removal changes a device's unknown entries. A removal takes just that entry, and is
  accepted exactly when it's there and its device is in service (register.stet).

### Where the proofs stop

- They end at the lists that the rules hand to the screens. The words, the drawing, and passing the
  right register to the rules are only tested.
- An entry "for" a device is one that's recorded as for it. An unknown entry counts only for rule 9,
  and only while it has all three of that device's present settings.
- That an import isn't refused without good reason is only tested. So are the rows, scanners and types
  that a sheet's error names, and that the path which it speaks of goes through that row's device. So is
  that it, or a checklist's warning, says that a path depends on other changes only when it does.
- They're about the register's methods. Undo, Redo, a restored backup, the example and an empty register
  swap the whole register, so rules 2, 3 and 9 don't bind them.
- They say nothing of a call that panics or never ends, as one does if it's asked about a device that
  isn't in the register. Some claims call `without`, `peers_of` and `destination`, or build settings,
  and assume that those return.
- The claims have their own definitions of a working connection, of one that could be mended, of which
  way images go, of a loop, and of the order of edits. They share `is_in_service`, `Plan.survivor`,
  `Step.is_within`, `destination`, `without`, `details_of`, `Import.applied_to`, `retirements_alone` and
  `all_but_retirements` with the code, and each of those has a claim of its own. They also share
  `Import.fits`, which has none.

## What's checked as the page runs

- Settings are checked when they're typed. A saved register or a backup is refused if a setting or a
  list of image types isn't valid, or if an entry or a checklist names a device that isn't there. It
  isn't checked for a name that's used twice, or for a device that's in two open checklists.

## What's only tested

- Against plain models, on generated networks: that a path is the shortest, that every break is shown,
  that a checklist's forecast comes true, that a finished move restores all that it cut off, that
  overlapping checklists can be finished, that following one replacement makes no loop where there was
  none, and that it hands on all forwarding however the old entries are removed.
- Reading settings, comparing names, saving and failing to, backups, spreadsheets, Undo, and working in
  two tabs, even where one has missed the other's save. Two tabs that save within a few milliseconds of
  each other can lose one change.
- Reading a sheet: its encoding, columns, values and names, its errors and their rows, and so that an import
  says what the sheet does. Both kinds are compared with plain models on generated sheets, which covers
  the rows that rule 3 blames, what they say of each path, and that their order doesn't matter to a State.
  Rule 8 is tested on generated registers. No file from Excel itself was tried.
- That an exact name and Enter choose that device or none. Ctrl+K is tried on generated names.
- That Problems withholds a fix that's held back, and that a refusal or a held edit names the right
  scanners, checklist, devices or routers, as Problems does beside an unknown entry.
- What the screens and the map show, and that a long preview fits its window. The
  largest register that's tested has 422 devices.
- That long names with no spaces stay whole and overlap nothing, on each screen at the sizes of a desktop, a
  phone and A4, and in the dialogs that show them.
- The printed checklist, with the print styles on and at A4's width: its words, its tick boxes, that
  the controls are left off, and that it fits. Where the sheets break isn't tested.

## The code

In site/src, rules/ has the rules and no views, store.stet has the saved state, imports/ reads and
previews sheets, and screens/, forms/, parts/ and map/ draw the page. Each file's tests are beside it.

The page uses Stet's look, icons, data table, zoomable, undo, uploads, dialogs, toasts, menus,
tooltips, combobox and shortcuts. It leaves these parts that might have fitted:

- **shortcuts' Palette,** since it can't put an exact match first. Ctrl+K is a combobox in a dialog.
- **MultiSelect,** since ten image types are quicker to read and tick as checkboxes.
- **diff_view,** since it compares lines or prose, and an entry is three short fields.
- **tree_view,** since paths merge at routers and archives, and so aren't a tree.
- **data_table for problems, paths, checklists and a sheet's errors,** since those are lists of sentences
  in a set order, which shouldn't be re-sorted.
- **zoomable in a window under 960 pixels wide,** since it starts by shrinking the map to fit, which makes
  the names too small. There the map scrolls sideways, and the browser's own pinch zooms it.
- **tabs,** since each screen has its own address.
