# Imaging Device Connection Register

Every scanner and image archive in a hospital group keeps its own hand-typed address book of the
others. This page records what each one says, finds the entries that don't match, traces whether each
scanner can reach an archive, and lists every device to update when a server moves or is replaced.
It holds no patient data and contacts no device, so "working" always means "as recorded".

It's written in Stet, whose pages are experimental, and it has only been tried in Chromium.

    stet run --watch    # serves it at http://127.0.0.1:8080
    stet test           # runs the tests, some of them in Chromium
    stet prove          # proves the claims
    stet release        # writes the site to site/dist

Serve site/dist at the top of a site, from a host that answers unknown paths with index.html.

## Using it

The first visit shows a made-up hospital group. Choose **Start your own register** when you're ready.

- **Overview** is a map of the network. Point at a device to pick out its paths, show one image
  type, or try an outage to see who would be cut off.
- **Devices** is the inventory. Open a device to record its address book, or to edit, move, replace
  or retire it.
- **Problems** lists stale, one-sided and leftover entries by site, with what each should say. It
  also finds devices that share an address, and connected ones that share no image type.
- **Paths** follows each type of image from each scanner to an archive, or to where it stops and why.
- **Checklists** has the edits for each move or replacement, by site, to confirm, print or download.

Ctrl+K finds a device by name, AE title or address, and Ctrl+Z undoes a change. The register is kept
in this browser only, so use **File** to download a backup or to take it to another computer.

## The rules

1. A connection works only when each end's entry has the other's real AE title, host and port, both
   are in service, and both handle the image type.
2. A planned edit counts only once it's confirmed.
3. A device can't be retired while it's some scanner's only path to an archive.

Where the brief was silent, the page decides as follows.

- There's a third kind of device, the router, which passes images on. Images never go through a
  scanner or out of an archive, and go between two routers only where one is marked as forwarding.
- Paths are judged for each image type. An archive that's the only one to take a scanner's
  tomosynthesis can't be retired, even if its mammograms can go elsewhere.
- A scanner that already reaches no archive doesn't stop a retirement.
- Capitals matter in an AE title, and not in a host name. A name and an IP address never match.
- The register records what's so. An edit that breaks a path is accepted, with a warning that names
  the scanners. Undo and a restored backup put an earlier register back just as it was.
- A replacement runs in three stages: connect the successor beside the old device, retire the old
  one, and remove its entries. So the successor needs its own address. A move changes the device
  first, and then the entries for it.
- What's left on a checklist is worked out afresh from the register, so a device that's connected
  halfway through joins it. A device is in at most one open checklist.
- Devices are retired, and never deleted. The form refuses a name that's taken.

## What's proved

These hold for any register, by the claims in site/src/rules.

- A connection is reported as working exactly when rule 1 holds (connections.stet).
- A scanner's image type is reported as reaching an archive exactly when a chain of working
  connections leads to one, and each route that's found is such a chain (routes.stet, feeds.stet).
- Retiring a device in service is refused exactly when it would cut off an image type of some other
  scanner, and no method of the network can retire one otherwise (network.stet).
- The list of problems has every problem of the five kinds and nothing else. If it's empty, each entry
  of a device in service is half of a connection that works for some image type (problems.stet).
- Starting or closing a checklist changes no device. Confirming an edit makes that edit and no other,
  and a confirmation that's refused changes nothing (register.stet).
- Confirming an edit of a replacement never cuts a scanner off (register.stet, handover.stet).
- A move's remaining edits are at just those devices in service that still have other settings for
  the one that moves, and each edit gives the new settings (plans.stet).
- A replacement has no edits left only when the old device is retired, no device in service lists it,
  and each one in service that it listed agrees with the successor at both ends (replacement.stet).

The claims share a few small definitions with the code, chiefly `is_in_service`, `Device.handles`,
and `flows`, which says which way images go. Those are tested.

## What's only tested

- That a ready edit is accepted, that stages wait their turn, and that overlapping checklists can be
  finished.
- That a route is the shortest, the reasons given for a broken one, the suggested fixes, and a
  checklist's grouping by site and its forecast.
- Reading settings, saving, backups, spreadsheets, Undo, and working in two tabs. Two tabs that save
  within a few milliseconds of each other can lose one change.
- What the screens and the map show. The largest register that's tested has 422 devices.

The printed layout has no test.

## The code

In site/src, rules/ has the rules and no views, store.stet has the saved state, and screens/, forms/,
parts/ and map/ draw the page. Each file's tests are beside it.

The page uses Stet's look, icons, data table, zoomable, undo, uploads, dialogs, toasts, menus,
tooltips, combobox and shortcuts. It leaves these parts that might have fitted:

- **MultiSelect,** since ten image types are quicker to read and tick as checkboxes.
- **diff_view,** since it compares lines or prose, and an entry is three short fields.
- **tree_view,** since paths merge at routers and archives, and so aren't a tree.
- **data_table for problems, paths and checklists,** since those are lists of sentences in a set
  order, which shouldn't be re-sorted.
- **tabs,** since each screen has its own address.
