# Reviews

## 2027-01-09, at ebb8698

One small bug, in the words of a refusal. No lost data, panic or wrong figure was found, apart from
the gaps below.

**Tried,** in Chromium: the ticket's cases 1 to 5, and its long preview on a desktop and a phone. 220
random Devices sheets that retire, put back and edit devices, against a separate model of rule 3, who's
cut off and who reaches an archive, with no difference. Sheets that are empty, doubled, of the wrong
kind, in UTF-16, with CR line ends or with ragged rows. A double click on Accept, Back and Ctrl+Z with a
dialog open, two tabs, full storage, a backup cut short, and replacing a register and getting it back.
With 2,024 devices, an import took at most 2 seconds, and the slowest screen was Paths, at 7. In a test,
about 20,000 odd names, notes and AE titles came back unchanged from a fresh download.

### Bugs

1. **A sheet's refused retirement says that a path "works now" when it doesn't.**
   - **Input:** in a fresh download of the example's devices, add Tomosynthesis to Harbour Gateway's
     image types, set Breast Unit and Breast Archive to Retired, and import it.
   - **Right answer:** a refusal that doesn't call Screening Van's tomosynthesis working. README.md says
     that a refusal "says whether its path works now or needs mending", and Paths shows those images
     stopping at Harbour Gateway. Only this sheet would open that path.
   - **What it did:** "Row 17: Breast Archive can’t be retired. … That path works now for Screening Van
     (Tomosynthesis)." An engineer is told that images are being archived which aren't.
   - It says the same of a retired scanner. Retire Breast Unit, and then import the first download with
     Breast Archive set to Retired: "That path works now for Breast Unit (Tomosynthesis)."

### For the owner to decide

Each was seen, and README.md allows it.

1. **An unknown entry counts for nothing, even once a device has exactly its settings.** Import CT 1's
   book with PACS at 10.0.0.9:104, and only then add that archive. Retiring PACS is offered, with "No
   other scanner relies on it". Moving it gives a checklist without CT 1, which closes as Finished while
   CT 1 still has the old address. Problems shows only an unknown entry.
2. **A router that isn't marked as forwarding lets the only archive be retired.** Import correct books
   for CT 1, router A, router B and PACS in a chain, with no Forwards column. CT 1 shows as cut off, but
   Problems has 0, and a sheet that retires PACS previews as "No scanner would be cut off."
3. **Cells beyond the last heading are dropped with no error.** In a hand-typed sheet that ends with
   Image types, PET-CT's row ending `104,CT, PET` takes PET away from it. Under Notes,
   `Scrapped in March, disk wiped` loses its second half. The preview does show the shortened values.
4. **Putting a device back can put a move on hold, and the preview doesn't say so.** Start moving Main
   PACS to 10.10.0.9, and import Legacy PACS as In service. No checklist is named.
5. **Two tabs that accept an import at the same instant lose one of them.** That happened in 8 of 8
   tries with timed clicks, and neither tab refused. One person is unlikely to manage it.
6. **A toast can cover Accept and Cancel in a long preview,** at 1400 by 900. Choose Start your own
   register, and at once import the example's devices. The toast stays while the pointer is on it.

## 2027-01-09, a second review, at f070680

Two bugs, one of which loses a register. No panic or wrong figure was found. The review above looked
mostly at imports, so this one looked at the rest.

**Tried,** in Chromium: 24,000 random clicks and entries, on the example and on random networks, with
Undo, Redo and Back among them. They confirmed about 700 edits. A separate model agreed on the Overview's
figures, the number of problems, paths that arrive and checklist rows, and that no retirement broke
rule 3. Real PDFs of checklists, also in dark mode, and a checklist's spreadsheet. Ctrl+K, holding Enter
on Confirm, odd hosts and page addresses, another time zone, backups with a byte order mark or extreme
dates, a second tab saving after a failed save, and long names on a desktop and a phone. With 1,000
scanners and a checklist of 3,001 edits, each click took under 2 seconds, and its PDF took 6.

### Bugs

1. **A replaced register is lost after 50 more changes, though the page said that Undo would bring it back.**
   - **Input:** give MRI 1 the note "mine", and choose **Load the example**. The dialog says "Undo can
     bring them back until you reload or another tab saves". Accept, and save 50 edits to MRI 1's note,
     in one tab and with no reload. Then press Undo until it's disabled.
   - **Right answer:** the register with "mine" comes back, or else the dialog gives the real limit.
     People decide from that sentence whether to download a backup, and README.md gives no limit either.
   - **What it did:** Undo stopped after 50 steps, at the example, and the earlier register was gone
     with no warning. After 49 edits it does come back. **Start an empty register** and 50 imports lose
     it too.
2. **A long name with no spaces is drawn over the text beside it, on the screen and on paper.**
   - **Input:** rename Brigid Router 2 to `dicomrouter02.stbrigids.example` or
     `STBRIGID_DICOM_ROUTER_02`. Open the example's checklist at 1400 by 900, and print the first on A4.
   - **Right answer:** both the name and the edit can be read. The form accepts such names, servers
     often have them, and the ticket called the same fault in a preview one to mend.
   - **What it did:** in that router's rows, the end of its name and the start of "Set its entry for…"
     are on top of each other. Problems and Paths do the same once MRI 2 is renamed
     `mri02.radiology.riverside.example`. With names of about 40 characters, the scanners in a
     checklist's warning overlap too, and on a phone they run off the screen.

### For the owner to decide

Each was seen, and README.md allows it or doesn't say.

1. **Replacing a router can hide a broken path.** CT 1 sends to router A, and router B to PACS. B lists
   A, but A has no entry for B, so Problems has 1. Replace A with A2. The checklist gives A2 an entry for
   B with no forwarding, and never asks, as Problems would have. It closes as Finished, and Problems has
   0, while CT 1 is still cut off.
2. **Typing a device's exact name and pressing Enter can choose another.** Add CT 10 before CT 1. In a
   new entry on PACS, type `CT 1`. The form says "CT 1 really has…", but Enter changes the field to
   CT 10, and the entry is saved for that. Ctrl+K does the same, and lists 10.0.0.10 first for `10.0.0.1`.
3. **A trial outage can look safe when it isn't.** Show only CT on the example's map, and take Breast
   Archive down. It says "Losing Breast Archive would cut off nothing more", with no mention of CT,
   though that's Breast Unit's only archive for tomosynthesis. It says the same of either of a scanner's
   two archives when they're one server, at one host and port.
4. **A server with two AE titles can't be moved by checklist.** README.md counts two devices at one host
   and port as working. But once one is moving to a new host, the other is refused: "two devices can’t
   share them". So is a move that changes only the AE title of either.
5. **A repeated AE title isn't reported.** Give CT 1 and CT 2 the AE title `CT` at different hosts, and
   list both in PACS's book. Problems has 0, though many real archives keep one address for each title.
6. **The map shows no break when it's past a router and is an image type.** A scanner sends tomosynthesis
   through a router to an archive that doesn't take it. With that type chosen, the scanner is cut off,
   but no line is drawn as broken.
