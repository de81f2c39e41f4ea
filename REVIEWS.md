# Reviews

## 2027-01-09, at ebb8698

One small bug, in the words of a refusal. No lost data, panic or wrong figure was found, apart from
the gaps below.

**Tried,** in Chromium: the ticket's cases 1 to 5, and its long preview on a desktop and a phone. 220
random Devices sheets that retire, put back and edit devices, against a separate model of rule 3, who's
cut off and who reaches an archive, with no difference. Sheets that are empty, doubled, of the wrong
kind, in UTF-16, with CR line ends or with ragged rows. A double click on Accept, Back and Ctrl+Z with a
dialog open, two tabs, full storage, a backup cut short, and replacing a register and getting it back.
With 2,024 devices, an import took at most 2 seconds, and the slowest screen was Paths, at 7. In a test,
about 20,000 odd names, notes and AE titles came back unchanged from a fresh download.

### Bugs

1. **A sheet's refused retirement says that a path "works now" when it doesn't.**
   - **Input:** in a fresh download of the example's devices, add Tomosynthesis to Harbour Gateway's
     image types, set Breast Unit and Breast Archive to Retired, and import it.
   - **Right answer:** a refusal that doesn't call Screening Van's tomosynthesis working. README.md says
     that a refusal "says whether its path works now or needs mending", and Paths shows those images
     stopping at Harbour Gateway. Only this sheet would open that path.
   - **What it did:** "Row 17: Breast Archive can’t be retired. … That path works now for Screening Van
     (Tomosynthesis)." An engineer is told that images are being archived which aren't.
   - It says the same of a retired scanner. Retire Breast Unit, and then import the first download with
     Breast Archive set to Retired: "That path works now for Breast Unit (Tomosynthesis)."

### For the owner to decide

Each was seen, and README.md allows it.

1. **An unknown entry counts for nothing, even once a device has exactly its settings.** Import CT 1's
   book with PACS at 10.0.0.9:104, and only then add that archive. Retiring PACS is offered, with "No
   other scanner relies on it". Moving it gives a checklist without CT 1, which closes as Finished while
   CT 1 still has the old address. Problems shows only an unknown entry.
2. **A router that isn't marked as forwarding lets the only archive be retired.** Import correct books
   for CT 1, router A, router B and PACS in a chain, with no Forwards column. CT 1 shows as cut off, but
   Problems has 0, and a sheet that retires PACS previews as "No scanner would be cut off."
3. **Cells beyond the last heading are dropped with no error.** In a hand-typed sheet that ends with
   Image types, PET-CT's row ending `104,CT, PET` takes PET away from it. Under Notes,
   `Scrapped in March, disk wiped` loses its second half. The preview does show the shortened values.
4. **Putting a device back can put a move on hold, and the preview doesn't say so.** Start moving Main
   PACS to 10.10.0.9, and import Legacy PACS as In service. No checklist is named.
5. **Two tabs that accept an import at the same instant lose one of them.** That happened in 8 of 8
   tries with timed clicks, and neither tab refused. One person is unlikely to manage it.
6. **A toast can cover Accept and Cancel in a long preview,** at 1400 by 900. Choose Start your own
   register, and at once import the example's devices. The toast stays while the pointer is on it.
