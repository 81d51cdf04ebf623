# Notes

## Open questions about the spec
There are none.

## Rules that must always hold
A piece *lists* the services that were chosen for it, and a service *needs* those that were chosen for it. A piece *uses*, or *depends on*, the services that it lists and all that those need, at any depth. Those two words mean the same, and apply to a frozen piece too. A piece is *live* until it's frozen, so a protected one is live.

Who may see and do what:
- Only people whom an admin has invited see anything, and all of them see the whole desk. A viewer changes nothing on it.
- Only developers and admins change services and pieces, which includes importing, replacing, freezing and shutting down.
- Only editors protect a piece or lift a protection, and any editor can lift any protection.
- Anyone but a viewer can save a plan, and only its author or an admin can delete it.
- Only admins invite people, give roles, disable accounts and see email addresses.
- An open invitation belongs to the admin who last sent it, and ends for good if they're disabled or given another role. README.md gives the limits.

Pieces and services:
- A protected piece is never frozen or deleted, and keeps its title, its link and every service that it uses. So none of those services can be shut down, deleted or replaced, or lose a need, even one that the piece has another route to.
- A live piece never uses a service that's shut down, and a running service never needs one.
- No piece lists a deleted service, and no service needs one, even if that piece is frozen or that service is shut down.
- Needs never form a loop.
- The history is only ever added to. Each change to a piece or a service has exactly one entry, which says what really changed.
- A protection, a freeze, a shutdown, a plan and a history entry each name the person who really did it, and when.
- A change that's accepted is saved in full, and touches nothing that it wasn't asked to. One that's refused saves nothing, even if it's an import, a replacement or a freeze of several pieces.
- A form never saves while leaving out a service that it shows.
- An import adds each row as it was written, and leaves out a filled column only if the developer agreed to leave out that column.
- These all hold even when two people act at once, or from old screens. README.md gives their limits.

Savings:
- Every figure is worked out from all of the saved pieces and services. A piece or a service counts once, however many routes reach it.
- A service's cost counts as saved only when every live piece that uses it is ticked, and none of those is protected.
- "You'd still pay for", "also frees" and a suggestion never disagree with the preview.
- A suggestion fits its hours, and never saves less than ticking one row that fits, counting what that row also frees. When 16 or fewer paid services fit, it's the quickest of the sets that save the most. README.md says when a service *fits*.
- A plan shows a service as ready to shut down exactly when it's running, one of the plan's pieces uses it, and no live piece does. No service is both ready and "still to save". Each is listed before any that it needs, at any depth.

## Other rules
Listing:
- No two services share a name, and no two pieces a title, whatever their capitals or spacing.
- A cost is from $0 to $10,000,000 a month. Freezing takes more than 0 hours and at most 10,000, to two decimal places.
- In a form's field for services, the whole name of one that it offers, whatever its capitals or spacing, chooses that service on Enter or when the form is sent. It counts once if it's already chosen. For part of a name, Enter picks the first match. Any other text that's left there, unless it's blank, stops the form, which says why and keeps it.
- A service that's shut down keeps its needs, and can be given any that make no loop.
- A refused need or replacement names a service or a piece that's in the way.

Protecting, freezing and shutting down:
- A protection needs a reason. While it lasts, a developer can still correct the piece's hours, year and views, add services to it, and add needs to those.
- A developer can make a frozen piece live again, or mark a service as running again, once all that it lists or needs is running. A frozen piece can't be protected.
- An unused service has to wait for the running services that directly need it. The planner, a plan and its own page name them, and it has no Shut down button. It still counts as unused, or as saved.
- A service that a piece uses or another service needs has no Delete button.
- A shutdown's message and history entry say that it takes the service's cost off the bill, and never that it saves it.

Replacing:
- A running service can be replaced by another running one that doesn't need it at any depth. It has a Replace button only if a live piece lists it or a running service directly needs it.
- Each of those gets the new service in the old one's place, just once, which is an edit in the history. Frozen pieces and shut-down services keep the old one. It's left running and unused, keeps its own needs, and passes none on.
- The dialog lists what would have moved when it was opened. If that's no longer just what would move, the replacement is refused, naming one that differs, and the dialog then shows the new list. Other edits to them, such as a new title, don't stop it, and are kept.
- Any other refusal comes first, and the dialog then keeps its old list. So if someone else has already moved everything, it says that there's nothing to move, and still shows what was going to.

Importing:
- The first row that isn't blank has the headings, and decides what separates the cells. Blank rows are skipped, but count in row numbers. Quotes around a whole cell are taken off.
- Numbers are read the US way, so 1,200 is twelve hundred, and 1.200 is refused.
- Each piece has to name its services, but a service's Needs may be blank. Either can name running services that are listed, and Needs can also name any row of the same sheet. An unknown name, a service that's shut down or a loop refuses the import, which names a row at fault.
- A row is refused, and told to use the form, if its services or needs include a name that has a semicolon in it, whatever the capitals or the spacing around the semicolon. That's so even if its parts are services too, or if it's shut down or in the same sheet.
- A filled column with an unknown or blank heading holds up an import. The dialog names each one, and the developer can correct the sheet or go ahead without just those. After any edit of the text they're asked again.
- A sheet is refused if a row shows one of these signs of having been misread, even in a column that would be left out:
  - it has more cells than there are headings, even blank ones, or fills two columns that have the same heading, unless that's blank;
  - a comma in a number doesn't set off thousands, or a point may;
  - a number and the cell after it could be one unquoted number, as 1,200 could, unless they're the hours and the views. That's so even if each is in quotes, and the message suggests pasting from a spreadsheet;
  - a cell has both a tab and a line break, or two lone quotes, such as ditto marks, join lines that line up as rows;
  - the next filled cell after its services, or after its needs, names a service that isn't among them. That doesn't apply to blank needs, or to a service's own name.

Planning:
- A service is ranked by its own cost, and its row names what else it frees. One that's already unused isn't credited to a ticked set.
- The ranking has unused services first, then the rest by monthly cost over the hours of their live pieces, to the cent, and last those that a protected piece uses. Ties go to the costlier service, and then by name.
- Ticks are one person's own, and last until the page is reloaded. Unticking a service unticks all of its pieces, including any that it shares. A ticked piece that's then protected is left out of the preview, which says so.
- A suggestion replaces the ticks. If no paid service fits, the page says so and the ticks stay. If more than 16 fit, the preview says that a better set may exist, until the ticks are changed.
- A plan is a fixed set of pieces, whose figures follow the desk as it is now, and leave out any piece that's been deleted. To change one, open it in the planner and save another.
- A plan's page names each service that's ready to shut down, even a free one, with its monthly cost and a link. The page and the plan's card give their total, unless there are none. Two plans can show the same service.
