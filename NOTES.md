# Notes

## Open questions about the spec
There are none.

## Rules that must always hold
A piece *depends on* the services that it lists, and on all that those need, at any depth. Wherever a rule or a screen says that a piece uses a service, it means that.

Who may see and do what:
- Only people whom an admin has invited see anything. All of them see the whole desk, and can preview any set of pieces.
- A viewer changes nothing on the desk.
- Only developers and admins list services and pieces, say what a service needs, replace a service, mark pieces frozen and shut services down.
- Only editors protect a piece or lift a protection. Any editor can lift any protection. An admin can't, but is trusted to choose the editors.
- Anyone but a viewer can save a plan, and only its author or an admin can delete it.
- Only admins invite people, give roles, disable accounts and see email addresses.
- Nobody joins by an invitation from someone who has since stopped being an admin, or been disabled. README.md gives the limits.

Pieces and services:
- A protected piece is never marked frozen, even from a screen that was opened before it was protected.
- Nobody gets round a protection: a protected piece can't be deleted, and keeps its title, its link and every service that it has.
- A live piece never depends on a service that has been shut down. A piece is live until it's frozen, so a protected one is live.
- No piece lists a deleted service, not even a frozen one.
- A running service never needs one that's shut down, no service needs a deleted one, and needs never form a loop, even when two people act at once or from old screens.
- Nothing that a protected piece depends on can be shut down, deleted or cut off from it. Needs can be added to such a service, but none taken off.
- A protection, a freeze, a shutdown, a plan and a history entry each name the person who really did it, and when.
- The history is only ever added to. Each change to a piece or a service has exactly one entry, which says what really changed.
- A change that's accepted is saved, and touches no other piece, service or plan. One that's refused saves nothing.
- A replacement is made in full or not at all. It changes nothing but which services the live pieces that listed the old service list, and which the running services that directly needed it need.
- A form never saves while leaving out a service that it shows.
- An import never leaves out a filled column unless the developer agreed to leave out that column.
- An import adds every row as it was written, or none, and never changes what's already listed. README.md gives the one limit, about commas in a hand-typed file.

Savings:
- Every figure is worked out from all of the saved pieces and services.
- A service's cost counts as saved only when every live piece that depends on it, at any depth, is in the ticked set.
- No saving is ever promised that would take freezing a protected piece.
- A piece's hours count once, however many services it uses. A piece or a service that's reached by two routes counts once.
- "You'd still pay for", "also frees" and a suggestion never disagree with the preview.
- A suggestion never saves less than ticking one row that fits the hours, counting what that row also frees. When 16 or fewer paid services fit, no set that fits saves more. A service fits when it's running, it has live pieces, none of them is protected, and together they take no more than the hours given.
- A plan shows a service as ready to shut down exactly when it's running, one of the plan's pieces depends on it, and no live piece does. No service is both ready and "still to save". Each is listed before any that it needs, at any depth.

## Other rules
- No two services share a name, and no two pieces a title, whatever their capitals or spacing. An invisible character, such as a zero-width space, does make a name different.
- Costs are US dollars, read the US way, so an imported 1,200 is twelve hundred, and 1.200 is refused.
- A cost is from $0 to $10,000,000 a month. Freezing takes more than 0 hours and at most 10,000, to two decimal places.
- In a form's field for a piece's services or a service's needs, the whole name of one that it offers, whatever its capitals or spacing, chooses that service on Enter or when the form is sent. It counts once if it's already chosen. For part of a name, Enter picks the first match. Any other text that's left there, unless it's blank, stops the form, which says why and keeps it.
- A protection needs a reason. While it lasts, a developer can still correct the piece's hours, year and views, and add services.
- A protection doesn't lock its services' names. The history shows any renaming.
- A need can't be taken off a service that a protected piece depends on, even if the piece has another route to what's needed.
- A service that's shut down keeps its needs, and can be given any that make no loop. It can't be marked as running again until they're all running, and it still stops them from being deleted.
- Changing needs is an edit of that service alone, with one entry in the history. Each refusal names a service or a piece that's in the way.
- An unused service that needs another doesn't stop that other from counting as saved, or as unused. It only has to be shut down first.
- In the planner, on a plan and on its own page, an unused service that has to wait names the running services that directly need it, and has no Shut down button. A service that another needs has no Delete button.
- A running service can be replaced by another running one, if a live piece lists it or a running service directly needs it. Otherwise it has no Replace button. Each of those gets the new one in its place, just once, and one entry in the history, as an edit.
- A replacement is refused, naming the piece, while a protected piece depends on the old service. It's also refused while the new one needs the old, directly or through others.
- Frozen pieces and shut-down services keep a replaced service. It's left running and unused, keeps its own needs, and passes none on.
- A replacement is refused if the pieces and services that would move aren't those that the developer was shown. The refusal names one that differs, and the dialog then shows the new list. Other edits to them, such as a new title, don't stop it, and are kept.
- A table of pieces shows and searches just the services that each one lists.
- Several pieces are marked frozen together or not at all.
- A developer can make a frozen piece live again if its services are running. Until then it can't be protected.
- Freezing and shutting down are records of work done elsewhere. The app cancels nothing itself, and a developer can mark a service as running again.
- A shutdown's message and history entry say that it takes the service's cost off the bill, and never that it saves it.
- The ranking has unused services first, then the rest by monthly cost over the hours of their live pieces, to the cent, and last those that a protected piece uses. Ties go to the costlier service, and then by name.
- A service is ranked by its own cost, and its row names what else it frees. One that's already unused isn't credited to a ticked set.
- An import's first row that isn't blank has the headings, and decides what separates the cells. Blank rows are skipped, but count in row numbers. Each imported piece has to name its services. Quotes around a whole cell are taken off.
- A row is refused, and told to use the form, if its services or needs include the name of a service that has a semicolon in it, whatever the capitals or the spacing around the semicolon. That's so even if its parts are services too, or if it's shut down or in the same sheet.
- A column that has anything in its rows, under an unknown or blank heading, holds up an import. The dialog names each such column, and the developer can correct the sheet or go ahead without just those. After any edit of the text they're asked again. The other refusals still apply, even to a column that's left out.
- A sheet of services may have a Needs column, which is read like a piece's Services but may be blank. It can name running services that are listed, and any row of the same sheet. An unknown name, a service that's shut down or a loop refuses the import, which names a row at fault. Each imported service has one entry in the history.
- An import has no preview. It's refused if a row shows one of these signs of having been misread, and no more is guessed about commas:
  - it has more cells than there are headings, even blank ones, or fills two columns that have the same heading;
  - a comma in a number doesn't set off thousands, or a point may;
  - a number and the cell after it could be one unquoted number, as 1,200 could, unless they're the hours and the views. That's so even if each is in quotes, and the message suggests pasting from a spreadsheet;
  - a cell has both a tab and a line break, or two lone quotes, such as ditto marks, join lines that line up as rows;
  - the next filled cell after its services, or after its needs, names a service that isn't among them. That doesn't apply to blank needs, or to a service's own name.
- Ticks are one person's own, and last until the page is reloaded. Unticking a service unticks all of its pieces, including any that it shares. A ticked piece that's then protected is left out of the preview, which says so.
- A suggested set fits the hours and replaces the ticks. If no paid service fits, the page says so and the ticks stay. When 16 or fewer fit, it's the quickest of the sets that save the most. When more fit, the preview says that a better set may exist, until the ticks are changed.
- A plan is a fixed set of pieces, whose figures follow the desk as it is now. To change one, open it in the planner and save another.
- A plan's page names each service that's ready to shut down, even a free one, with its monthly cost and a link. The page and the plan's card give their total, unless there are none. Two plans can show the same service.
