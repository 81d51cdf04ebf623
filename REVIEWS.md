# Reviews

## 2027-01-08, of e2de1f8
**I found no bug.** The gaps below are for the owner to decide.

### What I tried
All of it was on the built server and in Chromium, apart from the network faults, which were simulated.
- 30 random desks with needs, ties, and frozen and protected pieces, against a separate model: 90 replacements, the bill, the ranking, suggestions and plans. All agreed.
- Replace with a double click, a lost or late reply, no network, similar names, 64 pieces on a phone, and someone else's edit form open.
- Deleting, shutting down, lifting and protecting while someone else changed the same piece or service.
- About 60 odd imports (quotes, separators, line endings, long names, huge numbers), and odd amounts in forms, in US and German browsers.
- Lifting and freezing as a visitor, a viewer, a developer and an admin, two admins demoting each other at once, and a restart under an open page.
- 5,000 pieces and 400 services. Each list drew in under a second, Suggest took up to 2 s, and all 5,000 were frozen at once.

### Gaps that could hurt a user
I saw each of these, worst first. README.md, NOTES.md or the ticket allows each one.
1. **Needs under another heading are dropped with no warning.** Import `Name,Cost,Services it needs`, which is the form's own label, with `App server,100,Apps database` and `Apps database,1410,`. Then protect a piece that lists App server. The planner puts Apps database first, with "No live piece uses it", and it can be shut down. `Need` and `Needs (optional)` are dropped too, and so is a piece's `Services 2`, if a filled Year comes between. Should an import name the columns that it ignored?
2. **A replacement can't be undone, and nothing says what was replaced.** On the sample desk, replace Quiz backend with Search cluster. The history says only "edited" of three pieces, and has nothing under either service. Replacing it back would move six. Should the entries name the two services?
3. **A developer can rename and reprice a service that a protection holds.** Protect "Last shift at the mill", rename Video streaming to "x" at $0, and add a new Video streaming at $2,200. That one can be shut down, which records the saving. The history has the steps, but no editor is asked. Should a protection lock the name?
4. **An invisible character lists a service twice.** Importing "Map tile server" with a zero-width space after it adds $1,450 to the bill, and a second row that looks the same, as unused and with a Shut down button.
5. **A guess can save under half of the best.** Take ten 1-hour pieces that each free one $50 service, and ten that each free three $40 services. For 10 hours, Suggest gives $570, where $1,200 is possible. The page does say that a better set may exist.
6. **A frozen piece can be shown on a service that it never ran on.** Freeze a piece that lists Legacy app server, and then replace the database that Legacy app server needs. Below "Ran on", the piece's page now has the new database and not the old one. Only the services that it lists are kept as a record.
7. **An unquoted comma can change a number.** Under `Title,Services,Views,Hours,Notes`, the row `X,Reader polls,1,200,2` gets 1 view and 200 hours. README.md's `Maps,9,50` costs $9, as it says.
8. **An admin can lift a protection through a second account,** by inviting another address as an editor. An invitation can reuse a real editor's name, and the history shows only names.

### Small things
- If someone else moves everything while the Replace dialog is open, the refusal rightly says that there's nothing to move, but the dialog still says "4 pieces will move". NOTES.md says that it shows the new list.
- If a piece's services are changed while someone is also changing them in its form, the question about whose to keep calls the field "Service ids".

## 2027-01-08, a second review, of 3ea598d
**I found one bug.**

### The bug
**A service that's typed into a form, but not picked from its list, is dropped with no warning. It can then be shut down under a protected piece.**

- **Input.** On the sample desk, a developer presses Add a piece, and types `Best pizza poll`, Tab, `Reader polls`, Tab, `3`. "Services it uses" now reads "Reader polls", and looks like any other filled field. They press Add, and an editor protects the piece.
- **The right answer.** Either the piece lists Reader polls, which is then held, or the form is refused until a service is picked. The form showed the exact name of a running service when it was sent, and every saving and protection goes by what a piece lists. The Replace dialog does take a name that's typed this way, and an import refuses a piece that names no service.
- **What it did.** It said "The piece has been added.", and saved the piece with no services. The planner still had Reader polls first, with "No live piece uses it". Shutting it down was accepted: "Reader polls is shut down, which saves $1,140 a year."

All four forms that choose services do this, whether the field is left by Tab or by a click:
- Editing "City salaries 2014" and typing `Geocoding API` closes the form as if it were saved, and adds nothing.
- Adding or editing a service, and typing `Apps database` under "Services it needs", saves no need. That $1,410 database is then ranked first, as unused.
- Text that isn't one service's name, such as `Quiz backend; Nope`, is dropped too, with no message.

Pressing Enter after the name, or clicking it in the list, does save it.

### What else I tried
I looked where the first review didn't, on the built server and in Chromium. None of this showed a bug.
- **Saved data:** upgrading a desk from 1501766, before needs, and going back to that release, which refuses to start. Six kills during about 1,600 imports from six callers lost none that was accepted, and left none half done. A second server on the same folder is refused, and so is a log that's cut short, altered or missing. A linked folder works.
- **Accounts:** inviting a member or oneself, a used or outdated link, a changed password, ADMIN_EMAIL set to an editor or a disabled admin, a visitor at each kind of address, and Back after signing out. An invitation outlasted a mail outage, a restart and a bad address beside it.
- **Open dialogs:** reloading, going Back, rows moving underneath, and being demoted, disabled or signed out.
- **Odd text:** markup, NUL, line breaks, emoji and the largest view count, from listing to freezing, and odd hours, searches and addresses. Also each sort of the ranking, and spreadsheet leftovers such as `#REF!` and repeated headings.

I didn't try a release build or out/backup.

### More gaps for the owner
I saw each of these, worst first. The first review's still stand.
1. **A replacement counts as saving the old service's whole cost.** Replace Video streaming, at $2,200, with a new service at $2,500, and shut it down. The page says that this "saves $26,400 a year", and adds $2,200 to Already saved, though the bill has gone up by $300. Should a saving be net of its replacement?
2. **An admin who's been disabled can come back by an invitation that they sent earlier.** If they invited a second address as an admin, its link still works, and that account can disable the other admins. People does show it as invited. Should disabling someone end their open invitations?
3. **Enter picks the first match, even over an exact name.** With Postgres and Legacy Postgres both listed, typing `Postgres` and Enter in a piece's form chooses Legacy Postgres. Its chip does show that.
4. **A sheet's Total row is imported as a service.** That counts the sheet's costs twice, with the total shown as unused.
