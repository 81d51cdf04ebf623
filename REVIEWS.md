# Reviews

## 2027-01-08, of e2de1f8
**I found no bug.** The gaps below are for the owner to decide.

### What I tried
All of it was on the built server and in Chromium, apart from the network faults, which were simulated.
- 30 random desks with needs, ties, and frozen and protected pieces, against a separate model: 90 replacements, the bill, the ranking, suggestions and plans. All agreed.
- Replace with a double click, a lost or late reply, no network, similar names, 64 pieces on a phone, and someone else's edit form open.
- Deleting, shutting down, lifting and protecting while someone else changed the same piece or service.
- About 60 odd imports (quotes, separators, line endings, long names, huge numbers), and odd amounts in forms, in US and German browsers.
- Lifting and freezing as a visitor, a viewer, a developer and an admin, two admins demoting each other at once, and a restart under an open page.
- 5,000 pieces and 400 services. Each list drew in under a second, Suggest took up to 2 s, and all 5,000 were frozen at once.

### Gaps that could hurt a user
I saw each of these, worst first. README.md, NOTES.md or the ticket allows each one.
1. **Needs under another heading are dropped with no warning.** Import `Name,Cost,Services it needs`, which is the form's own label, with `App server,100,Apps database` and `Apps database,1410,`. Then protect a piece that lists App server. The planner puts Apps database first, with "No live piece uses it", and it can be shut down. `Need` and `Needs (optional)` are dropped too, and so is a piece's `Services 2`, if a filled Year comes between. Should an import name the columns that it ignored?
2. **A replacement can't be undone, and nothing says what was replaced.** On the sample desk, replace Quiz backend with Search cluster. The history says only "edited" of three pieces, and has nothing under either service. Replacing it back would move six. Should the entries name the two services?
3. **A developer can rename and reprice a service that a protection holds.** Protect "Last shift at the mill", rename Video streaming to "x" at $0, and add a new Video streaming at $2,200. That one can be shut down, which records the saving. The history has the steps, but no editor is asked. Should a protection lock the name?
4. **An invisible character lists a service twice.** Importing "Map tile server" with a zero-width space after it adds $1,450 to the bill, and a second row that looks the same, as unused and with a Shut down button.
5. **A guess can save under half of the best.** Take ten 1-hour pieces that each free one $50 service, and ten that each free three $40 services. For 10 hours, Suggest gives $570, where $1,200 is possible. The page does say that a better set may exist.
6. **A frozen piece can be shown on a service that it never ran on.** Freeze a piece that lists Legacy app server, and then replace the database that Legacy app server needs. Below "Ran on", the piece's page now has the new database and not the old one. Only the services that it lists are kept as a record.
7. **An unquoted comma can change a number.** Under `Title,Services,Views,Hours,Notes`, the row `X,Reader polls,1,200,2` gets 1 view and 200 hours. README.md's `Maps,9,50` costs $9, as it says.
8. **An admin can lift a protection through a second account,** by inviting another address as an editor. An invitation can reuse a real editor's name, and the history shows only names.

### Small things
- If someone else moves everything while the Replace dialog is open, the refusal rightly says that there's nothing to move, but the dialog still says "4 pieces will move". NOTES.md says that it shows the new list.
- If a piece's services are changed while someone is also changing them in its form, the question about whose to keep calls the field "Service ids".
