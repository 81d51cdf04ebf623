# Freezing Old Graphics

A newspaper's old interactive graphics keep paid services running for years. This web app helps a graphics desk find which of those *pieces* to *freeze* into still pages, so that whole services can be shut down.

- **Developers** list the services with their monthly costs, and the pieces with the hours that each would take to freeze. They mark pieces frozen, and shut down what's left unused.
- **Editors** protect the pieces that must stay interactive.
- **Everyone,** including viewers, sees the services ranked by money saved per hour, previews any ticked set of pieces, and can ask for a set that fits the hours they have.
- **Admins** invite people and give roles. They can do a developer's work, but not an editor's, and can demote or disable each other.

A piece *uses* the services that it lists, and all that those need, at any depth. NOTES.md has the rules.

## Starting it

    ADMIN_EMAIL=you@example.com ADMIN_PASSWORD=a-long-password stet run --watch

That needs Node 22.15 or later. Open http://127.0.0.1:8081, and sign in with that address and password. The server also starts with no settings, but nobody can sign in until there's an admin. You can invite the others from People. Until mail is set up, their links are printed in the terminal.

## From the sample sheets to a shut-down service

1. On **Services**, press Import, paste in all of sample/services.csv, and press Add them. That lists 10 services.
2. On **Pieces**, do the same with sample/pieces.csv, which lists 20 pieces.
3. Open the **Planner**. The monthly bill is $7,308.99. Of that, $95 is Unused, since no piece uses Reader polls.
4. Type 10 in "Hours to spare", and press Suggest. It ticks 5 pieces, which save $729 a month for 10 h of work, by freeing Live scores feed and Quiz backend. "You'd still pay for" has Legacy app server, whose other pieces would take 32 h more.
5. Press Mark frozen, and then "Yes, mark frozen". Unused rises to $824.
6. Press Shut down beside Live scores feed, and then "Shut it down". Do the same for Quiz backend.

The monthly bill is now $6,579.99, Unused is $95 again, and "No longer paid" is $729. History says who did each step.

## On your own desk

Start the server with a new folder in DATA to leave the sample behind. You can list services and pieces by hand, or paste their cells straight from a spreadsheet into Import, which names the columns that it reads.

If one service runs on another, edit it and choose the other under "Services it needs", or give your sheet a Needs column, with semicolons between the names. A service is in use for as long as one that needs it is, so shut them down from the top.

To have the desk review a ticked set first, save it as a plan. The plan's page then shows what's left to freeze, and which services are ready to shut down.

To record a move to a cheaper service, press Replace on the old one's page, and confirm what will move. That leaves the old one unused.

## Limits

Importing:
- An import has no preview, and a sheet's Total row is imported as a service, which counts its costs twice.
- An import can't always notice an unquoted comma in a hand-typed file. Under `Name,Cost,Purpose`, the row `Maps,9,50` costs $9.
- Such a comma can also shift a number between Views and Hours. Under `Title,Services,Views,Hours,Notes`, the row `Quiz,Reader polls,1,200,2` gets 1 view and 200 hours, once you go ahead without Notes.
- A sheet can't name a service that has a semicolon in its name, so use the form for that row.
- An invisible character, such as a zero-width space, makes a name different, so a service can be listed twice.

Planning:
- A service *fits* some hours if it's running and has live pieces, none of them is protected, and all of them could be frozen in those hours. When more than 16 paid services fit, a suggestion is a guess, and may save far less than the best set. The page says so.
- "No longer paid" adds up the costs of the services that are shut down. It doesn't subtract what replaced one, so the monthly bill may still have gone up.
- Searching a table of pieces for a service finds only the pieces that list it. The service's own page has all that use it.
- Speed was measured by hand, in Chromium, with 3,000 pieces that list up to ten services each. Suggest takes about 0.2 s when 16 services fit. With 100 services whose needs go ten deep, it takes up to 1.6 s, and the planner takes 0.4 to 1.3 s to draw.

Keeping records:
- Freezing and shutting down only record work that's done elsewhere. The app cancels nothing with a vendor.
- A replacement can't be undone in one go. Replacing the new service with the old one would also move whatever was on the new one already.
- The history gives only the kind of each change, so an edit or a replacement says "edited", and not what was there before.
- A frozen piece's "Through those services" follows today's needs, so it can show a service that the piece never ran on. Only the services that the piece lists are kept as a record.

Trust:
- A protection holds a service, but a developer can still change that service's name and cost.
- An admin can make any other account an editor, even a second one of their own.
- Disabling or demoting an admin ends their open invitations, but accounts that have accepted stay, with their roles. So look over People afterwards.
- Invitations from before the desk recorded their senders stay too. Delete them, or send them again, which gives them a sender.
- Stet's pages are experimental, and `stet doc KNOWN.pages` lists their known bugs.

## What's proved and what's tested

**It's proved that no call to the server can:**
- add or lift a protection unless an editor makes it, or list, edit, delete, freeze or shut down a piece or a service unless a developer or an admin does;
- freeze or delete a protected piece, change its title or link, or stop it from using a service;
- leave a live piece using, or a running service needing, a service that's shut down;
- leave a piece listing, or a service needing, one that's been deleted, or leave needs in a loop;
- save a plan for a viewer, or let anyone but an admin delete another's plan or change another's name;
- record a protection, a freeze, a shutdown, a plan or a history entry under another's account, or at another time;
- change a piece or a service without adding exactly one true entry to the history, which is never altered.

**About what each call does, it's proved that:**
- protecting, lifting, freezing, making live again, shutting down, restoring, replacing and deleting a piece or a service are accepted exactly when the rules allow it, and the caller's screen is as up to date as that call requires. For a replacement, that assumes a desk that has kept the rules above;
- a developer's new or edited piece or service is accepted if it keeps the rules, its name is free, and nobody has edited it meanwhile;
- each of those saves what was asked, and changes nothing else but the history. Saving or deleting a plan changes just that plan;
- an import that's accepted adds each row as it was written, changes nothing that was listed, and leaves out a filled column only if the call names it;
- the page is sent every saved piece, service and plan, each as it was saved, and no others.

**About the planner, it's proved that for any desk:**
- a preview counts a running service exactly when live pieces use it and all of them are ticked and unprotected, and counts each cost and each piece's hours once. "You'd still pay for" and "also frees" agree with it;
- the ranking has each running service once, in order of saving per hour to the cent, between the unused ones and the held ones. Each cost is under the right heading of the bill;
- a suggestion stays within the hours, has no protected piece, and saves at least as much as ticking any one row that fits. When 16 or fewer paid services fit, no set saves more in those hours, or as much in fewer;
- a plan's ready services are exactly the running ones that one of its pieces uses and no live piece does. Given that needs form no loop, each comes before any that it needs;
- an unused service waits for exactly the running ones that directly need it.

The proofs take the store and Stet's routes on trust, including that a refused call saves nothing. They say nothing of a call that panics, or of data that an earlier release saved.

**These are checked as the server runs.** Names and titles are unique, and no change leaves an invitation open whose recorded sender isn't an admin or is disabled. The first list above is checked on every change too, and its rules about shut-down services, deleted ones and loops are checked on the saved rows when a new release starts.

**Everything else is only tested.** That includes:
- who can see what, signing in, and managing people and their invitations;
- how an import splits text into rows and cells, notices a wrong split, and reads numbers, headings and names, and that the page leaves out just the columns that were agreed to;
- that a valid import or plan is accepted, and that a guess spends no hours on pieces that free nothing;
- that a form sends every service that it shows, what a refusal says, and all that the screens show, such as a plan's totals and the order of a list.

The tests include the example above, plain models of the desk and of invitations, generated sheets, out-of-date screens, races, lost replies and crashes. `stet test --scripts` also takes 3,000 pieces through the built server, which needs Python 3.9. A few page tests need Chromium.

## Reading the code

- share/ has the arithmetic. Start at desk.stet, which says what uses what, and then read savings.stet and ranking.stet. suggestion.stet chooses a set, with service_sets.stet to try every one.
- src/ is the server. state.stet has the data and lists its rules, state_rules.stet has what each rule tests, and access.stet says who may do what. harms.stet says what the rules add up to at any depth. Each mutation on the desk begins with claims about what it saves, in the words of effects.stet. No table is `Private`, since everyone who's invited may read every row.
- An import starts in src/importing.stet, which lists its refusals in order. share/listing.stet describes the two kinds of sheet.
- site/ is the page, which starts in site/src/app.stet.
- Each proofs/ folder in share/ and src/ has the steps of the longer proofs, which a reader can skip. Each testing/ folder has the tests' shared helpers.

The page uses Stet's look, icons, data tables, dialogs, tabs, menus, toasts, tooltips, MultiSelect and SearchableSelect. It leaves out these parts:
- The data table's own row selection, since ticks have to outlast a search, and are also set by the ranking, a suggestion or a plan.
- A data table for what a replacement will move, since that's just a list of names, with no columns to sort or filter.
- `uploads`, since rows are pasted straight from a spreadsheet, and can be corrected in place if one is refused.
- `extra/panes`, since the planner scrolls as one page, with the preview below the table on a phone.

## Putting it online

For a hosting service, run `stet release --verify --target x86_64-linux-gnu` and then `stet deploy docker`, which adds a Dockerfile and out/backup. Ship everything in out/, and give it these settings. `stet doc DEPLOY BACKUPS` has the rest.
- HOST=0.0.0.0 serves other machines, and PORT is 8080 by default. HOSTS lists the names that people call it by, separated by commas, such as notes.example.com or a router's nas.lan or nas.fritz.box. The server refuses any other, apart from an address or a local name such as localhost.
- STET_BEHIND_PROXY=https says that a proxy in front of it handles TLS. With no proxy, as on a local network, set it to `none`. Passwords and cookies then travel unencrypted.
- DATA is the folder that it saves in, which has to be on a disk that lasts. After the first start, set DATA_THERE=1, so that it won't start empty if that disk is missing. Back it up with `out/backup --from FOLDER --to NEW_FOLDER`, and never with cp.
- ADMIN_EMAIL and ADMIN_PASSWORD add an admin. Use an address that's yours, since its mail can reset the password. If no admin can sign in, a new address adds another.
- SMTP is the mail relay's HOST:PORT, and SMTP_LOGIN is user:password@HOST if it needs a login. MAIL_FROM is the sender's address, and SITE_URL is where a mail's links lead.
