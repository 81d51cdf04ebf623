# Freezing Old Graphics

A retirement planner for a newspaper's interactive graphics. It finds which pieces to turn into still pages, so that whole services can be shut down.

- **Developers** list the services and pieces, by hand or from a spreadsheet, say which services need others, mark pieces frozen, and shut down what's left unused.
- **Editors** protect the pieces that must stay interactive.
- **Everyone,** including viewers, sees the services ranked by money saved per hour, previews any ticked set, and can ask for a set that fits the hours they have. Developers and editors can save a set as a plan for the desk to review, which then shows the services that are ready to shut down. A history says who did what.
- **Admins** invite people and give roles. They can do a developer's work, but not an editor's, and can demote or disable each other.

NOTES.md has the rules.

## Starting it

    ADMIN_EMAIL=you@example.com ADMIN_PASSWORD=a-long-password stet run --watch

That needs Node 22.15 or later. Sign in at http://127.0.0.1:8081, and invite the others from People. Until mail is set up, their links are printed in the terminal. The server also starts with no settings, but nobody can sign in until there's an admin.

For a desk to try, paste sample/services.csv into Import on Services, and then sample/pieces.csv into Import on Pieces.

For your own desk, paste the cells straight from a spreadsheet. An import has no preview, and can't always notice an unquoted comma in a hand-typed file: under `Name,Cost,Purpose`, the row `Maps,9,50` costs $9. If a filled column has an unknown heading, or none, the dialog names it, and imports nothing until you correct the sheet or go ahead without it. A sheet can't name a service that has a semicolon in its name, so use the form for that.

## Services that need others

An app server may run on a database that no piece calls directly. Say so once, by editing the app server and choosing the database under "Services it needs". A piece then *depends on* the services that it lists, and on all that those need, at any depth. Every figure goes by that, so the database is in use for as long as the app server is, and a protected piece holds both.

- **Shut services down from the top.** An unused service waits for the running ones that need it, and the page names them. A plan lists its ready services in an order that works. To run them again, start from the bottom.
- **Needs can't form a loop,** and a running service can only need running ones. A service can't be deleted while another needs it.
- **Under a protected piece,** needs can be added but not taken off, until an editor lifts the protection.
- **To import needs,** give the sheet of services a Needs column, with semicolons between the names. A cell can be blank, and can name a listed service or any row of the same sheet:

      Name,Cost,Needs
      Apps database,1410,Backup storage
      Backup storage,60,

## Replacing a service

To record a move to a cheaper service, a developer presses Replace on the old one's page, chooses the new one, and confirms the live pieces and running services that will move, which leaves the old one unused and ready to shut down. Nothing moves if a protected piece depends on the old service, or if the new one needs it.

“No longer paid” adds up the costs of the services that are shut down. It doesn't subtract what replaced a service, since the desk can't tell whether that's a new expense, so the monthly bill may still have gone up.

## When an admin leaves

Disabling an admin, or giving them another role, ends the invitations that they sent and nobody has accepted. Those people drop off People, and stay off even if the admin comes back, though any admin can invite them afresh. An invitation belongs to whoever last sent it.

There are two limits, so look over People afterwards:
- **Accounts that have accepted stay,** with their roles, even a second one of the admin's own.
- **Invitations from before the desk recorded their senders stay too.** Delete them, or send them again, which gives them a sender.

## What's proved and what's tested

Here a piece *uses* a service if it depends on it, at any depth.

**What can't happen.** `stet prove` shows that no call to the server can:
- add or lift a protection, unless an editor makes it;
- freeze or delete a protected piece, change its title or link, or take a service off it;
- leave a live piece using a service that's been shut down or deleted, or any piece listing one that's been deleted;
- leave a running service needing one that's shut down, any service needing a deleted one, or needs in a loop;
- take a need off a service that a protected piece uses, or stop that piece from using anything that it did;
- list, edit, delete, freeze or shut down a piece or a service, unless a developer or an admin makes it;
- save a plan for a viewer, or delete another's plan, unless an admin is deleting it;
- record a protection, a freeze, a shutdown, a plan or a history entry under another's account, or at another time;
- change someone else's name, unless an admin makes it;
- change a piece or a service without adding exactly one true entry to the history, add any other entry, or alter an earlier one. An entry gives only the kind of change, so an edit or a replacement says "edited", and not what was there before.

**What a call does.** It also proves that:
- protecting, lifting, freezing, making live again, shutting down, restoring, and deleting a piece or a service are each accepted exactly when the rules allow it and the caller saw that piece or service as it is now. Protecting is accepted even if the piece has been edited since;
- a developer's new or edited piece or service, with its needs, is accepted if it keeps the rules, its name is free, and nobody has edited it meanwhile;
- each of those saves what was asked, adds to the history, and changes nothing else on the desk. Saving or deleting a plan changes just that plan. That a valid plan or import is accepted is only tested;
- a developer's replacement is accepted exactly when there's something to move, they confirmed just what would move, the two services are different and running, no protected piece uses the old one, and the new one doesn't need it at any depth. That assumes a desk that has kept the rules above;
- a replacement gives each live piece that listed the old service, and each running service that directly needed it, the new one instead, once. They keep their other services, none is left on the old one, and nothing else changes but the history. The order of their services, and the list in the dialog, are only tested;
- an import that's accepted adds each row as it was written, adds nothing else, and leaves what was listed alone. It leaves out a filled column only if the call names that column, by its number and heading. That the page names just the ones that the developer agreed to is only tested. Finding the row of headings, splitting the pasted text into rows and cells, noticing one that was split wrongly, refusing a name that has a semicolon, reading a number such as $1,200, and matching headings and names whatever their capitals, are only tested, on generated sheets;
- the page is sent every saved piece, service and plan and no others, each as it was saved, and any history entry that it's sent is as it was saved. The order of those lists, and which entries are on a page of the history, are only tested.

**What the planner works out.** For any desk, it proves that:
- a preview counts a running service exactly when live pieces use it and all of them are ticked and unprotected, and its totals count each such service and each ticked, freezable piece once;
- "You'd still pay for" lists exactly the services that a ticked, freezable piece shares with pieces that would stay live, and finds those pieces. Ticking them too saves the service. If one is protected, the service is shown as held, and no ticks can save it;
- the ranking has each running service once: the unused ones, then the rest by cost over their live pieces' hours, to the cent, and last those that a protected piece uses. Ties go to the costlier, and that they then go by name is only tested;
- "also frees" names exactly the other services that the preview counts when just that row is ticked;
- each service's cost is under the right heading (Unused, Within reach, Held or No longer paid), and the monthly bill is the cost of those that are running;
- a suggestion stays within the hours, includes no protected piece, and adds up its hours and its saving rightly. A running service *fits* if it has live pieces, and all of them could be frozen in those hours. A suggestion is empty exactly when no paid service fits. It saves at least as much as ticking any one row that fits, counting what that row also frees;
- when 16 or fewer paid services fit, no set of pieces saves more in those hours than the suggestion, or as much in fewer. It's marked as a guess exactly when more fit, and a guess may save far less than the best set. That a guess spends no hours on pieces that free nothing is only tested;
- the services that are ready to shut down for a plan are exactly the running ones that one of its pieces uses and no live piece does, and none of them is also counted as still to save. Given that needs form no loop, each is put before any that it needs, at any depth. Their total is only tested;
- a service waits for exactly the running ones that directly need it.

**Where the proofs stop.** They take the store and Stet's routes on trust, including that a refused call saves nothing, which is what makes an import, a freeze or a replacement all or none. They cover the changes that this release makes, and data saved by an earlier release is left to the checks below. They go by the caller's role, and an admin can make any other account an editor, even a second one of their own. A protection holds a service, but a developer can still change that service's name and cost. The proofs say nothing of a call that panics, or of whether a screen asks for the right figures and draws them rightly.

**Checked at run time.** The store refuses a repeated name or title, and a desk is checked for a repeated piece or service whenever it's sent. The first list above is also checked on every change, and its rules about shut-down and deleted services, and about loops, are checked on the saved rows when a new release starts. Every change is also checked for leaving an invitation open whose recorded sender isn't an admin or is disabled.

**Only tested.** That leaves who can see what, signing in, managing people and ending their invitations, that a form sends every service that it shows, what a refusal names, and all that the screens show. The tests include plain models of the desk and of invitations, out-of-date screens, races, lost replies, crashes, and whether any reply gives away an email address to anyone but an admin, or the desk to a visitor. `stet test --scripts` also takes 3,000 pieces, and 100 services whose needs go ten deep, through the built server, which needs Python 3.9, and a few page tests need Chromium. Speed is measured by hand, in Chromium, with 3,000 pieces that list up to ten services each. Suggest takes about 0.2 s when 16 services fit. With 100 services whose needs go ten deep, it takes up to 1.6 s, and the planner takes 0.4 to 1.3 s to draw.

## Reading the code

- share/ has the arithmetic. Start at desk.stet, which says what depends on what, and then savings.stet and ranking.stet. suggestion.stet chooses a set, with service_sets.stet to try every one.
- src/ is the server. state.stet has the data and its rules, and access.stet says who may do what. needs.stet refuses a bad need, and harms.stet says what the rules add up to at any depth. Each mutation on the desk begins with claims about what it saves, in the words of effects.stet. No table is `Private`, since everyone who's invited may read every row.
- share/proofs/ and src/proofs/ have the steps of the longer proofs, which a reader can skip.
- site/ is the page, which starts in site/src/app.stet.

The page uses Stet's look, icons, data tables, dialogs, tabs, menus, toasts, tooltips, MultiSelect and SearchableSelect. It leaves out these parts:
- The data table's own row selection, since ticks have to outlast a search, and are also set by the ranking, a suggestion or a plan.
- A data table for what a replacement will move, since that's just a list of names, with no columns to sort or filter.
- `uploads`, since rows are pasted straight from a spreadsheet, and can be corrected in place if one is refused.
- `extra/panes`, since the planner scrolls as one page, with the preview below the table on a phone.

## Putting it online
Stet's pages are experimental, and `stet doc KNOWN.pages` lists their known bugs.

For a hosting service, run `stet release --verify --target x86_64-linux-gnu` and then `stet deploy docker`, which adds a Dockerfile and out/backup. Ship everything in out/, and give it these settings. `stet doc DEPLOY BACKUPS` has the rest.
- HOST=0.0.0.0 serves other machines, and PORT is 8080 by default. HOSTS lists the names that people call it by, separated by commas, such as notes.example.com or a router's nas.lan or nas.fritz.box. The server refuses any other, apart from an address or a local name such as localhost.
- STET_BEHIND_PROXY=https says that a proxy in front of it handles TLS. With no proxy, as on a local network, set it to `none`. Passwords and cookies then travel unencrypted.
- DATA is the folder that it saves in, which has to be on a disk that lasts. After the first start, set DATA_THERE=1, so that it won't start empty if that disk is missing. Back it up with `out/backup --from FOLDER --to NEW_FOLDER`, and never with cp.
- ADMIN_EMAIL and ADMIN_PASSWORD add an admin. Use an address that's yours, since its mail can reset the password. If no admin can sign in, a new address adds another.
- SMTP is the mail relay's HOST:PORT, and SMTP_LOGIN is user:password@HOST if it needs a login. MAIL_FROM is the sender's address, and SITE_URL is where a mail's links lead.
