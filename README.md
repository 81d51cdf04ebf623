# Freezing Old Graphics

A retirement planner for a newspaper's interactive graphics. It finds which pieces to turn into still pages, so that whole services can be shut down.

- **Developers** list the services and pieces, by hand or from a spreadsheet, mark pieces frozen, and shut down what's left unused.
- **Editors** protect the pieces that must stay interactive.
- **Everyone,** including viewers, sees the services ranked by money saved per hour, previews any ticked set, and can ask for a set that fits the hours they have. Developers and editors can save a set as a plan for the desk to review, and a history says who did what.
- **Admins** invite people and give roles. They can do a developer's work, but not an editor's, and can demote or disable each other.

NOTES.md has the rules, and the questions that the spec left open.

## Starting it

    ADMIN_EMAIL=you@example.com ADMIN_PASSWORD=a-long-password stet run --watch

That needs Node 22.15 or later. Sign in at http://127.0.0.1:8081, and invite the others from People. Until mail is set up, their links are printed in the terminal. The server also starts with no settings, but nobody can sign in until there's an admin.

For a desk to try, paste sample/services.csv into Import on Services, and then sample/pieces.csv into Import on Pieces.

## What's proved and what's tested

`stet prove` shows that no call to the server can:
- add or lift a protection, unless an editor makes it;
- freeze or delete a protected piece, change its title or link, or take a service off it;
- leave a live piece on a service that's been shut down or deleted;
- list, edit, delete, freeze or shut down a piece or a service, unless a developer or an admin makes it;
- save a plan for a viewer or in another's name, or delete another's plan, unless an admin is deleting it;
- change the history, or add to it in another's name. That each action gets an entry is only tested.

For any desk that the page has been sent, it also proves that:
- a preview counts a running service exactly when live pieces use it and all of them are ticked and unprotected, and its totals count each such service and each ticked, freezable piece once;
- the ranking has each running service once: the unused ones, then the rest by cost over their live pieces' hours, to the cent, and last those that a protected piece uses. The order of ties is only tested;
- the bill's parts and what's already saved add up to the cost of all the services. Which part a service is in is only tested;
- a suggestion never includes a protected piece. That it fits the hours is checked on every call, and that it's a good one is only tested.

The proofs take the store's own code on trust. The rest is only tested: that allowed changes are saved, who can see what, signing in, imports, sending the desk to the page, and all that the screens show. The tests include out-of-date screens, races, lost replies and crashes. `stet test --scripts` also takes 3,000 pieces through the built server, which needs Python 3.9, and a few page tests need Chromium.

## Reading the code

- share/ has the arithmetic. Start at savings.stet and ranking.stet.
- src/ is the server. state.stet has the data and its rules, and access.stet says who may do what. No table is `Private`, since everyone who's invited may read every row.
- site/ is the page, which starts in site/src/app.stet.

The page uses Stet's look, icons, data tables, dialogs, tabs, menus, toasts, tooltips and MultiSelect. It leaves out these parts:
- The data table's own row selection, since ticks have to outlast a search, and are also set by the ranking, a suggestion or a plan.
- `uploads`, since rows are pasted straight from a spreadsheet, and can be corrected in place if one is refused.
- `extra/panes`, since the planner scrolls as one page, with the preview below the table on a phone.

## Putting it online
Stet's pages are experimental, and `stet doc KNOWN.pages` lists their known bugs.

For a hosting service, run `stet release --verify --target x86_64-linux-gnu` and then `stet deploy docker`, which adds a Dockerfile and out/backup. Ship everything in out/, and give it these settings. `stet doc DEPLOY BACKUPS` has the rest.
- HOST=0.0.0.0 serves other machines, and PORT is 8080 by default. HOSTS lists the names that people call it by, separated by commas, such as notes.example.com or a router's nas.lan or nas.fritz.box. The server refuses any other, apart from an address or a local name such as localhost.
- STET_BEHIND_PROXY=https says that a proxy in front of it handles TLS. With no proxy, as on a local network, set it to `none`. Passwords and cookies then travel unencrypted.
- DATA is the folder that it saves in, which has to be on a disk that lasts. After the first start, set DATA_THERE=1, so that it won't start empty if that disk is missing. Back it up with `out/backup --from FOLDER --to NEW_FOLDER`, and never with cp.
- ADMIN_EMAIL and ADMIN_PASSWORD add an admin. Use an address that's yours, since its mail can reset the password. If no admin can sign in, a new address adds another.
- SMTP is the mail relay's HOST:PORT, and SMTP_LOGIN is user:password@HOST if it needs a login. MAIL_FROM is the sender's address, and SITE_URL is where a mail's links lead.
