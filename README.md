# Pancake Booth

Plans the volunteers' hours at a service club's pancake booth. Organizers say how many people each job needs, hour by hour. Members make loose offers, such as any three hours on Saturday, but never at the grill. The app cuts those into proposed shifts, charts the gaps, and suggests who could close each one by staying a little longer.

    ADMIN_EMAIL=you@example.com ADMIN_PASSWORD=a-long-password stet run --watch

Open http://127.0.0.1:8081, sign in with those, and go to Setup. Members create their own accounts or are invited under People, and `stet run` prints the mail that it would send them. Admins give out roles, and can demote or disable each other. This needs Node 22.15 or later, and some tests need Chromium.

NOTES.md has the rules. To read the code, start with share/terms.stet, src/state.stet and src/planner.stet. The screens are in site/src/.

## How sure we are
- **Proved:** joining a shift to its neighbor loses none of anyone's hours, and a withdrawal keeps no hour after the one that it's given.
- **Checked on every save,** so that a change that breaks one is refused: every rule under "The rules" in NOTES.md.
- **Only tested:** the rest.

## Putting it online
Stet's pages are experimental, and `stet doc KNOWN.pages` lists their known bugs.

For a hosting service, run `stet release --verify --target x86_64-linux-gnu` and then `stet deploy docker`, which adds a Dockerfile and out/backup. Ship everything in out/, and give it these settings. `stet doc DEPLOY BACKUPS` has the rest.
- HOST=0.0.0.0 serves other machines, and PORT is 8080 by default. HOSTS lists the names that people call it by, separated by commas, such as notes.example.com or a router's nas.lan or nas.fritz.box. The server refuses any other, apart from an address or a local name such as localhost.
- STET_BEHIND_PROXY=https says that a proxy in front of it handles TLS. With no proxy, as on a local network, set it to `none`. Passwords and cookies then travel unencrypted.
- DATA is the folder that it saves in, which has to be on a disk that lasts. After the first start, set DATA_THERE=1, so that it won't start empty if that disk is missing. Back it up with `out/backup --from FOLDER --to NEW_FOLDER`, and never with cp.
- ADMIN_EMAIL and ADMIN_PASSWORD add an admin. Use an address that's yours, since its mail can reset the password. If no admin can sign in, a new address adds another.
- SMTP is the mail relay's HOST:PORT, and SMTP_LOGIN is user:password@HOST if it needs a login. MAIL_FROM is the sender's address, and SITE_URL is where a mail's links lead.
