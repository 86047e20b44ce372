# Who Held Up the Ship

A baggage crew's stoppage sheet for a cruise terminal. A foreman records each stoppage in loading, by its times or with a one-tap stopwatch, and the ship's agent accepts or disputes it. Both watch the same timeline, the reason for each idle minute, the agreed charge and what still hangs on disputes. A settled sheet is closed, and can be printed. NOTES.md has the rules, and the questions that the brief left open.

    ADMIN_EMAIL=you@example.com ADMIN_PASSWORD=a-long-password stet run --watch

Open http://127.0.0.1:8081 and sign in with those, as the terminal's manager. Invite a foreman and an agent under People, and add a ship. `stet run` prints the mail that it would send. It and the tests need Node 22.15 or later.

Anyone else can join with a code that's mailed to them, and is an agent with no ships until the terminal gives them one. Foremen can invite and disable agents. Managers give roles, and can demote or disable each other.

## What's proved and what's tested
`stet prove --thorough` proves these for all inputs:
- The minutes of the ship, the terminal and nobody follow the brief's rule, and add up to the idle time, with no minute counted twice or left out.
- However the open stoppages stand or fall, as they're now written, the ship's bill is between the agreed charge and "at most". The agreed, disputed and unanswered amounts add up to that, to the cent. How the open amount is split between those last two is only tested.
- Editing or withdrawing a stoppage never makes a minute agreed that wasn't, and a stoppage whose details an edit changed isn't left accepted.
- src/access.stet gives a sheet or its history only to staff, or to the agent that it's filed under. It never lets an agent do the foreman's part, or staff the agent's. Apart from the store's rules and indexes, no other code can look inside those rows. That each mutation asks for the right permission is only tested.
- Every mutation that changes a sheet adds to its history, and none rewrites that. What the lines say is only tested.

The rules about what can change, including that a sheet is filed under its own agent, are checked on every save by `State.rules` or by the rows' types. Tests break each of `State.rules` on purpose.

Only tested: reading times by the quay's clock, turning saved stoppages into the sums' input, refusing a decision from an out-of-date screen, lost replies and crashes, and all that the page shows. `stet test --thorough --scripts` runs the tests, some of which need Chromium or Python 3.

## The code
Start at src/division.stet, which divides the minutes, and src/charge.stet, which prices them. src/sheet.stet has the changes to a sheet, src/state.stet the saved data and its rules, and src/access.stet who may do what. The page starts at site/src/app.stet.

The page uses Stet's look, data tables, dialogs, tabs, menus, tooltips, toasts, combobox and icons. The timeline is drawn by hand, since there's no part for charts. It leaves out extra/zoomable, which would scale the labels with the bars, and the table below it has the exact minutes. The history leaves out extra/diff_view, since an edit fits in a sentence. There are no keyboard shortcuts, since the quick work is done on a phone.

## Putting it online
Stet's pages are experimental, and `stet doc KNOWN.pages` lists their known bugs.

For a hosting service, run `stet release --verify --target x86_64-linux-gnu` and then `stet deploy docker`, which adds a Dockerfile and out/backup. Ship everything in out/, and give it these settings. `stet doc DEPLOY BACKUPS` has the rest.
- HOST=0.0.0.0 serves other machines, and PORT is 8080 by default. HOSTS lists the names that people call it by, separated by commas, such as notes.example.com or a router's nas.lan or nas.fritz.box. The server refuses any other, apart from an address or a local name such as localhost.
- STET_BEHIND_PROXY=https says that a proxy in front of it handles TLS. With no proxy, as on a local network, set it to `none`. Passwords and cookies then travel unencrypted.
- DATA is the folder that it saves in, which has to be on a disk that lasts. After the first start, set DATA_THERE=1, so that it won't start empty if that disk is missing. Back it up with `out/backup --from FOLDER --to NEW_FOLDER`, and never with cp.
- ADMIN_EMAIL and ADMIN_PASSWORD add a manager. Use an address that's yours, since its mail can reset the password. If no manager can sign in, a new address adds another.
- SMTP is the mail relay's HOST:PORT, and SMTP_LOGIN is user:password@HOST if it needs a login. MAIL_FROM is the sender's address, and SITE_URL is where a mail's links lead.
