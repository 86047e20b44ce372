# Who Held Up the Ship

A baggage crew's stoppage sheet for a cruise terminal. A foreman records each stoppage in loading, by its times or with a one-tap stopwatch, and the ship's agent accepts or disputes it. The agent can give their own version of a stoppage, or report one that's missing, and the terminal can adopt either. A stoppage on the wrong sheet can be moved to the right one. Both watch the same timeline, the reason for each idle minute, the agreed charge and what still hangs on disputes. A settled sheet is closed, and can be printed. NOTES.md has the rules.

    ADMIN_EMAIL=you@example.com ADMIN_PASSWORD=a-long-password stet run --watch

Open http://127.0.0.1:8081 and sign in with those, as the terminal's manager. Invite a foreman and an agent under People, and add a ship. `stet run` prints the mail that it would send. It and the tests need Node 22.15 or later.

Anyone else can join with a code that's mailed to them, and is an agent with no ships until the terminal gives them one. Foremen can invite and disable agents. Managers give roles, and can demote or disable each other.

## What it can't tell
- **Who is behind an address.** It takes a manager to replace the agent of a sheet that has a stoppage or a report. But a foreman could still name an address of their own on a new sheet, or on any that has no agent, or neither of those, and answer from it, even for a stoppage that they've moved there.
- **Ships are matched by name alone,** apart from capitals and spaces at the ends. "MS Aurora" and "Aurora" are two ships to it, so both can be charged for the same minute.

## What's proved and what's tested
`stet prove --thorough` proves these for all inputs, and `stet test --thorough --scripts` runs the tests, some of which need Chromium or Python 3. The proofs stop at the server's replies. They trust Stet's store and sign-in, and say nothing of a call that panics.

**The figures,** from the saved stoppages to the replies:
- The minutes of the ship, the terminal and nobody follow the brief's rule, and add up to the idle time, with none counted twice or left out. A withdrawn stoppage counts for nothing, and a running one counts up to the present minute, or to the latest end on its sheet if the clock is behind that.
- A minute is agreed if it's the ship's however things turn out, as they're now written. A stoppage with a version is wholly as recorded or wholly as in the version, and any other open one, or a report, stands or falls. A minute hangs on disputes if it would still be in doubt once the unanswered ones were accepted. Any other minute that's in doubt awaits an answer.
- The three amounts price those minutes to within a cent, and add up exactly to "at most". Every outcome's bill is between the agreed charge and that. The agreed charge is the same whatever the server's clock says.
- The sheet and the lists of ships have those figures, whoever asks. They come from the saved data, and nobody who may see them is refused.
- The closing line has the price of all the ship's minutes.
- "Counted" and "Minute by minute" give each idle minute to one stoppage, and add up to each party's share. Like the shares, they go by what's recorded. "Minute by minute" also has every minute that the ship may pay for, and adds up to the minutes of each amount. The wording of the reasons is only tested.
- "Up to … for the ship" prices the minutes that a stoppage would make the ship's by itself. Accepting it, or giving a version of it, adds no more than that to the agreed charge, unless that drops a version with weather or a terminal's cause, which may have covered other stoppages. No change adds to those minutes while it stays accepted.

**Every mutation,** including any that's added later, keeps these rules from src/state.stet. None skips its proof. They're also checked on every save, and tests break each on purpose.
- Editing a stoppage cancels its acceptance and drops its version. Changing any of the ship's details but its berth cancels every acceptance, and every version with a cause of the ship's. So does a change of the terminal's that takes away their cover, by the record alone or with the versions and reports counted.
- Only the ship's agent accepts, disputes, gives a version or a report, or takes a report back. Only staff change anything else on a sheet, so the agent's word changes nothing that's recorded. An agent writes to no other ship's sheet or history. The terminal can't raise the agreed charge, or end a dispute except by an edit or a withdrawal. It ends a version only by those or by one of the lapses above, and removes a report only by recording a stoppage with its cause and times.
- While a sheet has an agent, and either a report or a stoppage, even a withdrawn one, only a manager changes which account is its agent.
- A sheet closes only when nothing is open and it has no report. After that, a manager can reopen it, and nothing else can change it.
- No time is saved that's in the future, no sheet or stoppage is removed, and a withdrawal is final. A ship's agent keeps a name, though that their account stays too is only tested. A sheet is filed under its own agent, and its stoppages stay numbered in order.
- Each change to a sheet adds to its history, and none rewrites that. What the lines say is only tested, apart from the closing line and which sheet a move's line leads to.

**Each action:**
- The methods in src/sheet.stet record, answer, edit or withdraw just the stoppage that they're given. An edit or a withdrawal also cancels just the acceptances and the ship's versions that lose their cover, and an answer or a report cancels nothing else. They refuse only a full sheet, an eleventh report, a missing or withdrawn stoppage, a missing report, an answer to a running stoppage, or a version that's the same as the record.
- A call that accepts, disputes, withdraws, closes or reopens does that if it succeeds, and only if what the person saw is still what's saved. For a stoppage, that includes the ship's name, day, zone, rate and currency.
- Adopting a version succeeds only if the stoppage and its version are as the foreman saw them, and leaves it with that cause and those times, awaiting an answer. Adopting a report removes it, and adds it as the next stoppage. That they're refused for a day that's too far off or an overlap is only tested.
- A move that succeeds withdraws the stoppage as the foreman saw it, and adds it to the end of one other open sheet, with the same cause, note and instants, and no answer or version. Nothing else on that sheet changes, and no third sheet does. Each of the two histories gets one line, which leads to the other sheet. That a refused or crashed move changes neither sheet rests on the store, and is tested. That it's refused for a day that's too far off or an overlap is only tested.
- src/access.stet gives a sheet or its history only to staff, or to the agent that it's filed under. It gives the wording of a move's line that names the other sheet just to those who may see that one too. That the wording for anyone else names nothing is only tested. It lets each do their own part, and no other. Apart from the store's rules and indexes, no other code can look inside those rows.
- The lists have just the ships that the person may see. Adding, changing or removing someone else's sheet changes no sheet, agent or history that an agent asks for, nor the refusal. That nothing leaks from another's history, through a list's order or through a write's reply is only tested.
- The address in a sheet's heading is that of its own agent's account, and nobody who may see the sheet is refused it. That no other address reaches an agent is only tested, and the app doesn't look for one in what people type, such as a remark.
- The two mutations that give a role refuse anyone but a manager, except that a foreman may invite an agent.

**Checked on every save,** by the rows' types, an index and two rules that have no proof: a stoppage ends after it starts, a dispute has a reason, a version comes with a dispute and differs from its record, a report has a reason and isn't of a ship's cause, a ship has one sheet for a day, no change puts a minute on two of a ship's sheets, and an agent can't fill a sheet's history. That these rules are written right is only tested.

**Only tested:** which causes are the ship's, reading and writing times by the quay's clock, that a form or the stopwatch saves what was entered, that a whole valid request is accepted, the warning that an agent can't answer and the query that marks it in the list, which stoppage a refused overlap names, an edit from an out-of-date form, calls that cross, lost replies and crashes, that no request panics, and all that the page shows.

## The code
Start at src/division.stet, which divides the minutes, and src/charge.stet, which prices them over the two ways that src/fork.stet gives each stoppage or report. src/stake.stet works out what one stoppage can cost, and src/cover.stet whether a change uncovers it. src/sheet.stet has the changes to a sheet, src/moves.stet the one that takes two, src/state.stet the saved data and its rules, and src/access.stet who may do what. src/sheet_promises.stet, src/privacy.stet and the files of lemmas hold only proofs, and src/model.tests is a slow model of a sheet. The page starts at site/src/app.stet.

The page uses Stet's look, data tables, dialogs, tabs, menus, tooltips, toasts, combobox and icons. The timeline is drawn by hand, since there's no part for charts. It leaves out extra/zoomable, which would scale the labels with the bars, and the table below it has the exact minutes. The history leaves out extra/diff_view, since an edit fits in a sentence. There are no keyboard shortcuts, since the quick work is done on a phone.

## Putting it online
Stet's pages are experimental, and `stet doc KNOWN.pages` lists their known bugs.

For a hosting service, run `stet release --verify --target x86_64-linux-gnu` and then `stet deploy docker`, which adds a Dockerfile and out/backup. Ship everything in out/, and give it these settings. `stet doc DEPLOY BACKUPS` has the rest.
- HOST=0.0.0.0 serves other machines, and PORT is 8080 by default. HOSTS lists the names that people call it by, separated by commas, such as notes.example.com or a router's nas.lan or nas.fritz.box. The server refuses any other, apart from an address or a local name such as localhost.
- STET_BEHIND_PROXY=https says that a proxy in front of it handles TLS. With no proxy, as on a local network, set it to `none`. Passwords and cookies then travel unencrypted.
- DATA is the folder that it saves in, which has to be on a disk that lasts. After the first start, set DATA_THERE=1, so that it won't start empty if that disk is missing. Back it up with `out/backup --from FOLDER --to NEW_FOLDER`, and never with cp.
- A release from before versions, reports or moves refuses data that has them, so back up before upgrading if you may go back.
- ADMIN_EMAIL and ADMIN_PASSWORD add a manager. Use an address that's yours, since its mail can reset the password. If no manager can sign in, a new address adds another.
- SMTP is the mail relay's HOST:PORT, and SMTP_LOGIN is user:password@HOST if it needs a login. MAIL_FROM is the sender's address, and SITE_URL is where a mail's links lead.
