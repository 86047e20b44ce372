# Who Held Up the Ship

A baggage crew's stoppage sheet for a cruise terminal. A foreman records each stoppage in loading, by its times or with a one-tap stopwatch, and the ship's agent accepts or disputes it. The agent can give their own version of a stoppage, or report one that's missing, and the terminal can adopt either. A stoppage on the wrong sheet can be moved to the right one. Both watch the same timeline, the reason for each idle minute, the agreed charge and what still hangs on disputes. A settled sheet is closed, and can be printed. NOTES.md has the rules.

    ADMIN_EMAIL=you@example.com ADMIN_PASSWORD=a-long-password stet run --watch

Open http://127.0.0.1:8081 and sign in with those, as the terminal's manager. Invite a foreman and an agent under People, and add a ship. `stet run` prints the mail that it would send. It and the tests need Node 22.15 or later.

Anyone else can join with a code that's mailed to them, and is an agent with no ships until the terminal gives them one. Foremen can invite and disable agents. Managers give roles, and can demote or disable each other.

## Limits
- **It can't tell who is behind an address.** It takes a manager to replace the agent of a sheet that has a stoppage or a report. But a foreman could still name an address of their own on a new sheet, or on any that has no agent, or neither of those, and answer from it, even for a stoppage that they've moved there.
- **Ships are matched by name alone.** It ignores capitals, all spaces of any kind, whether an apostrophe is straight or curly, and whether an accent was typed with its letter or after it. So "Queen Mary 2" and "QueenMary 2" are one ship, and each is shown as typed. Any other difference makes two ships, as with "MS Aurora" and "Aurora", or "Ocean's" and "Oceans", and both can be charged for the same minute.
- **It can't tell whether old sheets overlap.** Earlier releases let a stray space or a curly apostrophe make a second ship. Such sheets keep their figures, with no warning, so a minute that's on both is charged twice unless a foreman withdraws one of its stoppages.
- **Shortening an overnight stoppage or version keeps its "End day"** until that's cleared. If 23:30–00:30 is given the end 23:45 and nothing else, it lasts more than a day.
- **A typed time in the hour that the clocks repeat is the first that fits.** So a new stoppage in the second of those hours is saved an hour early, unless it's timed by the stopwatch.
- **Two overlapping stoppages can't move to another day of their ship** until one is withdrawn, since each would overlap the one that stayed behind.
- **An expired invitation brings no "can't answer" warning.** Anyone who has been invited counts as able to answer.
- **"Take back" doesn't ask first,** and taking back a report can raise the agreed charge. The agent can report it again while the sheet is open.

## What's proved and what's tested
`stet prove --thorough` proves these for all inputs, and `stet test --thorough --scripts` runs the tests, some of which need Chromium or Python 3. The proofs stop at the server's replies, so they say nothing of what's on the screen or on paper. They trust Stet's store and sign-in, and leave out a call that panics. They go by accounts, so they don't stop a foreman who also has an agent's address.

Below, "staff" are foremen and managers. A stoppage's "cover" is what spares the ship its minutes: weather, or a stoppage of the terminal's that began no later. An "outcome" is one way for the open stoppages and reports to turn out. In it, a stoppage with the agent's version is wholly as recorded or wholly as in the version, and each of the others stands or falls.

**The figures,** from the saved stoppages to the replies:
- The minutes of the ship, the terminal and nobody follow SPEC.md's rule, and add up to the idle time, with none counted twice or left out.
- A withdrawn stoppage counts for nothing. A running one counts up to the present minute, or to the latest end on its sheet if the clock is behind that.
- A minute is agreed if it's the ship's in every outcome. It hangs on disputes if it would still be in doubt once the unanswered stoppages were accepted. Any other minute that's in doubt awaits an answer.
- The three amounts price those minutes to within a cent, and add up exactly to "at most". Every outcome's bill is between the agreed charge and "at most", though a new, edited or running stoppage can raise "at most". The server's clock makes no difference to the agreed charge.
- Everyone who may see a sheet gets those same figures, on the sheet and in the lists of ships. The history's line for closing it has the price of all the ship's minutes.
- A closed sheet's details, amounts, timeline and tables are the same whatever the clock says. That its history and its agent's line are too is only tested.
- A stoppage with an end lasted from its start to that end, and one that was withdrawn without an end has no length.
- "Counted" and "Minute by minute" give each recorded idle minute to one stoppage, and add up to each party's share. "Minute by minute" also has every minute that the ship may pay for, and adds up to the minutes of each amount.
- "Up to … for the ship" is what a stoppage would cost if the ship had no others, and all its recorded cover stood. It can't grow while the stoppage stays accepted.
- An acceptance adds no more than its "Up to" amount to the agreed charge, or else leaves that charge at just the amount that the agent confirmed. The confirmed amount is checked on every call. That the page asks, and shows the amount that it sends, is only tested.
- A dispute adds no more than "Up to" either, unless it drops or alters the agent's version with weather or a terminal's cause, which may have covered other stoppages. The form warns of that.

**Every change,** including any that's added later, is proved to keep these rules from src/state.stet. They're also checked on every save, and tests break each on purpose.
- Editing a stoppage cancels its acceptance and drops its version.
- Changing any of a ship's details but its berth cancels every acceptance, and every version with a cause of the ship's.
- Staff can't raise the agreed charge, and an accepted stoppage that loses recorded cover goes back to the agent. The rest of NOTES.md's rule on lost cover is only tested, including that nothing goes back needlessly, since the claims use the same code to decide what has lost it.
- Only the ship's agent accepts, disputes, gives a version or a report, or takes a report back. Only staff change anything else on a sheet. An agent writes to no other ship's sheet or history.
- Staff end a dispute only by editing or withdrawing its stoppage. They end a version only in those ways, or by changing the ship's details or taking away cover. They remove a report only by recording a stoppage with its cause and times.
- While a sheet has an agent, and either a report or a stoppage, even a withdrawn one, only a manager changes which account is its agent.
- A sheet closes only when every stoppage is accepted or withdrawn, and it has no report. After that, it can't change until a manager reopens it.
- No time in the future is saved. No sheet or stoppage is removed, a withdrawal is final, and stoppages stay numbered in order.
- Each change to a sheet adds to its history, and none rewrites that.

**Each action:**
- Accepting, disputing, withdrawing, closing and reopening each do that when they succeed. They succeed only if what the person saw is still what's saved. For a stoppage, that includes the ship's name, day, zone, rate and currency.
- Adopting a version succeeds only if the stoppage and its version are as the foreman saw them. The stoppage then has the version's cause and times, and awaits an answer. Adopting a report removes it, and adds it as the next stoppage.
- A move that succeeds withdraws the stoppage as the foreman saw it. It adds it to the end of one other open sheet, with the same cause, note and instants, and no answer or version. Nothing else on the second sheet changes, and no third sheet does. Each of the two histories gets one line, which leads to the other sheet.
- The steps in src/sheet.stet that record, answer, edit or withdraw a stoppage change no other, except to cancel an acceptance or a version for lost cover. That the calls which use them, including a move, leave the rest of that sheet alone is only tested.
- Those steps, and the ones for reports, refuse only a full sheet, an eleventh report, a missing report, a missing or withdrawn stoppage, an answer to a running one, or a version that's the same as the record.

**Who sees and does what:**
- A sheet and its history go only to staff and to that sheet's agent, and the lists have just the ships that the person may see. Apart from the store's own rules and indexes, only src/access.stet can open a saved sheet or history.
- What's on someone else's sheet makes no difference to the sheet or history that an agent is sent, or to how they're refused it. A move does bring a stoppage's times and note across.
- The wording of a move that names the other sheet goes only to those who may see that one too.
- The address in a sheet's heading is that of its own agent's account.
- The check of who may act on a sheet lets each person do their own part, and no other.
- Only a manager gives a role, except that a foreman may invite an agent.

**Checked on every save, but not proved:** a stoppage ends after it starts, a dispute has a reason, a version comes with a dispute and differs from its record, a report has a reason and isn't of a ship's cause, no change gives a ship a second sheet for a day, no change puts a minute on two of a ship's sheets, and an agent can't fill a sheet's history.

**Only tested:**
- Which names are one ship's, and that sheets saved under twin names open and can be settled.
- Which causes are the ship's, and reading and writing times by the quay's clock.
- That a form or the stopwatch saves what was entered, that a valid request is accepted, and that an edit from an out-of-date form isn't.
- Refusing a day that's too far off, and which stoppage a refused overlap names.
- Calls that cross, lost replies and crashes, and that no request panics.
- That a refused or crashed move changes neither sheet, which rests on the store.
- That an agent learns nothing of another's sheet through its history, a move's shorter wording, a list's order or the reply to a change, and that no other address reaches them. The app doesn't look for an address in what people type, such as a remark.
- That a ship's agent can't be deleted, and the warning that one can't answer.
- The wording of the history and of the reasons in "Minute by minute", and all that the page shows. That amounts are whole is measured in Chromium, with paper as its print styles at the width of A4 and of Letter.

## The code
Start at src/division.stet, which divides the minutes, and src/charge.stet, which prices them over the two ways that src/fork.stet gives each stoppage or report. src/stake.stet works out what one stoppage can cost, and src/cover.stet whether a change uncovers it. src/sheet.stet has the changes to a sheet, src/moves.stet the one that takes two, src/state.stet the saved data and its rules, and src/access.stet who may do what. src/sheet_promises.stet, src/privacy.stet and the files of lemmas hold only proofs, and src/model.tests is a slow model of a sheet. The page starts at site/src/app.stet.

The page uses Stet's look, data tables, dialogs, tabs, menus, tooltips, toasts, combobox and icons. The timeline is drawn by hand, since there's no part for charts. It leaves out extra/zoomable, which would scale the labels with the bars, and the table below it has the exact minutes. The history leaves out extra/diff_view, since an edit fits in a sentence. There are no keyboard shortcuts, since the quick work is done on a phone.

## Putting it online
Stet's pages are experimental, and `stet doc KNOWN.pages` lists their known bugs.

For a hosting service, run `stet release --verify --target x86_64-linux-gnu` and then `stet deploy docker`, which adds a Dockerfile and out/backup. Ship everything in out/, and give it these settings. `stet doc DEPLOY BACKUPS` has the rest.
- HOST=0.0.0.0 serves other machines, and PORT is 8080 by default. HOSTS lists the names that people call it by, separated by commas, such as notes.example.com or a router's nas.lan or nas.fritz.box. The server refuses any other, apart from an address or a local name such as localhost.
- STET_BEHIND_PROXY=https says that a proxy in front of it handles TLS. With no proxy, as on a local network, set it to `none`. Passwords and cookies then travel unencrypted.
- DATA is the folder that it saves in, which has to be on a disk that lasts. After the first start, set DATA_THERE=1, so that it won't start empty if that disk is missing. Back it up with `out/backup --from FOLDER --to NEW_FOLDER`, and never with cp.
- A release from before versions, reports or moves refuses data that has them, so back up before upgrading if you may go back.
- ADMIN_EMAIL and ADMIN_PASSWORD add a manager. Use an address that's yours, since its mail can reset the password. If no manager can sign in, a new address adds another.
- SMTP is the mail relay's HOST:PORT, and SMTP_LOGIN is user:password@HOST if it needs a login. MAIL_FROM is the sender's address, and SITE_URL is where a mail's links lead.
