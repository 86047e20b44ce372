# Who Held Up the Ship

This web app works out who pays when a cruise terminal's baggage crew stands idle. A foreman records each stoppage in loading a ship, by its times or with a one-tap stopwatch, and the ship's agent accepts or disputes it. Both see the same timeline, the reason for each idle minute, the agreed charge and how much still hangs on disputes. Once nothing is open, the foreman closes the sheet, and either side can print it.

Each idle minute is counted once. Weather makes it free. Otherwise it belongs to the earliest stoppage that's still running, and a tie falls to the terminal. The ship pays for its own minutes, at an hourly rate.

The agent can also give their own *version* of a stoppage, or *report* one that's missing, and the terminal can adopt either. A stoppage on the wrong sheet can be moved to the right one. NOTES.md has all the rules.

## An example
You need Stet, and Node 22.15 or later. Start the server from this folder. It saves in data/, and prints its mail instead of sending it.

    ADMIN_EMAIL=you@example.com ADMIN_PASSWORD=a-long-password stet run

1. Open http://127.0.0.1:8080, and sign in with that address and password. You're the terminal's manager, who can do all that a foreman can.
2. Under **People**, invite Ann, at ann@example.com, as an agent. The server prints her link. Open it in a private window, choose a password, and sign in there as Ann.
3. As the manager, go to **Ships** and press **Add a ship**. Call it Aurora, and give it the loading day 2 January 2027, Ann as its agent, and a rate of 600 USD.
4. Press **Record a stoppage** for each of these: a closed hatch from 10:00 to 11:00, weather from 10:20 to 10:40, and a broken belt from 10:50 to 11:30. Of the 90 idle minutes, the weather makes 20 free, 40 are the ship's and 30 are the terminal's. The ship could still pay for all 60 of the hatch's, since the weather hasn't been accepted.
5. As Ann, open Aurora, and press **Accept** on the weather and on the belt.
6. As Ann, press **Dispute** on the hatch. Write a reason, tick **Give my version of it**, change the start to 10:10, and send it. The 30 minutes that are the ship's either way are now agreed.
7. As the manager, press **Adopt** beside her version. The hatch now starts at 10:10, and goes back to her.
8. As Ann, press **Accept** on the hatch. Since it changed while she had it on screen, the page stops her first press and says so. Press it again.
9. As the manager, press **Close the sheet**, and confirm. That takes a second try too, since Ann has just changed the sheet. The history then says "Terminal manager closed the sheet at 300.00 USD."

Both windows show these amounts along the way.

| After step | Agreed charge | Hangs on disputes | Awaits an answer | Ship pays at most |
|-|-|-|-|-|
| 4 | $0.00 | $0.00 | $600.00 | $600.00 |
| 5 | $0.00 | $0.00 | $400.00 | $400.00 |
| 6 | $300.00 | $100.00 | $0.00 | $400.00 |
| 7 | $0.00 | $0.00 | $300.00 | $300.00 |
| 8 and 9 | $300.00 | $0.00 | $0.00 | $300.00 |

Anyone can also join with a code that's mailed to them, and is then an agent with no ships until the terminal gives them one. Foremen can invite and disable agents. Managers give roles, and can demote or disable each other.

## Limits
- **It can't tell who is behind an address.** It takes a manager to replace the agent of a sheet that has a stoppage or a report. But a foreman could still name an address of their own on a new sheet, or on any that has no agent, or neither of those, and answer from it, even for a stoppage that they've moved there.
- **Ships are matched by name alone.** It ignores capitals, all spaces of any kind, whether an apostrophe is straight or curly, and whether an accent was typed with its letter or after it. So "Queen Mary 2" and "QueenMary 2" are one ship, and each is shown as typed. Any other difference makes two ships, as with "MS Aurora" and "Aurora", or "Ocean's" and "Oceans", and both can be charged for the same minute.
- **It can't tell whether old sheets overlap.** Earlier releases let a stray space or a curly apostrophe make a second ship. Such sheets keep their figures, with no warning, so a minute that's on both is charged twice unless a foreman withdraws one of its stoppages.
- **Shortening an overnight stoppage or version keeps its "End day"** until that's cleared. If 23:30–00:30 is given the end 23:45 and nothing else, it lasts more than a day.
- **A typed time in the hour that the clocks repeat is the first that fits.** So a new stoppage in the second of those hours is saved an hour early, unless it's timed by the stopwatch.
- **Two overlapping stoppages can't move to another day of their ship** until one is withdrawn, since each would overlap the one that stayed behind.
- **An expired invitation brings no "can't answer" warning.** Anyone who has been invited counts as able to answer.
- **"Take back" doesn't ask first,** and taking back a report can raise the agreed charge. The agent can report it again while the sheet is open.

## What's proved and what's tested
`stet prove --thorough` proves the rules below for all inputs. The proofs stop at the server's replies, so they say nothing of the screen or of paper. They trust Stet's store and sign-in, and leave out a call that panics. They go by accounts, so they don't stop a foreman who also has an agent's address. Here, "staff" are foremen and managers.

- **The minutes are divided by the rule above,** with none counted twice or left out. A withdrawn stoppage counts for nothing, and the tables add up to each party's share.
- **The bill holds no surprise.** However the open stoppages, versions and reports turn out, it's between the agreed charge and "at most", though a new, edited or running stoppage can raise "at most". Everyone who may see a sheet gets the same figures, and a closed sheet's don't depend on the clock.
- **An acceptance agrees no more than the agent was shown.** It adds at most the stoppage's "Up to" amount, or else leaves the charge at an amount that they confirmed, which is checked on every call.
- **Staff can't raise the agreed charge.** Editing a stoppage cancels its acceptance, and changing any of a ship's details but its berth cancels them all. An accepted stoppage also goes back to the agent if recorded weather or a terminal's stoppage spared the ship one of its minutes, and none does any longer.
- **Each person does only their own part.** Only the ship's agent answers, reports or takes a report back, and only staff change anything else on a sheet. It takes a manager to reopen a sheet, to replace the agent of one that has a stoppage or a report, or to give a role, except that a foreman may invite an agent.
- **Nobody decides on something that has changed.** Accepting, disputing, withdrawing, moving, adopting a version, closing and reopening succeed only if what the person saw is still what's saved.
- **The record lasts.** No sheet or stoppage is removed, a withdrawal is final, and no time in the future is saved. Every change to a sheet adds to its history, and none rewrites that. A sheet closes only when nothing on it is open, and then can't change until it's reopened.
- **A move that succeeds** withdraws the stoppage, and adds it to one other open sheet with the same cause, note and times, and no answer.
- **Agents see only their own ships.** What's on someone else's sheet makes no difference to the sheet or history that they're sent, though a move does bring a stoppage's times and note across.

Some rules aren't proved, but are checked on every save. A stoppage ends after it starts, a dispute or a report has a reason, a version differs from its record, and a report isn't of a ship's cause. No change gives a ship a second sheet for a day or puts a minute on two of its sheets, and an agent can't fill a sheet's history.

Take everything else as only tested, by `stet test --thorough --scripts`, which needs Chromium and Python 3. That includes the following.
- The tests read back what the page shows and prints, including its question before a costly acceptance, and the wording of the history.
- They check which causes are the ship's, which names are one ship's, and how times are read by the quay's clock. They check that forms and the stopwatch save what was entered, that valid requests are accepted, and that an edit from an out-of-date form isn't.
- A slow model checks the rest of NOTES.md's rule on lost cover, including that nothing goes back to the agent needlessly.
- Simulations try calls that cross, lost replies and crashes, and look for a request that panics. They check that a refused or crashed move changes neither sheet.
- They look for other ways for an agent to learn of another's sheet or address. The app doesn't look for an address in what people type, such as a remark.
- Scripts open data that earlier releases saved, and run the largest sheet through the built server.

## The code
Start at src/division.stet, which divides the minutes, and src/charge.stet, which prices them over the two ways that src/fork.stet gives each stoppage or report. src/stake.stet works out what one stoppage can cost, and src/cover.stet whether a change uncovers it. src/sheet.stet has the changes to a sheet, src/history.stet saves each with its line, src/state.stet has the saved data and its rules, and src/access.stet says who may do what. src/sheet_specs.stet, src/sheet_promises.stet, src/privacy.stet and the files of lemmas serve only the proofs, and src/model.tests is a slow model of a sheet. The page starts at site/src/app.stet, and `stet run --watch` serves it at http://127.0.0.1:8081 as you edit.

The page uses Stet's look, data tables, dialogs, tabs, menus, tooltips, toasts, combobox and icons. The timeline is drawn by hand, since there's no part for charts. It leaves out extra/zoomable, which would scale the labels with the bars, and the table below it has the exact minutes. The history leaves out extra/diff_view, since an edit fits in a sentence. There are no keyboard shortcuts, since the quick work is done on a phone.

## Putting it online
Stet's pages are experimental, and `stet doc KNOWN.pages` lists their known bugs.

For a hosting service, run `stet release --verify --target x86_64-linux-gnu` and then `stet deploy docker`, which adds a Dockerfile and out/backup. Ship everything in out/, and give it these settings. `stet doc DEPLOY BACKUPS` has the rest.
- HOST=0.0.0.0 serves other machines, and PORT is 8080 by default. HOSTS lists the names that people call it by, separated by commas, such as notes.example.com or a router's nas.lan or nas.fritz.box. The server refuses any other, apart from an address or a local name such as localhost.
- STET_BEHIND_PROXY=https says that a proxy in front of it handles TLS. With no proxy, as on a local network, set it to `none`. Passwords and cookies then travel unencrypted.
- DATA is the folder that it saves in, which has to be on a disk that lasts. After the first start, set DATA_THERE=1, so that it won't start empty if that disk is missing. Back it up with `out/backup --from FOLDER --to NEW_FOLDER`, and never with cp.
- A release from before versions, reports or moves refuses data that has them, so back up before upgrading if you may go back.
- ADMIN_EMAIL and ADMIN_PASSWORD add a manager. Use an address that's yours, since its mail can reset the password. If no manager can sign in, a new address adds another.
- SMTP is the mail relay's HOST:PORT, and SMTP_LOGIN is user:password@HOST if it needs a login. MAIL_FROM is the sender's address, and SITE_URL is where a mail's links lead.
