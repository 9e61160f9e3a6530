# Since Your Last Packet

This is a web app that keeps a small town's draft budget. It's for the finance clerk whose meetings begin with council members holding printouts from different weeks.

Department heads revise their own lines of spending and revenue, with a reason each time. The clerk issues packets, each in its own color. A council member taps the color that they're holding, and sees a staircase from that packet's total to today's. It says who changed what, when and why, and which figures to pencil into their copy.

Once the draft has revenue, a member can follow spending, revenue, or what's left to be raised by taxes. Once the clerk has also given the town's taxable value, the tax rate is shown under those totals.

## Trying it

Start a practice server from this folder. Nothing in a register can be erased, so this gives it a data folder of its own.

    DATA=tmp/practice ADMIN_EMAIL=clerk@example.com ADMIN_PASSWORD=choose-a-password stet run --watch

1. Once it's ready, open http://127.0.0.1:8081 and sign in with that address and password.
2. Press "Load the sample town", and then "Load it". You're now the clerk of Wrenfield, which has issued four packets.
3. Tap Bluebird. The headline says "After 19 changes, what's to be raised by taxes is up by about $3,220".
4. Follow the 19 steps down the page, from Bluebird's $2,452,456.98 to today's $2,455,673.33. In the first, Walt Brandvold cuts Paving by $33,000, because the council asked to put off Orchard Lane. The page ends with the sum:

       Bluebird taxes      $2,452,456.98
       Plus 10 steps up      $111,488.50
       Less 9 steps down     $108,272.15
       Today's taxes       $2,455,673.33

5. Press "Mark up your copy", above the picture, to see what to cross out on a Bluebird printout and what to write in.

To try the app as one of Wrenfield's heads or council members, press Resend beside them on the Town screen, and open their link in a private window. `stet run` prints each link in place of mailing it, and so does a built server with `SMTP=log`.

To start your own town, use another `DATA` folder and press "Open the register". On the Town screen the clerk then adds departments, invites everyone else, gives the taxable value, and can change her own name from "Finance clerk".

`stet test` runs the tests, and `stet prove` the proofs. They need Node 22.15 or later, and the tests that measure the page need Chromium.

## Limits

- The clerk is trusted to invite real people, and not to choose a name that's merely close to someone else's, such as "Hal." or "Hal" with a Cyrillic letter. Letters that only look alike count as different in a line's or a department's name too.
- There's one tax rate, on one taxable value. Only the packets keep its earlier values.
- A rate can't pass about $92 quadrillion per $1,000, which takes over 92,000 of the largest lines on a taxable value of $1. A screen that would show one fails.
- A server holds one year's draft. Next year's, or a real one after the sample town, needs a new data folder.
- The Register's search doesn't find the words "corrected later", though a corrected entry's row shows them.
- During or just after an outage, a notice at the foot of the window can cover a dialog's buttons until it's dismissed.

## What's proved

These five promises matter most to a clerk. They're proved of the server, for every input, starting from an empty register. How the page shows its answers is only tested.

1. **The staircase adds up.** In each of Taxes, Spending and Revenue, a packet's figure plus the steps is today's figure, to the cent.
2. **An issued packet never changes, and nor does an entry.** Neither is ever removed, so a mistake stays in the register beside its correction.
3. **A council member changes nothing in the budget.** Only the clerk or a department's head changes its lines. Only the clerk issues packets, or changes the town, its taxable value, its departments or their heads.
4. **Nobody saves over a line that has changed since their page showed it.** Two saves from screens that show the same figure are never both accepted.
5. **A copy with its markups penciled in is up to date in its lines and figures.** It has today's name and figure on every line, today's subtotals and totals, and today's rate on today's taxable value.

### The rest of what's proved

Every change keeps these true of the saved data:

- **No line or department is ever removed.** A line's figure is always the sum of its entries, and its name and figure are those of its latest entry.
- **A line never changes sides, and an entry on one side never moves the other side's total.**
- **A packet holds the draft as it stood:** every line once, even a $0 one, with its own name, figure, side and department. It has the taxable value of that moment too, though for the sample's packets that's only tested.
- **A correction points to an earlier entry of the same line, and a rename moves no money.**
- **Each entry and packet has its author's account, their name and the time.** The sample's history is the exception, and can only go into an empty register.
- **No two accounts come to have exactly the same name,** and a new entry or packet never has one that another account has signed with. Two names that only look alike aren't covered. Nor are the sample's history, the loading of the sample, or a name that an earlier release let two accounts share.
- **Every new entry's reason has a visible letter or digit.** The sample's reasons are only checked as it loads.

These hold of each thing that someone saves:

- **Adding, revising or renaming a line makes exactly one entry,** with the amount or name and the reason that its author gave, and a new line is on the side that they chose. Every other line, and the rest of the budget, is left alone.
- **Two presses from screens that show the same register issue at most one packet,** which has the date and the note that the clerk gave, and the spending, revenue and taxable value that she saw.
- **A line's change is refused only for a cause:** no right to that line, an old screen, a name that's taken on either side, a name or a reason with nothing to read, a name with a direction control, no change, or a correction of some other line's entry.
- **The clerk's packet is refused only for a cause too, and always for one.** The register or the taxable value has changed since she looked, the draft has no lines, or the meeting has passed or is over a year off.
- **Setting the taxable value changes no line, and makes no entry.**

The server and the page work out the tax rate with the same function:

- **Charged on its taxable value, the rate raises at least spending less revenue. Unless it's $0.00, a cent less wouldn't.** It's never below $0.00. There's a rate when there's both a taxable value and a revenue line, and not otherwise.
- **The server sends today's totals with today's taxable value, and a packet's with its own.**

These hold of what the server sends:

- **On each side, a packet's total is the sum of the lines saved in it,** and today's is the sum of today's lines.
- **No step is left out or sent twice.** Taxes has every entry since the packet, and so does the one view of a town with no revenue. Spending and Revenue each have all of their own side's entries, and no others. A step has the same number in each view.
- **On a staircase, taxes are spending less revenue,** in the packet, after every step and today. Elsewhere the server sends just the two sides' totals, and the page subtracts.
- **Each step has its entry's line, side, author, date, reason and amounts,** and says if it was corrected later. In Taxes, more revenue is a step down. Its running total is the packet's figure plus the steps so far. The register and a line's history list each of their entries once, with the same details.
- **A staircase is in the view that was chosen,** once the draft has a revenue line. It opens on Taxes, or on Spending if its packet has no revenue line.
- **A line is marked up once, only if it differs, and only if a step is about it.** Each markup names the heading that the copy has for its department, or says that it has none.
- **Each subtotal or total that differs from the copy, or is missing from it, is marked up once, and no other is.** The markup has the copy's figure and today's.
- **The rate is marked up just if it or its taxable value differs.** The markup has the copy's and today's. If there's no rate today, the copy's is just crossed out.
- **A printout has its packet's cover and every line, on the right side and under the right department.** The lines add up to their department's subtotal, and those to their side's total.
- **Every packet is offered to tap,** with its own name, color and totals, and its staircase starts from that packet.
- **A packet is called up to date when nothing has changed since, and only then.** That means no new entry, and the same town's name, year and departments' names. If it has a revenue line, it means the same taxable value too.

### Where the proofs stop

- They cover the server, and the function that works out the rate. They don't cover how the page reads what someone types, or how it shows the answer.
- They begin once a request is well formed. An amount that's out of range, or a name, reason or note that's too long, is refused before that.
- They take Stet's store and sign-in on trust, including that changes are made one at a time, and that a refused one saves nothing.
- They say nothing of a call that panics, which saves nothing and gets an error.
- They cover this release's changes. When a new release starts, it checks that the saved entries, lines and packets' totals agree. It doesn't check the lines inside an old packet, so that packet's printout and markups rely on the release that issued it.
- A claim and its code share the helpers that say which names count as the same, which characters are visible letters or digits, which are direction controls, where the sample's history ends, how many days off a meeting is, and which color comes next. Those are only tested.

## What's only tested

The whole page is tested, and none of it is proved. The tests check these things:

- It reads a typed amount correctly, and its figures, lists, wording, rounding and drawing are right.
- It shows one total or three as the draft requires, with the rate under the three. A packet with no revenue prints one.
- It says "left over", and never shows taxes below $0.
- The Spending and Revenue staircases each count the other side's changes.
- Every amount shows whole from 320 pixels up. Sizes are measured in Chromium alone, with the test machine's fonts.
- No name or reason turns around what's beside it.
- The later of two people is asked again, with the new figure in sight.
- It doesn't say that a change wasn't saved when it was.

These things about the server are only tested too:

- A revision is saved once through a lost reply, a crash or a failing disk, and presses at once get the right answers from the whole server.
- Only a well-formed taxable value is accepted, and it's saved as it was typed. The later of two at once is refused, and a value outlasts a change to the town's name.
- The packets and the markups come in the right order, and the markups have the right headings over them.
- A staircase marks the later packets in the right places, and lists the right changes to the headings and the taxable value.
- The Budget screen has the right departments and subtotals. Only the picking of each department's lines is proved.
- Two departments can't share a name. Capitals, extra spaces, blank Braille cells and the characters that Unicode calls ignorable make no difference to any name.
- A person is refused a name that differs from a taken one only in those ways, and isn't refused a free one. A clerk who is added at startup gets a free name, and so do the sample's people.
- Invitations, roles and disabled accounts work as NOTES.md says.
- The sample has the right figures.
- An earlier release's data still works, with its shared, unseen or turned-around names and its lack of revenue or a taxable value.
- Visitors see nothing, and only the clerk sees email addresses. No table is private, since everyone who is signed in may read the whole budget.

Two more rules are checked on every call. Every new name has a visible letter or digit and no direction control, and only the clerk changes someone's name.

## Finding your way

- NOTES.md has the rules in a user's words, and AGENTS.md says what to keep to when you change the code.
- src/ is the server. Start with state.stet for the data, and ledger.stet for how it grows. What always holds is in rules.stet, balance.stet, history.stet and authors.stet, and races.stet has the proofs about two presses at once.
- Also in src/, staircase.stet works out the steps, markups.stet what to pencil in, and unrecorded.stet what has changed without an entry. access.stet says who may revise what, and new_text.stet which names and reasons are refused.
- site/ is the page, which starts in site/src/app.stet. Its unanswered.stet keeps track of saves whose answers never came.
- share/ has the money, the three totals, the tax rate, the colors and the direction of text, which the server and the page both use.
- The tests are in the .tests files, and src/testing has the town and the helpers that they share. src/testing/old has what each earlier release saved.
- The page uses Stet's look, dialogs, tabs, toasts, icons and data tables. The budget, a printed packet and the people are lists and not data tables, since they're read in one fixed order. The markups have heading rows of their own and aren't a GroupedTable, which would need one scrolling box in place of their pages. Taxes, Spending and Revenue are the look's segmented buttons and not tabs, since they change the headline too, and have tabs under them. A head's departments are checkboxes and not a MultiSelect, since a town has only a few. The staircase and the big numerals are drawn by hand, as Stet has no part for them.

## Putting it online
Stet's pages are experimental. After changing a saved type, run `stet accept`. Data from before there was revenue or a tax rate opens with the same figures, and a line that was saved with no side is spending. Back it up first, since an earlier release refuses it once it has something newer, such as a taxable value.

For a hosting service, run `stet release --verify --target x86_64-linux-gnu` and then `stet deploy docker`, which adds a Dockerfile and out/backup. Ship everything in out/, and give it these settings. `stet doc DEPLOY BACKUPS` has the rest.
- HOST=0.0.0.0 serves other machines, and PORT is 8080 by default. HOSTS lists the names that people call it by, separated by commas, such as notes.example.com or a router's nas.lan or nas.fritz.box. The server refuses any other, apart from an address or a local name such as localhost.
- STET_BEHIND_PROXY=https says that a proxy in front of it handles TLS. With no proxy, as on a local network, set it to `none`. Passwords and cookies then travel unencrypted.
- DATA is the folder that it saves in, which has to be on a disk that lasts. After the first start, set DATA_THERE=1, so that it won't start empty if that disk is missing. Back it up with `out/backup --from FOLDER --to NEW_FOLDER`, and never with cp.
- ADMIN_EMAIL and ADMIN_PASSWORD add the first clerk. Use an address that's yours, since its mail can reset the password. If no clerk can sign in, a new address adds another. Any clerk can demote or disable the others.
- SMTP is the mail relay's HOST:PORT, and SMTP_LOGIN is user:password@HOST if it needs a login. MAIL_FROM is the sender's address, and SITE_URL is where a mail's links lead.
