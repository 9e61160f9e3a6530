# Notes

## Open questions
There are none.

## Rules that must always hold
Who may see and do what:
- A visitor sees nothing of the budget, and nobody gets an account unless the clerk invites them.
- Everyone who is signed in can read the whole draft, every entry and every packet. Only the clerk sees email addresses.
- A council member can only read.
- A department head can add and revise lines in their own departments, and no others.
- The clerk can revise any line, under her own name. Only she sets up the town and its departments, says who heads them, sets the taxable value, and issues packets.

The register:
- In each of Taxes, Spending and Revenue, a packet's figure plus the steps shown equals today's figure, to the cent.
- What's to be raised by taxes is always spending less revenue: today, in every packet and after every step.
- The rate shown, charged on the taxable value shown, raises at least the taxes shown. Unless it's $0.00, a cent less wouldn't.
- A line never changes sides, and an entry on one side never moves the other side's total.
- No figure in the budget changes without an entry, and every new entry has a reason that can be seen.
- An entry says who really made it, and when. The sample town's history is the one exception: it's made up, the page says so, and it can only go into an empty register.
- A name on a new entry or packet is never one that another account has signed with. The sample's history, and names already shared, are the only exceptions.
- No entry is ever changed or removed. A mistake is fixed by a new entry, and the old one stays visible. A correction points to an earlier entry of the same line.
- An entry changes one line and no other. A rename is an entry too, and moves no money.
- A packet shows the draft and the taxable value as they stood when it was issued, and never changes. Two presses at once issue one packet.
- A copy with its markups penciled in has today's name and figure on every line, today's subtotals and totals, and today's rate on today's taxable value.
- Nobody overwrites a figure that they haven't seen. If two people revise a line at once, the later one is shown the new figure and asked again.
- Nobody is asked to replace a figure that isn't in sight. In a revision, a correction or a rename, the question, the new figure and who made it show together with no scrolling, in windows as small as 320 by 568 and 844 by 340.
- An amount is never cut off or drawn backwards. At any width from 320 pixels up, every digit shows, with no sideways scrolling. No name or reason, old or new, turns around the words or figures beside it.
- The page never tells someone that their change wasn't saved when it was.

## Other rules that a user would notice
- A line holds from $0 to $999,999,999.99. It's never deleted or moved, so one that's dropped, or is on the wrong side, is revised to $0.
- Whoever adds a line says whether it's spending, the default, or revenue. A line that was saved before there was revenue is spending. Wherever a revenue line or its entry is shown, words say that it's revenue.
- Once the draft has a revenue line, even of $0, the home screen, the Budget screen and the form that issues a packet give Spending, Revenue and "To be raised by taxes", which is the big figure. Until then they give one total.
- A department has a subtotal for each side on which it has lines, and they're never netted. Until the draft has revenue, one with no lines shows $0.
- If revenue exceeds spending, the page says how much is "left over", and never shows a negative tax total. At exactly $0, nothing is left over.
- A packet with a revenue line has the three totals on its cover and at its end, and lists spending by department and then revenue by department. The list of packets gives its taxes. Any other packet prints one total.
- The taxable value is whole dollars from $1 to $999,999,999,999, typed with or without the dollar sign and commas, and never with cents. It starts out blank, and saving it blank clears it. Changing it makes no entry and no step.
- With a taxable value and a revenue line, the tax rate is under the three totals, wherever they are. It's taxes times 1,000 over the taxable value, rounded up to the cent, and $0.00 if there's nothing to raise. The big figure, the steps and the picture stay in dollars.
- Once the draft has a revenue line, a staircase shows Taxes, Spending or Revenue. Taxes has every entry, and more revenue is a step down. The others have their own side's entries, and count the other side's. A step has the same number in all three.
- A staircase opens on Taxes. If its packet has no revenue line, it opens on Spending, counts that packet's revenue as $0, and says in every view that the copy listed none.
- If money is left over in the packet or today, the Taxes headline gives today's figure and not the difference, since taxes haven't moved by that much.
- The markups follow the printout's order, and give each line, subtotal and total that differs from the copy or is missing from it, and no others. A copy's one "Total" is its spending, so Revenue and taxes are missing from it.
- The rate's markup comes last, whenever the rate or the taxable value that it's on differs from the copy's, and gives that value. If only the value differs, it says "No change" and gives both values. If the value has been cleared, the copy's rate is crossed out, with none to write in. With no rate on the copy or today, there's no row.
- A subtotal's markup comes before its lines. A heading marks where each department's rows begin on each side, and where the totals do, unless the member has sorted the markups by a column.
- A newly loaded sample has revenue, and a taxable value of $186,400,000, which its packets have too. Data that's already saved gains neither.
- Renaming a line is an entry too, with a reason, and shows as a step of $0. Renaming a department isn't: entries show its present name, packets keep the old one, and markups show both. A department is never removed.
- A packet is up to date only if there has been no entry since, on either side, and its town's name, year and departments' names are today's. If it has a revenue line, its taxable value, or its lack of one, has to be today's too. Its staircase lists any of those that differ, with no author or date. They aren't steps, since only the clerk makes one and it moves no money.
- A revision has to change the amount. A correction needn't, since the mistake may have been in the reason.
- A department can have several heads, and a head several departments. Someone who is disabled, or given another role, loses their departments, and a disabled account can't be edited.
- An address can't be invited twice. The clerk edits the first invitation, or resends its link. "Forgot your password?" replaces that link too, with one that's mailed to the same address.
- Two departments can't share a name, and nor can two lines in one department, whatever their sides, capitals, extra spaces or unseen characters. A blank Braille cell, U+2800, counts as a space. Renaming a line has to make a difference that shows.
- An entry or a packet keeps the name that its author had then.
- A person's name is taken if another account has it, even an invited or disabled one, or has made an entry or issued a packet under it. Names compare as line names do. An invitation or a change to a taken name is refused, with advice to add an initial. A withdrawn invitation frees its name, and people may go back to their own earlier names, but never to one that another account has signed with.
- The sample's history holds no names, so one that's only on its made-up entries or packets is free.
- A clerk who is added at startup is "Finance clerk", or else the first free one of "Finance clerk 2", "Finance clerk 3" and so on. One of the sample's people whose name is taken is numbered in the same way.
- A reason, and the name of a line, department, person or town, needs a visible letter or digit, in any script. What's already saved without one is still shown, and such a line can be revised and renamed.
- A new or changed name of a line, department, person or town is refused if it has a direction control, U+202A to U+202E or U+2066 to U+2069, with advice to type it afresh. One that's already saved still works. Names, reasons and notes are drawn without those characters, so an old "laH" that they made look like "Hal" reads "laH".
- An edit that leaves a name exactly as it was is never refused as taken by someone else, as having nothing to read, or for a direction control.
- Once a save has gone unanswered, a press that clashes or can't get through says that the earlier try may have been saved. That lasts in that browser until a save of the same thing goes through. If the town, taxable value, department or person that's being edited has changed meanwhile, the form starts afresh, and the page quotes what was typed.
- Packets take ten colors in turn, and the eleventh is "Tangerine 2".
- A packet is for a meeting that hasn't passed, and is at most a year away. It needs at least one line, and isn't issued if the register or the taxable value has changed since the clerk looked.
- A big figure is rounded to three digits, and the labels on the drawn stairs are rounded too. Every list and sum is exact.
- The markups and the Register are cards until the window has room for their columns, at about 900 pixels. A long amount is set smaller or takes a line to itself, and is only broken if that isn't enough.
- Dates are shown in the reader's time zone.
