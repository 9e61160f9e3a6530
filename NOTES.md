# Notes

## Rules that must always hold
Who may see and do what:
- A visitor sees nothing of the budget, and nobody gets an account unless the clerk invites them.
- Everyone who is signed in can read the whole draft, every entry and every packet. Only the clerk sees email addresses.
- A council member can only read.
- A department head can add and revise lines in their own departments, and no others.
- The clerk can revise any line, under her own name. Only she sets up the town and its departments, says who heads them, sets the taxable value, and issues packets.

The register:
- In each of Taxes, Spending and Revenue, a packet's figure plus the steps shown equals today's figure, to the cent. What's to be raised by taxes is always spending less revenue: today, in every packet and after every step.
- The rate shown, charged on the taxable value shown, raises at least the taxes shown. Unless it's $0.00, a cent less wouldn't.
- No figure in the budget changes without an entry, except the taxable value, and so the rate. Every new entry has a reason that can be seen.
- An entry changes one line and no other, and never moves the other side's total. A line never changes sides. A line's rename is an entry too, and moves no money.
- No entry is ever changed or removed. A mistake is fixed by a new entry, and the old one stays visible. A correction points to an earlier entry of the same line.
- An entry or a packet says who really made it and when, under the name that they had then, which is never one that another account has signed with. Names that were already shared are excepted. So is the sample town's history: it's made up, the page says so, and it can only go into an empty register.
- A packet shows the draft and the taxable value as they stood when it was issued, and never changes. Two presses at once issue one packet.
- A copy with its markups penciled in has today's name and figure on every line, today's subtotals and totals, and today's rate on today's taxable value.

The page:
- Nobody overwrites a figure that they haven't seen. If two people revise, correct or rename a line at once, the later one is asked again. The question, the new figure and who made it show together with no scrolling, in windows as small as 320 by 568 and 844 by 340.
- An amount is never cut off or drawn backwards. At any width from 320 pixels up, every digit shows, with no sideways scrolling. No name or reason, old or new, turns around the words or figures beside it.
- The page never tells someone that their change wasn't saved when it was.

## Other rules that a user would notice
Lines and departments:
- A line holds from $0 to $999,999,999.99. It's never deleted or moved, so one that's dropped, or is on the wrong side, is revised to $0.
- A line is spending unless whoever adds it says that it's revenue. Wherever a revenue line or its entry is shown, words say that it's revenue.
- A rename has to make a difference that shows, and a revision has to change the amount. A correction may leave the amount alone, since the mistake may have been in the reason.
- Renaming a department makes no entry. Entries show its present name, packets keep the old one, and markups show both.
- A department has a subtotal for each side on which it has lines, and they're never netted. Until the draft has revenue, one with no lines shows $0.

Totals and the rate:
- A draft or a packet has one total until it has a revenue line, even of $0. Then it has Spending, Revenue and "To be raised by taxes", which is the big figure, with any tax rate under them. They're on the home screen, the Budget screen and the form that issues a packet, and on a packet's cover and at its end. The list of packets gives just the taxes.
- If revenue exceeds spending, the page says how much is "left over", and never shows a negative tax total. At exactly $0, nothing is left over.
- The taxable value is whole dollars from $1 to $999,999,999,999, typed with or without the dollar sign and commas, and never with cents. It starts out blank, and saving it blank clears it. The rate is per $1,000 of it. The sample's is $186,400,000.
- A big figure is rounded to three digits, and the labels on the drawn stairs are rounded too. Every list and sum is exact.

Packets, staircases and markups:
- Packets take ten colors in turn, and the eleventh is "Tangerine 2". A packet lists spending by department, and then revenue by department.
- The Spending and Revenue staircases each count the other side's changes. If a packet has no revenue line and the draft has, every view says that the copy listed none, and counts its revenue as $0.
- If money is left over in the packet or today, the Taxes headline gives today's figure and not the difference, since taxes haven't moved by that much.
- A staircase also lists what has put its packet out of date without an entry: new headings, which are the town's name, the year and departments' names, and then the taxable value. They have no author or date, and aren't steps.
- The markups follow the printout's order, with a subtotal before its lines and the rate last. A heading marks where each department's rows begin on each side, and where the totals do, unless the member has sorted them by a column. A copy's one "Total" is its spending, so Revenue and taxes are missing from it. The rate's row gives the taxable value that it's on, and if only that differs, it says "No change" and gives both values.

Names and reasons:
- A new reason, or a new name of a line, department, person or town, needs a visible letter or digit, in any script. A new name is also refused if it has a direction control, U+202A to U+202E or U+2066 to U+2069, with advice to type it afresh.
- Two departments can't share a name, and nor can two people, or two lines in one department, whatever their sides. Capitals, extra spaces and unseen characters make no difference, and a blank Braille cell, U+2800, counts as a space.
- A person's name is taken if another account has it, even an invited or disabled one, or has made an entry or issued a packet under it. The sample's history doesn't count. A taken name is refused, with advice to add an initial. A withdrawn invitation frees its name, and people may go back to an earlier name of their own unless it's taken.
- A clerk who is added at startup is "Finance clerk", or else the first free one of "Finance clerk 2", "Finance clerk 3" and so on. One of the sample's people whose name is taken is numbered in the same way.
- A name or a reason that's already saved works even if it breaks these rules, and an edit that leaves a name exactly as it was is never refused for them. Names, reasons and notes are drawn without direction controls, so an old "laH" that they made look like "Hal" reads "laH".

People:
- A department can have several heads, and a head several departments. Someone who is disabled, or given another role, loses their departments, and a disabled account can't be edited.
- An address can't be invited twice. The clerk edits the first invitation, or resends its link. "Forgot your password?" replaces that link too, with one that's mailed to the same address.

On any screen:
- Once a save has gone unanswered, a press that clashes or can't get through says that the earlier try may have been saved. That lasts in that browser until a save of the same thing goes through. If the town, taxable value, department or person that's being edited has changed meanwhile, the form starts afresh, and the page quotes what was typed.
- The markups and the Register are cards until the window has room for their columns, at about 900 pixels. A long amount is set smaller or takes a line to itself, and is only broken if that isn't enough.
- Dates are shown in the reader's time zone.
