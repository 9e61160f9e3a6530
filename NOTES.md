# Notes

## Open questions
- **May the clerk revise a line?** The brief only names department heads. We let her, under her own name, since it's her register and a department may have no head.
- **Is there revenue?** The brief speaks of one total, so every line is spending, and none is below $0.
- **What happens next year?** A server holds one draft budget, and nothing in it can be erased. So next year's draft, or a real one after the sample town, needs a new data folder.
- **Is the clerk trusted with names?** She can rename herself "Hal", revise a line and change back, and the council reads that Hal did it. The entry has her account, but no screen shows that. Each step could show its author's role, and changes of name could be listed for all to see.
- **Should a new heading be a step?** A new name for the town or a department, or a new year, is shown to members with no author, date or reason. Making it an entry would add those.
- **Should the server refuse to start if an old packet's lines don't add up?** Only a faulty release could save one, and it's then printed as it is. We don't check, since a packet can't be mended, and the whole register would stay shut.

## Rules that must always hold
Who may see and do what:
- A visitor sees nothing of the budget, and nobody gets an account unless the clerk invites them.
- Everyone who is signed in can read the whole draft, every entry and every packet. Only the clerk sees email addresses.
- A council member can only read.
- A department head can add and revise lines in their own departments, and no others.
- The clerk can revise any line. Only she sets up the town and its departments, says who heads them, and issues packets.

The register:
- A packet's total plus the steps since it equals today's total, to the cent.
- No figure changes without an entry, and every entry has a reason.
- An entry records who really made it, and when, and shows the name that the clerk had set for them. The sample town's history is the one exception: it's made up, the page says so, and it can only go into an empty register.
- No entry is ever changed or removed. A mistake is fixed by a new entry, and the old one stays visible. A correction points to an earlier entry of the same line.
- An entry changes one line and no other. A rename is an entry too, and moves no money.
- A packet shows the draft as it stood when it was issued, and never changes. Two presses at once issue one packet.
- A copy with its markups penciled in has today's name and figure on every line.
- Nobody overwrites a figure that they haven't seen. If two people revise a line at once, the later one is shown the new figure and asked again.

## Other rules that a user would notice
- A line holds from $0 to $999,999,999.99. It's never deleted or moved, so one that's dropped is revised to $0.
- Renaming a line is an entry too, with a reason, and shows as a step of $0. Renaming a department isn't: entries show its present name, packets keep the old one, and markups show both. A department is never removed.
- A packet is up to date only if there has been no entry since, and its town's name, year and departments' names are today's. Its staircase lists any of those that differ, with no author or date.
- A revision has to change the amount. A correction needn't, since the mistake may have been in the reason.
- A department can have several heads, and a head several departments. Someone who is disabled, or given another role, loses their departments, and a disabled account can't be edited.
- An address can't be invited twice. The clerk edits the first invitation, or resends its link.
- Two departments can't share a name, and nor can two lines in one department, whatever their capitals, extra spaces or unseen characters. Renaming a line has to make a difference that shows.
- An entry or a packet keeps the name that its author had then.
- Packets take ten colors in turn, and the eleventh is "Tangerine 2".
- A packet is for a meeting that hasn't passed, and is at most a year away. It needs at least one line, and isn't issued if the register has changed since the clerk looked.
- A big figure is rounded to three digits, and the labels on the drawn stairs are rounded too. Every list and sum is exact.
- Dates are shown in the reader's time zone.
