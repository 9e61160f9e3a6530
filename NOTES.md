# Notes

## Open questions
- **May the clerk revise a line?** The brief only names department heads. We let her, under her own name, since it's her register and a department may have no head.
- **Is there revenue?** The brief speaks of one total, so every line is spending, and none is below $0.
- **What happens next year?** A server holds one draft budget, and nothing in it can be erased. So next year's draft, or a real one after the sample town, needs a new data folder.

## Rules that must always hold
Who may see and do what:
- A visitor sees nothing of the budget, and nobody gets an account unless the clerk invites them.
- Everyone who is signed in can read the whole draft, every entry and every packet. Only the clerk sees email addresses.
- A council member can only read.
- A department head can add and revise lines in their own departments, and no others.
- The clerk can revise any line. Only she sets up the town and its departments, says who heads them, and issues packets.

The register:
- A packet's total plus the steps since it equals today's total, to the cent.
- No figure changes without an entry, and every entry has a reason.
- An entry says who really made it, and when. The sample town's history is the one exception: it's made up, the page says so, and it can only go into an empty register.
- No entry is ever changed or removed. A mistake is fixed by a new entry, and the old one stays visible.
- A packet shows the draft as it stood when it was issued, and never changes.
- Nobody overwrites a figure that they haven't seen. If two people revise a line at once, the later one is shown the new figure and asked again.
