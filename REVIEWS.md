# Reviews

## 2027-01-09, at d894b3b

I found four small bugs. None loses data, lets anyone change what isn't theirs, or makes money add up wrong.

### What I tried

- **On the built server:** a visitor, a head and a council member at the clerk's routes; a repeated save; eight taxable values at once, and eight packets; two clerks disabling each other; a kill and a restart; and data saved by an earlier release.
- **At size:** 1,500 lines, 6,500 entries and 26 packets. Every staircase added up in all three views. The longest took 4 seconds to draw in Chromium, and the other screens under half a second.
- **On the page, in scenes:** lost replies, outages, reloads and closed tabs; two people on one line; taxes a cent either side of $0; odd amounts, values, names, dates and addresses; expired invitations; sorted markups; and widths from 320 pixels up. I also printed a packet from Chromium in dark mode.

### Bugs, worst first

The first three start from `play_before_packets`, in src/revenue.tests, where Hal's Salt is $10,000.

1. **After an outage, Hal is told that a revision which was saved wasn't, and to try again.**
   - Input: at /lines/1, Hal revises Salt to 9000. The server saves it, but the connection drops before the reply (`:lost_reply(1)`, Save, `:offline`). A minute later he presses Cancel and Revise, types the same again, and presses Save. After another minute the network comes back.
   - Right answer: he's told only that it was saved, or may have been. NOTES.md: "The page never tells someone that their change wasn't saved when it was."
   - What it did: Salt is $9,000, by one entry. The page shows "The change that this page was checking on was saved after all", and under that, "That wasn't saved, because the server can't be reached. Please try again." Both were still there ten minutes later. If the network is back within 20 seconds of the second press, the wording is right.

2. **So is he if he closes the tab, and comes back.**
   - Input: with `:lost_reply(test_server.every_time)`, Hal revises Salt to 9000, and is told that it may or may not have been saved. He presses Cancel and Revise, types the same again, presses Save, and closes the tab. Once the network is good, he opens /lines/1 in a new tab of the same browser.
   - Right answer: "Your earlier try may have been saved", which is what a reload gives. NOTES.md promises that wording only in the same tab, but the rule in bug 1 has no such limit.
   - What it did: "Your last change wasn't saved before you left." Salt is $9,000, by his entry. A rename does the same.

3. **Unseen characters can still put a line in twice, or turn a figure around.** It takes someone who means to.
   - Input: add "Salt\u{2800}" (a blank Braille cell) or "\u{202e}tlaS\u{202c}" (which is drawn as "Salt") to Roads. Or, as Hal, rename Salt to "Grit\u{202e}", revise it to 91000, and rename it "Grit mix".
   - Right answer: both new lines are refused, since NOTES.md says that two lines in a department can't share a name, whatever their "unseen characters". The rename's entry ends "It's still $91,000."
   - What it did: it added each line. The rename's entry, which can never be changed, is drawn as `This used to be called “Grit.000,19$ llits s'tI .”`.

4. **A department's unchanged name is refused as taken.**
   - Input: with the release before 6524d10, add the departments "Public Works" and "Public  Works" (two spaces). Open that data with today's release. On the Town screen, press Rename beside the first, and then Save.
   - Right answer: it's accepted. NOTES.md: "An edit that leaves a name exactly as it was is never refused as taken by someone else."
   - What it did: "There's already a department with that name."

### For the owner to decide

- **The clerk can still make an entry that reads as Hal's.** README.md trusts her not to pick a close name. But she may call herself "\u{202e}laH\u{202c}", and her revision's byline is then drawn just as his is: "Hal · Roads". "Hal\u{2800}", and "Hal" with a Cyrillic letter, are accepted too. Readers see nothing else that tells the two apart.
- **A fully penciled copy can have a rate that raises too little on the value printed beside it.** Issue Tangerine at $2,600,000, revise Salt to $12,000, and change the value to $3,080,000. The rate is still $4.14, so neither it nor the value is among the markups, which say "Only these differ from your copy." The copy then has $12,749.50 to raise at $4.14 on $2,600,000, which raises $10,764. The new value is only in a card above the tabs. Should it be a markup too?

## 2027-01-09, a second review, at 18ced48

I looked where the first review didn't, and found three bugs, all in what the page shows. None loses data, lets anyone change what isn't theirs, or makes the saved figures wrong. The code hasn't changed since the first review, so I didn't try its four bugs again.

### What I tried

- **In Chromium, on the built server:** short screens and tablets; printing the markups; HTML and control characters in names and reasons, on pages that the server draws; Back after signing out; the register's search; and other languages and time zones.
- **The data folder:** a log that's cut short, emptied, damaged or missing; a folder reached through a link; a second server on the same folder; and an `ADMIN_EMAIL` that's new, a member's or an invitee's. No entry was lost without warning.
- **In scenes:** a double click on Save after a clash; changes while the clerk confirms a packet; two edits of one person; a department taken away, or a session ending, with a form open; a staircase left open through an outage, a restart or a night; lost replies to passwords, Disable and Withdraw; a retry days later; a full or failing disk; and a second page of markups.

### Bugs, worst first

Each starts from a newly loaded sample. The sizes are with the font DejaVu Sans, and another font moves them.

1. **On a small phone, the later of two people is asked again without being shown the new figure.**
   - Input: in a window of 360 by 640, Walt opens /lines/1, presses Revise, and types 400000 and a reason. While his Save is on its way, the clerk revises the line to 430000, with the reason "The new contract was signed last night."
   - Right answer: he sees $430,000 when he's asked. SPEC.md: "the later one is shown the new figure and asked again". NOTES.md: "Nobody overwrites a figure that they haven't seen."
   - What it did: the dialog scrolled down to "Yours hasn't been saved. Do you still want it? If so, press Save again." The new figure, and the sentence that someone had changed the line, were off the top. All that showed of her change was the end of her reason, and "That's $30,000 less than now." It reads as a save that merely failed. He pressed Save, and replaced a figure that had never been on his screen.
   - In scenes, with a one-line reason from the sample, it was also out of sight at 375 by 553 and 844 by 340, and partly so at 390 by 664. It showed at 390 by 844.

2. **On an upright tablet, amounts lose their last digits, and read as other amounts.**
   - Input: in a window 810 pixels wide, open Tangerine's "Mark up your copy", and then the Register.
   - Right answer: each amount is whole, as it is at 768 and at 1,024. NOTES.md: "Every list and sum is exact."
   - What it did: the last column is cut off at the card's edge. Paving's −$33,000 reads "−$33", and the salt's +$12,450 reads "+$12". In the Register, Roof grant's +$14,800 reads "+$1". The table does scroll sideways, but where scroll bars are hidden, as on a tablet, the cut is the only sign of that. "Write in" is whole.
   - The markups overflow from 770 to 856 pixels, and the Register to 874. In the narrower Liberation Sans, it's to 796 and 816.

3. **The Register's search doesn't find the entries that it says were corrected.**
   - Input: search for "corrected later", and then for "corrected".
   - Right answer: both find Turnout gear's mistaken $62,100, whose row says "This was corrected later." The sentence just before that one can be searched for.
   - What it did: the first found nothing. The second found the correction, and not the mistake.

### For the owner to decide

- **A stranger who knows an invited address can end its link.** Ten minutes or more after the invitation, they enter it under "Forgot your password?". The first link then says "This link has been used or has expired", though its mail promised a week. A new link is mailed to the same address, and works, so nobody is locked out.
