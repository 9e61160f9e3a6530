# Reviews

## 2027-01-09, at d894b3b

I found four small bugs. None loses data, lets anyone change what isn't theirs, or makes money add up wrong.

### What I tried

- **On the built server:** a visitor, a head and a council member at the clerk's routes; a repeated save; eight taxable values at once, and eight packets; two clerks disabling each other; a kill and a restart; and data saved by an earlier release.
- **At size:** 1,500 lines, 6,500 entries and 26 packets. Every staircase added up in all three views. The longest took 4 seconds to draw in Chromium, and the other screens under half a second.
- **On the page, in scenes:** lost replies, outages, reloads and closed tabs; two people on one line; taxes a cent either side of $0; odd amounts, values, names, dates and addresses; expired invitations; sorted markups; and widths from 320 pixels up. I also printed a packet from Chromium in dark mode.

### Bugs, worst first

The first three start from `play_before_packets`, in src/revenue.tests, where Hal's Salt is $10,000.

1. **After an outage, Hal is told that a revision which was saved wasn't, and to try again.**
   - Input: at /lines/1, Hal revises Salt to 9000. The server saves it, but the connection drops before the reply (`:lost_reply(1)`, Save, `:offline`). A minute later he presses Cancel and Revise, types the same again, and presses Save. After another minute the network comes back.
   - Right answer: he's told only that it was saved, or may have been. NOTES.md: "The page never tells someone that their change wasn't saved when it was."
   - What it did: Salt is $9,000, by one entry. The page shows "The change that this page was checking on was saved after all", and under that, "That wasn't saved, because the server can't be reached. Please try again." Both were still there ten minutes later. If the network is back within 20 seconds of the second press, the wording is right.

2. **So is he if he closes the tab, and comes back.**
   - Input: with `:lost_reply(test_server.every_time)`, Hal revises Salt to 9000, and is told that it may or may not have been saved. He presses Cancel and Revise, types the same again, presses Save, and closes the tab. Once the network is good, he opens /lines/1 in a new tab of the same browser.
   - Right answer: "Your earlier try may have been saved", which is what a reload gives. NOTES.md promises that wording only in the same tab, but the rule in bug 1 has no such limit.
   - What it did: "Your last change wasn't saved before you left." Salt is $9,000, by his entry. A rename does the same.

3. **Unseen characters can still put a line in twice, or turn a figure around.** It takes someone who means to.
   - Input: add "Salt\u{2800}" (a blank Braille cell) or "\u{202e}tlaS\u{202c}" (which is drawn as "Salt") to Roads. Or, as Hal, rename Salt to "Grit\u{202e}", revise it to 91000, and rename it "Grit mix".
   - Right answer: both new lines are refused, since NOTES.md says that two lines in a department can't share a name, whatever their "unseen characters". The rename's entry ends "It's still $91,000."
   - What it did: it added each line. The rename's entry, which can never be changed, is drawn as `This used to be called “Grit.000,19$ llits s'tI .”`.

4. **A department's unchanged name is refused as taken.**
   - Input: with the release before 6524d10, add the departments "Public Works" and "Public  Works" (two spaces). Open that data with today's release. On the Town screen, press Rename beside the first, and then Save.
   - Right answer: it's accepted. NOTES.md: "An edit that leaves a name exactly as it was is never refused as taken by someone else."
   - What it did: "There's already a department with that name."

### For the owner to decide

- **The clerk can still make an entry that reads as Hal's.** README.md trusts her not to pick a close name. But she may call herself "\u{202e}laH\u{202c}", and her revision's byline is then drawn just as his is: "Hal · Roads". "Hal\u{2800}", and "Hal" with a Cyrillic letter, are accepted too. Readers see nothing else that tells the two apart.
- **A fully penciled copy can have a rate that raises too little on the value printed beside it.** Issue Tangerine at $2,600,000, revise Salt to $12,000, and change the value to $3,080,000. The rate is still $4.14, so neither it nor the value is among the markups, which say "Only these differ from your copy." The copy then has $12,749.50 to raise at $4.14 on $2,600,000, which raises $10,764. The new value is only in a card above the tabs. Should it be a markup too?
