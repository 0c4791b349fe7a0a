# Reviews

## 2027-01-08, of bb689b3
Four bugs were found, and none has been mended. No try granted the same length of a listing twice, or showed a request or a need to an outsider.

### What was tried
- **The built server:** strangers, repeated calls, two agreements and a cancellation at once, 80 requests at once against the limit of 50, a kill and restart, invitations over existing accounts, odd text, the largest input (test/large_board.py), and data saved by the release at 095b454.
- **Mail:** a relay that refuses, defers or hangs on one address among good ones, long outages, and a start with a wrong setting.
- **The page:** sizes such as "1,200", "600,5" and "600.555" in English and German, bad addresses, double clicks, lost replies, Back, dialogs left open while a bar changed, marks after a restart, sorting and searching the board, and pictures at a phone's width.
- **The proofs:** four deliberate slips in a scratch copy, which all passed `stet prove`. They were a bar saved longer than it was entered, a saw saved narrower, met needs left out of the limit of 30, and a need's second request for one bar. README.md now says that those are only tested.

### Bugs, worst first
**1. One start with a wrong mail setting loses the warning about wrong steel for good.**
- Input: Mia collects a piece of Kay's bar 1. The server is restarted with MAIL_FROM empty, Kay retires the bar, and it's restarted with the setting put right. Or Kay retires it while the relay is down, and the restart with the wrong setting comes while that mail is held up.
- Right: Mia gets "Check the piece of bar 1 that you collected…" once mail works. NOTES.md says that each asker is mailed, and the piece may be in a mill by now.
- Seen: she never gets it, either way, although she does if the setting is never wrong. Retiring succeeds as usual. The log says only that nobody can join, be invited or reset a password, and not that mail was thrown away. A notice of a staff change that was made in the same run did arrive.

**2. A shop can take another's name by adding a hidden character.**
- Input: North Mill exists. Someone else sets up "North Mill" followed by U+FFFC, or with U+FFF9 after "North". Or Mill 12 exists, and they set up "Mill " followed by U+200F, "2", U+200F, U+200A, U+200F and "1".
- Right: each is refused, as U+200B is. NOTES.md says that no shop can take another's name, even with hidden characters. These use no other alphabet.
- Seen: each is accepted. In Chromium, "Join your shop" then lists "North Mill" three times and "Mill 12" twice, with the same town and nothing to tell them apart.

**3. "See other bars" leaves out the shaft's own grade.**
- Input: the board has bar 1, EN8 Ø90 × 1,000, bar 2, AISI 1045 Ø80 × 700, and bar 4, EN8 Ø80 × 800. Mia searches for EN8 Ø75 × 600 with AISI 1045 as another grade, and gets all three. She asks for bar 2, without a need, and presses "See other bars" on that request.
- Right: bars 4 and 1, which are the other bars for her shaft, or else word that only one grade is being searched. NOTES.md hides her first choice from the supplier, and not from her.
- Seen: "1 bar will do. You need AISI 1045", with only the bar that she has asked for. So it looks as if there's no other.

**4. The board's search doesn't find a size as the board writes it.**
- Input: on that board, type "Ø80" or "80 mm" in Search.
- Right: the bars whose rows read "Ø80 mm".
- Seen: "No results". A bare number, as in "en8 80", works.

### For the owner to decide
Each of these was seen, and may be deliberate.
- **Should a mark count other shops' requests?** South and East Mill each ask for 610 mm of a 1,000 mm bar. Each sees "1 waiting, 610 mm" with no warning, and only North Mill sees "not enough for all". So the lost day that the ticket describes still happens between mills. This is the open question in NOTES.md.
- **Should the warning about a collected piece be tried until it's sent,** as staff notices are? It arrived after the relay was down for 70 hours, and not after 80. Neither NOTES.md nor README.md says that mail is given up.
- **Should a shop be mailed when its piece is called off and the asker has gone?** Mia's piece is agreed, she's removed from South Mill, and Kay calls it off. The need is open again, but nobody is mailed, so the mill may go on counting on that piece.
- **Should a slip in a correction be undoable?** Kay corrects a cut bar from 387 mm to 38, meaning 380. She's then refused with "Agreed cuts leave 38 mm of this bar", although they leave 387. To offer the rest she has to list one real bar twice, which the app can't detect.
- **Should retiring reach a called-off piece that was listed anew?** The app advises listing it. Its new asker's piece stays agreed, with no warning, when the first bar is retired as wrongly described.
- **Should a search say that its shaft is already a need?** A request made outside the need isn't withdrawn when the need is met, so two bars were cut for one shaft.
- **Should new shops be approved?** Any new account can set one up and read the board. "North Mill" with a Cyrillic o was accepted, and a second address, such as z+2@ beside z@, got another 50 requests.
- **Should the times of cuts be rounded?** A need's withdrawn request and the winning bar's cut are sent with the same time, to the millisecond. So a supplier who reads the replies can tell who else was asked, which is more than a hint.
