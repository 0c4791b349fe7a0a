# Reviews

## 2027-01-08, a second look, of b620378
Five more bugs were found, and none has been mended. Nor have the four in the review below. No try granted the same metal twice, or let anyone do what their job doesn't allow.

### What was tried
- **Running it:** README.md's steps for putting it online, a data file that's cut short, DATA_THERE with no data, changes of ADMIN_EMAIL, and odd forms of SITE_URL. Backups weren't tried, since bug 1 leaves no out/backup.
- **Accounts:** joining over an invitation or an account, addresses with accents, a reset link for a disabled account, and staff acting on admins or on themselves.
- **The page, in Chromium against the built server:** Arabic names, sizes in four locales and in other digits, the Other grades field, filters, History, a correction that meets a cut, a request that slides under the pointer, being removed or disabled with screens open, and long names at 360 pixels.
- **Size:** the board draws 3,000 bars in 0.3 s. Requests takes 1 s with 200 waiting, and 8 s with 2,000. A backlog of 3,000 mails to one person didn't delay a stopped mill's mail.

### Bugs, worst first
**1. The app can't be put online as README.md says, since no release builds.**
- Input: in a fresh clone, run `stet release --verify --target x86_64-linux-gnu`, and then `stet deploy docker`.
- Right: out/ has the server, a Dockerfile and out/backup. README.md gives no other way to ship the app or to back it up.
- Seen: "FAILED: 4 errors. Nothing was built." Each is an unproved guard, at src/bars.stet:92, 112 and 139, and src/requests.stet:146. `stet deploy docker` then says that there's no release. Plain `stet release` fails in the same way. `stet build` and `stet prove --thorough` both pass, and the gate builds no release.

**2. A grade that's typed in Other grades is dropped without a word, unless it's also picked from the list.**
- Input: the board has AISI 1045 Ø80 × 700, and no EN19. Mia chooses EN19, types "AISI 1045" in Other grades, tabs on, enters Ø75 × 600 and presses Find bars. The field still reads "AISI 1045" as she presses.
- Right: that bar is suggested, or she's told to pick the grade. She named an approved grade, exactly as the app spells it.
- Seen: the field is emptied, and she gets "No bar will do. You need EN19", with advice to try another grade. "Save as a need" then offers EN19 alone. If she had changed nothing else since her last search, the field goes on reading "AISI 1045" beside results that leave it out. Pressing Enter in the field does pick it.

**3. A request shows a shop's phone number backward if its town is in Arabic letters.**
- Input: Qus Sugar has the town "قوص" and the phone "096 284 1530". Mia asks for a length of its bar, and opens Requests in Chromium.
- Right: "096 284 1530", as on the bar's page. It's the number that she rings to settle the price.
- Seen: "From Qus Sugar, 1530 284 096 · قوص". A supplier sees such an asker's number reversed too. If the asker's name is in Arabic, the confirmation of a cut draws it between "610" and "mm".

**4. History's search doesn't find a request by its bar's number, which is all that a mail gives.**
- Input: Mia has collected 400 mm of bar 1 and 500 mm of bar 2. In History she types "bar 1".
- Right: the row that reads "EN8 Ø80 × 400 mm from bar 1".
- Seen: "No results". It can also give the wrong row: with 30 pieces of bar 1, and 610 mm of the retired bar 7, "bar 1" lists only bar 7's piece, with "The bar was wrongly described." This is like bug 4 below, but in another table, and a bare number doesn't help.

**5. Word of a bar that's never sent still starts the need's hour.**
- Input: Mia has an open need, and the relay is down. Kay lists a bar that fits, Mia asks for it for the need, and Kay agrees. The relay comes back, and that word is rightly dropped. Twenty minutes later Kay calls the piece off, and Eve lists a bar that fits.
- Right: Mia is mailed about Eve's bar. NOTES.md says that a bar that nobody is mailed about doesn't start the hour.
- Seen: she gets no word of either bar, even five hours later.

### For the owner to decide
Each of these was seen, and may be deliberate.
- **Should the asking shop be able to give up an agreed piece?** Kay agrees to a need's request, and her account is then disabled. The need stays met, shows no other bars, and says "This piece is yours to collect". South Mill can't withdraw the request or cancel the need, and staff can't call it off. It keeps one of the 30 places until a storekeeper at North Mill acts.
- **Should word of a bar wait for the hour, and not be dropped?** Kay lists a bar that fits a stopped mill's need, and takes it off the board. The need's page says "Your shop will be mailed when a bar fits", but the bar that Eve lists next is never mailed about.
- **Should the last person be told what leaving does?** At a shop that has needs, but has had no bar or request, the question says only "You'll need a storekeeper to let you back in". The shop and its needs are then deleted.
- **Should a warned piece be easier to find?** It keeps its date, so after 30 later requests it's on History's second page. The mail's link opens the first, which shows no warning.
- **Should Decline and "Mark as collected" ask first?** Neither can be undone. A stopped mill's new request took the top place, and a press on Decline 0.7 s later declined it, in place of the one that had been there. A press within 0.3 s was stopped.
- **Should an asker be mailed when their request can no longer be agreed?** A stopped mill's bar was taken off the board, and nobody was mailed.
- **Should held-up mail be dropped once it's untrue?** After an outage, "A stopped mill needs a length of bar 1" came for a withdrawn request, and "Bar 3 would do" for a bar that was off the board.

## 2027-01-08, of bb689b3
Four bugs were found, and none has been mended. No try granted the same length of a listing twice, or showed a request or a need to an outsider.

### What was tried
- **The built server:** strangers, repeated calls, two agreements and a cancellation at once, 80 requests at once against the limit of 50, a kill and restart, invitations over existing accounts, odd text, the largest input (test/large_board.py), and data saved by the release at 095b454.
- **Mail:** a relay that refuses, defers or hangs on one address among good ones, long outages, and a start with a wrong setting.
- **The page:** sizes such as "1,200", "600,5" and "600.555" in English and German, bad addresses, double clicks, lost replies, Back, dialogs left open while a bar changed, marks after a restart, sorting and searching the board, and pictures at a phone's width.
- **The proofs:** four deliberate slips in a scratch copy, which all passed `stet prove`. They were a bar saved longer than it was entered, a saw saved narrower, met needs left out of the limit of 30, and a need's second request for one bar. README.md now says that those are only tested.

### Bugs, worst first
**1. One start with a wrong mail setting loses the warning about wrong steel for good.**
- Input: Mia collects a piece of Kay's bar 1. The server is restarted with MAIL_FROM empty, Kay retires the bar, and it's restarted with the setting put right. Or Kay retires it while the relay is down, and the restart with the wrong setting comes while that mail is held up.
- Right: Mia gets "Check the piece of bar 1 that you collected…" once mail works. NOTES.md says that each asker is mailed, and the piece may be in a mill by now.
- Seen: she never gets it, either way, although she does if the setting is never wrong. Retiring succeeds as usual. The log says only that nobody can join, be invited or reset a password, and not that mail was thrown away. A notice of a staff change that was made in the same run did arrive.

**2. A shop can take another's name by adding a hidden character.**
- Input: North Mill exists. Someone else sets up "North Mill" followed by U+FFFC, or with U+FFF9 after "North". Or Mill 12 exists, and they set up "Mill " followed by U+200F, "2", U+200F, U+200A, U+200F and "1".
- Right: each is refused, as U+200B is. NOTES.md says that no shop can take another's name, even with hidden characters. These use no other alphabet.
- Seen: each is accepted. In Chromium, "Join your shop" then lists "North Mill" three times and "Mill 12" twice, with the same town and nothing to tell them apart.

**3. "See other bars" leaves out the shaft's own grade.**
- Input: the board has bar 1, EN8 Ø90 × 1,000, bar 2, AISI 1045 Ø80 × 700, and bar 4, EN8 Ø80 × 800. Mia searches for EN8 Ø75 × 600 with AISI 1045 as another grade, and gets all three. She asks for bar 2, without a need, and presses "See other bars" on that request.
- Right: bars 4 and 1, which are the other bars for her shaft, or else word that only one grade is being searched. NOTES.md hides her first choice from the supplier, and not from her.
- Seen: "1 bar will do. You need AISI 1045", with only the bar that she has asked for. So it looks as if there's no other.

**4. The board's search doesn't find a size as the board writes it.**
- Input: on that board, type "Ø80" or "80 mm" in Search.
- Right: the bars whose rows read "Ø80 mm".
- Seen: "No results". A bare number, as in "en8 80", works.

### For the owner to decide
Each of these was seen, and may be deliberate.
- **Should a mark count other shops' requests?** South and East Mill each ask for 610 mm of a 1,000 mm bar. Each sees "1 waiting, 610 mm" with no warning, and only North Mill sees "not enough for all". So the lost day that the ticket describes still happens between mills. This is the open question in NOTES.md.
- **Should the warning about a collected piece be tried until it's sent,** as staff notices are? It arrived after the relay was down for 70 hours, and not after 80. Neither NOTES.md nor README.md says that mail is given up.
- **Should a shop be mailed when its piece is called off and the asker has gone?** Mia's piece is agreed, she's removed from South Mill, and Kay calls it off. The need is open again, but nobody is mailed, so the mill may go on counting on that piece.
- **Should a slip in a correction be undoable?** Kay corrects a cut bar from 387 mm to 38, meaning 380. She's then refused with "Agreed cuts leave 38 mm of this bar", although they leave 387. To offer the rest she has to list one real bar twice, which the app can't detect.
- **Should retiring reach a called-off piece that was listed anew?** The app advises listing it. Its new asker's piece stays agreed, with no warning, when the first bar is retired as wrongly described.
- **Should a search say that its shaft is already a need?** A request made outside the need isn't withdrawn when the need is met, so two bars were cut for one shaft.
- **Should new shops be approved?** Any new account can set one up and read the board. "North Mill" with a Cyrillic o was accepted, and a second address, such as z+2@ beside z@, got another 50 requests.
- **Should the times of cuts be rounded?** A need's withdrawn request and the winning bar's cut are sent with the same time, to the millisecond. So a supplier who reads the replies can tell who else was asked, which is more than a hint.
