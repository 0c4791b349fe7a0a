# Notes

## Open questions for the owner
1. **Should a held-up warning wait if its shop has nobody left to get it?** Today it does. The server can't tell that mail works until the relay takes some, so giving up would lose the warning whenever a storekeeper was disabled for part of an outage. It may therefore reach a storekeeper who comes long afterward. If there's nobody to get it when the bar is retired, nobody is mailed, then or later.

## Rules that must always hold

### Who may see and do what
| Person | Sees | May |
|-|-|-|
| A visitor | The sign-in form | Create an account |
| Someone with no shop, or waiting to be let in | The shops' names and towns | Set up a shop, or ask to join one |
| A machinist | Every shop's bars and phone number, their own shop's people and needs, and the requests that it made or was sent | Search, ask for a length, withdraw their shop's waiting requests, save, ask for and cancel its needs, and leave |
| A storekeeper | The same, and the email addresses of their shop's people | All that, and for their own shop: list, correct and retire bars, answer requests, set the saw's width, and let people in or remove them |
| The exchange's staff and admins | Also every account, and who works at each shop | Invite and disable accounts, and manage any shop's people, as when its only storekeeper has gone |

### Steel
- A bar is suggested or granted for a shaft only in a grade that the asker named, and only if its diameter and length both cover the shaft plus its allowance.
- A search uses every grade that its form shows and no other, or says why it didn't run.
- The bar from which the least metal would be shaved away comes first.
- Every piece that's sawn off takes the length that was asked for and the width of the owning shop's saw. The remainder stays listed at its new size.
- Two requests are never granted from the same length of metal. Each has a cut of its own, and a bar's cuts never add up to more than the bar.
- A bar is cut only by agreeing to a request for it, while it's on the board.
- An agreed cut is never undone. Once a bar has one, its grade and diameter are fixed, and it can only get shorter.
- A retired bar never has a waiting request or an uncollected piece, and is never cut or changed again.
- Nobody is granted a different grade or diameter from the one that they asked for, or a shorter piece.
- A shop that collected wrongly described steel gets its warning once mail works, if it has anyone to get it.
- A phone number or a size reads as it was entered, whatever is written beside it.
- A mark never changes which bars are suggested, their order, or what can be asked for or agreed.
- A mark never counts a request between two other shops.
- A request stops counting in a mark at the moment that it stops waiting.

### People
- Only a shop's storekeeper lists or changes its bars, changes its details, or answers a request for its steel.
- Nobody asks in the name of another person or shop, and what was asked for is never altered.
- No shop gets more than 50 requests from another in any 24 hours, whoever makes them and however they end.
- A request is answered once. It's withdrawn only while it waits, and only by the shop that made it, or because another request has just met its need.
- A request is seen only by the two shops that it's between.
- Nobody lets themselves into a shop or promotes themselves, and nobody is put in a shop that they didn't ask to join.
- Staff never change another shop's people without mail to that shop.
- A shop always has a storekeeper. The last one who can sign in can't leave, be removed or be given another job.

### Needs
- A need never has more than one piece that's agreed or collected, and has no waiting request unless it's open.
- Only its own shop sees a need, its other grades, or who else was asked. Anyone else is refused just as if there were no such need.
- A need's shaft, grades, purpose and urgency never change, and each of its requests has that purpose and urgency.
- A finished or cancelled need stays so. Only its own shop cancels one, and only while it's open.
- A shop has at most 30 needs that are open or met. A need has at most five waiting requests, and one for any bar.

## Other rules that a user would notice
- Sizes are in millimeters, to a hundredth. Diameters go up to 1,000 mm, lengths to 12,000 mm, allowances to 500 mm, and a saw's width from 0.1 to 20 mm.
- If a bar covers the length that's asked for, but has no room for the blade as well, nothing is sawn and the asker gets the whole bar.
- A grade is picked from a fixed list, and matches only itself. A search may name up to three other grades, and the app never adds one. A repeat, or the shaft's own grade, doesn't count, and a fourth is refused.
- When Find bars is pressed, text that's left in Other grades counts as picked if it's a grade's whole name, whatever its case or the spaces around it. Spaces alone count as nothing. Any other text stops the search, and stays there with a message. Enter in that field picks the grade that its list highlights.
- A bar of another grade is marked so. Its request shows the shaft in that bar's grade, so the supplier doesn't learn the first choice.
- There are no prices. Shops settle that by phone.
- An allowance is the total that's added to the diameter or the length, and isn't per side or per end.
- The metal that's shaved away is all that leaves the bar, with the saw's width, less the finished shaft. The remainder isn't waste. Weights take all steel as 7.85 g/cm³.
- Of two bars that waste the same, the shorter comes first, to save long bars for long shafts, and then the older.
- A search shows the best 20 bars of all its grades together, and says how many more would do. Its address keeps the grades.
- What a storekeeper is shown before agreeing is the cut as it would be then. If another cut comes first and leaves no room for the blade, the asker gets all that's left.
- A waiting request holds no metal. If its bar gets too short, is corrected to another grade or diameter, or is taken off the board, both shops see why it can't be agreed.
- A bar that has requests waiting is marked with their number and total length, as in "2 waiting, 997 mm", on a suggestion, the board, Our rack and its own page. A mark counts only the requests that the viewer's shop made or was sent. They count with or without a need, and even if they can't be agreed just now. A used-up bar isn't listed, so its mark is only on its own page. A mark sends no mail.
- A mark's total leaves out the saw. It adds "not enough for all" if the bar is shorter than that total plus one width of its shop's saw for each counted request after the first.
- A request over the limit is refused, mails nobody, and says how long to wait. A request stops counting when it's exactly 24 hours old. Refused attempts and requests for a shop's own steel don't count.
- A shop may ask for its own steel, and its storekeeper may agree to their own request. That's how a shop books out what it uses itself.
- If an agreed piece won't be collected, the storekeeper calls it off. It doesn't grow back onto its bar, but can be listed as a new one. Their earlier reply is erased.
- A bar that has a cut, even a used-up one, can be retired as wrongly described. It leaves the board and the rack for good, and its page and cuts stay. A bar with no cut is corrected instead.
- Retiring calls off the bar's agreed pieces and declines its waiting requests. Those and its collected pieces show both shops a warning, and each asker is mailed. A collected piece keeps its date and reply, and other requests don't change.
- Retiring is refused if the number of requests that it touches has changed since the confirmation gave it.
- Every shop can see the lengths and dates of a bar's agreed cuts, but not who they went to.
- A bar that's used up leaves the board and its shop's rack. Bars are never deleted, so a bar's number is never reused.
- A person works at one shop at a time. Their requests belong to that shop, and stay with it if they leave.
- Anyone with an account can set up a shop, with nobody's approval, and then sees the board.
- No shop can take another's name, even with a different case, spacing or style of letters, or with hidden characters.
- A shop that has never had a bar or a request is removed when its last person leaves, and its needs go with it.
- A disabled account keeps its job. While a shop has no storekeeper who can sign in, its bars aren't on the board, suggested, counted in a search or open to new requests, even its own. Its waiting requests stay, and say that nobody can answer. Its bars come back as they were once it has one.
- A shop's storekeepers are mailed about each new request, and the asker when it's agreed, declined, called off or warned, unless they've left that shop, are disabled or did it themselves. The mail names only the bar.
- If whoever should get the warning about a collected piece, or word of a bar, has left the shop or is disabled, its storekeepers who can sign in are mailed instead, apart from one who did it. That includes mail that was held up. If it has none, nobody is mailed.
- The warning about a collected piece is tried until the relay takes it, and goes to whoever should get it by then. That includes one that an earlier release gave up in its last 30 days.
- Disabling someone mails nobody.
- Mail about a request that was held up isn't sent to someone who has since left the shop or stopped being the storekeeper that was asked, and doesn't say that a piece is agreed once it has been called off.
- When staff or admins let in, turn away, remove or change the job of somebody at a shop whose store they don't keep, each machinist and storekeeper that it had just before is mailed who did what to whom, with both addresses. That includes anyone who is disabled or has since gone. This mail is tried until the relay takes it.
- On the board, on Our rack and in a table of past requests, "bar" and a number, in any case and with nothing else, lists just that bar's rows, within any filters. Any other search lists the rows that have each of its words, even as part of a longer one. It finds a size as the row writes it, such as "Ø80 mm", but not a weight or a mark.
- On every screen and in every question, what someone wrote right to left leaves the numbers and words around it in their order. A number inside it, in Arabic's digits too, has its groups from left to right. Any hidden characters in it that set a direction are ignored.
- Open requests are listed with stopped mills first, and then the oldest. A storekeeper may agree to them in any order.
- Any search can be saved as a need. A shop's list has its open and met needs first. Within those, and within the rest, stopped mills come first, and then the oldest.
- Agreeing to one of a need's requests meets the need, and withdraws its other waiting requests with no mail. Cancelling it withdraws them too. The asking shop sees why, and a supplier sees an ordinary withdrawn request.
- A need is open again if its piece is called off, by retiring the bar too. Withdrawn requests stay withdrawn. It's finished once the piece is collected, even if that bar is retired later.
- Whoever saved an open need is mailed when a bar that didn't fit it, or wasn't on the board, comes to fit it on the board: by being listed, corrected or put back, or by its shop having a storekeeper again. That's wherever it ranks, even outside the best 20. The mail names only the bar, or the best of several, and links to the need. Nobody is mailed about what they did themselves, or about bars that came while the need was met.
- A need gets at most one such mail an hour, and the rest are dropped. A bar that nobody is mailed about doesn't start the hour.
- If that mail is held up, it isn't sent unless the need is open, and the hour starts again when it's sent. One that's still held up after an hour gives way to word of a newer bar.
