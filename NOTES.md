# Notes

## Rules that must always hold

### Who may see and do what
| Person | Sees | May |
|-|-|-|
| A visitor | The sign-in form | Create an account |
| Someone with no shop, or waiting to be let in | The shops' names and towns | Set up a shop, or ask to join one |
| A machinist | Every shop's bars and phone number, their own shop's people and needs, and the requests that it made or was sent | Search, ask for a length, withdraw their shop's waiting requests, save, ask for and cancel its needs, and leave |
| A storekeeper | The same, and the email addresses of their shop's people | All that, and for their own shop: list, correct and retire bars, answer requests, set the saw's width, and let people in or remove them |
| The exchange's staff and admins | Also every account, and who works at each shop | Invite and disable accounts, and manage any shop's people, as when its only storekeeper has gone |

### Steel
- A bar is suggested or granted for a shaft only in a grade that the asker named, and only if its diameter and length both cover the shaft plus its allowance.
- A search uses every grade that its form shows and no other, or says why it didn't run.
- The bar from which the least metal would be shaved away comes first.
- Every piece that's sawn off takes the length that was asked for and the width of the owning shop's saw. The remainder stays listed at its new size.
- Two requests are never granted from the same length of metal. Each has a cut of its own, and a bar's cuts never add up to more than the bar.
- A bar is cut only by agreeing to a request for it, while it's on the board.
- An agreed cut is never undone. Once a bar has one, its grade and diameter are fixed, and it can only get shorter.
- A retired bar never has a waiting request or an uncollected piece, and is never cut or changed again.
- Nobody is granted a different grade or diameter from the one that they asked for, or a shorter piece.

### People
- Only a shop's storekeeper lists or changes its bars, changes its details, or answers a request for its steel.
- Nobody asks in the name of another person or shop, and what was asked for is never altered.
- No shop gets more than 50 requests from another in any 24 hours, whoever makes them and however they end.
- A request is answered once. It's withdrawn only while it waits, and only by the shop that made it, or because another request has just met its need.
- A request is seen only by the two shops that it's between.
- Nobody lets themselves into a shop or promotes themselves, and nobody is put in a shop that they didn't ask to join.
- Staff never change another shop's people without mail to that shop.
- A shop always has a storekeeper. The last one who can sign in can't leave, be removed or be given another job.

### Needs
- A need never has more than one piece that's agreed or collected, and has no waiting request unless it's open.
- Only its own shop sees a need, its other grades, or who else was asked. Anyone else is refused just as if there were no such need.
- A need's shaft, grades, purpose and urgency never change, and each of its requests has that purpose and urgency.
- A finished or cancelled need stays so. Only its own shop cancels one, and only while it's open.
- A shop has at most 30 needs that are open or met. A need has at most five waiting requests, and one for any bar.

### The warning, marks and text
- **A shop that collected wrongly described steel is mailed its warning once mail works.** It goes to whoever should get it by then, which is the asker or else their stand-ins (see Mail). A held-up warning waits until its shop has someone to get it, even one that an earlier release queued, or gave up in its last 30 days. But if the shop has nobody to get it when the bar is retired, nobody is mailed, then or later.
- **A mark is only advice, and counts just the waiting requests that the viewer's shop made or was sent.** So it never counts one between two other shops, and never changes which bars are suggested, their order, or what can be asked for or agreed. A request counts until the moment that it stops waiting, with or without a need, and even if it can't be agreed just now. The total leaves out the saw, and "not enough for all" means that the bar is shorter than that total plus one width of its shop's saw for each counted request after the first. Marks are on suggestions, the board, Our rack and a bar's own page.
- **A phone number or a size reads as it was entered, whatever is written beside it.** On every screen and in every question, what someone wrote right to left leaves the numbers and words around it in their order. A number inside it, in Arabic's digits too, has its groups from left to right, and any hidden characters in it that set a direction are ignored.

## Other rules that a user would notice

### Searching
- Sizes are in millimeters, to a hundredth. Diameters go up to 1,000 mm, lengths to 12,000 mm, allowances to 500 mm, and a saw's width from 0.1 to 20 mm.
- An allowance is the total that's added to the diameter or the length, and isn't per side or per end.
- The metal that's shaved away is all that leaves the bar, with the saw's width, less the finished shaft. The remainder isn't waste. Weights take all steel as 7.85 g/cm³.
- A grade is picked from a fixed list, and matches only itself. Among a search's three other grades, a repeat or the shaft's own grade doesn't count. The search's address keeps them.
- When Find bars is pressed, text that's left in Other grades counts as picked if it's a grade's whole name, whatever its case or the spaces around it. Spaces alone count as nothing. Any other text stops the search, and stays there with a message. Enter in that field picks the grade that its list highlights.
- A search ranks the bars of all its grades together, and says how many more would do than the 20 that it shows.
- A bar of another grade is labeled so. Its request shows the shaft in that bar's grade, so the supplier doesn't learn the first choice.
- On the board, on Our rack and in a table of past requests, "bar" and a number, in any case and with nothing else, lists just that bar's rows, within any filters. Any other search lists the rows that have each of its words, even as part of a longer one. It finds a size as the row writes it, such as "Ø80 mm", but not a weight or a mark.

### Bars and requests
- A bar that's used up leaves the board and its shop's rack. Bars are never deleted, so a bar's number is never reused.
- Every shop can see the lengths and dates of a bar's agreed cuts, but not who they went to.
- A shop may ask for its own steel, and its storekeeper may agree to their own request. That's how a shop books out what it uses itself.
- A request over the limit of 50 is refused, mails nobody, and says how long to wait. A request stops counting when it's exactly 24 hours old. Refused attempts and requests for a shop's own steel don't count.
- A waiting request holds no metal. If its bar gets too short, is corrected to another grade or diameter, or is taken off the board, both shops see why it can't be agreed.
- Open requests are listed with stopped mills first, and then the oldest. A storekeeper may agree to them in any order.
- What a storekeeper is shown before agreeing is the cut as it would be then. If another cut comes first and leaves no room for the blade, the asker gets all that's left.
- If an agreed piece won't be collected, the storekeeper calls it off. It doesn't grow back onto its bar, but can be listed as a new one. Their earlier reply is erased.
- Even a used-up bar can be retired. A retired bar leaves the board and the rack, and its page and cuts stay. Both shops see the warning on each request that retiring touched, and a collected piece keeps its date and reply.
- Retiring is refused if the number of requests that it touches has changed since the confirmation gave it.

### Shops and needs
- A person works at one shop at a time. Their requests belong to that shop, and stay with it if they leave.
- A new name for a shop is refused if it differs from another shop's only in case, spacing or the style of its letters. That check ignores most hidden characters, but not all of them.
- A disabled account keeps its job. While a shop has no storekeeper who can sign in, its bars aren't on the board, suggested, counted in a search or open to new requests, even its own. Its waiting requests stay, and say that nobody can answer. Its bars come back as they were once it has one.
- A shop's list has its open and met needs first. Within those, and within the rest, stopped mills come first, and then the oldest.
- Meeting or cancelling a need withdraws its waiting requests with no mail, and the asking shop sees why. They stay withdrawn if the need opens again.

### Mail
- Nobody is mailed about what they did themselves.
- A shop's storekeepers are mailed about each new request, and the asker when it's agreed, declined or called off, by retiring the bar too. The mail names only the bar. It isn't sent to someone who by then is disabled, has left the shop or no longer keeps the store that was asked, and it doesn't say that a piece is agreed once it has been called off.
- If whoever should get the warning or word of a bar has left the shop or is disabled, its storekeepers who can sign in are mailed as stand-ins. That includes mail that was held up.
- Whoever saved an open need gets word when a bar that didn't fit it, or wasn't on the board, comes to fit it on the board: by being listed, corrected or put back, or by its shop having a storekeeper again. That's wherever it ranks, even outside the best 20. The mail names only the bar, or the best of several, and links to the need. There's no word of bars that came while the need was met.
- A need's hour without more word starts when word is queued for someone, and again when it's sent. So a bar doesn't start it if there's nobody to tell. Word that's held up is sent only if the need is open by then, and after an hour it gives way to word of a newer bar.
- When staff or admins let in, turn away, remove or change the job of somebody at a shop whose store they don't keep, each machinist and storekeeper that it had just before is mailed who did what to whom, with both addresses. That includes anyone who is disabled or has since gone.
