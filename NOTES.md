# Notes

## Open questions
These are the places where the owner might want another answer.

- **Should a corrected draw have to fit the shelf as it was at the time?** The ticket limits added weight by what's lost, or on the shelf, now. So a draw of 50 kg that returned 40 can be corrected to 130 kg of a 100 kg delivery, though a new draw of that would be refused. No more is ever kept than the delivery has. The alternative is to replay the delivery, and refuse any moment that was overdrawn, which could refuse a true correction until other slips are mended.

## Rules that must always hold
1. Price, proportions, yield and storeroom loss add up to actual cost less expected cost, to the cent. That goes for totals, and per 100 tubs, too.
2. What I return unused is never charged to my batch. Rule 10's exception applies.
3. A supplier is flagged only after the required number of finished batches has used its goods, and a cancelled draw is no use of them.
4. No gram and no cent of a delivery is charged twice, or goes missing from the books.
5. Nobody draws more than is on the shelf, or than was lost for a late draw, or returns more than they hold, even at the same moment as someone else. The same limits go for the weight that a correction adds.
6. A batch is compared with the recipe that was in force on the day it was made.
7. People record only what belongs to their job.
8. Correcting a receipt never puts back on the shelf what a count didn't see, or forgets a return.
9. An account has one token at most, and one that's been replaced no longer works.
10. A corrected draw leaves every cost as if it had been typed rightly, however often it's corrected. A draw that's entered late, or entered and cancelled, leaves every cost as if the right draws had been entered on time, with one exception. Draws have no time, so one that's entered late, or cancelled and entered again, is taken to use returned goods first, even if it really came before their return.
11. Mending a draw, however old, never changes what the last count saw. Nor, but for that exception, does it charge a batch for goods that were returned unused.
12. Weighing only moves money between proportions and yield. It never changes expected cost, actual cost, price, storeroom loss or the shelf.
13. The batches' parts add up to the draw's trimmings, and none is more than its batch keeps, even when a return and a weighing arrive together.
14. Neither another ingredient, nor how many tubs a finished batch made, changes a supplier's weighed figures.
15. The totals are exactly what I'd get by adding up the batches' own costs, however many there are. Their `loss_not_charged` is what I'd get by adding up the deliveries' traces.
16. Each figure per 100 tubs is within a cent of exact.
17. No rival that beats a supplier would save more than the one that's named.
18. Nothing that I send in a query, or in a write's body, is silently ignored, except by `/healthz`. A request that's refused changes nothing.

## Other rules
- There's one factory and one currency, and every ingredient is weighed in kilograms. Packaging and labor aren't costed.
- Everyone who's signed in can see prices, on receipts, recipes and traces.
- An unknown query parameter gets 400 even if it's empty, or the caller's job doesn't allow the route. A stranger still gets 401.
- The books never close. A late draw, return, count, weighing, correction or cancellation restates the batches that it touches, even finished ones.
- Upgrading changes no figure or flag. A delivery whose shelf and charges were right then goes on as if it had been begun today.
- Books that earlier builds got wrong aren't repaired. Mending a draw goes on from them as they stand, though it may bring back a return that they forgot. Counting again puts their shelf right, and until then a cancellation may get `not_on_shelf`.
- A batch is finished once its tubs are counted, even at zero. A recount replaces the count.
- A supplier, ingredient or soup can't be renamed or merged, and names are compared exactly, so "Dale" and "dale" are two suppliers.
- A recipe is never edited or removed. A new one with the same date replaces it, and one that's backdated restates the batches that it covers.
- A batch can't be started on, or moved to, a day when its soup has no recipe.
- An ingredient that the recipe lacks has no price difference. All that was paid for it is a change of proportions, and its good weight counts toward the yield.
- A shared draw is assigned by what each batch's recipe calls for at its planned number of tubs. A cook who knows the real split records a draw for each batch.
- A shared draw of an ingredient that's in none of the batches' recipes goes by planned tubs. If it's in only some, the draw is refused.
- Each batch's need of a shared draw is rounded up to a milligram before they're compared.
- A draw's shares are fixed until the draw itself is corrected. Correcting a recipe, a batch or a receipt doesn't move them.
- A return that names no batch is credited to the draw's batches in proportion to what each still holds.
- Draws, returns and counts have no time. They're taken in the order entered, except for a draw with `before_count`. For those from before draws could be cancelled, that goes by when each request began, which can misplace two of different kinds that were sent at the same moment.
- A draw with `before_count` is limited only by `lost_kg`, and not by what an earlier count left on the shelf. A return from it is an ordinary one, which puts goods on the shelf.
- What a cancelled draw held at the last count becomes loss, and what it took since goes back on the shelf. A cancellation can't be undone.
- A cancellation is judged by the shelf as it would be now. So one that's refused, because a later draw relied on it, may be allowed after a new count, and that later draw stands.
- A return keeps the batch that it named through every correction, so it's credited to that batch again if a later correction brings it back.
- A correction that's wrong in several ways is refused for the first of these: a cancelled draw, an unknown batch, its weight, a recipe that lacks the ingredient, a return, the trimmings.
- A weighing of 0 kg isn't the same as none. It says that nothing was thrown away, so where the recipe expects trimmings, the good weight is more than was kept.
- The parts of a draw's trimmings are whole grams, and costs and suppliers go by those. An odd gram goes to the batch that's closest to earning it, and in a tie to the lowest id.
- Good weight goes by the `trim_percent` of each batch's own recipe. It's rounded once for each ingredient of a batch, and the batch's total weight is the sum of those `good_kg`. A supplier's figures don't round it to the gram.
- A total is of the books at one moment, even if they're being changed as it's added up. It may take up to 30 minutes, where other requests get 30 seconds.
- Per 100 tubs, each figure is the nearest cent, with a half going away from zero, whenever those add up. If they don't, `difference` is `actual` less `expected`, and each odd cent goes to the cause that it leaves closest to exact, or in a tie to the first in the reply. `yield_from_trim` is always the nearest cent, so it can be a cent from `yield` even when their totals are equal.
- A count replaces the last one. It can't be more than was received and not used, so correct the receipt first.
- A delivery's loss is spread over the part of it that survived, so each batch bears it in proportion to the weight that it used. A batch that used little of a delivery that then rotted can bear a lot. If no batch used the delivery, none is charged.
- Goods that are returned and then lost are written off. We take it that cooks use returned goods first, and that goods which were never drawn go missing first. So once a whole delivery has been drawn and partly returned, no later loss of it shows in any batch, only in the `loss_not_charged` of the delivery's trace and of totals.
- The part of a loss that falls on goods still on the shelf waits for the batches that draw them, and is in `loss_not_charged` until then. Loss that an unfinished batch bears is in no total until it's finished.
- Once a delivery has been counted, correcting its weight changes its loss, even if the count found nothing missing. The shelf only shrinks while the weight is too low for it. Before any count, a correction changes the shelf. The weight can't go below what has been used.
- The odd cents of a delivery fall by batch id, so a late draw or return can move one between batches. An odd cent shows as `price`, even on goods bought at the recipe's price.
- A receipt's date only says which totals have its `loss_not_charged`, whenever the loss was found. A batch may draw on a delivery that's dated after it.
- Three batches are required before a supplier is flagged, until the controller sets another number. They're counted for each ingredient.
- On `tubs`, a poor yield counts against every supplier in the batch. If bad carrots cost a fifth of the tubs, a cream supplier a little under the recipe's price can be flagged. A recipe that's loosened to suit a poor supplier clears it.
- A supplier's figures cover what finished batches kept, of ingredients that their recipes have, within the report's filter. They leave out storeroom loss. That goes for `weighed` too, so a weighing counts once its batch is finished.
- A batch counts as weighed once it keeps any of a weighed draw of the supplier's goods, however small, and one shared draw can make three. Once the required batches are weighed, the unweighed ones have no say in the flag, even if they're newer and worse.
- On `trimmings`, ordinary peelings count against a supplier unless the recipe's `trim_percent` allows for them.
- A supplier that's judged on `trimmings` is still a rival, by its row's own figures, of those that are judged on `tubs`.
- A supplier's rivals are the other suppliers of that ingredient with the required batches. One that no rival beats is compared with the recipes, each batch by its own. But it's cleared if some rival charges at least the recipes' price for that rival's own goods, since the waste may then be the factory's.
- A tie is never flagged. Prices are compared as the report shows them, to four places. A supplier has to be dearer per tub even with each total moved in its favor by a hundredth of a cent, or a milligram.
- Rivals tie if they'd save the same, to the cent, and that allowance for rounding could explain the gap between them. A supplier that made no tubs would save the same with any rival, and is sent to the one whose own tubs were cheapest.
- The figures in `beaten_by` come from rounded totals, so they're rough for a supplier that made less than a tub.
- Outside `weighed`, a supplier's yield is the weight that the recipes allow for the tubs, over the weight used. So a cook's change of proportions moves it, and a ruined batch counts against all its suppliers. Suppliers of one ingredient in one batch share its tubs by weight.
