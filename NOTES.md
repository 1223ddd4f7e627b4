# Notes

## Rules that must always hold
1. The figures add up. Price, proportions, yield and storeroom loss come to actual cost less expected cost, to the cent, for a batch, for a total and per 100 tubs. A total is exactly what I'd get by adding up the batches' own costs, however many there are, and its `loss_not_charged` is what I'd get from the deliveries' traces. Each figure per 100 tubs is within a cent of exact.
2. What I return unused is never charged to my batch, and mending a draw doesn't change that. However often a draw is corrected, every cost is as if it had been typed rightly. After a late draw or a cancellation, every cost is as if the right draws had been entered on time. All of this has one exception: draws have no time, so one that's entered late, or cancelled and entered again, is taken to use returned goods first, even if it really came before their return.
3. The last count stands. Mending a draw, however old, never changes what that count saw. Correcting a receipt never puts back on the shelf what it didn't see, or forgets a return.
4. No gram and no cent of a delivery is charged twice, or goes missing from the books.
5. Nobody draws more than is on the shelf, or than was lost for a late draw, or returns more than they hold, even at the same moment as someone else. The weight that a correction adds has the same limits, by the shelf or the loss as it is now.
6. A batch is compared with the recipe that was in force on the day it was made.
7. Weighing only moves money between proportions and yield. It never changes expected cost, actual cost, price, storeroom loss or the shelf.
8. The batches' parts add up to the draw's trimmings, and none is more than its batch keeps, even when a return and a weighing arrive together.
9. A supplier is flagged only after the required number of finished batches has used its goods, and a cancelled draw is no use of them.
10. No rival that beats a supplier would save more than the one that's named.
11. Neither another ingredient, nor how many tubs a finished batch made, changes a supplier's weighed figures.
12. People record only what belongs to their job.
13. An account has one token at most, and one that's been replaced no longer works.
14. Nothing that I send in a query, or in a write's body, is silently ignored, except by `/healthz`. An empty filter counts as not given. A request that's refused changes nothing.

## Other rules

### Everywhere
- There's one factory and one currency, and every ingredient is weighed in kilograms. Packaging and labor aren't costed.
- Everyone who's signed in can see prices, on receipts, recipes and traces.
- An unknown query parameter gets 400, even if it's empty. A stranger gets 401 ahead of that, and on the controller's own routes anyone else gets 403 ahead of it. On the other routes the 400 comes first, even if the caller's job doesn't allow the route.
- The books never close. A late draw, return, count, weighing, correction or cancellation restates the batches that it touches, even finished ones.
- A supplier, ingredient or soup can't be renamed or merged, and names are compared exactly, so "Dale" and "dale" are two suppliers.
- After an upgrade, a delivery whose shelf and charges were right goes on as if it had been begun today. One that an earlier build got wrong goes on from its books as they stand, though mending a draw may bring back a return that they forgot. Counting again puts its shelf right, and until then a cancellation may get `not_on_shelf`.

### Recipes and batches
- A batch is finished once its tubs are counted, even at zero. A recount replaces the count.
- A recipe is never edited or removed. A new one with the same date replaces it, and one that's backdated restates the batches that it covers.
- A batch can't be started on, or moved to, a day when its soup has no recipe.
- An ingredient that the recipe lacks has no price difference. All that was paid for it is a change of proportions, and its good weight counts toward the yield.

### Draws and returns
- A shared draw is assigned by what each batch's recipe calls for at its planned number of tubs, rounded up to a milligram. A cook who knows the real split records a draw for each batch.
- A shared draw of an ingredient that's in none of the batches' recipes goes by planned tubs. If it's in only some, the draw is refused.
- A draw's shares are fixed until the draw itself is corrected. Correcting a recipe, a batch or a receipt doesn't move them.
- A return that names no batch is credited to the draw's batches in proportion to what each still holds.
- Draws, returns and counts are taken in the order entered, except for a draw with `before_count`. For those from before draws could be cancelled, that goes by when each request began, which can misplace two of different kinds that were sent at the same moment.

### Mending a draw
- A draw with `before_count` goes just before the delivery's last count. It's limited only by `lost_kg`, and not by what an earlier count left on the shelf. A return from it puts goods on the shelf.
- A corrected draw keeps its delivery, returns, trimmings and place in the order. It's checked and shared as a new draw would be, so correcting it to the same `kg` and `batch_ids` shares it by the batches' plans as they now are.
- Weight that a correction adds comes out of `lost_kg` if the draw is before the last count, and otherwise off the shelf. It isn't judged by the shelf as it was at the time. So a draw of 50 kg that returned 40 can be corrected to 130 kg of a 100 kg delivery.
- A correction credits the draw's returns again, in order. One whose batch isn't in the draw counts as naming none, until a later correction brings that batch back.
- A correction that's wrong in several ways is refused for the first of these: a cancelled draw, an unknown batch, its weight, a recipe that lacks the ingredient, a return, the trimmings.
- A shared draw is cancelled whole. A cancelled draw is still shown as it was entered, with its trimmings and with `cancelled` true, but counts in no figure, trace or flag.
- What a cancelled draw held at the last count becomes loss, and what it took since goes back on the shelf. A cancellation can't be undone.
- A cancellation is judged by the shelf as it would be now. So one that's refused, because a later draw relied on it, may be allowed after a new count, and that later draw stands.

### Trimmings
- Trimmings are weighed for a whole draw, and a weighing replaces the last one. A draw and its shares show them as `trimmed_kg`, which is null unless it's weighed.
- The batches bear the trimmings in proportion to what each now keeps, so a return moves the parts.
- A weighing of 0 kg isn't the same as none. It says that nothing was thrown away, so where the recipe expects trimmings, the good weight is more than was kept.
- The parts of a draw's trimmings are whole grams, and costs and suppliers go by those. An odd gram goes to the batch that's closest to earning it, and in a tie to the lowest id.
- Good weight goes by the `trim_percent` of each batch's own recipe. It's rounded once for each ingredient of a batch, and the batch's total weight is the sum of those `good_kg`. A supplier's figures don't round it to the gram.

### Deliveries and their losses
- A count replaces the last one. It can't be more than was received and not used, so correct the receipt first.
- A delivery's loss is spread over the part of it that survived, so each batch bears it in proportion to the weight that it used. A batch that used little of a delivery that then rotted can bear a lot. If no batch used the delivery, none is charged.
- Goods that are returned and then lost are written off. We take it that cooks use returned goods first, and that goods which were never drawn go missing first. So once a whole delivery has been drawn and partly returned, no later loss of it shows in any batch, only in the `loss_not_charged` of the delivery's trace and of totals.
- The part of a loss that falls on goods still on the shelf waits for the batches that draw them, and is in `loss_not_charged` until then. Loss that an unfinished batch bears is in no total until it's finished.
- Once a delivery has been counted, correcting its weight changes its loss, even if the count found nothing missing. The shelf only shrinks while the weight is too low for it. Before any count, a correction changes the shelf. The weight can't go below what has been used.
- The odd cents of a delivery fall by batch id, so a late draw or return can move one between batches. An odd cent shows as `price`, even on goods bought at the recipe's price.
- A receipt's date only says which totals have its `loss_not_charged`, whenever the loss was found. A batch may draw on a delivery that's dated after it.

### Totals
- A total has the costs of a batch that made 0 tubs, and lists its ingredients in order of id. Its `per_100_tubs` is null if no tubs were made.
- A total's `loss_not_charged` covers deliveries whether or not they were drawn on. With `soup_id` it's null, since a delivery belongs to no soup.
- A total is of the books at one moment, even if they're being changed as it's added up. It may take up to 30 minutes, where other requests get 30 seconds.
- Per 100 tubs, each figure is the nearest cent, with a half going away from zero, whenever those add up. If they don't, `difference` is `actual` less `expected`, and each odd cent goes to the cause that it leaves closest to exact, or in a tie to the first in the reply. `yield_from_trim` is always the nearest cent, so it can be a cent from `yield` even when their totals are equal.

### Suppliers
- Three batches are required before a supplier is flagged, until the controller sets another number. They're counted for each ingredient.
- A supplier's figures cover what finished batches kept, of ingredients that their recipes have, within the report's filter. They leave out storeroom loss. That goes for `weighed` too, so a weighing counts once its batch is finished.
- Outside `weighed`, a supplier's yield is the weight that the recipes allow for the tubs, over the weight used. Suppliers of one ingredient in one batch share its tubs by weight.
- So on `tubs`, a cook's change of proportions moves the yield, and a poor yield counts against every supplier in the batch. If bad carrots cost a fifth of the tubs, a cream supplier a little under the recipe's price can be flagged. A recipe that's loosened to suit a poor supplier clears it.
- Tubs are compared by how much of the ingredient their recipes allow, so the flag needn't follow `cost_per_tub` where two suppliers' goods went into different recipes.
- A row's `weighed` is null if none of its goods were weighed. Otherwise it has the row's five figures for the weighed draws alone. There the yield is good weight over weight kept, and the tubs are those that the good weight is enough for, by each batch's recipe.
- A batch counts as weighed once it keeps any of a weighed draw of the supplier's goods, however small, and one shared draw can make three. Once the required batches are weighed, the unweighed ones have no say in the flag, even if they're newer and worse. To leave old weighings out, pass `from`, which goes by the day that each batch was made.
- On `trimmings`, a rival needs the required weighed batches too, and `saving` covers only the weighed goods. Ordinary peelings count against a supplier unless the recipe's `trim_percent` allows for them.
- A supplier's rivals are the other suppliers of that ingredient with the required batches. One that's judged on `trimmings` is still a rival, by its row's own figures, of those that are judged on `tubs`.
- A supplier that no rival beats is compared with the recipes, each batch by its own. But it's cleared if some rival charges at least the recipes' price for that rival's own goods, since the waste may then be the factory's.
- A tie is never flagged. Prices are compared as the report shows them, to four places. A supplier has to be dearer per tub even with each total moved in its favor by a hundredth of a cent, or a milligram.
- The rival that's named is the cheapest for the same tubs, and in a tie the lowest id. Rivals tie if they'd save the same, to the cent, and that allowance for rounding could explain the gap between them. A supplier that made no tubs would save the same with any rival, and is sent to the one whose own tubs were cheapest.
- The figures in `beaten_by` come from rounded totals, so they're rough for a supplier that made less than a tub.
- A row's `cost_per_tub` that's exactly halfway between two figures can round down. In `weighed` it rounds up.
