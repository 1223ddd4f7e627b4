# Notes

## Open questions
SPEC.md is a short brief. These are the places where the owner might want another answer.

- **Who bears a storeroom loss?** We spread a delivery's loss over the part of it that survived, so each batch bears it in proportion to the weight that it used. A batch that used little of a delivery that then rotted can bear a lot. If no batch used the delivery, none is charged.
- **What if goods are returned, and then lost?** They're "never charged to the batch", so we write them off. A count can't tell which goods went missing. We take it that cooks use returned goods first, and that goods which were never drawn go missing first.
- **How is a shared draw assigned?** By what each batch's recipe calls for at its planned number of tubs. A cook who knows the real split records a draw for each batch.
- **How many batches are "required" before a supplier is flagged?** Three, until the controller sets another number. They're counted for each ingredient.
- **Cheap, and dearer per tub, than whom?** Than another supplier of that ingredient who also has the required batches. If there's none, than the recipes' standard price and yield.
- **Are the books ever closed?** No. A late draw, return, count or correction restates the batches that it touches, even finished ones.

## Rules that must always hold
1. Price, proportions, yield and storeroom loss add up to actual cost less expected cost, to the cent.
2. What I return unused is never charged to my batch.
3. A supplier is flagged only after the required number of finished batches has used its goods.
4. No gram and no cent of a delivery is charged twice, or goes missing from the books.
5. Nobody draws more than is on the shelf, or returns more than they hold, even at the same moment as someone else.
6. A batch is compared with the recipe that was in force on the day it was made.
7. People record only what belongs to their job.
