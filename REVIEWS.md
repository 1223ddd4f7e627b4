# Reviews

## 2027-01-09, of d63a98e
I found one bug, and changed no code.

### What I tried
All of it went through the running server, on Postgres.
- 800 random runs of draws, returns, counts, weighings, corrections, late draws and cancellations, against a model of my own in exact fractions. Every refusal, shelf, trace, cost and total agreed. So did the flags, but for four gaps of under a cent that NOTES.md's allowance for rounding covers.
- Odd names, numbers, dates, queries and cursors. Each role, a stranger and a replaced token. README.md's example. Breaking the database's rules by hand, which it refused.
- 8,000 mixed requests from 24 callers at once, and one `Idempotency-Key` from 16. A `kill -9` in the middle of 1,500 draws, and then a retry of them all. Nothing was lost or made twice, and there was no panic.
- Reports on 44,000 batches, and a write during 12 totals.

Below, the recipe is 100 kg of carrots at $1 for 100 tubs, a delivery is 100 kg for $100, and batches A and B each make 100 tubs.

### Bug: mending a mistyped draw can charge a batch for goods that were returned unused
SPEC.md says that they're never charged. NOTES.md's rules 10 and 11 say that mending a draw doesn't charge them, and leaves every cost as if the right draws had been entered on time. Both cases mend the draw as README.md says to. Each step does what README.md says of it, but together they break those rules, with no warning.

**The draw had a return.**
1. Draw 100 kg, naming B by mistake for A. Return 40 kg. Count 40 kg.
2. Cancel the draw. Enter it rightly, as 100 kg for A with `before_count`. That gets 409 `more_than_lost`, so enter the 60 kg that A kept, which is accepted.
3. The returned carrots rot. Count 0 kg.

A should have `actual` 60.00 and `storeroom_loss` 0.00, as it does when the draw names A from the start. It has **100.00 and 40.00**, which is all that it returned. Making up a draw of 40 kg and returning it, before step 3, gives the right answer, but nothing tells a cook to.

**Another draw had a return.**
1. Draw 5 kg for A, by mistake for 50. Draw 50 kg for B, and return 20 kg of that.
2. Cancel A's draw, and enter 50 kg for A.
3. Count 0 kg.

A should cost 50.00 and B 30.00, with 20.00 in `loss_not_charged`, as they do when A's draw is typed rightly. They cost **62.50 and 37.50**, so B pays 7.50 for what it returned, and A pays the other 12.50. It's the same if the count comes before step 2, and the new draw has `before_count`.

### For the owner to decide
These follow README.md or NOTES.md, or neither speaks of them, but they could hurt a user. I saw each one.
1. **A forgotten draw is taken to have used returned goods.** Leave the 5 kg draw out of the second case above, count 0 kg, and enter A's 50 kg with `before_count`. The costs are again 62.50 and 37.50. If A really drew first, that breaks rules 10 and 11, but draws have no time, so the books can't know. Should a cook be able to say, or should those rules name the exception?
2. **So is any later draw.** A draws 50 kg and returns 20, and B takes the 50 fresh kg. The 20 kg rot, and A pays 7.50 of them and B 12.50.
3. **A month's total can hide most of its loss.** A draws 100 kg and returns 90, B draws 10 kg, and 80 kg rot. `/costs/total` has `storeroom_loss` 0.00, and the $80 shows only in that delivery's trace. But if A draws 1 kg and the rest rots, A pays all $100.
4. **Three weighed grams clear a bad supplier.** One at $0.90 is flagged for ten batches of 70 tubs, with a `saving` of 200.00. One more draw of 3 g, shared by three of them and weighed at 0 kg, clears the flag.
5. **Weighing ordinary peelings flags a good one.** One at $0.95, whose three batches made all their tubs, is flagged once 10% of trimmings are weighed, if the recipe gives no `trim_percent`. No recipe from before weighing gives one.
6. **Correcting `planned_tubs` doesn't mend a shared draw.** A is planned at 10 tubs for 100, and shares 200 kg with B. After the correction they still cost 18.18 and 181.82.
7. **A misspelt filter is ignored.** `/costs/total?From=2028-01-01` totals every day, and the reply doesn't say what it covers. Likewise, a cancellation whose body names one `batch_id` cancels the whole draw, for good. An unknown field in a body that's read gets 400.
8. **A batch that's counted by mistake can't be unfinished or removed.** At 0 tubs it still adds its costs to totals, and counts against its suppliers.
9. **A total slows with the square of the batches that share a delivery.** With three deliveries that each fed every batch, 10,000 batches took 7 s and 30,000 took 63 s. I don't count it as a bug, since a real delivery is unlikely to last so long.

## 2027-01-09, of 9ae6d2e
I found one more bug, which only touches upgraded data, and changed no code. The bug above is still open.

### What I tried
I looked where the review above didn't, through the built server on Postgres.
- Upgrades from five earlier builds (02c6531, 3354466, b5eba42, c2fff1a and 3f2f214), each with 1,000 random deliveries. No figure or flag changed at the upgrade. I then went on with draws, returns, counts, corrections, late draws and cancellations, and every delivery's cost still added up. I also left old builds running through an upgrade.
- 1,950 writes with retries, while their database connections were being cut. None was lost or made twice. A total that's cut off gets 503, and a `pg_dump` and restore keeps the reports as they were.
- One `Idempotency-Key` across accounts, tokens, routes and bodies, and after a refusal.
- Five years of a factory: 100,000 batches and 1,500,000 draws. A month's total took 0.3 s, the whole total 16 s, and `/supplier-yields` 6 s.
- Supplier flags with substitutes, missing draws, mixed batches, changing prices and several rivals.

The recipe is again 100 kg of carrots at $1 for 100 tubs.

### Bug: after an upgrade, cancelling an old draw can undo a count, or panic
Both cases begin on 02c6531 or 3354466, when a mistyped draw was put right by a return. The weights and costs that those builds show are right, and are the same after the upgrade. So I don't take these for the "books that earlier builds got wrong" that NOTES.md excuses. Begun on b5eba42 or on today's build, both give the right answer.

**A wrong shelf and cost, with no warning.**
1. On the old build, enter a delivery of 80 kg for $80 as 100 kg. Draw 50 kg for A, by mistake for 30. Count the 50 kg that are really left.
2. Put both slips right: return 20 kg, and correct the receipt to 80 kg. It shows 30 kg used, 0 lost and 50 on the shelf.
3. Upgrade. Cancel the draw, and enter 30 kg for A with `before_count`.

The shelf should still have 50 kg with none lost, and A should cost 30.00, by NOTES.md's rules 10 and 11. The shelf has **30 kg, with 20 lost, and A costs 40.00**, of which 10.00 is `storeroom_loss`. A draw of the 50 kg that are there gets 409.

**A panic.**
1. On the old build, enter a delivery of 10 kg for $10 as 100 kg. Draw 100 kg for A, by the same mistake. Count 0 kg.
2. Return 90 kg, and correct the receipt to 10 kg.
3. Upgrade, and cancel the draw.

That should get 200, and leave 0 kg used, 10 lost and 0 on the shelf. It gets **500** each time, and the log has `Where at src/lots.stet:128 (not a valid Weight)`. Nothing is saved. After another count, it can be cancelled.

### For the owner to decide
I saw each of these too. They go on from the list above.

10. **A rival's substitute, or its missing draw, flags a faultless supplier.** One at $0.95 makes 100 tubs from 100 kg, three times. A rival at $1 has three batches of 50 kg of carrots and 50 of parsnips. The first is flagged, with a `saving` of 135.00. It's also flagged, with 59.25, if the rival has three ordinary batches, and a fourth that's counted when just 1 kg of its draws has been entered.
11. **A dear rival clears a bad supplier, even by showing that the waste isn't the factory's.** One at $0.90 is flagged for three batches of 70 tubs. Three full batches from a supplier at $3 clear it, though it still costs 1.2857 a tub to the recipe's 1.00.
12. **`beaten_by` names the first rival that wins, and not the best.** Suppliers at $0.90, $0.95 and $1 each make three batches, of 70, 75 and 100 tubs. The first is pointed to the second, who is flagged too, with a `saving` of 4.00. The third would save 60.00.
13. **A bad supplier that's always mixed with a good one isn't flagged on `tubs`.** Three batches each use 50 kg at $0.90 and 50 kg at $1, and make 85 tubs. Both show a yield of 85.0, and the cheap one looks the better buy.
14. **A batch that's counted before its draws are entered shows as a saving.** With no draws it has `yield` −100.00, and `/costs/total` adds that with no sign that anything is missing.
15. **Many totals at once stop everyone else.** With 16 totals of the five years running, a draw got 503 and a receipt 504, each after 30 s, while `/healthz` said 200. The totals took 100 s. Only a controller can do this, and hanging up ends a total.
16. **An old build that's left running through an upgrade can still write.** It's only stopped from starting. A return of 10 kg through c2fff1a left two batches that keep 10 and 20 kg with 5 kg of trimmings each. README.md doesn't say to stop old copies first.
17. **`/supplier-yields` gets 500 at the far end of the limits,** from 923 batches of 1,000,000 tubs at 100 kg a tub and $10,000 a kilogram. No real factory comes near that.
