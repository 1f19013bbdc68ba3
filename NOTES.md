# Notes

## Open questions
None.

## Rules that must always hold
1. **No gas appears or vanishes.** Kilograms received equal those in tanks, injected and lost, for
   the site and for each customer. So does the CO2 that a statement shows, to the gram.
2. **I only pay for venting where my gas was.** It's shared among the customers with gas in that
   equipment at the time, in proportion to what each has there.
3. **Nobody is certified for more than they stored.** No new statement takes a customer's certified
   total above its net stored amount less its hold, and any excess is deducted from future
   statements.
4. **A statement that I was given never changes.**
5. **Every kilogram that the site emits is deducted once,** as soon as anything is stored. No
   customer's net stored amount is above zero while another's is below it.
6. **A correction gives the books that a true meter would have given.**
7. **Other factories can't see my figures,** and each role enters only its own kind of record. A
   factory sees only its own deliveries that still stand.
8. **If I'm told that a token is revoked or replaced, it no longer works.** Nothing more is saved by
   it, even by a request that was already under way.
9. **Voiding a reading and entering it again for the same meter and time** gives the books that I'd
   have had if it had been right the first time.
10. **The books don't keep gas that a gauge says is gone.** Just after a stocktake, they never have
    more in that tank than was measured plus the tolerance.
11. **A stocktake gives nobody gas,** and takes it only from those who had gas in that tank.
12. **Once held gas has been vented, no stocktake frees it to be certified.**
13. **No outflow's shortfall grows by a new outflow,** unless the operator insists.

## Other rules
README.md explains the terms, and has the rest.

### Dividing gas
- Tanks and wells are perfectly mixed. Whatever leaves has each customer's CO2 and impurities in the
  proportions of what's there.
- Amounts are kept to the gram. A gram that can't be divided goes to the largest remainder, or in a
  tie, to the customer who delivered first. Where a gram could be CO2 or impurity, a delivery counts
  it as impurity.

### Entries and corrections
- A period includes its start and not its end.
- An entry can't be dated in the future, and a meter has one standing entry for any one time.
- A voided entry's slot is open to any kind of entry with its meter and time, for any customer. An
  emission never takes another's slot.
- A voided outflow shows no shares.
- A correction also covers entries that are made later, and corrections never compound.

### Shortfalls and holds
- A shortfall falls on whichever outflow came last, and doesn't stop statements. If 1,000 kg is
  delivered, 900 injected and 100 vented, and the delivery is then corrected to 900, the vent has
  the shortfall and 900 is still certified.
- A new outflow is checked in the slot that it takes, against each outflow's own shortfall, even in
  the same tank. A refusal gives the total of the increases.
- A stocktake is compared with all the gas in its tank, impurities included. So a late delivery can
  take it past its tolerance, and leave less in the tank than before.
- Only CO2 that was injected from a tank can be held for it, so transferred gas counts for the tank
  that it was injected from. A leak doesn't reduce what can be held.
- A stocktake that finds no surplus clears the injections before it for good, even if that's only
  thanks to its tolerance.
- What has become lasting is no longer the tank's, so no later vent or surplus counts it again.
- A hold changes no share of the emissions, and can be more than the net stored amount.

### Emissions
- Months are calendar months in UTC. In the middle of one, the emissions so far are shared as if it
  ended there. If the wells are empty, they wait for the first month in which they aren't.
- Customers above zero carry emissions for those below, whatever took them there, even a leak. Those
  above bear it in proportion to their net stored amounts, and those below are relieved in proportion
  to how far below they are.
- What's carried is worked out afresh for the time that a balance is for. A customer who later stores
  more takes its emissions back, and the others' next statements give back what they carried.

### Statements
- A statement keeps back the hold on the day it's issued, even if its period ended before the
  surplus. Once the hold ends, the next statement's adjustment gives back whatever is still due.
- A statement doesn't wait for its period's emissions. Those that come late are deducted from later
  statements.
- An excess stays on its customer's balance and on each new statement until that customer's net
  stored amount covers it. No statement is negative.
- A statement's CO2 leaves out impurities and any surplus, and a hold changes none of it. The figures
  that an old statement lacks are left out of it, and aren't 0 or null.

### Callers
- A factory is never sent the others' figures, but it may infer some. Its share of an outflow or of
  the emissions depends on theirs, so one that knows the site's totals can work out the others'
  combined amount. The emissions that it carries show that another is below zero. It sees no
  stocktakes, but its losses and its hold show its part in what they found. Entries and statements
  are numbered across the site, so the gaps in its own ids show how many others there are.
- Changes to the books take turns. One that has waited 5 to 10 seconds for the same change, such as a
  long recalculation, gets 503 and saves nothing. Those that wait hold the database's connections. So
  if more than about a dozen do, reads take up to 5 seconds, and other writes wait about 5 more for
  each dozen ahead of them.
