# Notes

## Open questions
None.

## Rules that must always hold
1. **No gas appears or vanishes.** Kilograms received equal those in tanks, injected and lost, for
   the site and for each customer. So does the CO2 that a statement shows, to the gram.
2. **I only pay for venting where my gas was.** It's shared among the customers with gas in that
   equipment at the time, in proportion to what each has there.
3. **Nobody is certified for more than they stored.** No new statement takes a customer's certified
   total above its net stored amount less its hold, and any excess is deducted from future
   statements.
4. **A statement that I was given never changes.**
5. **Every kilogram that the site emits is deducted once,** as soon as anything is stored. No
   customer's net stored amount is above zero while another's is below it.
6. **A correction gives the books that a true meter would have given.**
7. **Other factories can't see my figures,** and each role enters only its own kind of record. A
   factory sees only its own deliveries that still stand.
8. **If I'm told that a token is revoked or replaced, it no longer works.** Nothing more is saved by
   it, even by a request that was already under way.
9. **Voiding a reading and entering it again for the same meter and time** gives the books that I'd
   have had if it had been right the first time.
10. **The books don't keep gas that a gauge says is gone.** Just after a stocktake, they never have
    more in that tank than was measured plus the tolerance.
11. **A stocktake gives nobody gas,** and takes it only from those who had gas in that tank.
12. **Once held gas has been vented, no stocktake frees it to be certified.**
13. **No outflow's shortfall grows by a new outflow,** unless the operator insists.

## Other rules
- Tanks and wells are perfectly mixed. Whatever leaves has each customer's CO2 and impurities in the
  proportions of what's there.
- Amounts are kept to the gram. A gram that can't be divided goes to the largest remainder, or in a
  tie, to the customer who delivered first. Where a gram could be CO2 or impurity, a delivery counts
  it as impurity.
- Entries count in the order of their times, whenever they were entered. Those with the same time
  count in the order in which they were entered, unless one takes a voided one's place (README.md).
- A meter's place is open to any kind of entry, for any customer. An emission never takes a place.
- A new entry can take the place of one that was voided before there were places, even if that one
  had been entered again.
- A period includes its start and not its end.
- An entry can't be dated in the future, and a meter has one entry for any one time.
- If the meters say that more left a tank or a well than was in it, only what the books hold is
  moved. The rest is a *shortfall*, which is nobody's gas and is never certified. It falls on
  whichever outflow came last, and doesn't stop statements or get deducted, though a vent's can make
  a hold last. If 1,000 kg is delivered, 900 injected and 100 vented, and the delivery is then
  corrected to 900, the vent becomes the shortfall and 900 is still certified.
- Unless the operator insists, a new outflow is refused if it would have a shortfall of its own, or
  make any other outflow's larger. One that shrinks makes up for none that grows, even in the same
  tank. It's checked in the place that it takes, and the refusal gives the total of those increases.
- An entry is never edited. A wrong one, such as a wrong purity, is voided and entered again.
  Voiding is never refused for leaving a shortfall. A voided outflow shows no shares.
- A correction multiplies what one meter read in a period, including entries that are made later.
  Where corrections overlap, the latest replaces the others, and they don't compound. It's never
  refused for leaving a shortfall.
- A stocktake's corrected measurement is compared with all the gas that the books have in its tank,
  at its place in the order of counting. Within the tolerance, nothing moves. Past it, the whole
  difference is *missing* if the books hold more, and is lost as a vent would be. If they hold less,
  it's a *surplus*, which is nobody's gas, and makes up for no earlier loss or shortfall.
- A correction to a gauge multiplies what it measured, and not the tolerance.
- A stocktake is never refused for leaving a shortfall. Nor is a late delivery, though it can take a
  later stocktake past its tolerance, and so leave less in the tank than before.
- A surplus is divided into *holds*, by the CO2 that each customer has had injected from that tank
  since the tank's last stocktake with no surplus, or ever. No more than that CO2 is held. A leak
  doesn't reduce it, and gas that was transferred counts only for the tank that it was injected from.
- Each stocktake replaces its tank's holds, and one with no surplus ends them, even if that's only
  thanks to its tolerance.
- When a vent from a tank has a shortfall, that much of the tank's holds, or all if they're less,
  becomes *lasting*, in proportion to those holds. It's then no longer the tank's, so no stocktake
  replaces or ends it, and no later vent counts it. It's also taken off that customer's CO2 injected
  from that tank, by which later surpluses are divided and limited.
- A customer's hold is the sum over the tanks, plus what's lasting, so it doesn't change between
  stocktakes. It changes no net amount or share of emissions, and can be more than the net amount.
- What's missing, a surplus and the holds are worked out afresh after any late entry, void or
  correction. That's the only way in which a lasting hold ends.
- A customer's statements cover consecutive periods. One for an earlier period is also limited by
  what's stored on the day it's issued, so gas that has since leaked isn't certified.
- A statement then keeps back the customer's hold on the day it's issued, or its whole amount if
  that's less, even if its period ended before the surplus. So a hold never makes an excess. Once it
  ends, the next statement's adjustment gives back whatever is still due.
- A statement's CO2 received, in tanks, injected and lost are totals up to the end of its period, by
  the books on the day it's issued. They leave out impurities and any surplus, and a hold changes none.
- A statement that was issued without the CO2 received, in tanks and lost never gains them (rule 4).
  Those three fields are left out of it, and aren't 0 or null.
- If a correction shows that too little was certified, the next statement adds it.
- A statement doesn't wait for its period's emissions. Those that come late are deducted from later
  statements.
- An excess stays on its customer's balance and on each new statement until that customer's net amount
  covers it. It's never deducted from another. No statement is negative, and none is withdrawn.
- A calendar month's emissions (UTC) are shared by the CO2 that each customer had injected in that
  month. If nothing was injected, they're shared by the CO2 in the wells. If the wells are empty too,
  they wait for the first month in which they aren't.
- In the middle of a month, the emissions so far are shared as if the month ended there.
- Then customers whose net amounts are above zero carry emissions for those below, whatever took
  them there, even a leak. The amount is the smaller of how far above and how far below they are in
  all. Those above bear it in proportion to their net amounts, and those below are relieved in
  proportion to how far below they are. Gas and losses never move.
- What's carried is worked out afresh for the time that a balance is for. A customer who later stores
  more takes its emissions back, and the others' next statements give back what they carried.
- A factory is never sent the others' figures, but it may infer some. Its share of an outflow or of
  the emissions depends on theirs, so one that knows the site's totals can work out the others'
  combined amount. The emissions that it carries show that another is below zero. It sees no
  stocktakes, but its losses and its hold show its part in what they found. Entries and statements
  are numbered across the site, so the gaps in its own ids show how many others there are.
- Changes to the books take turns. One that has waited 5 to 10 seconds for the same change, such as a
  long recalculation, gets 503 and saves nothing. Those that wait hold the database's connections. So
  if more than about a dozen do, reads take up to 5 seconds, and other writes wait about 5 more for
  each dozen ahead of them.
