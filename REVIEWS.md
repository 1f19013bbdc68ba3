# Reviews

Cases 1, 8 and 9 below, and the second review's bug, have since been mended. The owner decided that the
other cases stay as they are.

## 2027-01-09, of 9c0f5f6
**No bug found.** The cases further down follow the written rules, but could hurt someone.

### What was tried
All of it was sent to the built server, on Postgres.
- **A separate model,** written for this review, agreed to the gram through 19,500 random entries,
  voids, corrections and statements on 150 sites. They had ties, month edges, time zones, amounts from
  0 to 10⁹ kg, and checkpoints from 1 to 200 entries apart. It checked balances, contents, shares,
  stocktakes, statements, refusals and the order of pages.
- **Odd input:** the years 0 and 9999, a leap second, nanoseconds, exponents, NUL, and repeated or
  unknown fields. None got a 500.
- **Callers:** each role and a stranger on every route, another customer's ids, and an
  `Idempotency-Key` that was repeated, used by another account, or sent with a revoked token.
- **Races and crashes:** 2,500 requests from 12 callers to two copies, one of which was killed 34
  times. Nothing was lost or saved twice, and the balances were the same without checkpoints.
- **An upgrade** from the build before the CO2 figures, with both serving. It went as README.md says.
- **Size:** with 8 million entries, a balance took under 10 ms and correcting them all took 25 s.

### For the owner to decide
The worst come first. Purity is 1, the tolerance is 0 unless it's given, and each step is later than
the one before.

1. **Venting a surplus ends its hold, and the vented gas is certified.** A delivers 1,000 kg, and
   1,000 is injected. A stocktake finds 100 still in the tank, so 100 is held. The operator vents it
   (with `allow_shortfall`, or it's refused), and the next stocktake finds 0. A is then certified
   1,000 with nothing lost, though the gauge and the vent both say that at most 900 went down. Only
   staff see the 100 kg shortfall. Should a shortfall keep a hold going?
2. **A correction can erase a real vent.** In NOTES.md's example, 900 kg is delivered once corrected,
   900 is injected and 100 is vented. The statement certifies 900, and shows `lost_co2_kg` as 0.
   Should a shortfall be held back, or shown on statements?
3. **The same gas can be certified twice.** A delivery of 1,000 kg is entered for A, injected and
   certified. It's then voided and entered for B, who is certified 1,000 too. So 2,000 is certified
   with 1,000 stored, for good if A sends no more. A's balance shows the excess, but `GET /balance`
   shows neither that nor the certified total. A late emission leaves a last statement too high in
   the same way.
4. **One loose stocktake frees a hold for good.** A delivers 1,000 kg, and 500 is injected. Three
   stocktakes each find 550, and only the second has a tolerance, of 50. The third shows a surplus of
   50 again, but nothing is held, and A is certified 500.
5. **A surplus holds nothing if the gas left by another tank.** A delivers 1,000 kg, and 500 is
   transferred and injected from the second tank. The first is then found to have 550. Nothing is
   held, and A is certified 500.
6. **Mending a delivery's meter can give its storage to another customer.** At one instant, A delivers
   600 kg, B delivers 400, and 400 is injected, so A has stored 240 and B 160. A's delivery is voided
   and entered with the right meter. A then has 0, and B is certified 400, with no warning.
7. **A late delivery of 1 kg can cost another customer 51.** A delivers 1,000 kg, a stocktake finds
   950 with a tolerance of 50, and 1,000 is injected. B's 1 kg is then entered for before the
   stocktake. A's net amount falls from 1,000 to 949.051, with no warning.
8. **A delivery that was entered for the wrong customer stays in that customer's view.** After the
   void, its `GET /entries` still shows the other factory's amount, purity and meter, and the reason.
9. **Unknown query parameters are ignored.** `POST /statements?until=2026-01-01T00:00:00Z`, with only
   `customer_id` in its body, issues a statement until now, which can't be withdrawn. A balance does
   take `?until=`, so it's an easy slip. An unknown field in a body is refused.

### Limits that were met
- **With 2,000 customers who have delivered, every correction gets 500** for using too much CPU time,
  and isn't saved. With ten tanks and ten wells that began at 1,500, and 1,000 worked. No limit is
  documented, but the brief is for several factories, so this isn't counted as a bug.
- **Run `analyze` after loading the journal by SQL,** as in a restore. Just after a million entries
  were loaded without it, a balance got 504 after 30 s, and a correction was stopped after nine
  minutes of holding the books' lock. With it, they took 1.4 s and 3 s.
- **Enter history in the order of its times.** A year of one meter's hourly readings took 9 s, and a
  second meter's for the same year took 78 s.

## 2027-01-09, of 622e7b8
**One bug found.** It's rare, and the gas still adds up. This review looked where the one above didn't.

### The bug: an outflow of more than was there can be accepted with no warning
On an empty site with one customer, one tank and one well, enter these in this order. Dates are in
2026, at midnight UTC, and purity is 1. No request has `allow_shortfall`.

1. Deliveries of 100 kg on 1 January, and of 1,000 kg on the 3rd.
2. An injection of 1,000 kg on the 5th.
3. A stocktake of 950 kg on the 4th, with a `tolerance_kg` of 50. That injection is now 50 kg short.
4. An injection of **140 kg on the 2nd,** when the tank held 100.

**The right answer** to step 4 is 409 `shortfall`, with nothing saved. README.md says "An outflow of
more than was there gets 409 `shortfall`", and NOTES.md that one "is refused if it would make any
shortfall grow, even a later one".

**The program** answered 201, and `GET /entries/5/shares` then showed that entry's own `shortfall_kg`
as 40. The customer's net amount rose from 950 to 1,100, and a statement certified all of it.

- A vent of 140 kg in step 4 is accepted too. Without step 2, the injection is rightly refused.
- A later outflow's shortfall can be missed as well. With 40 kg already injected at noon on the 2nd,
  an injection of 100 kg in step 4 got 201, and took the noon one's shortfall from 0 to 40.
- A refusal can give the wrong amount. With 160 kg in step 4, it says "10.000 kg more than was there",
  though that's 60 more than the tank held.

### What else was tried
All of it was sent to the built server, on Postgres, and found nothing wrong.
- **Refusals, judged by each outflow's own shortfall,** for 3,640 random outflows on 120 sites. None
  met the bug, which was found by reading.
- **Reads during corrections:** 22,000 balances, contents, shares and lists of stocktakes, while 568
  corrections went back and forth. Each showed the books before or after one, and never a mixture.
  A copy in another time zone showed the same.
- **A failing database:** 720 writes while its connections were cut 4,000 times, some at the commit.
  Every 201 was saved once, and a retry with a key never saved twice. A copy that was frozen in
  mid-recalculation held up another for 4 s, and saved nothing.
- **Upgrades** from c5de9b8, the first finished build, and from 97348a0, before stocktakes, with three
  new copies starting at once. Statements were unchanged, the books and holds equalled a fresh site's,
  and the old copy answered 500. An upgrade of a million entries survived 11 kills during startup.
- **A dump and a restore** kept the books and statements, but see case 11.
- **Size:** with 200,000 entries and 20,000 overlapping corrections, recalculating took 26 s and 100
  stocktakes were listed in 4 s. With 60 customers, no earlier corrections and checkpoints 2,000
  entries apart, each took under 1 s.

### For the owner to decide
These follow the written rules, and go on from the nine above, which are still open.

10. **One kilogram can bring a whole month's emissions.** A has stored 100,000 kg, and B 9,999. In a
    month when only 1 kg is injected, which is B's, the site emits 5,000. B's net amount falls to
    5,000, and A bears none. Had that kilogram waited, A would have borne nine tenths.
11. **Restoring a backup undoes what came after it.** A token that was revoked since works again, and
    the id of a statement that was issued since goes to another customer's. README.md says nothing
    of backups.
12. **A vent can take an unrelated vent's place.** A has 100 kg in a tank. At one instant, a vent with
    no meter is entered by mistake and voided, B delivers 900 kg, and 100 kg is vented with no meter.
    That vent counts before B's delivery, so A loses 100 and B nothing, in place of 10 and 90.
13. **A wide correction silently ends a narrower one.** A well's meter is corrected by 0.9 for January,
    which leaves 900 of 1,000 kg stored. A correction of 0.99 for January to November makes that 990,
    and undoing it with a factor of 1 makes it 1,000, not 900. No reply names what was replaced.
14. **An emission, or a vent with no meter, counts twice if it's sent twice** without an
    `Idempotency-Key`. A repeated reading of a meter is refused. Should the key be required for these?
