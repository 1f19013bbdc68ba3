# Reviews

## 2027-01-09, of 9c0f5f6
**No bug found.** The cases further down follow the written rules, but could hurt someone.

### What was tried
All of it was sent to the built server, on Postgres.
- **A separate model,** written for this review, agreed to the gram through 19,500 random entries,
  voids, corrections and statements on 150 sites. They had ties, month edges, time zones, amounts from
  0 to 10⁹ kg, and checkpoints from 1 to 200 entries apart. It checked balances, contents, shares,
  stocktakes, statements, refusals and the order of pages.
- **Odd input:** the years 0 and 9999, a leap second, nanoseconds, exponents, NUL, and repeated or
  unknown fields. None got a 500.
- **Callers:** each role and a stranger on every route, another customer's ids, and an
  `Idempotency-Key` that was repeated, used by another account, or sent with a revoked token.
- **Races and crashes:** 2,500 requests from 12 callers to two copies, one of which was killed 34
  times. Nothing was lost or saved twice, and the balances were the same without checkpoints.
- **An upgrade** from the build before the CO2 figures, with both serving. It went as README.md says.
- **Size:** with 8 million entries, a balance took under 10 ms and correcting them all took 25 s.

### For the owner to decide
The worst come first. Purity is 1, the tolerance is 0 unless it's given, and each step is later than
the one before.

1. **Venting a surplus ends its hold, and the vented gas is certified.** A delivers 1,000 kg, and
   1,000 is injected. A stocktake finds 100 still in the tank, so 100 is held. The operator vents it
   (with `allow_shortfall`, or it's refused), and the next stocktake finds 0. A is then certified
   1,000 with nothing lost, though the gauge and the vent both say that at most 900 went down. Only
   staff see the 100 kg shortfall. Should a shortfall keep a hold going?
2. **A correction can erase a real vent.** In NOTES.md's example, 900 kg is delivered once corrected,
   900 is injected and 100 is vented. The statement certifies 900, and shows `lost_co2_kg` as 0.
   Should a shortfall be held back, or shown on statements?
3. **The same gas can be certified twice.** A delivery of 1,000 kg is entered for A, injected and
   certified. It's then voided and entered for B, who is certified 1,000 too. So 2,000 is certified
   with 1,000 stored, for good if A sends no more. A's balance shows the excess, but `GET /balance`
   shows neither that nor the certified total. A late emission leaves a last statement too high in
   the same way.
4. **One loose stocktake frees a hold for good.** A delivers 1,000 kg, and 500 is injected. Three
   stocktakes each find 550, and only the second has a tolerance, of 50. The third shows a surplus of
   50 again, but nothing is held, and A is certified 500.
5. **A surplus holds nothing if the gas left by another tank.** A delivers 1,000 kg, and 500 is
   transferred and injected from the second tank. The first is then found to have 550. Nothing is
   held, and A is certified 500.
6. **Mending a delivery's meter can give its storage to another customer.** At one instant, A delivers
   600 kg, B delivers 400, and 400 is injected, so A has stored 240 and B 160. A's delivery is voided
   and entered with the right meter. A then has 0, and B is certified 400, with no warning.
7. **A late delivery of 1 kg can cost another customer 51.** A delivers 1,000 kg, a stocktake finds
   950 with a tolerance of 50, and 1,000 is injected. B's 1 kg is then entered for before the
   stocktake. A's net amount falls from 1,000 to 949.051, with no warning.
8. **A delivery that was entered for the wrong customer stays in that customer's view.** After the
   void, its `GET /entries` still shows the other factory's amount, purity and meter, and the reason.
9. **Unknown query parameters are ignored.** `POST /statements?until=2026-01-01T00:00:00Z`, with only
   `customer_id` in its body, issues a statement until now, which can't be withdrawn. A balance does
   take `?until=`, so it's an easy slip. An unknown field in a body is refused.

### Limits that were met
- **With 2,000 customers who have delivered, every correction gets 500** for using too much CPU time,
  and isn't saved. With ten tanks and ten wells that began at 1,500, and 1,000 worked. No limit is
  documented, but the brief is for several factories, so this isn't counted as a bug.
- **Run `analyze` after loading the journal by SQL,** as in a restore. Just after a million entries
  were loaded without it, a balance got 504 after 30 s, and a correction was stopped after nine
  minutes of holding the books' lock. With it, they took 1.4 s and 3 s.
- **Enter history in the order of its times.** A year of one meter's hourly readings took 9 s, and a
  second meter's for the same year took 78 s.
