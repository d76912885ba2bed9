# Reviews

## 2027-01-09, of 6bdffce
**No bug was found.** No recommended plan broke a rule, and no first line or "Alone" was false.

### For the owner to decide
README.md or NOTES.md names each of these, but each could hurt a user. The worst is first.

1. **It can recommend parking the whole mine, when slowing every truck would meet the limits.** It
   exits with 0, and the only warning is "A more productive one may exist". Ten trucks are enough.
   This writes such a site, from the project's top:

       python3 -B - > /tmp/site.json <<'END'
       import json, random, sys
       sys.path.insert(0, "test")
       from known import heard, make_fleet, roster
       seed, spare = 54, 0
       site = make_fleet(random.Random(seed), 8 + seed % 13)
       slow = {name: modes[-1] for name, modes in roster(site).items()}
       for home in site["homes"]:
           home["limit"] = round(heard(site, slow, home) + spare, 1)
       print(json.dumps(site))
       END

   The program recommends 0 tonnes/h. Every truck "slow on road 2" gives 2,274, and the program calls
   that plan "all met" if the other modes are deleted. These are the fleets of test/known.py, which
   stops at seed 39. Of seeds 40 to 699, 16 get 0 tonnes/h. Room under the limits doesn't always help:
   - `seed, spare = 140, 0.5` gets 0, though 4,210 is possible with 0.5 dB to spare at every home.
     It's the only one of the 660 to get 0 with that much room, and none did with 1 dB.
   - `609, 0.1` gets 4,525, but the looser limits of `609, 0.2` get 0.
2. **There's no plan for a night when a machine that must run has broken down.**
   `examples/westerly.json --down Pump` exits with 2. The ticket says that `--down` "names any
   machine", and was meant to end such edits of the site file. It's the open question in NOTES.md.
3. **Losing trucks can make "Kept" look better.** A digger that's left short of trucks counts as
   nothing in the usual shift. examples/westerly.json keeps 55%, with 2,230 tonnes/h. With T1, T2, T3,
   T5 and T6 down it keeps 92%, with 920, of a "usual shift" in which two diggers run for nothing.

### What was tried
- 800 new small mines with machines down, half with outlooks and a third full of ties. With test/'s
  helpers, each report was compared with one for a file that has those machines cut out, and that one
  with a fresh working of each cell and an exact search. All agreed.
- 1,700 more mines built around a known plan, with tight limits: large fleets, many crews, and up to
  80 movable pumps that must run. Each got a plan. Two got 0 tonnes/h, as in 1. Three others were 5 to
  7% short, and no other was seen over 10% short.
- 120 fleets, with and without a truck down. One got 2% more with it down, from a search that said it
  had stopped early.
- Directions between an outlook's steps, a degree at a time, for 400 outlooks on
  examples/westerly.json. No recommended plan was over a limit in any.
- `--down` with blank, accented, invisible, dashed and non-UTF-8 names, and with every machine down
  that can be.
- Site files that were cut short, doubled, in UTF-16, piped or linked, or had a repeated key, a null or
  an extreme number. A full disk for the report, and an old module that prints or takes 70 seconds.
- Size: 1,600 machines and 400 homes with 40 down took 52 s and 308 MB. 160 machines took 15 s with
  12 outlooks, and 16 s with a swing of 180. 100 trucks on one digger, or 2,000 homes, took under 3 s.
