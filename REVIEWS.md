# Reviews

## 2027-01-09, of f5ba60d (second review, same code)
**One bug was found, and it's about time.** No recommended plan broke a rule.

### Bug: 160 machines, 60 homes and three outlooks can take over three minutes
- **Input.** Save the script below as /tmp/fleet.py. From the project's top, run
  `python3 -B /tmp/fleet.py 1 16 9 6 60 3 > /tmp/site.json`, and plan that site. It has 16 diggers with
  9 trucks each, 60 homes, and three outlooks that swing 20 degrees. Each truck has three speeds on
  each of six roads, and each limit is 2 dB under the usual shift in the forecast.
- **Right answer.** A report within a minute. The outlooks ticket (`git show 1eb3eac:TICKET.md`) says
  "160 machines, 60 homes and three outlooks that swing 20 degrees should take a minute at most",
  with no limit on modes, and lets the search stop early. test/large_outlooks.py still holds one mine
  to that, and README.md's slowest time for this size is 45 seconds.
- **What it did.** The release build took **218 s** on four idle cores, and 11 minutes of processor
  time. With four roads (`1 16 9 4 60 3`) it took **132 s**. Both gave a plan, and said that a better
  one may exist. The machine isn't slow: README.md's 5-second mine took 5.1 s on it.
- **How common.** Seven other mines of this size, with 12 to 27 modes a truck, took 79 to 165 s. In two
  of them, all of a digger's trucks were alike. Four more, with 6 to 12 modes, took 18 to 47 s.

The script's arguments are the seed, diggers, trucks for each, roads for each, homes and outlooks.

    import json, math, random, sys
    sys.path.insert(0, "test")
    from report import heard, roster
    seed, diggers, trucks, roads, homes, outlooks = map(int, sys.argv[1:])
    rng, places = random.Random(seed), []
    site = dict(weather=dict(wind_from=270, wind_speed=3, inversion=False),
                places=places, diggers=[], others=[], homes=[])
    def place():
        places.append(dict(name=f"p{len(places)}", east=rng.randint(-1200, 1200),
                           north=rng.randint(-1200, 1200), shielding=rng.randint(0, 4)))
        return places[-1]["name"]
    def modes(spots, tonnes):
        power, tonnes = rng.uniform(111, 115), tonnes * rng.uniform(0.85, 1.15)
        return [dict(spot, name=f"{spot['place']} speed {k}", sound_power=round(power - 2 * k, 1),
                     tonnes_per_hour=round(tonnes * (1 - 0.13 * k) * (1 - 0.02 * n)))
                for n, spot in enumerate(spots) for k in range(3)]
    for d in range(diggers):
        face = place()
        ways = [dict(place=place(), loads_at=face) for _ in range(roads)]
        site["diggers"].append(dict(
            name=f"EX{d}", trucks_needed=2, modes=modes([dict(place=face)], 340 * trucks),
            trucks=[dict(names=[f"T{d}-{n}"], modes=modes(ways, 350)) for n in range(trucks)]))
    usual = {name: each[0] for name, each in roster(site).items()}
    for n in range(homes):
        angle, far = rng.uniform(0, math.tau), rng.uniform(2000, 3500)
        home = dict(name=f"H{n}", east=round(far * math.sin(angle)), north=round(far * math.cos(angle)))
        site["homes"].append(dict(home, limit=round(heard(site, usual, home) - 2, 1)))
    site["outlooks"] = [dict(name=f"from {b}", wind_from=b, wind_speed=3, swing=20)
                        for b in (240, 300, 180)[:outlooks]]
    print(json.dumps(site))

### For the owner to decide
The three gaps in the review below still stand. This adds to its first, which README.md names.

- **Ordinary fleets often lose production too, and listing more roads can lower it.** These limits
  aren't built round a known plan, and a digger needs only two of its trucks. The script's mine
  `49 2 14 4 20 0` has 30 machines, and gets 7,577 tonnes/h. Delete all but each truck's first three
  modes, and the program finds 8,383, in a plan that's valid for the whole file too. Of seeds 0 to 99,
  61 were over 3% short of a valid plan that a simple annealing search found, and the worst was 9.5%
  short. Of 300 more varied mines, 28 were over 3% short, and the worst were 16% and 24%. The only
  warning is "A more productive one may exist".

### What was tried
- The 400 mines above, against the annealing search. It beat no plan that was called the best.
- 200 mines with outlooks and 6 to 40 movable machines that must run, with limits that only just allow
  a known plan. Each got a plan, in every weather, and each cell was worked out afresh.
- A town of 400 to 2,000 homes, mostly with outlooks, and up to 36 machines: at most 40 s and 2.2 GB.
- The shipped folder moved, linked and found by PATH, with an empty or misleading Python environment,
  decoy modules in the working folder, and closed standard streams.
- 24 runs at once, and one, two and four cores, which all gave the same report. Signals to the program
  and to its Python, which left no process behind, and a site file replaced during a run.
- Replacing the old module and rebuilding, even with the same size and date. With one that's finer than
  0.1 dB, all 155 plans for 200 mines with outlooks met the unrounded limits.
- Numbers as strings, with exponents or with too many places, a byte-order mark, and each field of an
  outlook wrong or missing, where the message always named the field. A prediction of -0.0 dB, a home
  on top of a machine or 100,000 km away, and outlooks with no machines.

## 2027-01-09, of 6bdffce
**No bug was found.** No recommended plan broke a rule, and no first line or "Alone" was false.

### For the owner to decide
README.md or NOTES.md names each of these, but each could hurt a user. The worst is first.

1. **It can recommend parking the whole mine, when slowing every truck would meet the limits.** It
   exits with 0, and the only warning is "A more productive one may exist". Ten trucks are enough.
   This writes such a site, from the project's top:

       python3 -B - > /tmp/site.json <<'END'
       import json, random, sys
       sys.path.insert(0, "test")
       from known import heard, make_fleet, roster
       seed, spare = 54, 0
       site = make_fleet(random.Random(seed), 8 + seed % 13)
       slow = {name: modes[-1] for name, modes in roster(site).items()}
       for home in site["homes"]:
           home["limit"] = round(heard(site, slow, home) + spare, 1)
       print(json.dumps(site))
       END

   The program recommends 0 tonnes/h. Every truck "slow on road 2" gives 2,274, and the program calls
   that plan "all met" if the other modes are deleted. These are the fleets of test/known.py, which
   stops at seed 39. Of seeds 40 to 699, 16 get 0 tonnes/h. Room under the limits doesn't always help:
   - `seed, spare = 140, 0.5` gets 0, though 4,210 is possible with 0.5 dB to spare at every home.
     It's the only one of the 660 to get 0 with that much room, and none did with 1 dB.
   - `609, 0.1` gets 4,525, but the looser limits of `609, 0.2` get 0.
2. **There's no plan for a night when a machine that must run has broken down.**
   `examples/westerly.json --down Pump` exits with 2. The ticket says that `--down` "names any
   machine", and was meant to end such edits of the site file. It's the open question in NOTES.md.
3. **Losing trucks can make "Kept" look better.** A digger that's left short of trucks counts as
   nothing in the usual shift. examples/westerly.json keeps 55%, with 2,230 tonnes/h. With T1, T2, T3,
   T5 and T6 down it keeps 92%, with 920, of a "usual shift" in which two diggers run for nothing.

### What was tried
- 800 new small mines with machines down, half with outlooks and a third full of ties. With test/'s
  helpers, each report was compared with one for a file that has those machines cut out, and that one
  with a fresh working of each cell and an exact search. All agreed.
- 1,700 more mines built around a known plan, with tight limits: large fleets, many crews, and up to
  80 movable pumps that must run. Each got a plan. Two got 0 tonnes/h, as in 1. Three others were 5 to
  7% short, and no other was seen over 10% short.
- 120 fleets, with and without a truck down. One got 2% more with it down, from a search that said it
  had stopped early.
- Directions between an outlook's steps, a degree at a time, for 400 outlooks on
  examples/westerly.json. No recommended plan was over a limit in any.
- `--down` with blank, accented, invisible, dashed and non-UTF-8 names, and with every machine down
  that can be.
- Site files that were cut short, doubled, in UTF-16, piped or linked, or had a repeated key, a null or
  an extreme number. A full disk for the report, and an old module that prints or takes 70 seconds.
- Size: 1,600 machines and 400 homes with 40 down took 52 s and 308 MB. 160 machines took 15 s with
  12 outlooks, and 16 s with a swing of 180. 100 trucks on one digger, or 2,000 homes, took under 3 s.
