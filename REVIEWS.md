# Reviews

## 2027-01-08, at d60a06f: no bug found

### What I tried
All of it was from a separate program that imports the package.
- I compared it with a model that I wrote from SPEC.md, the tickets and NOTES.md, on 40,000 random
  scripts and 11 million calls. Every event, list, setting and refusal agreed. They had all five
  controls between any two events, ties and extreme urgencies, empty routines, repeats of 0, scopes
  inside themselves, runs that were over or made up, and points and shifts at the 32-bit limits.
- Two million runs, with equal, rising or falling urgencies, were held, shifted and released in
  random order, and half were canceled. That took 6 to 9 s and 470 MB.
- Memory was the same after 20 million runs had ended as after 100,000, with others held or queued.
- Shifts, lists and switches took as long in a mission that nests two million calls as with 200,000.
- README.md's example prints what it shows, and the demo and the benchmark run. A shift in a copy
  of a machine leaves the original alone. The drone handles legs to the furthest corners.

### For the owner to decide
These are documented gaps that could hurt a user. I saw each one happen.
1. **A flight home that's written as a step gets shifted.** A survey's last step flies to (0, 0), and
   its scope's exit only lands. Shifted by (2, -1), it lands at (2, -1). The ticket asks for flights
   to be shifted, so home is only safe in an exit routine. An interruption after such a step also
   moves the landing: a look at (300, 400) had the drone land there. Should README.md's advice stay
   the only protection?
2. **A shift can be refused although the points would fit.** A mission photographs (0, 0) and
   (2147483647, 0). Shifts of (-1, 0) and (0, 1) are both refused as too far. No real field is that
   large, so I'd keep it. This is the open question in NOTES.md.

You accepted these in earlier tickets, and they're unchanged:
- Another machine's run is taken for this one's if its number and mission match. That now goes for
  shifts too: with two machines that each fly the survey as run 0, giving one the other's run moved
  the wrong drone's photos, with no refusal. Likewise, another script's battery mission flew this
  script's survey.
- A switch from a scope at 100 m to one at 120 m first sends the drone down to 30 m.
- A switch that's turned around pays for its whole plan: 0.4 ms each time, with 100,000 scopes.
- A script of 22 routines that each branch into two scopes takes 420 MB.

### README.md
Its last change had cut the opening words from two items under "What's proved, and what's tested".
It also called it proved that "No shift moves a routine's points", which is true of entry and exit
routines, but false of those from `add_routine`. The next commit corrects that section.
