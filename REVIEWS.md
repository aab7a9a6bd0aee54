# Reviews

## 2027-01-08, at d60a06f: no bug found

### What I tried
All of it was from a separate program that imports the package.
- I compared it with a model that I wrote from SPEC.md, the tickets and NOTES.md, on 40,000 random
  scripts and 11 million calls. Every event, list, setting and refusal agreed. They had all five
  controls between any two events, ties and extreme urgencies, empty routines, repeats of 0, scopes
  inside themselves, runs that were over or made up, and points and shifts at the 32-bit limits.
- Two million runs, with equal, rising or falling urgencies, were held, shifted and released in
  random order, and half were canceled. That took 6 to 9 s and 470 MB.
- Memory was the same after 20 million runs had ended as after 100,000, with others held or queued.
- Shifts, lists and switches took as long in a mission that nests two million calls as with 200,000.
- README.md's example prints what it shows, and the demo and the benchmark run. A shift in a copy
  of a machine leaves the original alone. The drone handles legs to the furthest corners.

### For the owner to decide
These are documented gaps that could hurt a user. I saw each one happen.
1. **A flight home that's written as a step gets shifted.** A survey's last step flies to (0, 0), and
   its scope's exit only lands. Shifted by (2, -1), it lands at (2, -1). The ticket asks for flights
   to be shifted, so home is only safe in an exit routine. An interruption after such a step also
   moves the landing: a look at (300, 400) had the drone land there. Should README.md's advice stay
   the only protection?
2. **A shift can be refused although the points would fit.** A mission photographs (0, 0) and
   (2147483647, 0). Shifts of (-1, 0) and (0, 1) are both refused as too far. No real field is that
   large, so I'd keep it. This is the open question in NOTES.md.

You accepted these in earlier tickets, and they're unchanged:
- Another machine's run is taken for this one's if its number and mission match. That now goes for
  shifts too: with two machines that each fly the survey as run 0, giving one the other's run moved
  the wrong drone's photos, with no refusal. Likewise, another script's battery mission flew this
  script's survey.
- A switch from a scope at 100 m to one at 120 m first sends the drone down to 30 m.
- A switch that's turned around pays for its whole plan: 0.4 ms each time, with 100,000 scopes.
- A script of 22 routines that each branch into two scopes takes 420 MB.

### README.md
Its last change had cut the opening words from two items under "What's proved, and what's tested".
It also called it proved that "No shift moves a routine's points", which is true of entry and exit
routines, but false of those from `add_routine`. The next commit corrects that section.

## 2027-01-08, at 98c673b: no bug found

### What I tried
I looked where the review above didn't, from a separate program that adds the package.
- Odd scopes, flown on the drone: ones that land or stop the camera on entry, or take off and land
  in one routine. I took all 84 missions of up to three such scopes and three bodies that fly alone,
  and had each interrupt each at every event. At every later event I tried a cancel, hold, release,
  new urgency or shift. In 62 million flights the drone refused nothing, each run resumed as it had
  been, and its photos and their settings were those that it takes alone, up to any cancellation.
- A million random calls gave the same answers in optimized, development, JavaScript and Wasm
  builds, with urgencies and points near their limits. `stet release` of the package passes.
- 200 tasks shared one machine, and requested, held, reordered and released runs as it flew. Each of
  their 2,000 photos was taken once.
- Repeats of 4,294,967,295 photos, and of 2,147,483,648 out to the furthest corner, were sent in full.
- Switches were no slower with four million other missions and scopes, or with names, routines and
  lists of settings that long. Controls stayed fast at 760 sizes of queue, and with a few runs kept
  among 16 million. Listing was as fast after a burst of three million runs as before.
- A million runs finished in the right order, with zigzagging, huge or mostly tied urgencies.
- An empty script, an empty name, and a name with braces, a line break and emoji all work.

### For the owner to decide
These follow from what README.md says, and could hurt a user. I saw each one happen.
1. **A scope that lands on entry lands somewhere else when its mission resumes.** Inside `flight`, a
   battery change flies to a pad at (10, 10), and swaps inside `pause` (land; take off). Just after
   "entered pause", I asked for an urgent look at (300, 400). The drone took the photo, then landed at
   (300, 400) and had its battery swapped there. You accepted that position isn't restored, but
   README.md's advice only covers the exit routine that lands. Should it also say that the flight to
   a pad belongs in the entry routine that lands?
2. **A photo that the drone refuses is dropped, and the survey still finishes.** With a charge of
   150, a survey photographs (50, 0), (200, 0) and (60, 0). The drone refused the second for its
   charge, so I asked for an urgent battery change. The survey resumed at (60, 0), and was reported
   finished with two photos. The machine assumes that each command is done, and a caller has no way
   to tell it otherwise. Should it have one, or README.md say that the caller must ask for that photo
   again?
3. **A drone that lacks the script's defaults flies at the wrong height, with no warning.** The
   script's default is 60 m, its scope asks for 60 m too, and the drone is `Drone.new(150)`. No height
   was sent, and the photo was taken at 30 m while `machine.settings()` said 60 m. README.md says to
   give the drone the same defaults. Is that enough?
