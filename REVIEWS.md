# Reviews

## 2027-01-08, at b37a26d

Two bugs were found, and neither loses data. Places on the ice are (x, y) in units.

### Bugs, worst first

**1. A key that's held through a click on "Take back" isn't dropped, so she makes the wrong turn again.**

- Input: in Act I, lead her to (380, 170), left of the oak's seam. Hold D or the right arrow for 0.8 s, which takes her into Summer. Click "Take back" with the mouse, and let the key go 0.4 s later. The key repeats meanwhile, as a real keyboard's does (sent here about every 33 ms, after half a second).
- Right: she stands still in Spring, with 0 scene changes. The ticket and README.md both say that she stands still there, and that held keys are dropped.
- Seen, four times in four: she's put at (414, 170) in Spring with 0, sets off again at once, and stops near (512, 170) in Summer with 1 scene change. If no repeats are sent, she stays put.
- "Start over" does the same: she was put at her entrance, (300, 280), and skated on to (432, 280).

**2. When nothing can be saved, a notice hides all of the ending's buttons.** This one is minor.

- Input: block site data in the browser, or fill its storage before the first visit. Finish Act I in a window of 1280 by 800.
- Right: "Fold it up", "Skate it again" and "On to Act II" can be seen and pressed, since they're the way on.
- Seen: "Your changes couldn't be saved on this device." lies over all three, and takes a click that's meant for "On to Act II". It was still there 30 s later. At 390 by 844 it leaves just a sliver of the last button. Its "Dismiss" uncovers them.

### For the owner to decide

- **A wrong turn can't be taken back once she has fetched a prop.** In Act I, go counterclockwise into Winter, come back, go on into Summer and fetch the sun hat. The tally has 3 scene changes, "Take back" is disabled and B does nothing, so par's rose can only be won by starting over. The ticket has each press take back one more, and makes no such exception. README.md has this as an open question.

### What else was tried, and held

All of it was on the built page in Chromium, in real time, except where it says the rules.

- 50 random taps in Act IV on a 390 by 844 touch screen, scrolled and not, with B after every fourth. She always ended in the scene that was drawn at the spot, which was also where the listed turns lead.
- On the rules, 6,531 clicks in Act IV and random encores, most of them beside a seam or a trunk, among interrupted clicks and take-backs. None left her at the spot in another scene or steered for over eight seconds, and each take-back lowered the count by just one.
- Acts I and II and Encore 1 from start to strip. Two tabs that each finished an act, and a reload. Storage that was blocked, full, and full and then freed, and an encore's route giving way to an act's.
- A dozen odd addresses, changing the address while a question or the list was open, and Back. B with Caps Lock and with Ctrl.
- Saved routes of 200 circles and of 84,000 points, whose strips opened within seconds. A list of 999 inked encores, which opened in under a second. The playbill at 1280 by 800 with eleven turns.
