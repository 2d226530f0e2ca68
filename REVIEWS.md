# Reviews

All four bugs below have since been fixed, and README.md has the owner's decisions.

## 2027-01-08, at b37a26d

Two bugs were found, and neither loses data. Places on the ice are (x, y) in units.

### Bugs, worst first

**1. A key that's held through a click on "Take back" isn't dropped, so she makes the wrong turn again.**

- Input: in Act I, lead her to (380, 170), left of the oak's seam. Hold D or the right arrow for 0.8 s, which takes her into Summer. Click "Take back" with the mouse, and let the key go 0.4 s later. The key repeats meanwhile, as a real keyboard's does (sent here about every 33 ms, after half a second).
- Right: she stands still in Spring, with 0 scene changes. The ticket and README.md both say that she stands still there, and that held keys are dropped.
- Seen, four times in four: she's put at (414, 170) in Spring with 0, sets off again at once, and stops near (512, 170) in Summer with 1 scene change. If no repeats are sent, she stays put.
- "Start over" does the same: she was put at her entrance, (300, 280), and skated on to (432, 280).

**2. When nothing can be saved, a notice hides all of the ending's buttons.** This one is minor.

- Input: block site data in the browser, or fill its storage before the first visit. Finish Act I in a window of 1280 by 800.
- Right: "Fold it up", "Skate it again" and "On to Act II" can be seen and pressed, since they're the way on.
- Seen: "Your changes couldn't be saved on this device." lies over all three, and takes a click that's meant for "On to Act II". It was still there 30 s later. At 390 by 844 it leaves just a sliver of the last button. Its "Dismiss" uncovers them.

### For the owner to decide

- **A wrong turn can't be taken back once she has fetched a prop.** In Act I, go counterclockwise into Winter, come back, go on into Summer and fetch the sun hat. The tally has 3 scene changes, "Take back" is disabled and B does nothing, so par's rose can only be won by starting over. The ticket has each press take back one more, and makes no such exception. README.md has this as an open question.

### What else was tried, and held

All of it was on the built page in Chromium, in real time, except where it says the rules.

- 50 random taps in Act IV on a 390 by 844 touch screen, scrolled and not, with B after every fourth. She always ended in the scene that was drawn at the spot, which was also where the listed turns lead.
- On the rules, 6,531 clicks in Act IV and random encores, most of them beside a seam or a trunk, among interrupted clicks and take-backs. None left her at the spot in another scene or steered for over eight seconds, and each take-back lowered the count by just one.
- Acts I and II and Encore 1 from start to strip. Two tabs that each finished an act, and a reload. Storage that was blocked, full, and full and then freed, and an encore's route giving way to an act's.
- A dozen odd addresses, changing the address while a question or the list was open, and Back. B with Caps Lock and with Ctrl.
- Saved routes of 200 circles and of 84,000 points, whose strips opened within seconds. A list of 999 inked encores, which opened in under a second. The playbill at 1280 by 800 with eleven turns.

## 2027-01-08, a second review, at 5fb66e8

This one looked where the first didn't. The code is the same, so the two bugs above still stand. Two more were found. Both are small, and neither loses data.

### Bugs, worst first

**3. Act IV's open strip loses its end, with no warning, when another tab finishes an act.**

- Input: finish Acts II, III and IV at par. Open Act IV's strip from the playbill, and let it unfold, which gives 35 panels. In a second tab, finish Act I at par. Look at the first tab.
- Right: the strip has the whole route, and ends in Spring with the kite. It could stay as it was, or have 43 panels with Act I's. SPEC.md and README.md both say that it's the whole route.
- Seen: it gains Act I's eight panels at its start, and loses Act IV's last eight. It stops in the Desert with two of Act IV's six props, above "All 6 props" and "14 scene changes, par 14". It was the same 30 s later. A second try, seen end to end, stopped at the Volcano. Switching the view or opening the strip again shows all 43.

**4. The tooltip of "Hints" hides "Take back", and takes the click that's meant for it.**

- Input: in a window of 1280 by 800, skate into Summer. Rest the mouse on "Hints" for a second, move it straight down to "Take back", and click.
- Right: she's back in Spring with 0 scene changes. The ticket has a press take one back, and has the playbill show that button whole.
- Seen, three times in three, with moves of 0.15 to 0.8 s: "Show which tree to circle" covers all of "Take back" and half of "Start over", and stays while the mouse is on it. The click only closes it, and she's still in Summer with 1. A second click works.
- The same happens from "Music" to "Start over", from "Take back" to "Hints", and from Act II's "Strip" to "Encores". Closing Act I's strip with Escape also left a tooltip over "Encores", which took the next click there.

### For the owner to decide

- **On a Russian keyboard layout, B, H, M and R do nothing.** They were sent as that layout sends them, such as "и" on the B key. The buttons still work. README.md mentions only Colemak.
- **On a phone that's on its side, the ending opens scrolled down to its buttons,** so the strip unfolds partly out of sight. At 844 by 390 the heading and the top quarter of each picture are off the screen, and at 844 by 340 over half of each picture is. A swipe brings them back.

### What else was tried, and held

All of it was on the built page in Chromium. The long runs had their clock sped up, and the two bugs were seen in real time.

- All four acts in a row, by their hints, each of which came to par. Then 19 runs of encores, with random keys and take-backs between the props. Each strip had a panel for each stay, and had the same tracks, turns, props and roses after a reload.
- One run of Encore 37 with 350 scene changes, 537 bumps and over 500 turns not undone. It was still near 60 frames a second, and B took back just one.
- The playbill, the list of encores and both views of the strip, in ten windows from 320 by 568 to 2560 by 1440, in dark mode. Nothing but the close-up strip scrolled sideways.
- A repeating key held as a strip, the list or a question opened, 36 times, which never stuck. A drag let go over the playbill, two mouse buttons at once, and double clicks on the buttons that open dialogs.
- A strip opened over the list, and R or a strip while the curtains were closing. Sorting and paging a list of 139 encores.
- Leaving the page, finishing an encore in another tab, and coming back by Back, which showed the new ink and strip. An act's first roses with storage full, for which an encore's route gave way with no false notice.
