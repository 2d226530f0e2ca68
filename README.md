# Around the Paper Tree

This is a skating game in a toy theater, made of HTML and SVG. You lead a paper skater round trees, and the scenery changes behind them. Circle the oak clockwise and spring wipes into summer along the bark. Circle back, and it's spring again.

The puzzle is to work out which circles lead where. Each of the four acts has props to fetch in order, from twelve scenes that have their own obstacles and their own ice. When she has them all, her route unfolds as one long paper strip. After the acts there are 999 encores, whose maps she has to draw herself.

## Run it and play

You need Stet, and Node 22.15 or later. Stet's pages are experimental, and the game has only been tried in Chromium. Run this in the project's folder:

    stet run --watch

1. Open http://127.0.0.1:8080. She stands to the left of the oak. The placard below the ice says "Spring · smooth ice", and the prompter says "The sun hat is in Summer. Circle the oak clockwise."
2. Click the ice a little to the left of the oak's trunk, halfway between its foot and the backdrop. She skates there.
3. Click the ice at the same height, just as far to the right of the trunk. She passes behind the oak, and the placard says "Summer · rough ice".
4. Click the sun hat, which floats further to the right. She fetches it and holds it aloft. The prompter says "The mitten is in Winter. Circle the oak clockwise."

The playbill beside the stage lists the props, and has a map of the scenes. Each arrow on the map shows where a clockwise turn round a tree leads, and a counterclockwise turn goes against it. Her scene is red there, and the next prop's has a gold edge. A tree is bare in a scene that it doesn't lead out of.

You can also drag on the ice, or hold the arrow keys or WASD. **B** takes back a scene change, **R** starts over, **H** turns hints on and off, and **M** does that for the music box that her circles crank.

Finishing an act wins a rose. There's another for making par, which is the fewest scene changes that will do, and a third for not bumping an obstacle.

## What's proved and what's only tested

    stet prove             # proves the claims, in a minute or two
    stet test --scripts    # needs Chromium, and takes about ten minutes

Each tree has a *seam*, which runs from its foot to the backdrop, hidden behind its trunk. Crossing a seam is a *turn*, and the opposite turn cancels the latest one. Each spot on the stage shows the scene that she would be in if she skated straight to it. She moves in straight *steps*, 120 to the second, on ice that's 960 *units* wide.

The proofs cover the game's logic, for every act and encore, whether or not anything is taken back. **The page itself is only tested.** That means reading keys and pointers, drawing, dialogs, tooltips, notices, scrolling, saving, the hints and the sound. The one exception is a proof that the keys never ask for more than full steering each way.

**The scene follows from her turns.** It's proved that however she's steered, she's in the scene that her list of turns leads to, and that leaving out the canceled ones makes no difference. It's only tested that one circle makes one turn, and which scene each turn leads to.

**Retracing a path undoes it.** It's proved that going back through exactly the same points restores her list of turns, and so her scene. It's only tested that a way back which strays up to 30 units does too.

**What's visible past a trunk is what she'll meet there.** It's proved that the ice is divided into pieces, with each spot in just one, and that a piece is given the scene that she'd reach by skating straight to any spot in it. A curved path ends in that scene too, unless a trunk passes between her and the spot on the way. It's only tested that each piece is drawn in its true shape, with its backdrop, trees, obstacles and props, and that a press aims her into the scene that's drawn there.

**Obstacles in other scenes never touch her.** It's proved that a step is blocked exactly when it would touch a trunk or an obstacle of her scene, and that she's never inside either. A blocked step bounces, and is tried once more by the same rule. It's only tested how long a step is, that she stays within the boards, and that she glides just the same with the other scenes' obstacles taken away.

**Props are fetched in order.** It's proved that she fetches the next prop exactly when a step leaves her in its scene and within reach, that she fetches no other, and that none is skipped or lost. It's only tested that every act and all 999 encores can be finished at par, with no bump, by following the hints.

**The ending shows the whole route.** It's proved that the route keeps each turn that isn't taken back, and has each prop on the stretch where she fetched it. Its track has only spots where she was, carries on from turn to turn, and ends within eight units of her. The panels have all of it, once and in order. A new one starts exactly when the scene changes, and has the scene that the turns before it lead to. Act IV's strip joins the finished acts in order, with no encore, and any other has just its own route. It's only tested that the tracks, props, turns and joining lines are drawn, and that an open strip stays as it opened.

There are also proofs about clicks, steering, bumps, taking back, the strip's layout, saved routes and encores, which are [given after the rules](#the-other-proofs). All of the proofs share these gaps:

- "Within so many units" should mean a circle, but it's only proved to lie between a diamond and a square. The sizes of the skater, the trunks and the obstacles are only tested.
- Working out par is only tested, and the proofs take that number as they find it.
- Nothing proves that the game never panics, and a proof says nothing of a call that does.

## The exact rules

What these say of an act goes for an encore too, except where they name one or the other.

### Steering

- A press on the backdrop means the ice at its foot, and a press on the next prop means that prop.
- Held keys come first, and then the newest finger or button that's still down. After a click, she steers until she has settled there, or for eight seconds.
- A click that gets her to its spot leaves her in the scene that was drawn there as the pointer was let go. She passes each tree on the side that the straight line did, and goes back round one if she's knocked to its other side. She doesn't avoid obstacles, which may bump or stop her. If giving up at eight seconds could leave her by the spot in another scene, she steers a moment longer.
- On slippery ice she overshoots a press and comes back, so one that's close to a seam can cost two scene changes.
- WASD goes by the keys' places, and B, H, M and R by the letter that's typed. Steering wins over a shortcut, so on a Colemak keyboard R steers her, and only the button starts over. On a layout that doesn't type those letters, such as Russian, the player uses the buttons.
- Taking back, starting over, beginning an act or an encore, opening a dialog and leaving the window all drop any held keys and fingers. A dropped key steers again only once it's let go and pressed anew, however it repeats. They drop a click under way too, except that a strip or the list of encores only makes it wait.
- She waits while a strip, a question or the list of encores is open, and B does nothing then. Closing a strip resumes the act under way, unchanged.

### Props, bumps and hints

- She picks up the next prop from under 42 units away.
- A touch is a bump if she's moving toward the obstacle at 60 units a second or more, where her top speed is 330. She then wobbles for two thirds of a second, during which another doesn't count. Brushing an obstacle is free, and so are the trunks and the hints.
- Where a wipe cuts an obstacle or a prop, the cut has the wipe's pale paper edge.
- Hints are on in Act I and off in the others, until the player turns them on or off. That choice lasts through acts and visits.
- The acts can be played in any order.

### Taking back

- "Take back", or **B**, takes back her latest scene change and whatever she has skated since, without asking. Each press takes back one more, and holding B down is one press.
- She's put where she was 60 to 80 units of skating before that change, with the scene and the turns that she had there. If her stay in that scene was shorter, she's put where it began. She stands still there, and isn't wobbling.
- What she took back goes from the ice, and isn't in the strip or in what's saved. Her props, her bumps and any ink stay, and it costs no rose.
- **It goes no further back than her latest prop.** A scene change from before she fetched that can't be taken back, and no prop goes back on the ice. If she fetched it less than 60 units before the change, she's put where she fetched it.
- With nothing to take back, or once the run is over, the button is disabled and B does nothing.

### Encores

Encores 1 to 999 are all open from the start. The number alone decides the trees, where they stand and lead, the opening scene, her entrance and the props' order.

| Encores | Trees | Scenes | Props | Par |
|-|-|-|-|-|
| 1 to 5 | 2 | 5 or 6 | 4 | 6 to 9 |
| 6 to 15 | 3 | 7 to 9 | 5 | 9 to 13 |
| 16 to 999 | 3 | 10 to 12 | 6 | 14 to 20 |

- Every scene can be reached, and par can't be made without changing scene at every tree. The first prop isn't in the opening scene. No two encores have the same arrows.
- The map starts with no arrows, and says how many are found. A clockwise turn from A into B inks that tree's arrow from A to B, and a counterclockwise one inks the arrow from B to A. Nothing else inks one, and undoing a turn or starting over rubs none out.
- An arrow only joins two scenes that are next to each other on the map, across, down or diagonally. No two cross. A tree that swaps two scenes has two arrows there, which share a line, as in Act IV.
- The playbill's "Encores" button lists those with any ink or roses, and offers the lowest that has no roses. Choosing one closes it, even if the player then keeps skating.
- Its box takes digits alone, with any zeros before them or spaces round them. Anything but 1 to 999 gets "Encores go from 1 to 999."
- During Encore 37 the address ends in `#encore-37`, and opening that begins it. An ending that starts with `#encore` but names none from 1 to 999 begins Act I, with the same message. Changing the address by hand does the same, but asks first if she has fetched anything. The page adds nothing to the browser's history.
- Act IV's ending also offers the lowest unfinished encore, and an encore's offers the next number. Encore 999's goes back to Act I.

### The strip

- It has a panel for each stay in a scene, with all of her track there, any prop that she fetched, and each turn that she made, in order. A turn round a bare tree doesn't start a panel.
- Act IV's also has the other acts that you've finished, on this visit or an earlier one, both at its ending and from the playbill. It has no encores, and any other strip has just its own route.
- Within an act, a dotted line joins the end of her track in each panel to its start in the next.
- End to end, it winds back and forth in rows. An arrowhead points into each panel. The panels are as large as fit, and at least 80 pixels wide. If they can't all fit, it scrolls down. One that's under 200 pixels wide gives each tree's initial, and shows its prop without naming it.
- It opens at its top, with the heading and the pictures in view, and in a low window the player scrolls down for the buttons. Enter still presses the one that goes on. Unfolding only scrolls it sideways.
- The playbill opens any finished act's strip, with that run's roses and counts.
- An open strip keeps the route, roses and counts that it opened with, in both views, whatever another tab does. The next opening shows what's new.

### What's kept between visits

- Each act's most roses and its latest finished route are kept, and so are the choices of music and hints. The act under way isn't.
- Every encore's most roses and its ink are kept, and so is the latest route of each of the ten most recently finished. The list of encores opens those strips.
- When there's no room for roses, ink or a route, encores' routes give way, oldest first. If it wouldn't fit even without them all, they stay. An encore's ink and roses that weren't kept last for the visit, and the page says so once.
- Saved ink that's unreadable is left out, and so is any arrow of it that isn't true. That costs nothing else.
- A saved route that's unreadable, or breaks the game's rules, is left out. That costs no roses.
- If an act's roses or a choice can't be saved, because storage is full or blocked, a notice says so for 15 seconds.
- If there's no room to save a route, the ending still shows it, and says that it wasn't kept. That costs no roses. It lasts for the visit, and any earlier one of that act comes back at the next.
- A route is saved as her path and her count of bumps, and is read back by skating that path again. It has to run from her entrance to the last prop and no further, in strides of under 16 units, within the boards, and clear of the trunks and her scene's obstacles. The count of bumps is taken on trust.

### Tooltips and notices

- A click passes through a tooltip. While the mouse is on one of the playbill's buttons, only that button's tooltip can show.
- A notice appears at the window's top left, clear of an ending's buttons. A click passes through it too, except on its ×, which is in the margin beside the buttons.

## Known limits

- With site data blocked, the ending still says that there was no room to save the route.
- After a panic, Stet's own notice appears at the window's foot, where it could cover a button.

## The other proofs

**A click leaves her in the scene that was drawn at its spot.** It's proved that a click aims for the scene that a straight line would reach. It doesn't end until she's in that scene, with that line's turns, or else is 25 units or more from the spot after eight seconds, which is checked on every step. That says nothing of a click that's dropped. It's only tested that she gets there even if she's knocked aside, that she doesn't coast over a seam afterward, and that she does give up.

**She can be steered.** It's proved that on any ice, full steering left, right, up or down aims her next step that way. This leaves out when she's sliding the other way, is within four units of the boards, or is going faster than 340. It's only tested that a held key gives that steering, which input wins when several are held, that steering works beside the boards, and that she never passes 330. Grip, coasting and bouncing are only tested too.

**A bump costs a rose, and a brush is free.** It's proved that a bump is counted exactly when she bounces off an obstacle at 60 or more and has stopped wobbling. One rose is won exactly when there are no bumps, and another exactly when the scene changes are at most par. Measuring her speed toward the obstacle is only tested.

**Taking back puts her where she really was.** It's proved that she's put on her own track, with the scene, turns and route that she had there, and with no speed or wobble. That's 60 to 80 units of skating before her latest scene change, and is only nearer where that stay began or where she fetched her latest prop. Her bumps and props stay, and the count of scene changes goes down. It can be done exactly when the run isn't over and she has changed scene since her latest prop, or at all if she has none. It's only tested that the count goes down by just one, that ink stays, that such a run is saved and reads back the same, and that she stays still until a new press.

**The strip can be read from end to end.** It's proved that in that view, panels are at least 80 pixels wide, and get the largest size that fits if any does. A row is never wider than the strip's box, if that's 110 pixels or more. Each panel is beside the one before it, or right below it where the row turns back. The measurements by which a size is said to fit are only tested. So is that the page keeps to them, and that titles show whole.

**A finished route is kept.** It's only proved that a saved route which is accepted has all of its act's props in order, which is checked on every reading, and that what's proved of the ending then holds for it. It's tested that a real run is saved and reads back the same, and that one which breaks a rule is left out. The tests also cover what happens when there's no room, and which ten encores' routes are kept.

**An encore is as its row of the table says.** It's proved that it has its row's numbers of trees and props. Whenever one is made, it's checked that its par is in the row's range, and that its first prop isn't in the opening scene. The rest is tested on all 999: each has its row's number of scenes, all of them can be reached, par needs every tree, no two have the same arrows, and each is as it was when it was first given out.

**An encore's map shows just the arrows that she has skated.** It's proved that a route inks an arrow exactly when one of its turns went along it clockwise, or against it counterclockwise, and that each such arrow is true. Of any inked arrows, just the true ones are picked for the map, and ink that's written as text reads back the same. It's only tested that ink goes to the right encore, is kept and is joined with another tab's, and that each of the 999 full maps is readable. A saved arrow that's true is trusted to have been skated.

**An encore can be shared.** It's proved that the text `encore-37` is read as Encore 37, and likewise for each number. It's only tested that the page writes and follows the address, and that anything else is refused, there and in the box.

The proofs rely on five things that are checked whenever an act or an encore is set up, and the tests set up all of them. Its trunks stand in order from left to right. Each turn's opposite leads back, from every scene. No obstacle is so near a seam that a step across could touch it. No prop is on its list twice. Her entrance isn't blocked.

A test that tries each act mostly tries Encores 1, 6 and 999 as well. The tests listen to the notes that the page asks for, and not to the browser's audio. They read the SVG's shapes, and ask Chromium which scene's sheet is at a spot, but don't read its pixels. They fill storage, but can't block it, so that has only been tried by hand.

## The code

It's all in site/src.

- rules/ has the game, with no vars or views. Begin with turns.stet and grove.stet, which have the idea and its two theorems. Then read the claims of `Performance.tick`, `Performance.take_back`, `sight.panes` and `Click.steer`, which are what the page calls. Positions there are whole numbers, so the side of a trunk that she passed is never a matter of rounding.
- A *routine* is an act or an encore. rules/encores.stet makes an encore up from its number, and must go on giving the same ones, or saved ink and routes and shared addresses would no longer fit.
- rules/trail.stet has each of her steps since her latest prop, which taking back goes by. It isn't saved.
- state/ has what changes as the page runs. show.stet runs the performance, and the controls, hints, dialogs, notices, address and sound each have a file beside it.
- Saving is in state/ too. slots.stet keeps the choices and the acts' roses, encore_book.stet the encores' roses and ink, and routes.stet every latest route. shelf.stet makes room for them, and scrapbook.stet records a finished run.
- views/ draws it, with the paper cutouts in art/.
- Tests are beside the code that they try. The page tests share audience.tests (what a player does and sees), paths.tests, walkthrough.tests (whole acts) and saved_as.tests (storage keys). rules/coach.tests and rules/understudy.tests skate her without a page. At the project's top, test/colemak.mjs sends the built page a key that a page test can't.

It uses Stet's look, icons, dialog, data table, toasts, tooltips and shortcuts. It leaves three parts that might have fitted:

- widgets/tabs, for the acts, since it takes the arrow keys that she skates by.
- widgets/toasts, for the prompter, whose line has to stay for as long as it's true.
- extra/zoomable, for the strip. Its frame starts with the whole picture in view, and the strip has to start close up and grow as it unfolds, which a box that scrolls does by itself. End to end, the strip is laid out afresh for the window, and not scaled.
