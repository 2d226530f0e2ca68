# Around the Paper Tree

A skating game in a toy theater, made of HTML and SVG. The scenery changes behind the trees. Circle the oak clockwise and spring wipes into summer along the bark, and circle back to undo it. There are four acts and twelve scenes, each with its own obstacles and its own ice. Fetch an act's props in order, and her route unfolds as one long paper strip.

    stet run --watch    # serves it on port 8080, and needs Node 22.15 or later
    stet test           # the page tests need Chromium, and take a minute or two
    stet prove

It's written in Stet, whose pages are experimental. It has only been tried in Chromium.

## How to play

- Drag or click on the ice to lead her, or hold the arrow keys or WASD.
- The playbill's map shows where each tree leads. A tree is bare in a scene that it doesn't lead out of.
- **H** turns hints on and off, **M** does that for the music box that her circles crank, and **R** starts the act over.
- Finishing an act wins a rose. There's another for making par, which is the fewest scene changes that will do, and another for not bumping an obstacle. Brushing one is free, and so are the trunks and the hints.
- The acts can be played in any order. The last one's strip also has the others that you've finished since opening the page. Only the roses and the music setting are kept between visits.

## The rules that it keeps

Each tree has a seam, which runs from its foot to the backdrop, hidden behind its trunk. Crossing a seam is a *turn*, and the opposite turn cancels the latest one. Each spot on the stage shows the scene that she would be in if she skated straight to it.

| Rule | Proved | Only tested |
|-|-|-|
| The scene follows exactly from the ordered list of turns | However she's steered, her scene is where the list of all her turns leads, once the canceled ones are left out | That one circle makes one turn, and which scene each turn leads to |
| Retracing a path undoes it | Any path, followed by the same points in reverse, restores her uncanceled turns, and so her scene | That the page shows it undone |
| What's visible past a trunk is what she'll meet there | Any path to a spot ends in the scene that the straight line to it does, as long as no trunk passes between her and the spot on the way | That each spot is drawn in its straight line's scene |
| Obstacles in other scenes never touch her | A step is refused exactly when it would end against a trunk, or against an obstacle of the scene that it ends in. She's never inside either | Measuring the distances, that no obstacle reaches a seam, and that she glides just the same with the other scenes' obstacles taken away |
| Props are fetched in order | What she has fetched is always the start of the act's list, and she was in each prop's scene when she got it | How close she has to be, and that every act can be finished at par with no bump |
| The ending shows the whole route | An act's strip has a panel for each recorded leg, in order, with the turn that ended it | Each leg's scene and track, joining the acts, and drawing the panels |

The gliding, the controls, the map, the hints, par, the roses and saving are only tested. No test listens to the sound.

## The code

It's all in site/src.

- rules/ has the game, with no vars or views. Begin with turns.stet and grove.stet, which have the idea and its two theorems. Positions there are whole numbers, so the side of a trunk that she passed is never a matter of rounding.
- state/ has the running performance, the controls, the sound and what's saved.
- views/ draws it, with the paper cutouts in art/.

It uses Stet's look, icons, dialog, tooltips and shortcuts. It leaves three parts that might have fitted:

- widgets/tabs, for the acts, since it takes the arrow keys that she skates by.
- widgets/toasts, for the prompter, whose line has to stay for as long as it's true.
- extra/zoomable, for the strip. Its frame starts with the whole picture in view, and the strip has to start close up and grow as it unfolds, which a box that scrolls does by itself.
