# A Century to Say Hello

A puzzle about being late on purpose. Each star has a few centuries in which someone is there to listen, and you have a few links to draw between them. A greeting that comes too early is lost, so it often has to go the long way round.

Drag from one star to another to link them, or press one and then the other. Press a link's number to remove it. Then play the ages, and read who heard whom and who got an answer. You can drag along the timeline to look back, and press a goal or a line of the list to see it by itself. It works by mouse, touch or keyboard, and `?` lists the keys.

There are ten chapters. **New sky** makes up another from a number, which is in its address, so a friend can play the same one. The browser remembers your links and what you've solved.

    stet run --watch    # serves it at http://127.0.0.1:8080
    stet test           # needs Node 22.15 or later, and Chromium
    stet prove
    stet release        # writes the site to site/dist

It's written in Stet, whose pages are experimental. It has only been tried in Chromium.

## The rules

1. An arrival year is the exact sum of the whole-year delays of the links on the way.
2. A star relays a message once, on its first arrival within the listening span. Earlier arrivals are lost.
3. No answer leaves before the greeting that it answers has arrived.
4. There are never more links than the sky allows.

Where SPEC.md is silent, the page decides this:

- A link works both ways, and its length is rounded up to a whole year, so nothing outruns light.
- A span includes both its first year and its last.
- Every star says hello once, in its first year. Relaying and answering take no time.
- Every star that hears a greeting answers it. The answer spreads by the same rules, so it may come home by another route. It counts only if the greeter is still listening, and nobody answers an answer.
- A sky is solved when the ages end with every goal met. A goal is for a greeting to be heard, to be answered, or never to be heard.

## What's proved

These hold for every sky and every choice of links. The claims are in site/src/rules/.

- A link's delay is its length rounded up, is at least a year, and is the same both ways.
- A sky never has more links than it allows, or the same link twice. A new link is refused only for one of those reasons, or because the sky has no such star.
- A star hears a message only while it's listening, and exactly one delay after a linked star sent or heard it. It misses no arrival within its span, and the one that it hears is the first.
- The route that's worked out for a message is made of real links, whose delays add up to the years that it took.
- Each flight that's worked out leaves in the one year that its star sent or heard the message, and takes its link's delay.
- A greeting has an answer just if it was heard, and the answer leaves in that year. If it gets home, that's later still, and before the greeter has gone.
- The list of who heard whom has only greetings that were heard, in the order of their years.

Every sky can be solved with the links that it allows. That's checked each time that one is made, by playing a known solution.

## What's only tested

- The small helpers that the claims share with the code: the distance between two stars, whether a year is in a span, and whether two stars are linked. The rules are also compared, on small random networks, with a model that steps through the years one at a time, and uses none of them.
- That the list leaves nobody out, whether a goal counts as met, and whether a lost message was early or late.
- That chapters 2 to 8 have one solution each, and that making up a sky comes to an end. A made-up sky may have several solutions, or one with fewer links.
- All that the page says and draws, and dragging, undo, playback and saving.

Nothing checks how the chimes sound.

## The code

In site/src/, rules/ has no vars or views. game.stet, playback.stet, gesture.stet and progress.stet have the state, and views/ draws it. The files between them choose what to draw and say: chart.stet, signals.stet, wording.stet and narration.stet. Not every flight is drawn, since an answer that no goal is about is shown only if it gets home.

The page uses Stet's look, icons, dialog, toasts, tooltips, shortcuts and extra/undo. It leaves two parts that might fit:

- **extra/data_table.** Who heard whom is a list that grows in the order of its years, and whose lines open to show what was said. It has no columns to sort or filter.
- **extra/zoomable.** The map always fits its frame, and a drag on it draws a link.
