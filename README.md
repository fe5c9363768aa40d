# The Face in the Gong

A gong of 100,000 paper flecks rings out of tune. Sieve out the flecks that tremble most, and the rest make a mask, which writhes as fast as the gong's tones beat. The smith's 364 blows slow it, until on the last it stops and stares.

It's a web page written in Stet. Stet's pages are experimental, and this one has been tried only in Chromium.

    stet run --watch                  # serves the page
    stet prove --thorough
    stet test --thorough --scripts    # needs Chromium

## Using it

The gold button leads you through. Or go your own way:

- **Sieve** chooses how still a fleck has to be to stay in the mask.
- **Drag the strip** to any blow. Its bars show how sour the gong still is. **Hammer** plays the blows, and **Freeze** stops time.
- **Choose an overtone** to see its layer alone, or the rest of the face without it.
- **Click the gong** to zoom to one fleck and light up its blows. Escape lets it go. The wheel, a pinch, `+` and `-` zoom, a drag or the arrows pan, and Enter picks the fleck in the middle.
- **Hear it ring** plays the same tones that move the face.
- **Gong number** pours any of 9,999 gongs. The number goes in the address, so a face can be shared.

## The bronze

The gong has seven overtones, and each is two tones a hair apart. A tone's shape is a mixture of a disc's Bessel modes, tied together by flaws in the casting. A fleck's tremble is how far all the tones together swing the place where it was poured.

The seed places the flaws, and it isn't impartial: it puts seams, bubbles and two grains of slag about where a face would need them. But no face is ever drawn. Flaws only shape the tones, and the sieve sees only trembles. The pupils are places that all seven overtones leave still when their tones are in step.

The model is simple. The ringing never dies away. A blow spreads the flecks in its dent and flattens one sharp tone, and changes no tone's shape. The sourness and the phases are counted back from the last blow, so the smith always finishes exactly in tune and in step.

## Its rules

**No fleck is gained or lost.**
- Proved: there are 100,000 flecks at every blow, each with the home that it was poured at. In every frame, the counts of kept and sieved flecks add up to 100,000.
- Only tested: painting them. A sieved fleck is dimmed and still there, and the lit area matches the count.

**Going back to a blow restores the same picture.** The gong rings afresh from that blow, so the same motion starts over. Freeze holds its first frame.
- Proved: where each fleck lies depends only on which blows have landed, however you got there.
- Only tested: that the pixels are then identical too.

**The mask comes from the vibration alone.**
- Proved: the sieve never keeps a fleck while taking a calmer one, and a finer sieve never gives one back. An open sieve keeps them all.
- Only tested: the trembles themselves, against playing all fourteen tones as sine waves, and that the mask is mirrored. Pupils, eye holes and a mouth are tested on 24 seeds, and not on all 9,999.

**It moves exactly as fast as the tones beat.**
- Proved: over any time, an overtone's phase moves by just what its sharp tone gains on its true one. While the smith works, no time is lost and no phase jumps between blows.
- Proved: each blow slows one beat and quickens none. Some beat is left until the last blow, and after it every phase stays at zero.
- Only tested: that the page's clock, picture and listed tones follow those phases. The sound's samples are tested too, but their playback isn't, and nobody has listened to it.
- The claims about phases assume that their arithmetic doesn't overflow. A gap of over a second between frames, as in a hidden tab, counts as one second.

**A fleck lights up every blow that moves it.**
- Proved: its list has each blow that changes its place, and no other.
- Only tested: finding the fleck under the pointer, and showing the list in the panel and on the strip. The rings and rays on the canvas were checked only by eye.

## The code

- site/src/bronze/ has the model and its claims, with no vars or views. Start with tuning.stet and tremble.stet.
- site/src/picture/ turns that into pixels. easel.stet, and what it calls, runs as Wasm.
- site/src/ has the page. forge.stet holds its state, and each panel has a file and page tests.

The page uses Stet's look, icons, dialog and extra/gestures, and the zoom rules and buttons of extra/zoomable. It leaves out the `Zoomable` view, which enlarges a finished picture, since the flecks have to be painted again at each scale. It also leaves out extra/data_table, since the overtones are seven toggle buttons, with nothing to sort or filter.
