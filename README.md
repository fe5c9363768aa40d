# The Face in the Gong

This web page shows a sour note as a face. A gong of 100,000 paper flecks rings out of tune. Sieve out the flecks that tremble most, and the rest make a mask, which writhes as fast as the gong's tones beat. The smith's 364 blows slow it, until on the last it stops and stares. You can strike it too.

It's written in Stet. Stet's pages are experimental, and this one has been tried only in Chromium.

## From the pour to the stare

Run this in the project's folder:

    stet run --watch

1. Open http://127.0.0.1:8080/?gong=7. You'll see a plain disc, which cools from orange to brown.
2. Press the gold button, "Sieve out the trembling". The sieve slides to 67, and leaves a face that crawls and chews.
3. Press it again, now that it says "Let the smith tune it". He hammers for about 36 seconds, and the face slows.
4. At "Blow 364 of 364", the face is still and looks straight at you. The page says that 71,534 flecks hold on.

The address is now http://127.0.0.1:8080/?gong=7&blow=364&sieve=67, which opens straight onto that stare. One more press of the gold button pours another gong with the sieve open, so that the story begins again.

You can also go your own way:

- **Sieve** chooses how still a fleck has to be to stay in the mask.
- **Drag the strip** to any blow. Its bars show how sour the gong still is. **Hammer** plays the blows, and **Freeze** stops time.
- **Choose an overtone** to see its layer alone, or the rest of the face without it.
- **Click the gong** to zoom to one fleck, and press Escape to let it go. The wheel, a pinch, `+` and `-` zoom. A drag or the arrows pan, and Enter picks the fleck in the middle.
- **Hear it ring** plays the gong aloud.
- **Strike it yourself** hands you the hammer.
- **Gong number** pours any of 9,999 gongs. Pour and Any keep the sieve, for browsing faces.

## How the bronze works

The gong has seven overtones, and each is two tones a hair apart. An overtone's *beat* is how fast its tones slip in and out of step. Its *phase* is how far through that cycle they are, and is zero when they're in step. A tone's shape is a mixture of a disc's Bessel modes, tied together by flaws in the casting. A fleck's *tremble* is how far all the tones together swing the place where it was poured.

The model is simple. The ringing never dies away. A blow spreads the flecks in its dent and flattens one sharp tone, and changes no tone's shape. The beats and phases are counted back from the last blow, so the smith always finishes exactly in tune and in step. A blow of yours keeps the phases that came before it, and the earlier blows count back from those.

## The brief's rules

Each rule says what is proved, for every input, and what is only tested. The proofs share three gaps:

- They don't cover the controls, the words on the page, or the code that hands the page's state to the proved functions. Those are only tested.
- A proof about drawing says what the page asks to have drawn. It doesn't say that this looks right, or that nothing covers it.
- The proofs about phases assume that their arithmetic doesn't overflow.

### The mask comes from the vibration alone

The gong's number places the flaws, and it may favor faces: it puts seams, bubbles and two grains of slag about where a face would need them. But no face is ever drawn. Flaws only shape the tones, and the sieve sees only trembles. The pupils are places that all seven overtones leave still when their tones are in step.

- **Proved:** The mask and its count both come from one set of trembles, worked out for the phases and the overtones that are showing. With trembles graded in 256 steps, the sieve never keeps a fleck while taking a calmer one, and a finer sieve never gives one back. An open sieve keeps them all.
- **Only tested:** The trembles are really this gong's, so the proof alone wouldn't rule out a drawn face. A wider swing never gets a calmer grade, a fleck is lit by its own tremble, a damped overtone has no say, and the mask is mirrored. Every gong has pupils, eye holes and a mouth, though the mouth's corners are tried on only 24.

### It moves exactly as fast as the tones beat

Time is counted from frame to frame, so a press counts from the frame before it. A slow frame counts in full, and time stops while the tab is hidden. The face may jump when Hammer is pressed, since a struck gong rings afresh, and at a blow of yours, even when it's replayed.

- **Proved:** Over any rest, and in each millisecond of the smith's work, each overtone's phase moves by just what its sharp tone gains on its true one. While he works, no time is lost and no phase jumps as a blow of his lands. That leaves out the millisecond in which one of yours does.
- **Proved:** Hammer lands the next blow at once, or starts over at blow 1 after the last, and always leaves the gong cold. If that next blow is his, the phases jump to where they'd be if he had never rested, so it looks the same each time.
- **Proved:** Each of his blows slows one beat and quickens none. When he works alone, some beat is left until the last blow, and after it every phase stays at zero.
- **Only tested:** The page's tones, count and thumbnails follow those phases. While the smith works, the gong never glows, and his latest blow is under 100 ms old, which the first proof assumes.

### No fleck is gained or lost

- **Proved:** There are 100,000 flecks at every blow, each with the home that it was poured at. Every frame draws each fleck once, in its own shape and where it lies, and its counts of kept and sieved flecks add up to 100,000.
- **Only tested:** Drawing a fleck colors the right pixels, dimmed if it's sieved, and no shape vanishes on a tiny stage.

### Going back to a blow restores the same picture

A blow's picture is its first frame, which Freeze holds. The gong rings afresh from there, so the same motion starts over. Blow 0 is the pour, so it comes back orange and cools again. Every later blow is cold.

- **Proved:** Where each fleck lies depends only on which blows have landed, however you got there. Given the same blow, phases, heat, view and controls, the flecks' pixels are identical, whatever was painted in between.
- **Only tested:** Going back gives the painter those same things, and the canvas then has the same colors at a spread of places.

### A fleck lights up every blow that moves it

A picked fleck shows its trail and the dents that reach it, and the first 40 of those have numbers. A number that has no room on its ray goes to the nearest clear place, so they gather at the edge if you pan away. In the panel, a move of under 0.05 mm reads "less than 0.1 mm".

- **Proved:** Its list has each blow that changes its place, and no other, and says rightly which have landed. A blow moves nothing that was poured outside its dent. Its trail starts where it was poured, and has each place where a blow has left it so far.
- **Proved:** The page draws that whole trail and a dent for each listed blow, and no others. It draws each of those numbers in the place that was found for its own dent, and after the fleck, its trail, the dents, the flashes and the chalk ring.
- **Only tested:** A blow moves the flecks inside its dent by the right amount, for the proofs would hold if it moved none. A click picks the paper under the pointer, or in a gap a fleck beside it. The trail is in order and has no other stops, and the panel, the strip and the canvas all show the list.
- **Only tested:** The numbers are the panel's, and nothing covers them at any zoom. On a stage of 290 pixels or more, each is in sight, and clear of the others and of the zoom buttons. From 600 pixels, they also keep off the fleck, its ring and its trail, which they cover only where there's no room.
- **Checked only by eye:** The digits are legible, and sit on their lozenges.

## The page's other rules

### However you strike, the last blow leaves the gong in tune and staring

The same flecks then hold on as when the smith works alone.

While **Strike it yourself** is on, a click or a tap on the disc lands one blow there, at half the smith's full swing, and picks no fleck. Enter strikes the middle of the view. Your blow stops the smith, and leaves Freeze as it is.

It works on the chosen overtone, even one that's damped by "The rest", or else on the sourest, the first listed in a tie. If the sharp tone swings the place by s and the true one by t, the *share* is s² / (s² + t²), or a half if neither swings it. The beat slows by (share − 0.5) Hz, to the nearest 0.001, and stops at in tune and at 3 Hz. One that's already in tune is quickened by that amount without its sign.

A chalk ring marks a place with a share of at least 0.95, unless that overtone is in tune. A blow inside it lands at its center. It's 44 pixels across at any zoom, and keeps its place on the bronze, so a close view may leave it out.

The smith plans the rest afresh. Each overtone gets a blow for each 0.025 Hz of its beat, rounded up, spread evenly through the plan. Your blows are pink on the strip, and the line under it tells of the blow that's showing. After a blow of yours, the caption says that the face "can hardly move" only once he has every beat down to 0.2 Hz. The captions about the sieve and a chosen overtone come before the others, even at a last blow of yours.

The strip holds at most 60 of yours. A 61st changes nothing, and doesn't stop the smith. The line says that your arm is tired until you go to another blow, or for two seconds if he's working. Any pour forgets your blows and turns the button off.

- **Proved:** Your blow changes its own overtone's beat and no other, by the amount that was worked out for its place, within those two stops. The smith's new plan has that many blows, and they mend just what's left. After the last, every beat and phase is zero, and blows change the count of kept flecks only through the phases. A strip never has over 60 of yours, and one is refused just when 60 come before it.
- **Only tested:** That amount follows the share, the right overtone is struck in the right place, and his plan is evenly spread and always the same. The chalk ring, the line, the captions and the strip's bars are only tested too.

### Your blow changes nothing before it

It follows the blow that's showing, and replaces all later ones. **Take it back** undoes your latest blow, restores what that replaced, stops the smith and goes to the blow that you struck from, without a knock. It goes back through every blow that you've struck, even those that were replaced.

- **Proved:** The earlier blows stay as they were. At each of them, every fleck has the same place, and every overtone the same beat and phase.
- **Only tested:** Their pictures are then the same, and taking a blow back restores the strip and its pictures.

### The address keeps your place, and no address breaks the page

It holds the gong's number, the blow that's showing and the sieve, and leaves out a blow or a sieve of 0. It follows every change to them within a second, even while the smith works or the sieve moves. One that's just been opened stays as it is until something changes or you pour. Then any unknown parts go.

Opening it goes straight to that blow with the sieve set, as if you had dragged the strip there, so the latest blows flash for a moment. The smith is resting, time isn't frozen and the sound is off. The zoom, a picked fleck and a chosen overtone aren't kept.

Each part is judged alone, in any order. A bad gong number gives gong 7. A blow that isn't a whole number from 0 to 364 counts as 0, and so does a sieve that isn't one from 0 to 100. So an old link, with only a gong's number, opens as it always did. Leading zeros are fine, unknown parts are ignored, and of a part that's repeated the first counts. A user name and a password before the host make no difference.

- **Proved:** Whatever text is given for the three parts, reading it never crashes, and each gives its own number if that's in range, or else its default. Any gong, any sieve and any blow up to 364 are read back from their digits.
- **Only tested:** An address is split into those parts rightly, whatever else it holds, and the page opens there. It's spelled as in the example, and follows within a second.

### Whatever you've struck, the address opens the picture that its blow has on your own strip

Your own blows aren't in it. At or after the first of yours on the strip, it gives the blow just before that one. The hint under the gong number says so while the strip holds one, unless it has to say that what you've typed there is no gong's number.

- **Proved:** The blow that's picked for the address is the one that's showing, or else the one just before the first of yours. Up to there, your strip has the blows of the smith's own plan, with the same beats and phases.
- **Only tested:** The address gives that blow, and the pictures are then the same.

### Using the page adds nothing to the browser's history

One press of Back leaves it.

- **Checked by the compiler:** The page has no links, and all that it asks of the browser's history is to replace the address, in one function. That leaves out the one line that reads the address.
- **Only tested:** Chromium's history doesn't grow, and Back leaves the page.

### The sound is the tones that move the face

Silence it, Freeze and hiding the tab each quiet it.

- **Proved:** While the sound is off no overtone is told to play, and while it's on, just those that shake the face are. Each is given its own beat and phase at that instant.
- **Only tested:** Each control passes this on, the right pitches play, and the hammer knocks. The sound is put back in step with the face twice a second, and once it has settled it lags by at most 100 ms, apart from the loudspeaker's own delay. Nobody has listened to it.

### A blow flashes where it lands

- **Proved:** The blows that flash are the latest ones, for 400 ms each at the smith's pace. Each flash is centered where its blow landed, and nothing else glows on a cold gong.
- **Only tested:** A flash is an orange ring.

### Presses, swipes and small screens

These rules are only tested, with an emulated touch screen and the fonts of the machine that runs the tests.

- **A press that's meant to stop the smith never pours a gong or starts him over.** Rest and "Stay the smith's hand" both stop him. A press that begins while he works only stops him, as you let go, and does nothing if he has finished by then. Nor does one that begins within half a second after his last blow. The gold button still sieves whenever it offers to, and holding Enter on either button counts as one press.
- **A swipe that scrolls changes nothing.** It leaves the strip, the sieve, Freeze and the smith alone, so a finger moves a slider only once it lifts, or has gone 16 pixels sideways.
- **You can watch the face while you drag.** In a window from 640 to 960 pixels wide and 340 to 450 high, as on a phone held sideways, the gong is at least 270 pixels across. It, the gold button, Hammer and the strip show whole without scrolling, and the other controls scroll down beside it.
- **You can strike on a phone.** At 390 by 740 and at 800 by 390, the gong, the strip, its line and your two buttons show without scrolling. "Hear it ring" comes below them.
- **A slider's focus ring shows whole,** wherever its handle is.

## Limits

- The sound needs HTTPS, or the visitor's own machine.
- Bronze that's been spread past the poured rim can't be struck.
- After a fragment is typed and Back is pressed, the address is stale until your place next changes.
- If the browser's graphics restart, a still picture is blank until it changes.

## Working on it

A change has to pass the first two of these commands, and the tests need Chromium and Python 3. The third tries the face and the chalk ring on all 9,999 gongs, and the fourth times the sound.

    stet prove --thorough
    stet test --thorough --scripts
    stet build slow/every_gong.stet && tmp/every_gong    # after changing the bronze
    stet build && SITE=site/tmp/site slow/in_step.js     # after changing the sound

- site/src/bronze/ has the model and its claims, with no vars or views. Start with tuning.stet and tremble.stet, and strip.stet for your blows.
- site/src/picture/ turns that into pixels. easel.stet paints the flecks, as Wasm, and marks.stet draws over them.
- site/src/ has the page, and each panel has a file and page tests. gong.stet says which gong it is, hammering.stet which blows it has, and clock.stet which one is showing. address.stet reads and writes the address, by the rules in bookmark.stet, and bookmarking.stet keeps it up to date. slider.stet and stopping.stet decide what a touch or a press is meant for.
- The page tests share looking.tests and hearing.tests. The model in timing.tests, the spec functions, the numbers in claims and the values in picture/expected.tests repeat the code on purpose, so keep them apart from it.
- test/ has scripts that check the built page in a real browser, each through test/chromium/run.py.

The page uses Stet's look, icons, dialog and extra/gestures, and the zoom rules and buttons of extra/zoomable. It leaves out the `Zoomable` view, which enlarges a finished picture, since the flecks have to be painted again at each scale. It leaves out extra/data_table, since the overtones are seven toggle buttons, with nothing to sort or filter. It also leaves out Stet's router, which can't start at an address that has a user name.
