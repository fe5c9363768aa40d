# The Face in the Gong

A gong of 100,000 paper flecks rings out of tune. Sieve out the flecks that tremble most, and the rest make a mask, which writhes as fast as the gong's tones beat. The smith's 364 blows slow it, until on the last it stops and stares. You can strike it too.

It's a web page written in Stet. Stet's pages are experimental, and this one has been tried only in Chromium.

    stet run --watch                  # serves the page
    stet prove --thorough
    stet test --thorough --scripts    # needs Chromium and Python 3
    stet build slow/every_gong.stet && tmp/every_gong    # after changing the bronze
    stet build && SITE=site/tmp/site slow/in_step.js    # or the sound

## Using it

The gold button leads you through, and then pours another gong with the sieve open, so that the story begins again. Or go your own way:

- **Sieve** chooses how still a fleck has to be to stay in the mask.
- **Drag the strip** to any blow. Its bars show how sour the gong still is. **Hammer** plays the blows, and **Freeze** stops time.
- **A swipe that scrolls** leaves the strip, the sieve, Freeze and the smith alone. So a finger moves a slider only once it lifts, or has gone 16 pixels sideways.
- **Stop the smith** with Rest or "Stay the smith's hand". A press that begins while he works only stops him, as you let go, and does nothing if he has finished by then. Nor does one that begins within half a second after his last blow. The gold button still sieves whenever it offers to, and holding Enter on either button counts as one press.
- **Choose an overtone** to see its layer alone, or the rest of the face without it.
- **Click the gong** to zoom to one fleck and light up its blows. A move of under 0.05 mm reads "less than 0.1 mm". Escape lets the fleck go. The wheel, a pinch, `+` and `-` zoom, a drag or the arrows pan, and Enter picks the fleck in the middle.
- **Hear it ring** plays the same tones that move the face.
- **Gong number** pours any of 9,999 gongs. Pour and Any keep the sieve, for browsing faces.

## The address

The address keeps your place, so a face can be shared or reloaded. It holds the gong's number, the blow that's showing and the sieve, as in `?gong=7&blow=100&sieve=67`. A blow or a sieve of 0 is left out.

- **It follows** every change to them within a second, even while the smith works or the sieve moves. One that's just been opened stays as it is until something changes or you pour. Then any unknown parts go.
- **Opening it** goes straight to that blow with the sieve set, as if you had dragged the strip there. So the gong is cold from blow 1 on, and the latest blows flash for a moment. The smith is resting, time isn't frozen and the sound is off. The zoom, a picked fleck and a chosen overtone aren't kept.
- **Each part is judged alone,** in any order. A bad gong number gives gong 7. A blow that isn't a whole number from 0 to 364 counts as 0, and so does a sieve that isn't one from 0 to 100. Leading zeros are fine, unknown parts are ignored, and of a part that's repeated the first counts. A user name and a password before the host make no difference.
- **Your own blows aren't in it.** At or after the first of yours on the strip, it gives the blow just before that one. The hint under the gong number says so while the strip holds one, unless it has to say that what you've typed there is no gong's number.

Four rules always hold. Whatever you've struck, the address opens the picture that its blow has on your own strip. An old link, with only a gong's number, opens as it always did. No address breaks the page. And using the page adds nothing to the browser's history, so one press of Back leaves it.

## Striking it yourself

While **Strike it yourself** is on, a click or a tap on the disc lands one blow there, at half the smith's full swing, and picks no fleck. Enter strikes the middle of the view. Your blow follows the one that's showing and replaces all later ones. It stops the smith, and Freeze stays as it is.

- **What it does.** It works on the chosen overtone, even one that's damped by "The rest", or else on the sourest, the first listed in a tie. If the sharp tone swings the place by s and the true one by t, the share is s² / (s² + t²), or a half if neither swings it. The beat slows by (share − 0.5) Hz, to the nearest 0.001, and stops at in tune and at 3 Hz. One that's already in tune is quickened by that amount without its sign.
- **The chalk ring** marks a place with a share of at least 0.95, unless that overtone is in tune. A blow inside it lands at its center. It's 44 pixels across at any zoom, and keeps its place on the bronze, so a close view may leave it out.
- **The smith plans the rest afresh.** Each overtone gets a blow for each 0.025 Hz of its beat, rounded up, spread evenly through the plan. Your blows are pink on the strip, and the line under it tells of the blow that's showing.
- **Take it back** undoes your latest blow, restores what that replaced, stops the smith and goes to the blow that you struck from, without a knock. It goes back through every blow that you've struck, even those that were replaced.
- **The strip holds at most 60 of yours.** A 61st changes nothing, and doesn't stop the smith. The line says that your arm is tired until you go to another blow, or for two seconds if he's working.
- **Any pour** forgets your blows and turns the button off. They aren't in the address.
- **The captions** about the sieve and a chosen overtone come before the others, even at a last blow of yours. After a blow of yours, the face "can hardly move" only once the smith has every beat down to 0.2 Hz.

Two rules always hold. Your blow changes nothing before it. And however you strike, the last blow leaves the gong in tune and staring, with the same flecks holding on as when the smith works alone.

## Limits

- The sound needs HTTPS, or the visitor's own machine.
- Bronze that's been spread past the poured rim can't be struck.
- After a fragment is typed and Back is pressed, the address is stale until your place next changes.
- If the browser's graphics restart, a still picture is blank until it changes.

## The bronze

The gong has seven overtones, and each is two tones a hair apart. A tone's shape is a mixture of a disc's Bessel modes, tied together by flaws in the casting. A fleck's tremble is how far all the tones together swing the place where it was poured.

The seed places the flaws, and it isn't impartial: it puts seams, bubbles and two grains of slag about where a face would need them. But no face is ever drawn. Flaws only shape the tones, and the sieve sees only trembles. The pupils are places that all seven overtones leave still when their tones are in step.

The model is simple. The ringing never dies away. A blow spreads the flecks in its dent and flattens one sharp tone, and changes no tone's shape. The sourness and the phases are counted back from the last blow, so the smith always finishes exactly in tune and in step. A blow of yours keeps the phases that came before it, and the earlier blows count back from those.

## Its rules

An overtone's *beat* is how fast its two tones slip in and out of step. Its *phase* is how far through that cycle they are, and is zero when they're in step.

The proofs share three gaps:
- They don't cover the controls, the words on the page, or the code that hands the page's state to the proved functions. Those are only tested.
- A proof about drawing says what the page asks to have drawn. It doesn't say that this looks right, or that nothing covers it.
- The proofs about phases assume that their arithmetic doesn't overflow.

**Your blow changes nothing before it.**
- Proved: the earlier blows stay as they were. At each of them, every fleck has the same place, and every overtone the same beat and phase.
- Only tested: that their pictures are then the same, and that taking a blow back restores the strip and its pictures.

**However you strike, the last blow leaves the gong in tune and staring.**
- Proved: your blow changes its own overtone's beat and no other, by the amount that was worked out for its place, stopping at in tune and at 3 Hz.
- Proved: the blows after it are the smith's, one for each 0.025 Hz of each beat. Each slows its beat, and together they mend just what's left.
- Proved: after the last blow every beat and phase is zero, as when he works alone. Blows change the count of kept flecks only through the phases, so that's the same too.
- Proved: a strip never has over 60 of your blows, and one is refused just when 60 come before it.
- Only tested: that a place's amount follows the rule under "Striking it yourself", which overtone is struck and where, and that his plan is evenly spread and always the same. So are the line, the captions and the strip's bars.
- Only tested: the chalk ring. `stet test` tries its share on five gongs, and slow/every_gong.stet on all 9,999.

**Whatever you've struck, the address opens the picture that its blow has on your own strip.**
- Proved: the blow that's picked for the address is the one that's showing, or else the one just before the first of yours.
- Proved: up to there, however you've struck, your strip has the blows of the smith's own plan, with the same beats and phases.
- Only tested: that the address gives that blow, and that the pictures are then the same, after strikes, drags and taking back in a drawn order.

**The address keeps your place, and no address breaks the page.**
- Proved: whatever text is given for the gong, the blow and the sieve, reading it never crashes. Each gives its own number if that's in range, and otherwise gong 7, blow 0 or an open sieve. So an old link is read as its gong, at blow 0 with the sieve open. Any gong, any sieve and any blow up to 364 are read back from their digits.
- Only tested: splitting an address into those parts, seven mangled ones included, that the page opens there just as a drag would leave it, how the address is spelled, and that it follows within a second.
- Only tested: the rest of an address. test/address_with_user_name.js opens eight in Chromium, with various user names, passwords, paths and fragments.

**A press that's meant to stop the smith never pours a gong or starts him over.**
- Only tested: both buttons, by a mouse, a finger, the space bar and Enter, pressed in time, across the last blow and at each end of the half second after it.

**Using the page adds nothing to the browser's history.**
- Checked by the compiler: the page has no links, and all that it asks of the browser's history is to replace the address. That leaves out the one line that reads the address.
- Only tested: that this line and the replacing add nothing, and that Back then leaves the page. test/address_in_real_time.js counts Chromium's history after a fast drag and a pour.

**No fleck is gained or lost.**
- Proved: there are 100,000 flecks at every blow, each with the home that it was poured at. In every frame, the counts of kept and sieved flecks add up to 100,000.
- Proved: every frame draws each fleck once, in its own shape and where it lies.
- Only tested: that drawing a fleck colors the right pixels. A test lays all 100,000 flecks apart and finds each in the picture, dimmed if it's sieved. No shape vanishes on a tiny stage.

**Going back to a blow restores the same picture.** A blow's picture is its first frame, which Freeze holds. The gong rings afresh from there, so the same motion starts over. Blow 0 is the pour, so it comes back orange and cools again. Every later blow is cold.
- Proved: where each fleck lies depends only on which blows have landed, however you got there. Given the same blow, phases, heat, view and controls, the flecks' pixels are identical, whatever was painted in between.
- Only tested: that going back gives the painter those same things, at blow 0 and after starting over too, and that the canvas then has the same colors at a spread of places.

**The mask comes from the vibration alone.** The mould may favor faces, so long as the sieve sees only trembles.
- Proved: the mask and its count both come from one set of trembles, worked out for the phases and the overtones that are showing. That these are really this gong's trembles is only tested, so the proof alone wouldn't rule out a drawn face.
- Proved: with trembles graded in 256 steps, the sieve never keeps a fleck while taking a calmer one, and a finer sieve never gives one back. An open sieve keeps them all.
- Only tested: the trembles themselves, against playing all fourteen tones as sine waves, that a wider swing never gets a calmer grade, that a fleck is lit or dark by its own tremble, that a damped overtone has no say, and that the mask is mirrored.
- Only tested: pupils, eye holes and a mouth. `stet test` tries 24 seeds, and slow/every_gong.stet tries all 9,999, leaving out the corners of the mouth.

**It moves exactly as fast as the tones beat.** The face may jump when Hammer is pressed, since a struck gong rings afresh, and at a blow of yours, even when it's replayed.
- Proved: over any rest, and in each millisecond of the smith's work, each overtone's phase moves by just what its sharp tone gains on its true one. While he works, no time is lost and no phase jumps as a blow of his lands. That leaves out the millisecond in which one of yours does.
- Proved: pressing Hammer lands the next blow at once, and there the phases do jump. If the blow is his, they go to where they'd be if he had never rested, so it looks the same each time. After the last blow, Hammer starts over at blow 1. Wherever it's pressed, it leaves the gong cold.
- Proved: each of his blows slows one beat and quickens none. When he works alone, some beat is left until the last blow, and after it every phase stays at zero.
- Only tested: that the page follows those phases. Its listed tones and its exact count of kept flecks are compared with a plain model of all seven overtones, through resting, hammering, starting over, a freeze, a hidden tab, a new pour and a replay of a blow of yours. Each thumbnail is compared at one pixel.
- Only tested: that while the smith works, his latest blow is always under 100 ms old, which the first proof assumes, and that the gong never glows. Every page test checks both.
- Time is counted from frame to frame, so a press counts from the frame before it. A slow frame counts in full, and time stops while the tab is hidden.

**The sound is the tones that move the face.** Silence it, Freeze and hiding the tab each quiet it.
- Proved: while the sound is off no overtone is told to play, and while it's on, just those that shake the face are. Each is given its own beat and phase at that instant.
- Only tested: that each control passes this on to the speaker, the sound that's made from it, and the hammer's knock. test/sound.js checks which pitches the built page really plays in Chromium. Nobody has listened to it.
- Only tested: that the sound stays in step with the face. It's put back in step twice a second. slow/in_step.js checks that it lags by at most 100 ms, once it has settled after a pour, a dropout or a stall. That leaves out the loudspeaker's own delay.

**A fleck lights up every blow that moves it.**
- Proved: its list has each blow that changes its place, and no other, and says rightly which have landed. A blow moves nothing that was poured outside its dent.
- Proved: drawing the picked fleck draws a dent for each blow on its list, and no other, and a number for each of the first 40. Each number goes in the place that was found for its own dent.
- Proved: its trail starts where it was poured, and has each place where a blow has left it so far. That whole trail is drawn, and no other.
- Only tested: that a blow moves the flecks inside its dent, and how far. The proofs would hold if it moved none.
- Only tested: that a click picks the paper that shows under the pointer, or in a gap a fleck beside it, that its trail is in order and has no other stops, the list in the panel and on the strip, and each ring, ray, stop and number's lozenge of one fleck, which are read off the canvas.
- Only tested: that every number is on the stage, and clear of the others and of the zoom buttons, for up to 40 numbers on a stage of 290 pixels or more. One that has no room on its ray goes to the nearest clear place, so they gather at the edge if you pan away.
- Only tested: that the numbers keep off the fleck, its ring and its trail, on a stage of 600 pixels or more. Where there's no room, a number lies over them.
- Proved: the numbers are drawn after the fleck, its trail, the dents, the flashes and the chalk ring. That their pixels then stay as they were written is only tested, by test/legible.js, from the widest zoom to the closest.
- Only tested: that the digits on the canvas are the panel's. test/numbers.js reads one fleck's as they're written.
- Checked only by eye: that the digits are legible, and sit on their lozenges.

**A blow flashes where it lands.**
- Proved: the blows that flash are the latest ones, for 400 ms each at the smith's pace. Each flash is centered where its blow landed, and nothing else glows on a cold gong.
- Only tested: that a flash is an orange ring, which is read off the canvas for one blow.

**You can watch the face while you drag.** In a window from 640 to 960 pixels wide and 340 to 450 high, as on a phone held sideways, the gong is at least 270 pixels across. It, the gold button, Hammer and the strip show whole without scrolling, and the other controls scroll down beside it.
- Only tested: that layout, at twelve sizes, with a mouse and with a touch screen, in the fonts of the machine that runs the tests.

**You can strike on a phone.** At 390 by 740 and at 800 by 390, the gong, the strip, its line and your two buttons show without scrolling. "Hear it ring" comes below them.
- Only tested: those two sizes, with a touch screen, in the same fonts.

**A swipe that scrolls changes nothing.**
- Only tested: six shapes of swipe from each slider, in three layouts, with Chromium's emulated touch screen.

**A slider's focus ring shows whole,** wherever its handle is.
- Only tested: test/focus_ring.js takes pictures of the strip and the sieve, at both ends and between, in five windows.

## The code

- site/src/bronze/ has the model and its claims, with no vars or views. Start with tuning.stet and tremble.stet, and strip.stet for your blows.
- site/src/picture/ turns that into pixels. easel.stet, and what it calls, runs as Wasm.
- site/src/ has the page. gong.stet, hammering.stet and clock.stet hold its state, and each panel has a file and page tests. bookmarking.stet keeps the address, by the rules in bookmark.stet. slider.stet and stopping.stet decide what a touch or a press is meant for. timing.tests has the plain model of the beats.

The page uses Stet's look, icons, dialog and extra/gestures, and the zoom rules and buttons of extra/zoomable. It leaves out the `Zoomable` view, which enlarges a finished picture, since the flecks have to be painted again at each scale. It also leaves out extra/data_table, since the overtones are seven toggle buttons, with nothing to sort or filter, and Stet's router, which can't start at an address that has a user name.
