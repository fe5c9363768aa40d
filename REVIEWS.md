# Reviews

## 2027-01-08, at d331b6c

I read the page's code and claims, and drove the built page in Chromium, in real time. Touch was emulated, and I didn't listen to the sound.

### Bugs, worst first

1. **A picked fleck hides the numbers of blows that land on it.**
   - Input: at 1920 by 1080, open `?gong=44&blow=364&sieve=67`. Press Enter on the gong, which picks fleck 2, and let the zoom finish. Turn on "Strike it yourself", and press Enter on the gong again.
   - Right: the canvas shows all 12 numbers that the panel lists, 365 included. README.md gives a number to each of a fleck's first 40 blows, and says that the digits are legible.
   - Seen: 11 numbers. The 365 is wholly under the green fleck, so the blow that was just struck has none. At 1280 by 800, do the same on gong 7 and strike three times: of 365, 366 and 367, only the top half of 366 shows.

2. **An address with a user name in it gives a blank page.**
   - Input: open `http://guest:gong@HOST/?gong=3&blow=5&sieve=67`, as a link to a site behind a password might be spelled. `http://guest@HOST/` does it too. My server asked for no password.
   - Right: gong 3 at blow 5, with the sieve at 67. README.md says "No address breaks the page."
   - Seen: an empty page with no message, even after a reload. The console has an uncaught SecurityError from `replaceState`.

3. **After a fragment and Back, the address and the page disagree.** This one is minor, since the fragment has to be typed or pasted.
   - Input: open `?gong=7&blow=10`, add `#x` to the address and press Enter. Go to blow 100, wait a second, and press Back.
   - Right: either the page goes to blow 10, or the address says 100 within a second. README.md says that it holds the blow that's showing.
   - Seen: two seconds later the page is at blow 100 and the address is `?gong=7&blow=10`, so a copied link gives the wrong face.

### For the owner to decide

- **Once you've struck, the address no longer keeps your place, though the hint still says that it does.** README.md names this gap. Open `?gong=7&blow=364&sieve=67`, strike the middle and go to the end, "Blow 385 of 385". The address says `blow=385`, and a reload gives "Blow 0 of 364". Strike at blow 0 instead, and the staring face at "Blow 299 of 299" comes back as a moving one at "Blow 299 of 364". Your blows are lost with no warning. Should the hint say so, or the address hold them?
- **On a phone, scrolling from the strip or the sieve changes it.** At 390 by 740, at blow 300, swipe straight up from a fifth of the way along the strip. The page scrolls, and it's now blow 69, in the address too. A swipe from the sieve took it from 67 to 19. Should a scroll leave them alone?
- **A link's first picture has four orange rings,** the latest blows' flashes, for up to 0.4 s. README.md allows them, but the ticket's case 2, `?gong=311&blow=364&sieve=67`, asks for "no glow". Did that mean only the pour's?

### Tried, with no fault

- 21 other odd addresses: subfolders, doubled slashes, bad escapes, fragments, huge numbers and a 60 KB query.
- Back, a reload and a new address while the smith works and the server is slow, leaving and coming back, and Enter held on the gong number for eight seconds. The history never grew by itself.
- About 2,400 random clicks and keys, in three layouts. Nothing threw, the counts added up, and the address caught up.
- Whole pictures at five blows, pixel for pixel, before and after eight blows that were struck and taken back.
- A strip of 1,624 blows, a 61st blow, and taking all 60 back. Sixty blows near the top rim push a sliver of the gong off the stage.
- A whole hammering, which took 36.3 s and ended still, long drags by touch, and memory over 120 pours.

## 2027-01-08, a second look, at 3fa9227

I read the page's code, and drove the built page in Chromium where the review above hadn't. The window is 1280 by 800 unless another size is given. Touch was emulated, and I measured the sound but didn't listen to it. The code hasn't changed, so the three bugs above are still open.

### Bugs, worst first

1. **Pressing "Stay the smith's hand" just before the end pours another gong, and your blows are lost.**
   - Input: open `?gong=7&blow=364&sieve=67`, turn on "Strike it yourself", press Enter on the gong, and click "Let the smith tune it". At blow 383 of 385, press the gold button, and let go 0.2 s later. The press has to span the last blow.
   - Right: the smith stops or finishes, and it's still gong 7 with your blow. The button said "Stay the smith's hand" when it was pressed.
   - Seen, four times in four: a random gong at "Blow 0 of 364", with the sieve open and "Take it back" disabled. The address is replaced too, so the old gong's number is gone. The same press on "Rest" starts the hammering over.

2. **The rim that the hammer has spread can't be struck.**
   - Input: open `?gong=7&blow=364` and click the right edge of the gong, at (966, 334), which picks fleck 99,735. Let the zoom finish and turn on "Strike it yourself". Click the green fleck, or press Enter on the gong.
   - Right: blow 365 lands. README.md says that a click on the disc lands one blow there, and that Enter strikes the middle of the view. That's bronze, with more bronze beyond it.
   - Seen: nothing happens, and nothing says why. Clicks on the bronze at (653, 380), (630, 380) and (615, 380) are ignored too, and one at (600, 380) lands. It needs no zoom if you strike (945, 334) thirty times first: then the bronze at (972, 334) and (976, 334) ignores clicks.

3. **A still face vanishes when the browser's graphics restart.** This takes something like a driver reset, so it's rare.
   - Input: start Chromium with an accelerated canvas (`--enable-gpu --use-gl=angle --use-angle=swiftshader --enable-unsafe-swiftshader --ignore-gpu-blocklist --enable-gpu-rasterization`). Open `?gong=7&blow=364&sieve=67`, wait two seconds, and send DevTools' `Browser.crashGpuProcess`.
   - Right: the face is back once the browser has restored the canvas, which it did.
   - Seen: eight seconds later the stage and all seven thumbnails are empty, beside "It's looking straight at you" and 71,534 that hold on. "Previous blow" brings back the gong and Lace's thumbnail, and the other six stay empty.

### For the owner to decide

- **There's no sound over plain HTTP,** except from the visitor's own machine. "Hear it ring" turns into "This browser won't play the gong.", in the same browser that plays it from the loopback address. Should the page or README.md say that it needs HTTPS?
- **With an overtone alone, a sieve of 100 leaves no flecks and gives no advice.** The caption still says that it "shakes just its own layer of the face loose", and the gold button doesn't offer "Loosen the sieve". Should it?
- **In a tall window about 640 to 660 pixels wide, the strip jumps as the blow changes.** At 660 by 800 on gong 7, it drops 22 pixels at blow 100, and is back by blow 340. Is that width worth mending?
- **A close-up of a ringing gong is jerky.** With no GPU, zooming to a fleck took it from 28 frames a second to 13, and from 19 to 7 at 390 by 740 with triple density. It's worth trying on a real phone.

### Tried, with no fault

- The sound's real beat, over 15 seconds each: 0.484, 1.356 and 3 Hz were all within 0.002 Hz of the listed tones. A whole hammering never clipped. It's silent in a hidden tab, returns with the tab or with Back, and starts offline once the page has loaded.
- Tuning four other gongs by the chalk ring alone, on stages from 154 pixels high, by mouse and by touch. Each ended with the smith's own count of flecks.
- The last faces of 24 more gongs, by eye. All differ, and all have pupils and a mouth.
- Fifteen odd gong numbers in the field, Escape from six places, a double click on "Pick one for me", and Tab through a phone's controls.
- Pinches in three directions, a pour with a finger on the gong, and turning the phone during a zoom.
- 24 widths from 320 to 1280, none of which scrolls sideways, a 24-pixel default font, and forced colors.
