# Reviews

## 2027-01-08, at d331b6c

I read the page's code and claims, and drove the built page in Chromium, in real time. Touch was emulated, and I didn't listen to the sound.

### Bugs, worst first

1. **A picked fleck hides the numbers of blows that land on it.**
   - Input: at 1920 by 1080, open `?gong=44&blow=364&sieve=67`. Press Enter on the gong, which picks fleck 2, and let the zoom finish. Turn on "Strike it yourself", and press Enter on the gong again.
   - Right: the canvas shows all 12 numbers that the panel lists, 365 included. README.md gives a number to each of a fleck's first 40 blows, and says that the digits are legible.
   - Seen: 11 numbers. The 365 is wholly under the green fleck, so the blow that was just struck has none. At 1280 by 800, do the same on gong 7 and strike three times: of 365, 366 and 367, only the top half of 366 shows.

2. **An address with a user name in it gives a blank page.**
   - Input: open `http://guest:gong@HOST/?gong=3&blow=5&sieve=67`, as a link to a site behind a password might be spelled. `http://guest@HOST/` does it too. My server asked for no password.
   - Right: gong 3 at blow 5, with the sieve at 67. README.md says "No address breaks the page."
   - Seen: an empty page with no message, even after a reload. The console has an uncaught SecurityError from `replaceState`.

3. **After a fragment and Back, the address and the page disagree.** This one is minor, since the fragment has to be typed or pasted.
   - Input: open `?gong=7&blow=10`, add `#x` to the address and press Enter. Go to blow 100, wait a second, and press Back.
   - Right: either the page goes to blow 10, or the address says 100 within a second. README.md says that it holds the blow that's showing.
   - Seen: two seconds later the page is at blow 100 and the address is `?gong=7&blow=10`, so a copied link gives the wrong face.

### For the owner to decide

- **Once you've struck, the address no longer keeps your place, though the hint still says that it does.** README.md names this gap. Open `?gong=7&blow=364&sieve=67`, strike the middle and go to the end, "Blow 385 of 385". The address says `blow=385`, and a reload gives "Blow 0 of 364". Strike at blow 0 instead, and the staring face at "Blow 299 of 299" comes back as a moving one at "Blow 299 of 364". Your blows are lost with no warning. Should the hint say so, or the address hold them?
- **On a phone, scrolling from the strip or the sieve changes it.** At 390 by 740, at blow 300, swipe straight up from a fifth of the way along the strip. The page scrolls, and it's now blow 69, in the address too. A swipe from the sieve took it from 67 to 19. Should a scroll leave them alone?
- **A link's first picture has four orange rings,** the latest blows' flashes, for up to 0.4 s. README.md allows them, but the ticket's case 2, `?gong=311&blow=364&sieve=67`, asks for "no glow". Did that mean only the pour's?

### Tried, with no fault

- 21 other odd addresses: subfolders, doubled slashes, bad escapes, fragments, huge numbers and a 60 KB query.
- Back, a reload and a new address while the smith works and the server is slow, leaving and coming back, and Enter held on the gong number for eight seconds. The history never grew by itself.
- About 2,400 random clicks and keys, in three layouts. Nothing threw, the counts added up, and the address caught up.
- Whole pictures at five blows, pixel for pixel, before and after eight blows that were struck and taken back.
- A strip of 1,624 blows, a 61st blow, and taking all 60 back. Sixty blows near the top rim push a sliver of the gong off the stage.
- A whole hammering, which took 36.3 s and ended still, long drags by touch, and memory over 120 pours.
