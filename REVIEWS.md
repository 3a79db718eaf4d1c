# Reviews

## 2027-01-07, at 919f279: no bug found

### What I tried
- About 8,600 random posters, spirals and zoom frames, against a separate model written from
  README.md and NOTES.md. They had fitted, placed and tilted copies, copies over 95% of the size, up
  to 1,000 arms either way, and haze from 0 to 100. Every pixel agreed, allowing for samples on an
  edge, and each refusal had its reason. I also looked at the lobby and the gallery with haze.
- All 256 values of each channel keep their exact color in a hazy poster, at 1 to 16 samples.
- About 50 odd lines: malformed and repeated `haze`, CSS color forms, comments, and odd spaces and
  encodings. A scene twice over, cut short at every byte, and replaced during a run.
- Links, pipes, descriptors, closed output, the program piped into itself, two runs saving one
  picture, and an interrupted run. The narrowest canvases, and a million frames.

### For the owner to decide
1. **Haze all but vanishes from a tilted spiral with nearly the most arms that it allows.** Add
   `haze black 100` to scenes/gallery.scene, and draw it with `poster --size 600 --arms 30`. The
   middle is still a busy, vivid patch. Within 15 pixels of the center, the mean of red, green and
   blue is 102, against 132 with no haze. It's 75 at 28 arms, 33 at 25, 2 at 20, and 0 at 1 or -30.
   This follows NOTES.md's rule for depth, but it misses what the haze is for, and nothing warns of
   it. Should README.md say so, or should such a spiral fade another way?
2. **In a spiral, haze tints the designer's own drawing.** README.md's lamplight porthole with
   `--arms 1 --size 400` has its `midnightblue` wall (#191970) as #35337c at pixel 200,320. That's
   the open question in NOTES.md. The ticket only promises exact colors in a straight poster.
3. **Without haze, the center can be a speck of a color that's nowhere else in the picture.** Take
   `canvas 100 100 white`, `rect 0,0 100,100 red` and `opening circle 50,50 30`. At `--size 101`, the
   middle pixel of this all-red poster is #ff5e5e. NOTES.md gives that point the canvas's color, but
   rounding decides whether it gets it: with `--samples 1`, it's white at sizes 9 and 13, and red at
   11. Any change here changes the bytes of scenes without haze.
4. **The shell can still cost a scene.** `hotel poster room -o - > room` empties it, as README.md
   says. `cat room | hotel poster /dev/stdin -o room` replaces it with the picture, and exits with 0.
   The program can't see either coming, but rule 7 in NOTES.md says "never".
5. **The slow cases that README.md names are real.** At the default size, on four cores, a poster
   took 113 s with an opening of 2,000 corners at 96%, and 34 s with 10,000 circles. A spiral took
   45 s with a 99% copy and a front edge a millionth of a unit from the center. One that it doesn't
   name took 59 s: a spiral of `opening rect 1,1 999999,999999` on the largest canvas, with two front
   triangles whose sides point at the center.
6. **Some things pass with no warning.** `-o picture.svg` writes PPM, as NOTES.md says. An
   interrupted run leaves its hidden file, which was 69 MB after a second at `--size 30000`. An
   opening with no area, such as `opening polygon 10,10 90,10 10,10 10,90`, is accepted, and its
   poster has no copies.

### What's called proved
In a scratch copy, I made three slips at once, and all 84 claims were still proved: a seam in every
spiral, tilted or not; a zoom that never moves; and standard output never compared with the scene.
README.md read as if proofs ruled those out, and as if the drawing kept its exact colors in a
spiral. The next commit corrects it.
