# Reviews

## 2027-01-07, at 919f279: no bug found

### What I tried
- About 8,600 random posters, spirals and zoom frames, against a separate model written from
  README.md and NOTES.md. They had fitted, placed and tilted copies, copies over 95% of the size, up
  to 1,000 arms either way, and haze from 0 to 100. Every pixel agreed, allowing for samples on an
  edge, and each refusal had its reason. I also looked at the lobby and the gallery with haze.
- All 256 values of each channel keep their exact color in a hazy poster, at 1 to 16 samples.
- About 50 odd lines: malformed and repeated `haze`, CSS color forms, comments, and odd spaces and
  encodings. A scene twice over, cut short at every byte, and replaced during a run.
- Links, pipes, descriptors, closed output, the program piped into itself, two runs saving one
  picture, and an interrupted run. The narrowest canvases, and a million frames.

### For the owner to decide
1. **Haze all but vanishes from a tilted spiral with nearly the most arms that it allows.** Add
   `haze black 100` to scenes/gallery.scene, and draw it with `poster --size 600 --arms 30`. The
   middle is still a busy, vivid patch. Within 15 pixels of the center, the mean of red, green and
   blue is 102, against 132 with no haze. It's 75 at 28 arms, 33 at 25, 2 at 20, and 0 at 1 or -30.
   This follows NOTES.md's rule for depth, but it misses what the haze is for, and nothing warns of
   it. Should README.md say so, or should such a spiral fade another way?
2. **In a spiral, haze tints the designer's own drawing.** README.md's lamplight porthole with
   `--arms 1 --size 400` has its `midnightblue` wall (#191970) as #35337c at pixel 200,320. That's
   the open question in NOTES.md. The ticket only promises exact colors in a straight poster.
3. **Without haze, the center can be a speck of a color that's nowhere else in the picture.** Take
   `canvas 100 100 white`, `rect 0,0 100,100 red` and `opening circle 50,50 30`. At `--size 101`, the
   middle pixel of this all-red poster is #ff5e5e. NOTES.md gives that point the canvas's color, but
   rounding decides whether it gets it: with `--samples 1`, it's white at sizes 9 and 13, and red at
   11. Any change here changes the bytes of scenes without haze.
4. **The shell can still cost a scene.** `hotel poster room -o - > room` empties it, as README.md
   says. `cat room | hotel poster /dev/stdin -o room` replaces it with the picture, and exits with 0.
   The program can't see either coming, but rule 7 in NOTES.md says "never".
5. **The slow cases that README.md names are real.** At the default size, on four cores, a poster
   took 113 s with an opening of 2,000 corners at 96%, and 34 s with 10,000 circles. A spiral took
   45 s with a 99% copy and a front edge a millionth of a unit from the center. One that it doesn't
   name took 59 s: a spiral of `opening rect 1,1 999999,999999` on the largest canvas, with two front
   triangles whose sides point at the center.
6. **Some things pass with no warning.** `-o picture.svg` writes PPM, as NOTES.md says. An
   interrupted run leaves its hidden file, which was 69 MB after a second at `--size 30000`. An
   opening with no area, such as `opening polygon 10,10 90,10 10,10 10,90`, is accepted, and its
   poster has no copies.

### What's called proved
In a scratch copy, I made three slips at once, and all 84 claims were still proved: a seam in every
spiral, tilted or not; a zoom that never moves; and standard output never compared with the scene.
README.md read as if proofs ruled those out, and as if the drawing kept its exact colors in a
spiral. The next commit corrects it.

## 2027-01-07, at 102d3dd: two bugs

### Bugs, worst first
1. **A straight poster can have a line of the hidden canvas color along the opening's left or top
   edge.** Draw this with `hotel poster wall.scene -o wall.ppm`, and no other option:

       canvas 1280 720 white
       rect 0,0 1280,720 navy
       opening rect 430,280 1140,620

   - **Right answer:** every pixel is navy, #000080. The wall covers the whole canvas, and README.md
     says that the copy covers the opening. NOTES.md only has what's past the canvas show where an
     opening reaches past its copy, and this one doesn't.
   - **What it did:** it drew a pale line, plain to the eye, down the opening's whole left side, and
     exited with 0. Counting from 0, column 537 is #5e5e96 from row 350 to row 774. With
     `--samples 1`, it's pure white.
   - Of 150 such scenes, 1,280 wide with the opening's corners on multiples of 10, 13 had a line at
     the default options. Other canvases get one at other sizes, and at a deeper copy's edge too: a
     600 by 800 wall with `opening rect 200,330 490,650` has one in column 343 at `--size 800`.
   - The line stays with `copy 430,280 1140,280` or `haze navy 25`. It goes with `--size 1601`, with
     2 or 4 samples, or if the wall is drawn a unit past the canvas. I saw none in a spiral or a zoom.
2. **In a zoom, specks of what's behind flicker along a slanted join between shapes.** Here two
   triangles meet the long side of a third. Draw it with `hotel zoom join.scene -o join.ppm`:

       canvas 1000 1000 white
       polygon 0,0 1000,0 1000,1000 navy
       polygon 0,0 900,900 0,1000 navy
       polygon 900,900 1000,1000 0,1000 navy
       opening circle 500,500 150

   - **Right answer:** every frame is all navy, since the triangles tile the canvas exactly. The
     poster is all navy, and so is the zoom if the last two triangles are written as one.
   - **What it did:** all 48 frames have pale specks, 571 in all and up to 20 in a frame. `--only 9`
     has 14. It exited with 0.
   - It depends on the numbers: with the corner at 100,100 and a radius of 210, there are none.

### What I tried
- Samples on an edge, which the last review allowed for: about 3,000 pictures of scenes that are
  painted over in one color, so that any other color is a leak. That found both bugs.
- The ticket's promise for scenes without haze, against a build of 8b29375. On 1,500 random scenes,
  all three commands gave the same bytes, messages and exit codes. The lobby and the gallery were
  at most about 1% slower, as posters, spirals and zooms.
- `measure`'s figures for 1,427 of those scenes, against separate arithmetic. All agreed.
- About 30 odd command lines and output names: repeated options, odd numbers, folders, other
  spellings of the scene's path, looped and dangling links, and names that are 255 bytes long or not
  UTF-8. A private picture stayed private, and a limit on file size left the old picture whole.
- 1,500 scenes with numbers at their limits, most of which were refused. None panicked. `measure`
  read a million shapes, and a polygon of a million corners, in under a second each.

### For the owner to decide
- **There's another slow case that README.md doesn't name.** A straight poster of
  `canvas 1000000 2 white` with `opening rect 1,0 999999,1` took 145 s, for 1,600 pixels by 1. I don't
  count it as a bug, since no designer would have that canvas. A slit of 9,998 by 20 in a canvas of
  10,000 by 10,000 took under a second.
