# The Endless Hotel Picture

`hotel` is a command for poster designers. It makes a scene contain itself forever, like a hotel
lobby whose doorway holds the same lobby. You describe the scene in a text file, with polygons and
circles, and mark its opening and what stands in front of it. `hotel` then draws a poster or a
looping zoom, either straight or twisted into a seamless spiral.

## Your first poster

Run these commands in the project's folder. They build the program, write a short scene, and draw it.

```sh
stet build -o tmp/hotel

cat > tmp/porthole.scene <<'END'
// A porthole, with a balloon in front of it.
canvas 400 400 midnightblue
rect 0,340 400,400 teal
circle 200,200 140 gold
opening circle 200,200 120
front polygon 299,160 301,160 312,400 310,400 white
front circle 300,140 24 #d92f35
END

tmp/hotel poster tmp/porthole.scene -o tmp/poster.ppm
```

In tmp/poster.ppm, the porthole holds a smaller copy of the whole scene, whose porthole holds the
next. These commands make a spiral of the same scene, make a zoom, and measure it:

```sh
tmp/hotel poster tmp/porthole.scene -o tmp/spiral.ppm --arms 1
tmp/hotel zoom tmp/porthole.scene -o tmp/loop.ppm --frames 24
tmp/hotel measure tmp/porthole.scene
```

The last of those prints:

    The copies converge at 200,200.
    Each is 60% of the size of the one before.
    A spiral of 1 arm joins up with a twist of 4.6479 degrees, and winds inward clockwise.

Pictures are written as PPM, which is a plain, uncompressed format. A zoom is one file with a PPM
image for each frame, one after another. You'll need another tool, such as ImageMagick, to convert a
poster to PNG or PDF, and one such as FFmpeg to play a zoom or make a video of it.

## Writing a scene

Each line of a scene gives one thing, and `//` begins a comment. For larger examples, see
scenes/lobby.scene and scenes/gallery.scene.

- `canvas WIDTH HEIGHT COLOR` comes once. 0,0 is its top left corner.
- A shape is `circle X,Y RADIUS`, `rect X,Y X,Y` by opposite corners, or `polygon X,Y X,Y X,Y …`.
  Numbers are whole, up to a million either way. For finer detail, use a larger canvas.
- A shape followed by a color is part of the scene, and later ones cover earlier ones. A color is an
  opaque CSS color without spaces.
- `opening` comes once, before a shape with no color. It's cut out of the scene, and holds the copy.
  It has to lie within the canvas, and be both narrower and shorter.
- `front` before a shape and its color puts it in front of the opening.
- `copy X,Y X,Y` may come once, anywhere, to place the copy. Without it, the copy is upright, and
  just large enough to cover the opening.
- `haze COLOR PERCENT` may come once, anywhere, to fade the copies into the distance.

A spiral or a zoom needs a clear view of the point where the copies converge, so keep that point
inside the opening, and front shapes off it. `measure` says where it is. If the opening reaches an
edge of the canvas, place the copy yourself. A straight poster is drawn wherever that point is.

Without haze, and with nothing drawn over it, that point takes the color that the picture has a
millionth of a unit to its right.

## Placing and tilting the copy

The two points of a `copy` line are where the canvas's top left and top right corners land in the
first copy. They set its size and its tilt, and it's never stretched or mirrored. Each deeper copy
sits in the one before in the same way. The points may lie outside the opening or the canvas. They
have to differ, and be at most 99% of the canvas's width apart.

    // A door that reaches the bottom of the canvas, and holds the whole width of the room.
    canvas 600 800 #17595c
    rect -600,620 1200,1800 #f6ead0
    opening rect 210,430 390,800
    copy 210,470 390,470

The opening still crops the copy. Where it reaches past the copy's canvas, it shows what you drew
past the canvas's edges, front shapes too, on the canvas's color. So this floor, which is drawn far
past the bottom, runs on to the doorstep.

To fill a tilted frame, give the frame's own top corners, as scenes/gallery.scene does:

    opening polygon 350,150 926,270 836,702 260,582
    copy 350,150 926,270

`tmp/hotel measure scenes/gallery.scene` then prints the tilt too:

    The copies converge at 595.5777,402.9957.
    Each is 49.0306% of the size of the one before.
    Each is turned 11.7683 degrees clockwise.
    A spiral of 1 arm joins up with a twist of 6.6884 degrees, and winds inward clockwise.

A zoom's loop goes one copy deep, and turns steadily to undo one tilt. Tilt is counted clockwise,
above -180 degrees and up to 180. A spiral is refused if its arms times the tilt come to 360 degrees
or more, with their signs. So the gallery can have up to 30 arms that wind clockwise, and any number
that wind the other way.

## Fading into the distance

A `haze` line fades the far rooms into mist, darkness or lamplight. The percentage is a whole number
from 0 to 100, and each copy is that much nearer to the haze's color than the copy around it.

    // A porthole that looks into lamplight.
    canvas 400 400 midnightblue
    circle 200,200 140 gold
    opening circle 200,200 120
    haze #f6ead0 25

In a straight poster, your own drawing keeps its exact colors. The first copy keeps 75% of them, the
second about 56%, and so on. A copy fades as a whole, with its shapes, its front shapes and its
canvas color. Each red, green and blue number of copy k is rounded from

    haze + (color - haze) × (1 - PERCENT / 100)^k

At 0, nothing changes. At 100, a straight poster's opening is plain haze, behind your front shapes.
Above 0, the point where the copies converge has the haze's color, unless something is drawn over it.

Spirals and zooms fade by as much from one copy to the next. A spiral's copies run into each other,
so its haze thickens gradually as an arm winds inward, and tints part of your own drawing too. In a
zoom, each copy clears gradually as it nears, so the loop still closes. Copies larger than your
drawing have its exact colors. Haze grows faint in a tilted spiral with nearly the most arms allowed.

## Options and exit codes

| Option | Meaning | Default |
|-|-|-|
| `-o FILE` | The file to write, or `-` for standard output | |
| `--arms N` | The spiral's arms, up to 1,000. 0 is straight, and below 0 winds the other way | 0, or 1 for `measure` |
| `--size N` | Pixels along the longer side, up to 100,000 | 1600, or 640 for `zoom` |
| `--samples N` | Smooths each pixel with N by N samples, up to 16 | 3 |
| `--frames N` | The frames in a zoom's loop, which goes one copy deep, up to a million | 48 |
| `--only N` | Draws just that frame, from 0 up to the one after the last | |

The shorter side is in proportion to the canvas, to the nearest pixel, and is at least one pixel.

The exit code is 1 if the scene is refused or would be overwritten, 2 for a wrong command line or a
file that can't be read, and 3 if the picture can't be written.

## Limits

Pictures are only written as PPM. So it's a wrong command line if the file's name ends in `.svg`,
`.png`, `.jpg`, `.jpeg`, `.gif`, `.webp`, `.tif`, `.tiff`, `.bmp`, `.pdf` or `.mp4`, in any letter
case.

The time grows with the pixels, the samples and the shapes. On four cores, the lobby takes about a
second as a poster, 13 seconds as a zoom, and 50 seconds as a spiral 9,000 pixels tall. A picture can
take minutes in these cases:

- The opening is nearly as large as the canvas, and has thousands of corners in it or in front of it.
- The opening is within a few units of the largest canvas's width.
- A spiral or a zoom has its copy placed at nearly 99%, and an edge all but touches the point where
  the copies converge.

## What's proved, and what's only tested

A proof covers every input, and a test only those that it tries. `stet prove` checks the proofs, and
`stet test --scripts` runs the tests. Below, "the center" is the point where the copies converge.

The proofs about pictures start from a scene that has been read, and stop at the color of each
point. That a run finishes, with its opening filled, is only tested. So are reading the scene,
passing the options on, deciding which points a shape holds, smoothing points into pixels, writing
the frames, the messages, and what `measure` prints. Many tests compare a picture with a slow model
that paints the copies one over another.

**An opening that doesn't shrink the scene is refused.** It's proved that an opening is refused
unless it's both narrower and shorter than the canvas, and a `copy` line if its points are the same
or over 99% of the width apart. Any other scene whose opening lies within the canvas is proved to be
accepted.

**The copy is where it should be.** It's proved that a placed copy's top corners land on your two
points, and that it's smaller than the scene, and never stretched or mirrored. Without a `copy` line,
the copy is proved to be upright, and just large enough to cover the smallest box around the opening,
with the center in that box or on its edge. Those proofs are in exact arithmetic. A straight poster
is drawn with a rounded center, size and tilt, which are proved right to 14 digits.

**Front shapes cover the deeper copies.** In a straight poster, it's proved that your front shapes
cover everything behind them, and that your drawing keeps its exact colors outside the opening, even
with haze. It's also proved that each point shows the nearest copy that has something there. That
proof has three limits, and what they leave out is only tested:

- It leaves out the center, and a copy that's over 95% of the size with no `copy` line. A little
  further up, from about 95.24%, the program saves time by skipping over copies that show nothing.
- It takes as given the arithmetic that finds a point in the next copy.
- In a spiral or a zoom, each point is first moved to a point of the drawing. The proof runs from
  there inward. It doesn't cover that move, or show that the larger copies have nothing there.

**A spiral has its arms, and no seam.** Only the counting is proved: one turn crosses as many copies
as there are arms, and comes back to the same point, at the same depth in the haze. That the picture
has those arms and no seam, and keeps its angles and fine detail, is only tested. It's proved that a
spiral or a zoom is made only if the center is in the opening, with no front shape over it. Which
spirals a tilt forbids, and that the others are accepted, is only tested.

**A zoom loops, and never jumps.** It's proved that the frame after a loop's last has the same color
as the first at every point, at any tilt, and with or without haze. Of the motion, only the counting
is proved: a loop goes one copy deep, and each frame goes an equal share of the way, to within 2^-32
of a copy. That the picture moves and turns steadily is only tested.

**Haze fades each copy by its share.** It's proved that copy k of a straight poster has the formula's
color, to within a half and a billionth, and that going deeper never takes a color further from the
haze's. Within the three limits above, it's proved that haze only fades the nearest copy's color.
That each color is exactly the nearest is only tested, and so is the depth that each point of a
spiral or a zoom has.

**There are no stray lines or specks.** If nothing is drawn over the center, it's proved to have the
haze's color, or without haze, to be traced from a millionth of a unit to its right. For a spiral or
a zoom without haze, the three limits above apply. It's proved that no point counts as the center if
it's over a billionth of a unit from it, across or down. That a sample which is rounded off the
center still counts is only tested. It's also only tested that the canvas's color never shows if
your shapes cover the canvas and the copy covers the opening, and that a real gap still shows.

**A picture has the size that you asked for.** The choice of its width and height is proved to be as
described under the options.

**Your files are safe.** It's proved that no file is written if the scene is refused or can't be
read, and that a picture is only saved under a name that the system has said isn't the scene's file.
That can't protect a scene that you pipe in, or one that a shell's `>` empties before `hotel` starts.
Recognizing a link to the scene, or output that `>>` sends into it, is only tested, as is refusing
another format's name. It's also only tested that a wrong command line leaves the old picture, and
that a run that's killed or can't finish writing leaves the old one or the whole new one.

Two things are checked on every run. The options and the scene's numbers are checked against their
ranges as they're read. A spiral's fractions are checked as they become whole numbers, and one that
was out of range would stop the program. The largest and smallest openings and placed copies are
tested not to stop it.
