# Reviews

Of the bugs below, only bug 4 is still open. README.md gives it, and the gaps, as limits.

## 2027-01-07, of a4e8381

I ran the built program on simulated frames. These were right: 46 clear nights with dither and a
flip (stars 2 to 10 pixels wide, sparse to very crowded), trails of up to 150 pixels, rings of up to
32 pixels across, `--min-time` on those, odd headers and names, the edges of the options, links, a
file cut short, and `--list-stars` piped into `--stars`. 15,000 random small nights, with hostile
pixels and options, gave no panic. I had no frame from a real camera.

### Bugs, worst first

**1. One frame with a jump can ruin the night: it alone is kept, or else every frame is.** It takes
a jump of under twice the radius, and three specks or galaxies in that frame. This makes three nights
(run it with `PYTHONPATH=test`), which are judged with no options, as in `skycull a?.fits`:

```python
import sky
def night(name, weathers, change):
    camera = sky.Camera(801, 603)
    for i, weather in enumerate(weathers):
        pixels = camera.expose(weather)
        change(i, pixels)
        open(f"{name}{i}.fits", "wb").write(camera.fits(pixels, i))

def specks(pixels):  # three cosmic rays, or clumps of hot pixels, of 2 by 2
    for x, y in (200, 180), (470, 300), (330, 430):
        for at, light in (0, 4000), (1, 2400), (801, 2000), (802, 1200):
            pixels[801 * y + x + at] += light

W = sky.Weather
for name, jump in ("a", (8, 6)), ("b", (22, 0)):
    night(name, [W(), W(), W(jump=jump), W(), W()], lambda i, p: i == 2 and specks(p))
night("c", [W(), W(), W(jump=(8, 6)), W(trail=10), W(transparency=0)], lambda i, p: specks(p))
```

| Night | The right answer | What it did |
|-|-|-|
| a | Keep four, and reject a2 for trailing (3.27) | Kept only a2, with weight 1 and elongation 1.09. The four clear frames are "cloud or lost stars" |
| b | Keep four, and reject b2 for doubled stars (22 pixels) | The same: it kept only b2 |
| c | Keep two. Reject c2 and c3 for trailing (3.27, 2.46), and c4 for cloud | Kept all five, with weights of 0.93 or more, though c4 has no star at all |

The right answers are the program's own, with `--stars` and the list from the night's first frame.
Leaving out frame 2 also puts the others right. SPEC.md says that no frame beyond the elongation
limit is kept, and README.md that a doubled frame isn't used for the choice. It warns that a few
specks may pass for stars, but these frames have dozens of real ones. Night c gives no
sign that anything is wrong.

Galaxies do it too. I had 500 stars 3 pixels wide, 20 round galaxies 6 wide, and one frame split
evenly by a jump of (6, 4). Another frame, with a 5-pixel trail, was kept at elongation 1.14. In a
night without the jump, such a frame reads 1.46 and is rejected.

**2. A white frame makes good frames "bright sky".** The night has three clear frames of 120 s, and
four of 60 s at transparency 0.75 with noise 11. All seven are kept. Add one 60 s frame with every
pixel at 65,535, as at dawn. The seven should still be kept, since their sky is as dark as before,
and a reason has to be true (NOTES.md, rule 3). But all four short ones are rejected with `bright
sky (noise 2.41 times the best > 1.5)`. With two white frames, it's 38 times the best.

**3. A night with a clipped sky takes minutes without marks.** I used 100 frames of 6,248 by 4,176
pixels with 8,000 stars, whose sky is -5 ADU with noise 15, clipped at 0. So 63% is black, as with
too low an offset. They took 97 s on four cores, and 0.4 s with `--stars`. It should be a few seconds:
README.md says three or four times as long if every frame has to be tried. Every frame is rejected
either way. One such frame takes 3.8 s, one that's 83% black 0.9 s, and one that's 50% black 0.03 s.

**4. A faint jump within the radius is missed.** Stars are 3 pixels wide, and each has a second image
15% as bright, at 5, 8, 12 or 16 pixels. All four frames are kept, at elongations of 1.11 to 1.27.
So is one of 17% at 8 pixels. README.md says that such a jump shows as trailing, and lists a faint
one as missed only if it's at most an eighth as bright. At 17 pixels, even 13% is rejected.

### Gaps for the owner to decide

I saw each of these. The documents name or allow them, but they could hurt.

- **A frame that's partly lost has full weight.** With no stars in 40% of it, as behind a roof, a
  frame is kept with weight 1.00. So is a file whose last 40% is zero bytes, as after a broken copy,
  which reads as a flat 32,768 ADU. Only the count of stars shows it.
- **One odd frame can be the one that's chosen.** In a night of seven, a frame that was turned by 2
  degrees gave the stars. It alone was kept, and the four ordinary ones were "cloud or lost stars".
- **`--min-time` takes back a jump of over 50 pixels.** One of 70, with 40% of the light, is `keep
  despite haze`. Without the option it's rejected. With 20% of the light, it's kept either way.
- **`--min-time` never takes back a trailed or black frame,** though the ticket doesn't call those
  no use. That's NOTES.md's open question. It does take back rings 15 pixels wide, at weight 0.06.
- **Marked stars that are saturated with no flat top are scored,** unless `--saturation` is given. A
  frame with a 4.5-pixel trail on 3-pixel stars was kept at 1.29, with weight 1.
- **One frame at twice the gain** made the night's three others "haze". Nothing warns of it.
- **Marks on knots of nebula** made round stars read as soft and trailed (width 9.30, elongation 1.73).
- **A narrow filter on a color camera.** Round stars 2 pixels wide, seen almost only by the red
  pixels, read 1.32, so every frame is "trailing". At 2.5 pixels they read 1.15.
- **Three marks aren't enough among warm pixels.** With 1% of the pixels warm and `--max-stars 3`,
  7 of 10 clear frames were "cloud or lost stars". With four marks, none was.
- **Very short frames among long ones** (0.5 s among 120 s) are "cloud or lost stars".

## 2027-01-07, second review, of 0d59e7b

The code is as it was, so bugs 1 to 4 stand. I looked at frames that spoil the night's best for the
others, at faulty sensors, and at fields that are lost. All my frames were simulated too, most by a
second simulator that shares no code with test/sky.py. These were right: mono and color stars down
to 0.8 pixels wide, oval stars 3 to 13 pixels wide on each side of `-e`, up to 0.5% of the pixels
warm, drift and flips among 40,000 stars in 2 megapixels, a mono camera's dawn, and more forms of
dates, numbers and filter names. Rings of up to 80 pixels across were rejected, though as lost stars
from 50. `--radius 255`, `--search 2000` and `--max-stars 200` took at most about 2 seconds on a few
full-size frames. Nothing panicked.

### Bugs, worst first

This makes the nights for bugs 5 and 6. Run it with `PYTHONPATH=test`, and then `skycull d?.fits`.

```python
import random, sky
def night(name, weathers, change):
    camera = sky.Camera(801, 603)
    for i, weather in enumerate(weathers):
        pixels = camera.expose(weather)
        change(i, pixels)
        open(f"{name}{i}.fits", "wb").write(camera.fits(pixels, i))

W, rng = sky.Weather, random.Random(1)
warm = [(rng.randrange(801 * 603), round(1000 / rng.uniform(0.1, 1))) for _ in range(7000)]
def warm_up(i, pixels):  # 1.4% of the pixels, as on a camera with no cooler
    for at, light in warm:
        pixels[at] = min(pixels[at] + light, 65535)

def roof(i, pixels):  # 45% of the last two frames has no sky, just the camera's own noise
    for at in range(801 * 332, 801 * 603) if i >= 8 else []:
        pixels[at] = round(rng.gauss(900, 5))

night("d", [W()] * 10, roof)
night("e", [W()] * 8 + [W(transparency=0)] * 2, warm_up)
```

**5. When the target sinks behind a dark roof, only the blocked frames are kept.** In night d, the
eight clear frames should be kept, as they are when they're judged alone. The sky is the same in all
ten, and a reason has to be true (NOTES.md, rule 3). But all eight are rejected with about `bright
sky (noise 1.80 times the best > 1.5)`, and the two blocked frames are kept with weight 1.00. Marks
don't help. Less blocking turns the weights upside down with no warning: with 20% blocked, those
frames get 1.00 and the clear ones 0.68. With a soft edge, in 5 frames of 90, a clear one got 0.62.
The first review's gap was only that a blocked frame is kept.

**6. With warm pixels, two cloudy frames get every clear one rejected for poor focus.** In night e,
the eight clear frames should be kept. The last two have no star, so they should be "cloud or lost
stars". But nothing is kept: the starless frames show 12 stars and are "trailing", and the clear ones
are `poor focus (width 3.37 > 2.34)` or so. It's the same with the 20 true marks of `Camera.marks()`,
which keep all eight when they're judged alone. So it isn't the choice of stars, or the first
review's gap about three marks. I also saw it with 30 marks and 1% of the pixels warm, by 9 times the
noise or more. It varies with where the warm pixels fall.

**7. A color camera's dawn frame reads as having no noise, and can get good frames rejected.** The
frame is 1,600 by 1,200, with colors that see 0.6, 1, 1 and 0.5 of the light. Its green sky rises
from 62,500 ADU at the left edge to 72,500 at the right, and clips, so under half of the pixels are
saturated. Its noise is about 200, and its reason should include a bright sky. I put two such
frames after six clear ones, which should be kept. One read 0.289, and its only reason was `saturated
stars (18 of 23, so mark fainter ones)`. All six clear frames were rejected with about `bright sky
(noise 1.66 times the best > 1.5)`. Of 18 dawns, 10 read 0.289, and 2 cost the clear frames. Unlike in
bug 2, those have transparency 0.99, and no frame is mostly saturated. A full-size frame whose green
is all clipped also takes 13 s without marks, and 0.03 s with them.

**8. In a rich field, a frame that's lost is measured on other stars, and gets a false reason.** I
had 6,000 stars in 1,600 by 1,200 pixels, 30 marks, and four sharp, clear frames that had moved by
(200, 100), which is past `--search`. They should be "cloud or lost stars", which README.md tells
you how to cure. They read as `trailing (elongation 3.73 > 1.3); haze`, or poor focus as well, with
23 to 26 stars found. README.md says that ten marks are enough to avoid that. It begins at about
3,000 stars there, or 50,000 in a full-size frame. At 3,000, one of 20 frames of **other fields** was
only "haze", so `--min-time` took it back. Among 100,000 stars at full size, I once saw a sharp frame
called "poor focus" within the search too: it was flipped and moved by (-900, 700), with `--search 1000`.

**Bug 1 needs no specks or galaxies if the stars are wide.** I had 600 stars in 1,600 by 1,200
pixels, four clear frames, and one with a jump of (24, 12) and a quarter of the light. With stars 10
pixels wide, that frame gave 3 to 5 marks and was kept in 4 nights of 10, at weight 0.49. With stars 8
wide, it was 1 in 10. With a clear frame's list, each is rejected for doubled stars.

### Gaps for the owner to decide

I saw each of these. The documents name or allow them, but they could hurt.

- **Warm pixels can be chosen as the stars,** with no jump. With 60 stars in 4 megapixels and 2% of
  the pixels warm, every clear frame was "trailing", and one read 3.18.
- **A copy of a frame is kept and counted again,** so the usable time is too high, with no warning.
- **A frame with no other near its length can't be "bright sky".** One of 60 s, with 5 times the
  noise of the night's 120 s frames, was kept. Its weight was 0.01.
- **A night that's nearly all poor reads as all good.** Beside one sharp, clear frame, 19 that were
  two thirds wider and half as bright were all kept.
- **Very sharp stars read too round.** Stars 1.2 pixels wide, stretched 1.45 times, read 1.29 and
  were kept. README.md only warns that such stars can read as too long.
