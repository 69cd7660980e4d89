# Reviews

## 2027-01-07, of a4e8381

I ran the built program on simulated frames. These were right: 46 clear nights with dither and a
flip (stars 2 to 10 pixels wide, sparse to very crowded), trails of up to 150 pixels, rings of up to
32 pixels across, `--min-time` on those, odd headers and names, the edges of the options, links, a
file cut short, and `--list-stars` piped into `--stars`. 15,000 random small nights, with hostile
pixels and options, gave no panic. I had no frame from a real camera.

### Bugs, worst first

**1. One frame with a jump can ruin the night: it alone is kept, or else every frame is.** It takes
a jump of under twice the radius, and three specks or galaxies in that frame. This makes three nights
(run it with `PYTHONPATH=test`), which are judged with no options, as in `skycull a?.fits`:

```python
import sky
def night(name, weathers, change):
    camera = sky.Camera(801, 603)
    for i, weather in enumerate(weathers):
        pixels = camera.expose(weather)
        change(i, pixels)
        open(f"{name}{i}.fits", "wb").write(camera.fits(pixels, i))

def specks(pixels):  # three cosmic rays, or clumps of hot pixels, of 2 by 2
    for x, y in (200, 180), (470, 300), (330, 430):
        for at, light in (0, 4000), (1, 2400), (801, 2000), (802, 1200):
            pixels[801 * y + x + at] += light

W = sky.Weather
for name, jump in ("a", (8, 6)), ("b", (22, 0)):
    night(name, [W(), W(), W(jump=jump), W(), W()], lambda i, p: i == 2 and specks(p))
night("c", [W(), W(), W(jump=(8, 6)), W(trail=10), W(transparency=0)], lambda i, p: specks(p))
```

| Night | The right answer | What it did |
|-|-|-|
| a | Keep four, and reject a2 for trailing (3.27) | Kept only a2, with weight 1 and elongation 1.09. The four clear frames are "cloud or lost stars" |
| b | Keep four, and reject b2 for doubled stars (22 pixels) | The same: it kept only b2 |
| c | Keep two. Reject c2 and c3 for trailing (3.27, 2.46), and c4 for cloud | Kept all five, with weights of 0.93 or more, though c4 has no star at all |

The right answers are the program's own, with `--stars` and the list from the night's first frame.
Leaving out frame 2 also puts the others right. SPEC.md says that no frame beyond the elongation
limit is kept, and README.md that a doubled frame isn't used for the choice. It warns that a few
specks may pass for stars, but these frames have dozens of real ones. Night c gives no
sign that anything is wrong.

Galaxies do it too. I had 500 stars 3 pixels wide, 20 round galaxies 6 wide, and one frame split
evenly by a jump of (6, 4). Another frame, with a 5-pixel trail, was kept at elongation 1.14. In a
night without the jump, such a frame reads 1.46 and is rejected.

**2. A white frame makes good frames "bright sky".** The night has three clear frames of 120 s, and
four of 60 s at transparency 0.75 with noise 11. All seven are kept. Add one 60 s frame with every
pixel at 65,535, as at dawn. The seven should still be kept, since their sky is as dark as before,
and a reason has to be true (NOTES.md, rule 3). But all four short ones are rejected with `bright
sky (noise 2.41 times the best > 1.5)`. With two white frames, it's 38 times the best.

**3. A night with a clipped sky takes minutes without marks.** I used 100 frames of 6,248 by 4,176
pixels with 8,000 stars, whose sky is -5 ADU with noise 15, clipped at 0. So 63% is black, as with
too low an offset. They took 97 s on four cores, and 0.4 s with `--stars`. It should be a few seconds:
README.md says three or four times as long if every frame has to be tried. Every frame is rejected
either way. One such frame takes 3.8 s, one that's 83% black 0.9 s, and one that's 50% black 0.03 s.

**4. A faint jump within the radius is missed.** Stars are 3 pixels wide, and each has a second image
15% as bright, at 5, 8, 12 or 16 pixels. All four frames are kept, at elongations of 1.11 to 1.27.
So is one of 17% at 8 pixels. README.md says that such a jump shows as trailing, and lists a faint
one as missed only if it's at most an eighth as bright. At 17 pixels, even 13% is rejected.

### Gaps for the owner to decide

I saw each of these. The documents name or allow them, but they could hurt.

- **A frame that's partly lost has full weight.** With no stars in 40% of it, as behind a roof, a
  frame is kept with weight 1.00. So is a file whose last 40% is zero bytes, as after a broken copy,
  which reads as a flat 32,768 ADU. Only the count of stars shows it.
- **One odd frame can be the one that's chosen.** In a night of seven, a frame that was turned by 2
  degrees gave the stars. It alone was kept, and the four ordinary ones were "cloud or lost stars".
- **`--min-time` takes back a jump of over 50 pixels.** One of 70, with 40% of the light, is `keep
  despite haze`. Without the option it's rejected. With 20% of the light, it's kept either way.
- **`--min-time` never takes back a trailed or black frame,** though the ticket doesn't call those
  no use. That's NOTES.md's open question. It does take back rings 15 pixels wide, at weight 0.06.
- **Marked stars that are saturated with no flat top are scored,** unless `--saturation` is given. A
  frame with a 4.5-pixel trail on 3-pixel stars was kept at 1.29, with weight 1.
- **One frame at twice the gain** made the night's three others "haze". Nothing warns of it.
- **Marks on knots of nebula** made round stars read as soft and trailed (width 9.30, elongation 1.73).
- **A narrow filter on a color camera.** Round stars 2 pixels wide, seen almost only by the red
  pixels, read 1.32, so every frame is "trailing". At 2.5 pixels they read 1.15.
- **Three marks aren't enough among warm pixels.** With 1% of the pixels warm and `--max-stars 3`,
  7 of 10 clear frames were "cloud or lost stars". With four marks, none was.
- **Very short frames among long ones** (0.5 s among 120 s) are "cloud or lost stars".
