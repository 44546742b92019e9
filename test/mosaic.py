# Given COLUMNS ROWS, writes a survey of overlapping tiles. Each is fitted to one neighbor by six
# landmarks with 12 decimals, as software would find them, and five flakes are traced on both.
# Infrared and X-ray images of a large painting are often shot this way. The seed is fixed, since
# mosaic.sh has checksums of the reports.
import math, random, sys
columns, rows, u = int(sys.argv[1]), int(sys.argv[2]), random.Random(1).uniform
print("reference t0: 100 px = 1 cm\ntolerance: 0.05 cm")
for t in range(columns * rows):
    print(f"layer t{t} calibrated")
    if t == 0: continue
    to, dx, dy = (t - 1, 800, 0) if t % columns else (t - columns, 0, 800)
    spot = lambda: (u(0, 1000 - dx), u(0, 1000 - dy))
    print(f"register t{t} to t{to}: fit")
    for k in range(6):
        x, y = spot()
        print(f"landmark m{t} {k}: t{t} {x:.12f},{y:.12f}",
              f"t{to} {x + dx + u(-.5, .5):.12f},{y + dy + u(-.5, .5):.12f}")
    for k in range(5):
        x, y = spot()
        for on, a, b in (t, x, y), (to, x + dx, y + dy):
            rays = [(u(17, 23), i * math.pi / 10) for i in range(20)]
            print(f"damage t{on} flaking:", *(
                f"{round(a + r * math.cos(w))},{round(b + r * math.sin(w))}" for r, w in rays))
