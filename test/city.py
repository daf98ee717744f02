#!/usr/bin/env python3
"""Streams large models through the built server, and checks each reply as a caller would."""
import os
import random
import select
import socket
import subprocess
import threading
from concurrent.futures import ThreadPoolExecutor
from contextlib import ExitStack, contextmanager

ADDRESS = ("127.0.0.1", int(os.environ["PORT"]))
COMMAND = [os.environ["PROGRAM"], "--listen", "%s:%d" % ADDRESS]
EASTING, NORTHING = 500_000, 5_400_000
TOLERANCE = 0.01
WALLS = [(0, 2, 3, 1), (4, 5, 7, 6), (0, 1, 5, 4), (2, 6, 7, 3), (0, 4, 6, 2), (1, 3, 7, 5)]
rng = random.Random(1)


def loose(corners):
    """A triangle that's turned either way, with each corner up to 7 mm out."""
    words = ["tri"]
    for x, y, z in rng.sample(corners, 3):
        words += ["%.4f" % (n + rng.random() * 0.004) for n in (EASTING + x, NORTHING + y, z)]
    return " ".join(words) + "\n"


def cube_corners(x, y):
    return [(x + i % 2 * 10, y + i // 2 % 2 * 10, i // 4 * 10) for i in range(8)]


def house(x, y):
    """A 10 m cube. Those in every fifth row lack a triangle, and have another twice."""
    points = cube_corners(x, y)
    faces = [face for a, b, c, d in WALLS for face in ((a, b, c), (a, c, d))]
    rng.shuffle(faces)
    if y % 100 == 0:
        faces[0] = faces[1]
    return [loose([points[i] for i in face]) for face in faces]


def city(streets, rows):
    yield f"weld {TOLERANCE}\n"
    for street in range(streets):
        lines = [line for row in range(rows) for line in house(street * 20, row * 20)]
        rng.shuffle(lines)
        yield "".join(lines) + f"sweep {EASTING + street * 20 + 20}\n"
    yield "end\n"


def terrain(size):
    """One sheet, which no marker can release."""
    yield f"weld {TOLERANCE}\n"
    for x in range(size):
        for y in range(size):
            a, b, c, d = (x, y, 0), (x + 1, y, 0), (x + 1, y + 1, 0), (x, y + 1, 0)
            yield loose([a, b, c]) + loose([a, c, d])
        yield f"sweep {EASTING + x + 1}\n"
    yield "end\n"


def terrace(houses, floored=()):
    """A row of 10 m cubes, in any order. Only those whose numbers are given have floors."""
    lines = []
    for x in range(0, 10 * houses, 10):
        points = cube_corners(x, 0)
        for a, b, c, d in WALLS if x // 10 in floored else WALLS[1:]:
            lines += [loose([points[i] for i in face]) for face in ((a, b, c), (a, c, d))]
    rng.shuffle(lines)
    return [f"weld {TOLERANCE}\n"] + lines + ["end\n"]


def uneven_terrace(houses):
    """A row of whole houses of two heights, each split along its own diagonals."""
    lines = []
    for x in range(0, 10 * houses, 10):
        stretch = rng.choice([1, 1.3])
        points = [(px, py, pz * stretch) for px, py, pz in cube_corners(x, 0)]
        for wall in WALLS:
            a, b, c, d = rng.choice([wall, wall[1:] + wall[:1]])
            lines += [loose([points[i] for i in face]) for face in ((a, b, c), (a, c, d))]
    return [f"weld {TOLERANCE}\n"] + lines + ["end\n"]


def in_full(lines, form):
    """The same lines, with each corner moved by under a millionth and printed in this form."""
    def respell(line):
        command, *numbers = line.split()
        spelled = [form % (float(word) + rng.random() * 1e-6) for word in numbers]
        return " ".join([command] + spelled) + "\n" if command == "tri" else line

    return [respell(line) for line in lines]


def replies(pieces):
    """Sends the pieces, closes the sending side, and meanwhile yields each reply's words."""
    with socket.create_connection(ADDRESS, timeout=120) as connection:
        def send():
            with connection.makefile("w") as stream:
                stream.writelines(pieces)
            connection.shutdown(socket.SHUT_WR)

        sender = threading.Thread(target=send, daemon=True)
        sender.start()
        for line in connection.makefile():
            yield line.split()
        sender.join()


def read_building(header, lines):
    counts = {name: int(n) for name, n in (word.split("=") for word in header[3:])}

    def read(kind, count, parse):
        rows = [next(lines) for _ in range(count)]
        assert all(row[0] == kind for row in rows)
        return [[parse(word) for word in row[1:]] for row in rows]

    vertices = read("v", counts["vertices"], float)
    faces = read("f", counts["faces"], int)
    holes = read("hole", counts["holes"], int)
    assert {index for face in faces for index in face} == set(range(1, len(vertices) + 1))

    # With its holes filled, each edge is run along once in each direction.
    sides = [(ring[i - 1], ring[i]) for ring in faces + holes for i in range(len(ring))]
    assert len(set(sides)) == len(sides) and set(sides) == {(b, a) for a, b in sides}
    assert header[2] == ("open" if holes else "closed")
    return vertices, faces, holes


def volume(vertices, faces):
    total = 0
    for face in faces:
        (ax, ay, az), (bx, by, bz), (cx, cy, cz) = (vertices[index - 1] for index in face)
        total += ((bx - ax) * (cy - ay) - (by - ay) * (cx - ax)) * (az + bz + cz) / 6
    return total


def check_city(streets, rows):
    lines = replies(city(streets, rows))
    assert next(lines) == ["ready", str(TOLERANCE)]
    for street in range(streets):
        for _ in range(rows):
            vertices, faces, holes = read_building(next(lines), lines)
            west, south, _ = (round(min(axis)) for axis in zip(*vertices))
            assert len(vertices) == 8 and west == EASTING + street * 20
            if south % 100 == 0:
                assert len(faces) == 11 and [len(hole) for hole in holes] == [3]
            else:
                assert not holes and abs(volume(vertices, faces) - 1000) < 2
        assert next(lines)[2:] == ["held_buildings=0", "held_faces=0", "waiting_edges=0"]

    houses = streets * rows
    assert [" ".join(words) for words in lines] == [
        f"done triangles={houses * 12} faces={houses * 12 - houses // 5} collapsed=0"
        f" duplicates={houses // 5} buildings={houses}"
    ]


def check_terrain(size):
    lines = replies(terrain(size))
    assert next(lines)[0] == "ready"
    for columns in range(1, size + 1):
        held, waiting = 2 * size * columns, 2 * (size + columns)
        assert next(lines)[3:] == [f"held_faces={held}", f"waiting_edges={waiting}"]

    vertices, faces, holes = read_building(next(lines), lines)
    assert (len(vertices), len(faces)) == ((size + 1) ** 2, 2 * size * size)
    assert [len(hole) for hole in holes] == [4 * size]
    assert [words[0] for words in lines] == ["done"]


def check_terrace(houses):
    _, header, *rows, _ = replies(terrace(houses))
    assert " ".join(header[:9]) == (
        f"building 1 open vertices={4 * houses + 4} faces={8 * houses + 2} holes=1"
        f" strays={houses - 1} crowded={3 * houses - 3} twisted=0"
    )

    def places(kind):
        def place(index):
            x, y, z = (round(float(word)) for word in rows[int(index) - 1][1:])
            return (x - EASTING, y - NORTHING, z)

        return sorted(sorted(map(place, row[1:])) for row in rows if row[0] == kind)

    feet = [[(10 * i, 0, 0), (10 * i, 10, 0)] for i in range(houses + 1)]
    assert places("hole") == [[end for foot in feet for end in foot]]
    assert places("stray") == feet[1:-1]


def count_outward(rows):
    """The floors, roofs, fronts and backs that face away from a line through all the rooms."""
    vertices = [[float(word) for word in row[1:]] for row in rows if row[0] == "v"]
    outward = 0
    for face in (row[1:] for row in rows if row[0] == "f"):
        (ax, ay, az), (bx, by, bz), (cx, cy, cz) = (vertices[int(index) - 1] for index in face)
        north = (bz - az) * (cx - ax) - (bx - ax) * (cz - az)
        up = (bx - ax) * (cy - ay) - (by - ay) * (cx - ax)
        is_across = max(ax, bx, cx) - min(ax, bx, cx) < 1
        outward += not is_across and north * (ay - NORTHING - 5) + up * (az - 5) > 0
    return outward


def check_uneven_terrace(houses):
    assert count_outward(list(replies(uneven_terrace(houses)))) == 8 * houses


def check_terrace_with_gaps(houses):
    """Every third house has a floor, so each hole is under two houses and crosses one wall."""
    floored = range(0, houses, 3)
    rows = list(replies(terrace(houses, floored)))
    assert count_outward(rows) == 6 * houses + 2 * len(floored)
    assert [len(row[1:]) for row in rows if row[0] == "hole"] == [6] * len(floored)
    assert f"strays={len(floored)}" in rows[1] and "twisted=0" in rows[1]


def check_solids(pieces, houses, filled):
    """A terrace comes back as one solid for each house, from west to east."""
    lines = replies([f"weld {TOLERANCE} solids\n"] + pieces[1:])
    assert next(lines) == ["ready", str(TOLERANCE), "solids"]
    for number in range(houses):
        vertices, faces, holes = read_building(next(lines), lines)
        east, _, top = (round(max(axis)) for axis in zip(*vertices))
        assert len(faces) == 12 and not holes and east == EASTING + 10 * number + 10
        assert abs(volume(vertices, faces) - 100 * top) < 3
    assert [words[-2:] for words in lines] == [[f"buildings={houses}", f"filled={filled}"]]


def check_cut_off_stream():
    lines = replies(["weld 0.01\n"] + house(0, 20))
    assert [words[:2] for words in lines] == [["ready", "0.01"], ["error", "unfinished"]]


def check_read_ahead():
    """A caller may send several MB before it reads, though their replies are larger still."""
    markers = 600_000
    with socket.socket() as connection:
        for buffer in (socket.SO_SNDBUF, socket.SO_RCVBUF):
            connection.setsockopt(socket.SOL_SOCKET, buffer, 64 << 10)
        connection.settimeout(30)
        connection.connect(ADDRESS)
        connection.sendall(b"weld 0\n" + b"sweep 12345\n" * markers + b"end\n")
        kinds = [line.split()[0] for line in connection.makefile()]
        assert kinds == ["ready"] + ["swept"] * markers + ["done"]


def check_sharing_a_core():
    """One caller is answered again and again while another's large building is being finished."""
    with socket.create_connection(ADDRESS, timeout=120) as large:
        large.sendall("".join(terrace(20_000)[:-1] + ["sweep 0\n"]).encode())
        with large.makefile() as lines:
            assert [next(lines).split()[0] for _ in range(2)] == ["ready", "swept"]

        with socket.create_connection(ADDRESS, timeout=120) as small, small.makefile() as lines:
            small.sendall(b"weld 0\n")
            assert next(lines) == "ready 0\n"
            large.sendall(b"end\n")
            answers = 0
            while not select.select([large], [], [], 0.002)[0]:
                small.sendall(b"sweep 0\n")
                assert next(lines).startswith("swept 0 ")
                answers += 1
            assert answers >= 3


def check_full_server():
    """Callers keep coming until one is refused, and those before it lose nothing."""
    with ExitStack() as stack:
        callers = []
        for _ in range(200):
            connection = stack.enter_context(socket.create_connection(ADDRESS, timeout=30))
            lines = stack.enter_context(connection.makefile())
            connection.sendall(b"weld 0\n")
            answer = lines.readline()
            if answer != "ready 0\n":
                break
            callers.append((connection, lines))

        assert callers and answer == "error full the server has no room, so try again later\n"
        for connection, lines in callers:
            connection.sendall(b"end\n")
            assert lines.readline().startswith("done ")


def check_taken_port():
    assert subprocess.run(COMMAND, capture_output=True, timeout=30).returncode == 1


@contextmanager
def running_server(**settings):
    server = subprocess.Popen(COMMAND, stdout=subprocess.PIPE, env={**os.environ, **settings})
    try:
        assert server.stdout.readline().startswith(b"listening")
        yield
        server.terminate()
        assert server.wait(10) == 0
    finally:
        server.kill()


def main():
    with running_server(), ThreadPoolExecutor() as callers:
        checks = [
            callers.submit(check_city, streets=280, rows=300),  # a million triangles
            callers.submit(check_terrain, size=300),
            callers.submit(check_terrace, houses=20_000),
            callers.submit(check_uneven_terrace, houses=20_000),
            callers.submit(check_terrace_with_gaps, houses=21_000),
            callers.submit(check_solids, terrace(6_000, range(0, 6_000, 3)), 6_000, 8_000),
            callers.submit(check_solids, uneven_terrace(3_000), 3_000, 0),
            callers.submit(check_solids, in_full(terrace(300), "%r"), 300, 600),
            callers.submit(check_solids, in_full(terrace(300), "%.105e"), 300, 600),  # full lines
            callers.submit(check_cut_off_stream),
            callers.submit(check_read_ahead),
        ]
        for check in checks:
            check.result()

    with running_server(STET_CORES="1"):
        check_sharing_a_core()

    with running_server(STET_MEMORY="512M"):
        check_full_server()
        check_taken_port()


main()
