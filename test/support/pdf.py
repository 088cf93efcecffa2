"""Reads the words and straight lines on each sheet of a PDF that Chromium has printed.

Places are in points, from the sheet's bottom left corner.
"""
import re
import zlib
from typing import NamedTuple


class Box(NamedTuple):
    left: float
    bottom: float
    right: float
    top: float

    @staticmethod
    def around(points):
        xs, ys = zip(*points)
        return Box(min(xs), min(ys), max(xs), max(ys))

    def corners(self):
        return [self[:2], self[2:]]

    def grown(self, by):
        return Box(self.left - by, self.bottom - by, self.right + by, self.top + by)

    def common(self, other):
        return Box(*map(max, self[:2], other[:2]), *map(min, self[2:], other[2:]))

    def touches(self, other):
        common = self.common(other)
        return common.left <= common.right and common.bottom <= common.top


class Letter(NamedTuple):
    char: str
    box: Box


class Sheet:
    """`letters` has those that are wholly on the sheet, in the order of their drawing, less spaces.
    `lines` has a box round each straight side of whatever is drawn, and `cut` those that run off."""

    def __init__(self):
        self.letters, self.lines, self.cut = [], [], []

    def find(self, words):
        """A box round each place where these words are, in either case."""
        text = "".join(letter.char for letter in self.letters).upper()
        places = re.finditer(re.escape("".join(words.upper().split())), text)
        spans = [self.letters[place.start() : place.end()] for place in places]
        return [Box.around([at for it in span for at in it.box.corners()]) for span in spans]


def read(data):
    objects = dict(re.findall(r"(\d+) 0 obj\n(.*?)\nendobj", data.decode("latin-1"), re.S))
    pages = [it for it in objects.values() if it.startswith("<</Type /Page\n")]
    return [read_sheet(objects, page) for page in pages]


def follow(objects, holder, name):
    return objects[re.search(rf"/{name} \[?(\d+) 0 R", holder)[1]]


def unpack(stream):
    packed = stream.split(" stream\n", 1)[1].encode("latin-1")
    return zlib.decompress(packed).decode("latin-1")


def read_font(objects, font):
    """The characters that each code stands for."""
    chars = {}
    table = unpack(follow(objects, font, "ToUnicode")).split("endcodespacerange")[1]
    for first, last, char in re.findall(r"^<(\w+)> (?:<(\w+)> )?<(\w+)>$", table, re.M):
        for step in range(int(last or first, 16) - int(first, 16) + 1):
            unicode = (int(char, 16) + step).to_bytes(len(char) // 2, "big")
            chars[f"{int(first, 16) + step:0{len(first)}X}"] = unicode.decode("utf-16-be")
    return chars


def place(matrix, x, y):
    a, b, c, d, e, f = matrix
    return (a * x + c * y + e, b * x + d * y + f)


def times(inner, outer):
    turn = (*outer[:4], 0, 0)
    return (*place(turn, *inner[:2]), *place(turn, *inner[2:4]), *place(outer, *inner[4:]))


def read_sheet(objects, page):
    sheet, fonts = Sheet(), {}
    matrix, clip = (1, 0, 0, 1, 0, 0), Box(0, 0, 1e6, 1e6)
    saved, operands, points, sides = [], [], [], []
    contents = re.sub(r"<<.*?>> ?BDC", " BDC", unpack(follow(objects, page, "Contents")), flags=re.S)
    for word in contents.split():
        if not word[0].isalpha():
            operands.append(word)
            continue

        numbers = [float(it) for it in operands if re.fullmatch(r"-?[\d.]+", it)]
        match word:
            case "q":
                saved.append((matrix, clip))
            case "Q":
                matrix, clip = saved.pop()
            case "cm":
                matrix = times(numbers, matrix)
            case "m" | "c":
                points.append(place(matrix, *numbers[-2:]))
            case "l":
                points.append(place(matrix, *numbers))
                sides.append(Box.around(points[-2:]))
            case "re":
                x, y, width, height = numbers
                corners = [(x, y), (x + width, y), (x + width, y + height), (x, y + height)]
                points += [place(matrix, *it) for it in corners]
                sides += [Box.around([points[-1 - at], points[-1 - (at + 1) % 4]]) for at in range(4)]
            case "W" | "W*":
                clip = clip.common(Box.around(points))
            case "n":
                points, sides = [], []
            case "S" | "f" | "f*" | "B" | "B*":
                sheet.lines += [it.common(clip) for it in sides if it.touches(clip)]
                sheet.cut += [it for it in sides if it.touches(clip) and it.common(clip.grown(1)) != it]
                points, sides = [], []
            case "Tf":
                name, size = operands[-2][1:], numbers[-1]
                if name not in fonts:
                    fonts[name] = read_font(objects, follow(objects, page, name))
                chars = fonts[name]
            case "BT":
                pen = (1, 0, 0, 1, 0, 0)
            case "Tm":
                pen = numbers
            case "Td":
                pen = times((1, 0, 0, 1, *numbers), pen)
            case "Tj":
                # A letter is taken to be half as wide as its size, as the figures are.
                codes = re.findall("." * len(next(iter(chars))), operands[-1][1:-1])
                for at, code in enumerate(codes):
                    corners = [(at * size / 2, -0.2 * size), ((at + 1) * size / 2, 0.7 * size)]
                    box = Box.around([place(times(pen, matrix), *it) for it in corners])
                    if box.common(clip) == box:
                        sheet.letters += [Letter(it, box) for it in chars.get(code, "?").strip()]
        operands = []
    return sheet
