# Reads the text from a PDF that Chromium has printed. It knows no more of the format than that takes.
import re
import zlib

TOKEN = re.compile(r"<<.*?>>|<[0-9A-F]*>|[\[\]]|[^\s\[\]<]+", re.S)
EVERYWHERE = (-1e9, -1e9, 1e9, 1e9)


def then(first, second):
    """Joins two transforms."""
    a, b, c, d, x, y = first
    e, f, g, h, _, _ = second
    return (a * e + b * g, a * f + b * h, c * e + d * g, c * f + d * h, *moved(x, y, second))


def moved(x, y, transform):
    a, b, c, d, e, f = transform
    return (a * x + c * y + e, b * x + d * y + f)


class Pdf:
    def __init__(self, data):
        self.objects = {int(it[1]): it[2] for it in re.finditer(rb"(\d+) 0 obj\n(.*?)\nendobj", data, re.S)}
        self.alphabets = {}

    def pages(self):
        """Returns each page's text, with no spaces, and without any that's cut off."""
        pages = [it for it in self.objects.values() if it.startswith(b"<</Type /Page\n")]
        texts = [self.text_of(self.field(it, "Contents"), (1, 0, 0, 1, 0, 0), EVERYWHERE) for it in pages]
        return ["".join(text.split()) for text in texts]

    def field(self, owner, name):
        return self.objects[int(re.search(rb"/%s (\d+) 0 R" % name.encode(), owner)[1])]

    def stream_of(self, owner):
        head, body = owner.removesuffix(b"endstream").split(b"stream\n", 1)
        return (zlib.decompress(body) if b"/FlateDecode" in head else body).decode("latin-1")

    def alphabet(self, font):
        """Maps each of a font's codes, in hex, to its text."""
        if font not in self.alphabets:
            table = self.stream_of(self.field(self.objects[font], "ToUnicode")).split("endcodespacerange")[1]
            letters = self.alphabets[font] = {}
            for row in re.findall(r"^<.*>$", table, re.M):
                *codes, text = re.findall(r"\w+", row)
                for step, code in enumerate(range(int(codes[0], 16), int(codes[-1], 16) + 1)):
                    spelled = (int(text, 16) + step).to_bytes(len(text) // 2, "big").decode("utf-16-be")
                    letters[f"{code:0{len(codes[0])}X}"] = spelled
        return self.alphabets[font]

    def text_of(self, contents, transform, clip):
        text, operands, saved, outline = "", [], [], []
        for token in TOKEN.findall(self.stream_of(contents)):
            if not token[0].isalpha():
                operands.append(token)
                continue

            numbers = [float(it) for it in operands if it[0] in "-.0123456789"]
            match token:
                case "q":
                    saved.append((transform, clip))
                case "Q":
                    transform, clip = saved.pop()
                case "cm":
                    transform = then(numbers, transform)
                case "m" | "l" | "c":
                    outline.append(moved(*numbers[-2:], transform))
                case "re":
                    x, y, width, height = numbers
                    outline += [moved(x, y, transform), moved(x + width, y + height, transform)]
                case "W" | "W*":
                    xs, ys = zip(*outline)
                    clip = (*map(max, clip[:2], (min(xs), min(ys))), *map(min, clip[2:], (max(xs), max(ys))))
                case "n" | "f" | "f*" | "S" | "B" | "B*":
                    outline = []
                case "Tf":
                    letters = self.alphabet(int(operands[0][2:]))
                case "Tm":
                    place = numbers
                case "Td":
                    place = then((1, 0, 0, 1, *numbers), place)
                case "Tj":
                    x, y = moved(*place[4:], transform)
                    if clip[0] - 1 <= x <= clip[2] and clip[1] - 1 <= y <= clip[3]:
                        codes = re.findall("." * len(next(iter(letters))), operands[0][1:-1])
                        text += "".join(letters.get(code, "?") for code in codes)
                case "Do" if b"/Subtype /Form" in (drawing := self.objects[int(operands[0][2:])]):
                    text += self.text_of(drawing, transform, clip)
            operands = []
        return text
