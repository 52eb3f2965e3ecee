"""Reads the text on each sheet of a PDF that Chromium has printed, for the scripts beside this file."""
import re
import zlib

OPERATOR = re.compile(rb"((?:(?:[-\d.]+|/\w+|<\w+>)\s+)*)(q|Q|cm|BT|Tf|Tm|Tj|ET)\s")


def sheets(pdf):
    """Returns each sheet's runs of text, with the height of each above the sheet's foot, in points."""
    objects = dict(re.findall(rb"(\d+) 0 obj\n(.*?)\nendobj", pdf, re.S))

    def child(parent, key):
        return objects[re.search(rb"/%s (\d+) 0 R" % key, parent)[1]]

    def stream(holder):
        return zlib.decompress(holder.split(b"stream\n", 1)[1])

    def runs(page):
        # Nothing is turned or slanted, so a scale and a shift say where text is from top to bottom.
        found, saved, scale, shift = [], [], 1.0, 0.0
        for operands, operator in OPERATOR.findall(stream(child(page, b"Contents"))):
            operands = operands.split()
            if operator == b"q":
                saved.append((scale, shift))
            elif operator == b"Q":
                scale, shift = saved.pop()
            elif operator == b"cm":
                scale, shift = scale * float(operands[-3]), shift + scale * float(operands[-1])
            elif operator == b"BT":
                text = ""
            elif operator == b"Tf":
                letters = letters_of(stream(child(child(page, operands[-2][1:]), b"ToUnicode")))
            elif operator == b"Tm":
                height = shift + scale * float(operands[-1])
            elif operator == b"Tj":
                width = len(next(iter(letters)))
                text += "".join(letters[code] for code in re.findall(rb"\w{%d}" % width, operands[-1]))
            else:
                found.append((text, height))
        return found

    return [runs(it) for it in objects.values() if re.match(rb"<</Type /Page\b", it)]


def letters_of(table):
    """Returns what each of a font's codes stands for."""
    letters = {}
    for line in b"".join(re.findall(rb"beginbf\w+(.*?)endbf", table, re.S)).splitlines():
        if codes := re.findall(rb"<(\w+)>", line):
            first, last, start = codes[0], codes[-2], bytes.fromhex(codes[-1].decode()).decode("utf-16-be")
            for step in range(int(last, 16) - int(first, 16) + 1):
                code = b"%0*X" % (len(first), int(first, 16) + step)
                letters[code] = start[:-1] + chr(ord(start[-1]) + step)
    return letters
