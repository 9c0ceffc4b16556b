# What the scripts share: running the built program, $PROGRAM, reading its report, and making a ZIP.
import os
import re
import struct
import subprocess
import zlib
from typing import NamedTuple


class Table(NamedTuple):
    """A table as it's printed. Each row has its sizes by heading, and then the rest of its line."""

    headings: list
    rest_of_heading: str
    rows: list


class File(NamedTuple):
    path: str
    relative: str | None
    total: int
    repeated: int
    shared: int | None = None
    on_disk: int | None = None
    saves: int | None = None

    def content_only(self):
        """Leaves out the figures that --unpack adds."""
        return self._replace(on_disk=None, saves=None)


class Folder(NamedTuple):
    total: int
    repeated: int
    remaining: int
    on_disk: int | None = None
    saves: int | None = None


class Report(NamedTuple):
    files: list
    folders: dict  # by path
    summary: list  # of lines
    messages: list  # the lines on standard error


def run(*arguments, **variables):
    """Returns the exit code, standard error and standard output."""
    command = [os.environ["PROGRAM"], *arguments]
    result = subprocess.run(command, capture_output=True, text=True, env=os.environ | variables)
    return result.returncode, result.stderr, result.stdout


def split_table(text):
    heading, *lines = text.splitlines()
    headings = re.findall("total|repeated|shared|remaining|on disk|saves", heading)
    rows = []
    for line in lines:
        *cells, rest = re.fullmatch(r" *([\d,]+|-)" * len(headings) + "(  .*)", line).groups()
        sizes = {name: int(cell.replace(",", "")) for name, cell in zip(headings, cells) if cell != "-"}
        rows.append((sizes, rest))
    return Table(headings, heading.partition(headings[-1])[2], rows)


def split_report(text):
    """Takes a report in bytes, and returns its tables of files and of folders, and its summary."""
    files, folders, summary = text.split("\n\n")
    return split_table(files), split_table(folders), summary


def as_fields(sizes):
    return {heading.replace(" ", "_"): size for heading, size in sizes.items()}


def measure(*arguments, **variables):
    """Returns the Report of a run, which has to exit with 0."""
    code, messages, output = run(*arguments, **variables)
    assert code == 0, (code, messages)
    file_table, folder_table, summary = split_report(output)
    files = []
    for sizes, rest in file_table.rows:
        path, _, relative = rest.lstrip().partition(" <- ")
        files.append(File(path, relative or None, **as_fields(sizes)))
    folders = {rest.partition("%  ")[2]: Folder(**as_fields(sizes)) for sizes, rest in folder_table.rows}
    assert all(folder.total == folder.repeated + folder.remaining for folder in folders.values())
    return Report(files, folders, summary.splitlines(), messages.splitlines())


def one_part_zip(packed, content):
    """Returns a package of one deflated part, which is said to have this content."""
    figures = struct.pack("<3HI3IHH", 20, 0, 8, 0, zlib.crc32(content), len(packed), len(content), 0, 0)
    header, entry = b"PK\3\4" + figures, b"PK\1\2\24\0" + figures + bytes(14)
    end = struct.pack("<4sI2H2IH", b"PK\5\6", 0, 1, 1, len(entry), len(header) + len(packed), 0)
    return header + packed + entry + end
