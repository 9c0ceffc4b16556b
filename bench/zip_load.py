# Copies the forms of make_load.py's store as zipped documents, with the same times.
#
#     python3 bench/zip_load.py FOLDER ZIPPED_FOLDER
import os
import sys
import zipfile

source, top = sys.argv[1:3]
fixed_parts = {
    name: "".join(f'<样式 名称="{name}" 序号="{i * i}"/>\n' for i in range(lines))
    for name, lines in [("[Content_Types].xml", 12), ("_rels/.rels", 6), ("word/styles.xml", 60)]
}
for folder, _, names in os.walk(source):
    target = os.path.join(top, os.path.relpath(folder, source))
    os.makedirs(target, exist_ok=True)
    for name in (name for name in names if name.endswith(".xml")):
        path = os.path.join(target, name.removesuffix(".xml") + ".docx")
        with zipfile.ZipFile(path, "w", zipfile.ZIP_DEFLATED) as package:
            with open(os.path.join(folder, name), "rb") as form:
                package.writestr("word/document.xml", form.read())
            for part, text in fixed_parts.items():
                package.writestr(part, text)
        time = os.path.getmtime(os.path.join(folder, name))
        os.utime(path, (time, time))
