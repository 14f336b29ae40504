#!/usr/bin/env python3
# With an access list, the mode shows the most that any group may do, and not the folder's own group's
# rights. So keeping just the mode could open the folder to that group.
import errno
import os
import pathlib
import struct
import subprocess
import sys

NAME, NOBODY = "system.posix_acl_access", 0xFFFFFFFF
OWNER, OWN_GROUP, GROUP, MASK, OTHERS = 1, 4, 8, 16, 32
entries = [
    (OWNER, 7, NOBODY),
    (OWN_GROUP, 0, NOBODY),
    (GROUP, 7, os.getgid()),
    (MASK, 7, NOBODY),
    (OTHERS, 0, NOBODY),
]
access_list = struct.pack("<I", 2) + b"".join(struct.pack("<HHI", *entry) for entry in entries)

os.mkdir("emails")
try:
    os.setxattr("emails", NAME, access_list)
except OSError as error:
    if error.errno != errno.EOPNOTSUPP:
        raise
    print("skipped: this disk has no access lists")
    sys.exit()

example = pathlib.Path(__file__).parent.parent / "examples" / "survey.json"
subprocess.run([os.environ["PROGRAM"], "write", example, "emails"], check=True)
assert len(os.listdir("emails")) == 3
assert os.stat("emails").st_mode & 0o777 == 0o770
assert os.getxattr("emails", NAME) == access_list
