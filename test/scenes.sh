# The shell scripts here read this file with `.` to make their scenes.

# scene NAME DATE GRID BYTES [PICTURE]
scene() { python3 "$(dirname "$0")/scenes.py" "$1" "$2" "$3" "$4" "${5:-red.tif}"; }
