stet 55 sha384:26ddffcae810c9e652173bd82c143449b901fbec22662ef3d37be99e9c436ea6b13803723d2f2c6d0cbd96cded67af8a

// All that this program may access. If its code needs more, stet check says what to add.
limits src/main.stet
  // If the list of clearings is /dev/stdin, the file behind it may be anywhere, and it takes that
  // file's own name to ask whether it's being written. So it's the claims in src/main.stet, and not
  // this line, that keep the program to the archive and the list.
  may read anything
  may edit $1
  only src/main, src/removal may use files except files.read
  only src/checksums, src/list_file, src/main, src/mounts, src/removal, src/scene_folder, src/survey may use files.read
  only src/list_file may use system.any_path
