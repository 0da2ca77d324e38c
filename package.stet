stet 55 sha384:26ddffcae810c9e652173bd82c143449b901fbec22662ef3d37be99e9c436ea6b13803723d2f2c6d0cbd96cded67af8a

// All that this program may access. If its code needs more, stet check says what to add.
limits src/main.stet
  // Links in the project are followed wherever they lead, to see if they come back into it.
  may read anything
  may edit $TMPDIR, /var/tmp
  may run anything

  // Only these can change a file, and only the launcher can start the tests.
  only src/disk, src/links, src/snapshot, src/stamps, src/workspace, src/session may use files except files.read
  only src/launcher may use exec.any_program
