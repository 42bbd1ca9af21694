stet 55 sha384:26ddffcae810c9e652173bd82c143449b901fbec22662ef3d37be99e9c436ea6b13803723d2f2c6d0cbd96cded67af8a

// All that this program may access. If its code needs more, stet check says what to add.
limits src/main.stet
  may run nothing
  // Only the save and its lock are used. But `--save` can be anywhere, and no entry can name the
  // lock that's beside it.
  may edit anything
  only src/store may use files

// This script runs the built program, and plays someone who restores a backup.
limits test/run.stet
  may run anything
  may edit anything
  only test/run may use files
