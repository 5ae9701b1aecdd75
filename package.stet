stet 55 sha384:26ddffcae810c9e652173bd82c143449b901fbec22662ef3d37be99e9c436ea6b13803723d2f2c6d0cbd96cded67af8a

// All that this program may access. If its code needs more, stet check says what to add.
limits src/main.stet
  // Keys are read from /dev/tty when standard input is the command's data.
  // /dev/stdin is only for telling whether that's a pipe with writers.
  may edit args, /dev/tty, /dev/stdin
  // These tell whether the command has other pipes.
  may read /proc/self/fdinfo, /dev/stdout
  // It records whichever command the person names, and copies of itself help with that.
  may run anything
  only src/leader, src/roles may use exec.any_program
