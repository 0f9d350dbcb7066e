stet 55 sha384:26ddffcae810c9e652173bd82c143449b901fbec22662ef3d37be99e9c436ea6b13803723d2f2c6d0cbd96cded67af8a

// All that this program may access. It can't write, connect, or start or signal a process.
limits src/main.stet
  // The links in /proc lead to files anywhere, and a plan may name any pid file.
  may read anything
  nobody may use programs, network, ProcessControl, Process.is_alive, files except files.read
  only src/main, src/proc, src/roster, src/survey may use files.read
